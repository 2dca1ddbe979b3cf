// Finds the periods that a resident can use, and the first wash and dry that fit in each, or the
// best plan for the loads that they've asked for.
import ./asked { AskedLoads }
import ./bookings { Room, Standing, grace_of, is_awaited, is_forfeited, is_newly_booked }
import ./outlooks { Outlook }
import ./room { Kind, Length, Period, Span }
import ./schedule { Plan, accounts_for, are_kept_apart, is_as_asked, lay_out, waits_for_washers }
import ./search { Rank, Window, best_order }

// For carrying the laundry from the washer to the dryer, or for changing a machine's load.
pub const moving_time: Duration = 5m

pub data Request {
  apartment: Text?,     // Without one, every booking is someone else's.
  now: Moment,          // The machines and the bookings are judged by the readings up to this time.
  answered_at: Moment,  // When those readings had all come, which may be minutes later.
  until: Moment,        // Periods that begin at this time or later aren't listed.
  // Without these, each machine's usual length is allowed.
  wash_length: Length? = none,
  dry_length: Length? = none,
  loads: AskedLoads = [],  // With any of these, a period gets a plan in place of a suggestion.
}

pub type Load { pub readonly on: Outlook, pub readonly span: Span }
  claim @on.ready <= @span.start
  // Seconds aren't printed, so any other start would be shown as earlier than it is.
  claim @span.start.micros() % 60_000_000 == 0

// What the laundry has to be done by.
pub type Deadline = next_booking(Moment) | closing(Moment)

pub fn Deadline.time(self) -> Moment {
  match self {
    :next_booking(time) | :closing(time) => time
  }
}

pub data Suggestion { wash: Load, dry: Load?, deadline: Deadline }

pub data Advice {
  period: Period,
  standing: Standing,
  is_usable: Bool,
  suggestion: Suggestion?,  // None if the period isn't usable, or no wash fits.
  plan: Plan?,              // Likewise, if no load fits.
  // When a booking of the resident's that the laundry counts on would be released.
  missed_start: Moment?,
  // The grace period of such a booking, if the only loads that run during it begin before it.
  uncertain_grace: Span?,
}

spec fn is_valid_for_another(room: Room, period: Period, request: Request) -> Bool {
  period.booked_by is not none
    and period.booked_by != request.apartment
    and not is_forfeited(room, period, request.now)
}

// No time that's suggested, from the start of the wash to the end of the dry, is in the span.
spec fn avoids(suggestion: Suggestion, span: Span) -> Bool {
  span.end <= suggestion.wash.span.start or ends_by(suggestion, span.start)
}

spec fn ends_by(suggestion: Suggestion, time: Moment) -> Bool {
  suggestion.wash.span.end <= time and if suggestion.dry is some(dry) { dry.span.end <= time }
}

spec fn is_still_to_come(suggestion: Suggestion, request: Request) -> Bool {
  request.now <= suggestion.wash.span.start and request.answered_at <= suggestion.wash.span.start
}

spec fn is_washed_first(suggestion: Suggestion) -> Bool {
  if suggestion.dry is some(dry) { dry.span.start - suggestion.wash.span.end >= 5m }
}

// It's on one of these machines, of the right kind, and has all the time that it needs.
pub spec fn is_whole_load(load: Load, kind: Kind, asked: Length?, outlooks: [Outlook]) -> Bool {
  outlooks.has(load.on)
    and load.on.machine.kind == kind
    and load.span.end - load.span.start == (asked else load.on.usual_length)
}

spec fn has_whole_loads(suggestion: Suggestion, outlooks: [Outlook], request: Request) -> Bool {
  is_whole_load(suggestion.wash, :washer, request.wash_length, outlooks)
    and if suggestion.dry is some(dry) { is_whole_load(dry, :dryer, request.dry_length, outlooks) }
}

spec fn is_open_throughout(periods: [Period], from: Moment, to: Moment) -> Bool {
  every time: Moment {
    if from <= time < to {
      any period in periods { period.span.start <= time < period.span.end }
    }
  }
}

// The wash begins during `span`, and the room stays open until the laundry is done.
spec fn keeps_to_hours(suggestion: Suggestion, span: Span, periods: [Period]) -> Bool {
  span.start <= suggestion.wash.span.start < span.end
    and ends_by(suggestion, suggestion.deadline.time())
    and is_open_throughout(periods, suggestion.wash.span.start, suggestion.deadline.time())
}

// The laundry runs into a booking of the resident's that's waiting for a start, and gives it none.
spec fn lets_go(suggestion: Suggestion, room: Room, period: Period, request: Request) -> Bool {
  grace = grace_of(room, period)
  done = if suggestion.dry is some(dry) { dry.span.end } else { suggestion.wash.span.end }
  period.booked_by == request.apartment
    and is_awaited(room, period, request.now)
    and suggestion.wash.span.start < period.span.end
    and period.span.start < done
    and misses(suggestion.wash, grace)
    and if suggestion.dry is some(dry) { misses(dry, grace) }
}

spec fn misses(load: Load, grace: Span) -> Bool {
  load.span.end <= grace.start or grace.end < load.span.start
}

// No time from the plan's first start to its last end is in the span.
spec fn plan_avoids(plan: Plan, span: Span) -> Bool {
  plan.turns.all(turn => span.end <= turn.load.span.start)
    or plan.turns.all(turn => turn.load.span.end <= span.start)
}

// The plan is still to come and begins during `span`, and the room stays open until it's over.
spec fn plan_keeps_to_hours(plan: Plan, span: Span, periods: [Period], request: Request) -> Bool {
  plan.turns.any(turn => turn.load.span.start < span.end) and every turn in plan.turns {
    start = turn.load.span.start
    span.start <= start
      and request.now <= start
      and request.answered_at <= start
      and turn.load.span.end <= plan.deadline.time()
      and is_open_throughout(periods, start, plan.deadline.time())
  }
}

spec fn is_workable(plan: Plan, outlooks: [Outlook], request: Request) -> Bool {
  are_kept_apart(plan.turns) and accounts_for(plan, request.loads) and every turn in plan.turns {
    is_as_asked(turn, request.loads, outlooks) and waits_for_washers(turn, request.loads, outlooks)
  }
}

spec fn plan_lets_go(plan: Plan, room: Room, period: Period, request: Request) -> Bool {
  period.booked_by == request.apartment
    and is_awaited(room, period, request.now)
    and plan.turns.any(turn => turn.load.span.start < period.span.end)
    and plan.turns.any(turn => period.span.start < turn.load.span.end)
    and plan.turns.all(turn => misses(turn.load, grace_of(room, period)))
}

spec fn advice_lets_go(advice: Advice, room: Room, period: Period, request: Request) -> Bool {
  (advice.suggestion is some(suggestion) and lets_go(suggestion, room, period, request))
    or (advice.plan is some(plan) and plan_lets_go(plan, room, period, request))
}

spec fn loads_of(advice: Advice) -> [Span] {
  if advice.plan is some(plan) { return plan.turns.map(turn => turn.load.span) }
  suggestion = advice.suggestion else return []
  if suggestion.dry is some(dry) {
    [suggestion.wash.span, dry.span]
  } else {
    [suggestion.wash.span]
  }
}

// The loads run into a booking of the resident's that's waiting for a start.
spec fn count_on(loads: [Span], room: Room, period: Period, request: Request) -> Bool {
  period.booked_by == request.apartment
    and is_awaited(room, period, request.now)
    and loads.any(load => load.start < period.span.end)
    and loads.any(load => period.span.start < load.end)
}

spec fn any_begins_in(grace: Span, loads: [Span]) -> Bool {
  loads.any(load => grace.start <= load.start <= grace.end)
}

// All that could keep the booking is a load that may be soaking, or over, by its grace period.
spec fn leave_to_chance(loads: [Span], room: Room, period: Period, request: Request) -> Bool {
  grace = grace_of(room, period)
  count_on(loads, room, period, request)
    and loads.any(load => load.start < grace.start < load.end)
    and not any_begins_in(grace, loads)
}

// Returns advice on each period that's under way or begins before `request.until`, in order.
pub fn advise(room: Room, outlooks: [Outlook], request: Request) -> List<Advice> {
  // **Nobody's booking is intruded on,** whether or not it's among the periods that are listed.
  claim every advice in result {
    if advice.suggestion is some(suggestion) {
      is_still_to_come(suggestion, request)
        and is_washed_first(suggestion)
        and every period in room.board.periods {
          if is_valid_for_another(room, period, request) { avoids(suggestion, period.span) }
        }
    }
  }

  // However long its period has stood idle, a new booking is neither called released nor offered.
  claim every advice in result {
    if is_newly_booked(room, advice.period, request.now) {
      advice.standing is not :released
        and advice.is_usable == (advice.period.booked_by == request.apartment)
    }
  }

  claim every advice in result {
    every period in room.board.periods {
      if is_newly_booked(room, period, request.now) and period.booked_by != request.apartment {
        if advice.suggestion is some(suggestion) { avoids(suggestion, period.span) }
      }
    }
  }

  // The resident is told in time of every booking that they'd lose, and of no other.
  claim every advice in result {
    every period in room.board.periods {
      if advice_lets_go(advice, room, period, request) {
        advice.missed_start is some(release) and release <= grace_of(room, period).end
      }
    }
  }

  claim every advice in result {
    if advice.missed_start is some(release) {
      any period in room.board.periods {
        advice_lets_go(advice, room, period, request) and release == grace_of(room, period).end
      }
    }
  }

  // Only a start is sure to keep a booking. Without one, they hear of it before it can be released.
  claim every advice in result {
    every period in room.board.periods {
      (loads, grace) = (loads_of(advice), grace_of(room, period))
      if count_on(loads, room, period, request) and not any_begins_in(grace, loads) {
        (advice.missed_start is some(release) and release <= grace.end)
          or (advice.uncertain_grace is some(told) and told.end <= grace.end)
      }
    }
  }

  // **They're told when a booking depends on a load that begins before its grace period,** even if
  // another booking is lost sooner.
  claim every advice in result {
    every period in room.board.periods {
      if leave_to_chance(loads_of(advice), room, period, request) {
        advice.uncertain_grace is some(told) and told.end <= grace_of(room, period).end
      }
    }
  }

  claim every advice in result {
    if advice.uncertain_grace is some(told) {
      any period in room.board.periods {
        leave_to_chance(loads_of(advice), room, period, request) and told == grace_of(room, period)
      }
    }
  }

  // A load that was cut short would keep clear of the next booking on paper alone.
  claim every advice in result {
    if advice.suggestion is some(suggestion) { has_whole_loads(suggestion, outlooks, request) }
  }

  claim every advice in result {
    if advice.suggestion is some(suggestion) {
      keeps_to_hours(suggestion, advice.period.span, room.board.periods)
    }
  }

  claim every advice in result {
    room.board.periods.has(advice.period)
      and (advice.standing is :released)
        == (advice.period.booked_by is not none and is_forfeited(room, advice.period, request.now))
  }

  claim every advice in result {
    advice.is_usable == not is_valid_for_another(room, advice.period, request)
  }

  claim every advice in result {
    if request.loads.is_empty() { advice.plan is none } else { advice.suggestion is none }
  }

  // **No two loads are in one machine, and none is left half done or unmentioned.**
  claim every advice in result {
    if advice.plan is some(plan) { is_workable(plan, outlooks, request) }
  }

  // A plan keeps to the same times as a suggestion.
  claim every advice in result {
    if advice.plan is some(plan) {
      plan_keeps_to_hours(plan, advice.period.span, room.board.periods, request)
    }
  }

  claim every advice in result {
    every period in room.board.periods {
      is_anothers = is_valid_for_another(room, period, request)
        or (is_newly_booked(room, period, request.now) and period.booked_by != request.apartment)
      if is_anothers and advice.plan is some(plan) { plan_avoids(plan, period.span) }
    }
  }

  periods = room.board.periods.sorted_by(period => period.span.start)
  taken = room.board.periods
    .filter(period => not is_usable(room, period, request))
    .map(period => period.span)

  var advice = List<Advice>()
  for period in periods {
    if period.span.end <= request.now or period.span.start >= request.until { continue }

    usable = is_usable(room, period, request)
    grace = awaited_grace(room, period, request)
    var suggestion: Suggestion? = none, plan: Plan? = none, loads = List<Span>()
    if usable and request.loads.is_empty() {
      suggestion = suggest(period.span, grace, periods, taken, outlooks, request)
      if suggestion is some(found) { loads = found.spans() }
    } else if usable {
      plan = plan_loads(period.span, grace, periods, taken, outlooks, request)
      if plan is some(found) { loads = found.spans() }
    }

    advice.push(Advice {
      period,
      standing: room.standing(period, request.now),
      is_usable: usable,
      suggestion,
      plan,
      missed_start: missed_start(loads, room, request),
      uncertain_grace: uncertain_grace(loads, room, request),
    })
  }

  advice
}

fn is_usable(room: Room, period: Period, request: Request) -> Bool {
  claim result == not is_valid_for_another(room, period, request)

  period.booked_by == request.apartment
    or room.standing(period, request.now) is :unbooked | :released
}

// If it's the resident's booking and is waiting for a start, returns its grace period.
fn awaited_grace(room: Room, period: Period, request: Request) -> Span? {
  if period.booked_by != request.apartment { return none }
  if room.standing(period, request.now) is not :awaited(_) { return none }
  room.board.grace_period(period)
}

spec fn spans_let_go(loads: [Span], room: Room, period: Period, request: Request) -> Bool {
  grace = grace_of(room, period)
  count_on(loads, room, period, request)
    and loads.all(load => load.end <= grace.start or grace.end < load.start)
}

// Looks for a booking of the resident's that the laundry runs into, with no load running in time.
fn missed_start(loads: [Span], room: Room, request: Request) -> Moment? {
  claim every period in room.board.periods {
    if spans_let_go(loads, room, period, request) {
      result is some(release) and release <= grace_of(room, period).end
    }
  }

  claim if result is some(release) {
    any period in room.board.periods {
      spans_let_go(loads, room, period, request) and release == grace_of(room, period).end
    }
  }

  missed = room.board.periods.filter_map(period => {
    grace = try grace_counted_on(loads, room, period, request)
    if loads.any(load => load.runs_during(grace)) { none } else { some(grace.end) }
  })

  missed.min()
}

// Looks for one that's kept only by loads that begin before its grace period. Nobody can know that
// they'll be working in it, since they may soak or end early.
fn uncertain_grace(loads: [Span], room: Room, request: Request) -> Span? {
  claim every period in room.board.periods {
    if leave_to_chance(loads, room, period, request) {
      result is some(grace) and grace.end <= grace_of(room, period).end
    }
  }

  claim if result is some(grace) {
    any period in room.board.periods {
      leave_to_chance(loads, room, period, request) and grace == grace_of(room, period)
    }
  }

  uncertain = room.board.periods.filter_map(period => {
    grace = try grace_counted_on(loads, room, period, request)
    if loads.any(load => grace.start <= load.start <= grace.end) { return none }
    if loads.any(load => load.runs_during(grace)) { some(grace) } else { none }
  })

  uncertain.min_by(grace => grace.end)
}

// If the laundry runs into the period, returns its `awaited_grace`.
fn grace_counted_on(loads: [Span], room: Room, period: Period, request: Request) -> Span? {
  if loads.all(load => period.span.end <= load.start) { return none }
  if loads.all(load => load.end <= period.span.start) { return none }
  awaited_grace(room, period, request)
}

// All that `advise` claims of a suggestion, for a wash that begins during `span`.
spec fn is_sound(
  suggestion: Suggestion,
  span: Span,
  periods: [Period],
  taken: [Span],
  outlooks: [Outlook],
  request: Request,
) -> Bool {
  is_still_to_come(suggestion, request)
    and is_washed_first(suggestion)
    and has_whole_loads(suggestion, outlooks, request)
    and keeps_to_hours(suggestion, span, periods)
    and every booking in taken { avoids(suggestion, booking) }
}

// Returns the best suggestion whose wash begins during `span`. It may run on into later periods.
// A wash that runs during `grace` beats any other, since it keeps the resident their booking.
fn suggest(
  span: Span,
  grace: Span?,
  periods: [Period],
  taken: [Span],
  outlooks: [Outlook],
  request: Request,
) -> Suggestion? {
  claim if result is some(suggestion) {
    is_sound(suggestion, span, periods, taken, outlooks, request)
  }

  var suggestions = List<Suggestion>()
  for opening in openings(span, taken) {
    invariant every found in suggestions {
      is_sound(found, span, periods, taken, outlooks, request)
    }

    from = request.first_start(opening)
    deadline = deadline_after(from, periods, taken)
    for washer in outlooks {
      if washer.machine.kind is not :washer { continue }

      wash = first_load(washer, from, deadline, request.wash_length) else continue
      if wash.span.start >= span.end { continue }
      dry = first_dry(wash, deadline, outlooks, request.dry_length)
      suggestions.push(Suggestion { wash, dry, deadline })
    }
  }

  suggestions.min_by(suggestion => {
    misses_grace = grace is some(awaited) and not suggestion.wash.span.runs_during(awaited)
    (misses_grace, suggestion.dry is none, suggestion.end())
  })
}

fn Suggestion.end(self) -> Moment { @dry?.span.end else @wash.span.end }

fn Suggestion.spans(self) -> List<Span> {
  if @dry is some(dry) { [@wash.span, dry.span] } else { [@wash.span] }
}

// All that `advise` claims of a plan that begins during `span`.
spec fn is_sound_plan(
  plan: Plan,
  span: Span,
  periods: [Period],
  taken: [Span],
  outlooks: [Outlook],
  request: Request,
) -> Bool {
  is_workable(plan, outlooks, request)
    and plan_keeps_to_hours(plan, span, periods, request)
    and every booking in taken { plan_avoids(plan, booking) }
}

// Returns the best plan that begins during `span`. It may run on into later periods.
fn plan_loads(
  span: Span,
  grace: Span?,
  periods: [Period],
  taken: [Span],
  outlooks: [Outlook],
  request: Request,
) -> Plan? {
  claim if result is some(plan) { is_sound_plan(plan, span, periods, taken, outlooks, request) }

  var best: Plan? = none, best_rank: Rank? = none
  for opening in openings(span, taken) {
    from = request.first_start(opening)
    deadline = deadline_after(from, periods, taken)
    window = Window {
      span: Span { start: from, end: deadline.time() },
      period_end: span.end,
      grace,
    }

    choice = best_order(request.loads, outlooks, window) else continue
    if best_rank is some(rank) and rank <= choice.rank { continue }

    plan = lay_out(choice.order, request.loads, outlooks, from, deadline)
      else panic("the search chooses whole loads that fit")
    if not plan.turns.any(turn => turn.load.span.start < span.end) {
      panic("the search chooses a plan that begins within its period")
    }

    best = plan
    best_rank = choice.rank
  }

  best
}

// If the board lists a booking that overlaps the period, there's another chance when it ends.
fn openings(period: Span, taken: [Span]) -> List<Moment> {
  claim every opening in result { period.start <= opening }

  var times: List<Moment> = [period.start]
  for booking in taken {
    if period.start < booking.end < period.end { times.push(booking.end) }
  }

  times
}

fn Request.first_start(self, opening: Moment) -> Moment {
  max(opening, max(@now, @answered_at)).round_up(1m)
}

// `periods` are in order of their starts.
fn deadline_after(from: Moment, periods: [Period], taken: [Span]) -> Deadline {
  claim every booking in taken { booking.end <= from or result.time() <= booking.start }
  claim is_open_throughout(periods, from, result.time())

  var closing = from
  for period in periods {
    // Closing time moves on only through a period that has begun by then, so it skips no gap.
    invariant is_open_throughout(periods, from, closing)

    if period.span.start <= closing < period.span.end { closing = period.span.end }
  }

  var deadline: Deadline = :closing(closing)
  for booking in taken {
    if from < booking.end and booking.start <= deadline.time() {
      deadline = :next_booking(booking.start)
    }
  }

  deadline
}

// Returns the dry that's over soonest, if any is over by the deadline.
fn first_dry(wash: Load, deadline: Deadline, outlooks: [Outlook], length: Length?) -> Load? {
  claim if result is some(dry) {
    dry.span.start - wash.span.end >= 5m
      and dry.span.end <= deadline.time()
      and is_whole_load(dry, :dryer, length, outlooks)
  }

  outlooks
    .filter(outlook => outlook.machine.kind is :dryer)
    .filter_map(dryer => first_load(dryer, wash.span.end + moving_time, deadline, length))
    .min_by(dry => dry.span.end)
}

// Returns none if it wouldn't be over by the deadline. Loads begin on whole minutes, since that's
// how they're printed.
pub fn first_load(on: Outlook, from: Moment, deadline: Deadline, asked: Length?) -> Load? {
  claim if result is some(load) { from <= load.span.start and load.span.end <= deadline.time() }

  start = max(from, on.ready).round_up(1m)
  length = asked else on.usual_length
  if length > deadline.time() - start { return none }
  Load { on, span: Span { start, end: start + length } }
}
