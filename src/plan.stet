// Finds the periods that a resident can use, and the first wash and dry that fit in each, or the
// best plan for the loads that they've asked for.
import ./bookings { Room, Standing, grace_of, is_awaited, is_forfeited }
import ./outlooks { Outlook }
import ./request { Request }
import ./room { Length, Period, Span }
import ./schedule { Plan, is_workable }
import ./search { best_plan }
import ./turns { Turn, first_turn, is_whole_turn, moving_time }
import ./windows { Deadline, Window, fit_in, is_open_throughout, windows_in }

pub data Suggestion { wash: Turn, dry: Turn?, deadline: Deadline }

// What a period has to offer the resident.
pub type Outcome = unusable | suggested(Suggestion) | no_wash_fits | planned(Plan) | no_load_fits

pub data Advice {
  period: Period,
  standing: Standing,
  outcome: Outcome,
  // When a booking of the resident's that the laundry counts on would be released.
  missed_start: Moment?,
  // The grace period of such a booking, if the only loads that run during it begin before it.
  uncertain_grace: Span?,
}

spec fn is_valid_for_another(room: Room, period: Period, request: Request) -> Bool {
  period.booked_by is not none
    and period.booked_by != request.apartment
    and not is_forfeited(room, period, request.now)
}

// The times of each wash and dry. The rules about times hold for a suggestion and a plan alike.
spec fn spans_of(outcome: Outcome) -> [Span] {
  match outcome {
    :suggested(suggestion) => if suggestion.dry is some(dry) {
      [suggestion.wash.span, dry.span]
    } else {
      [suggestion.wash.span]
    }
    :planned(plan) => plan.steps.map(step => step.turn.span)
    :unusable | :no_wash_fits | :no_load_fits => []
  }
}

spec fn deadline_of(outcome: Outcome) -> Deadline? {
  match outcome {
    :suggested(suggestion) => suggestion.deadline
    :planned(plan) => plan.deadline
    :unusable | :no_wash_fits | :no_load_fits => none
  }
}

// No time from the first start to the last end is in the booking.
spec fn avoids(spans: [Span], booking: Span) -> Bool {
  spans.all(span => booking.end <= span.start) or spans.all(span => span.end <= booking.start)
}

spec fn is_washed_first(suggestion: Suggestion) -> Bool {
  if suggestion.dry is some(dry) { dry.span.start - suggestion.wash.span.end >= 5m }
}

spec fn has_whole_turns(suggestion: Suggestion, outlooks: [Outlook], request: Request) -> Bool {
  is_whole_turn(suggestion.wash, :washer, request.wash_length, outlooks)
    and if suggestion.dry is some(dry) { is_whole_turn(dry, :dryer, request.dry_length, outlooks) }
}

// The laundry is still to come and begins during `period`, and the room stays open until it's done.
spec fn keeps_to_hours(
  outcome: Outcome,
  period: Span,
  periods: [Period],
  request: Request,
) -> Bool {
  deadline = deadline_of(outcome) else return true
  spans = spans_of(outcome)
  spans.any(span => span.start < period.end) and every span in spans {
    period.start <= span.start
      and request.now <= span.start
      and request.answered_at <= span.start
      and span.end <= deadline.time()
      and is_open_throughout(periods, span.start, deadline.time())
  }
}

// It's the kind of answer that was asked for, and the machines can do all that it says.
spec fn answers(outcome: Outcome, outlooks: [Outlook], request: Request) -> Bool {
  match outcome {
    :unusable => true
    :no_wash_fits => request.loads.is_empty()
    :no_load_fits => not request.loads.is_empty()
    :suggested(suggestion) => request.loads.is_empty()
      and is_washed_first(suggestion)
      and has_whole_turns(suggestion, outlooks, request)
    :planned(plan) => not request.loads.is_empty() and is_workable(plan, outlooks, request.loads)
  }
}

// The loads run into a booking of the resident's that's waiting for a start.
spec fn count_on(loads: [Span], room: Room, period: Period, request: Request) -> Bool {
  period.booked_by == request.apartment
    and is_awaited(room, period, request.now)
    and loads.any(load => load.start < period.span.end)
    and loads.any(load => period.span.start < load.end)
}

// No load runs during the grace period of a booking that they count on.
spec fn let_go(loads: [Span], room: Room, period: Period, request: Request) -> Bool {
  grace = grace_of(room, period)
  count_on(loads, room, period, request)
    and loads.all(load => load.end <= grace.start or grace.end < load.start)
}

spec fn any_begins_in(grace: Span, loads: [Span]) -> Bool {
  loads.any(load => grace.start <= load.start <= grace.end)
}

// All that could keep the booking is a load that may be soaking, or over, by its grace period.
spec fn leave_to_chance(loads: [Span], room: Room, period: Period, request: Request) -> Bool {
  grace = grace_of(room, period)
  count_on(loads, room, period, request)
    and loads.any(load => load.start < grace.start < load.end)
    and not any_begins_in(grace, loads)
}

// It's the earliest release of the bookings that would be lost, or none if there are none.
spec fn is_first_release(told: Moment?, loads: [Span], room: Room, request: Request) -> Bool {
  (every period in room.board.periods {
    if let_go(loads, room, period, request) {
      told is some(release) and release <= grace_of(room, period).end
    }
  })
    and if told is some(release) {
      any period in room.board.periods {
        let_go(loads, room, period, request) and release == grace_of(room, period).end
      }
    }
}

// It's the first to end of the grace periods that are left to chance, or none if there are none.
spec fn is_first_uncertain(told: Span?, loads: [Span], room: Room, request: Request) -> Bool {
  (every period in room.board.periods {
    if leave_to_chance(loads, room, period, request) {
      told is some(grace) and grace.end <= grace_of(room, period).end
    }
  })
    and if told is some(grace) {
      any period in room.board.periods {
        leave_to_chance(loads, room, period, request) and grace == grace_of(room, period)
      }
    }
}

// Returns advice on each period that's under way or begins before `request.until`, in order.
pub fn advise(room: Room, outlooks: [Outlook], request: Request) -> List<Advice> {
  // **Nobody's booking is intruded on,** whether or not it's among the periods that are listed.
  claim every advice in result {
    every period in room.board.periods {
      if is_valid_for_another(room, period, request) {
        avoids(spans_of(advice.outcome), period.span)
      }
    }
  }

  // **A booking is called released, or offered to another, just when it's been forfeited.**
  claim every advice in result {
    room.board.periods.has(advice.period)
      and (advice.standing is :released)
        == (advice.period.booked_by is not none and is_forfeited(room, advice.period, request.now))
      and (advice.outcome is :unusable) == is_valid_for_another(room, advice.period, request)
  }

  // **Nobody is told to start in the past, or to go on after closing time.**
  claim every advice in result {
    keeps_to_hours(advice.outcome, advice.period.span, room.board.periods, request)
  }

  // **No two loads are in one machine, and none is cut short, left half done or unmentioned.**
  claim every advice in result { answers(advice.outcome, outlooks, request) }

  // **The resident is told if a booking of theirs would be lost, or left to chance.**
  claim every advice in result {
    is_first_release(advice.missed_start, spans_of(advice.outcome), room, request)
      and is_first_uncertain(advice.uncertain_grace, spans_of(advice.outcome), room, request)
  }

  // Only a start is sure to keep a booking. Without one, they hear of it before it can be released.
  claim every advice in result {
    every period in room.board.periods {
      (loads, grace) = (spans_of(advice.outcome), grace_of(room, period))
      if count_on(loads, room, period, request) and not any_begins_in(grace, loads) {
        (advice.missed_start is some(release) and release <= grace.end)
          or (advice.uncertain_grace is some(told) and told.end <= grace.end)
      }
    }
  }

  earliest = max(request.now, request.answered_at)
  periods = room.board.periods.sorted_by(period => period.span.start)
  taken = room.board.periods
    .filter(period => not is_usable(room, period, request))
    .map(period => period.span)

  var advice = List<Advice>()
  for period in periods {
    if period.span.end <= request.now or period.span.start >= request.until { continue }

    var outcome: Outcome = :unusable
    if is_usable(room, period, request) {
      grace = awaited_grace(room, period, request)
      windows = windows_in(period.span, grace, earliest, periods, taken)
      outcome = best_outcome(windows, outlooks, request)
    }

    loads = outcome.spans()
    advice.push(Advice {
      period,
      standing: room.standing(period, request.now),
      outcome,
      missed_start: missed_start(loads, room, request),
      uncertain_grace: uncertain_grace(loads, room, request),
    })
  }

  advice
}

fn best_outcome(windows: [Window], outlooks: [Outlook], request: Request) -> Outcome {
  claim result is not :unusable and answers(result, outlooks, request)
  claim if deadline_of(result) is some(deadline) {
    any window in windows {
      window.deadline == deadline and fit_in(window, spans_of(result))
    }
  }

  if request.loads.is_empty() {
    :suggested(suggest(windows, outlooks, request) else return :no_wash_fits)
  } else {
    :planned(best_plan(windows, outlooks, request.loads) else return :no_load_fits)
  }
}

fn Outcome.spans(self) -> List<Span> {
  claim result == spans_of(self)

  match self {
    :suggested(suggestion) => suggestion.spans()
    :planned(plan) => plan.spans()
    :unusable | :no_wash_fits | :no_load_fits => []
  }
}

fn is_usable(room: Room, period: Period, request: Request) -> Bool {
  claim result == not is_valid_for_another(room, period, request)

  period.booked_by == request.apartment
    or room.standing(period, request.now) is :unbooked | :released
}

// If it's the resident's booking and is waiting for a start, returns its grace period.
fn awaited_grace(room: Room, period: Period, request: Request) -> Span? {
  if period.booked_by != request.apartment { return none }
  if room.standing(period, request.now) is not :awaited(_) { return none }
  room.board.grace_period(period)
}

// Looks for a booking of the resident's that the laundry runs into, with no load running in time.
fn missed_start(loads: [Span], room: Room, request: Request) -> Moment? {
  claim is_first_release(result, loads, room, request)

  missed = room.board.periods.filter_map(period => {
    grace = try grace_counted_on(loads, room, period, request)
    if loads.any(load => load.runs_during(grace)) { none } else { some(grace.end) }
  })

  missed.min()
}

// Looks for one that's kept only by loads that begin before its grace period. Nobody can know that
// they'll be working in it, since they may soak or end early.
fn uncertain_grace(loads: [Span], room: Room, request: Request) -> Span? {
  claim is_first_uncertain(result, loads, room, request)

  uncertain = room.board.periods.filter_map(period => {
    grace = try grace_counted_on(loads, room, period, request)
    if loads.any(load => grace.start <= load.start <= grace.end) { return none }
    if loads.any(load => load.runs_during(grace)) { some(grace) } else { none }
  })

  uncertain.min_by(grace => grace.end)
}

// If the laundry runs into the period, returns its `awaited_grace`.
fn grace_counted_on(loads: [Span], room: Room, period: Period, request: Request) -> Span? {
  if loads.all(load => period.span.end <= load.start) { return none }
  if loads.all(load => load.end <= period.span.start) { return none }
  awaited_grace(room, period, request)
}

spec fn is_inside(suggestion: Suggestion, window: Window) -> Bool {
  window.start <= suggestion.wash.span.start < window.period_end
    and suggestion.deadline == window.deadline
    and suggestion.wash.span.end <= window.deadline.time()
    and if suggestion.dry is some(dry) { dry.span.end <= window.deadline.time() }
}

// Returns the best suggestion in any of a period's windows. A wash that runs during the grace
// period beats any other, since it keeps the resident their booking.
fn suggest(windows: [Window], outlooks: [Outlook], request: Request) -> Suggestion? {
  claim if result is some(suggestion) {
    is_washed_first(suggestion)
      and has_whole_turns(suggestion, outlooks, request)
      and any window in windows { is_inside(suggestion, window) }
  }

  var candidates = List<Candidate>()
  for window in windows {
    for washer in outlooks {
      if washer.machine.kind is not :washer { continue }

      wash = first_turn(washer, window.start, window.deadline, request.wash_length) else continue
      if wash.span.start >= window.period_end { continue }

      misses_grace = window.grace is some(grace) and not wash.span.runs_during(grace)
      dry = first_dry(wash, window.deadline, outlooks, request.dry_length)
      suggestion = Suggestion { wash, dry, deadline: window.deadline }
      candidates.push(Candidate { suggestion, misses_grace })
    }
  }

  best = try candidates.min_by(each => {
    (each.misses_grace, each.suggestion.dry is none, each.suggestion.end())
  })

  best.suggestion
}

data Candidate { suggestion: Suggestion, misses_grace: Bool }

fn Suggestion.end(self) -> Moment { @dry?.span.end else @wash.span.end }

fn Suggestion.spans(self) -> List<Span> {
  if @dry is some(dry) { [@wash.span, dry.span] } else { [@wash.span] }
}

// Returns the dry that's over soonest, if any is over by the deadline.
fn first_dry(wash: Turn, deadline: Deadline, outlooks: [Outlook], length: Length?) -> Turn? {
  claim if result is some(dry) {
    dry.span.start - wash.span.end >= 5m
      and dry.span.end <= deadline.time()
      and is_whole_turn(dry, :dryer, length, outlooks)
  }

  outlooks
    .filter(outlook => outlook.machine.kind is :dryer)
    .filter_map(dryer => first_turn(dryer, wash.span.end + moving_time, deadline, length))
    .min_by(dry => dry.span.end)
}
