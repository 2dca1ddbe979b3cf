// Chooses the loads, the machines and the order that make the best plan.
//
// Five loads can be put on four washers and three dryers in 17 million ways. So it first lists the
// ways to do the washes, less those that another is sure to match. It then tries the dries after
// each, but only for as long as they could still beat the best plan so far.
import ./loads { Loads, Program, max_loads }
import ./machines { Kind }
import ./outlooks { Outlook }
import ./plan { Assignment, Plan, emptied_at, is_workable, lay_out, washed_at }
import ./times { Length, Span }
import ./turns { moving_time }
import ./windows { Window, fit_in }

// The tests of a plan, in order. The lower rank is the better one.
data Rank {
  misses_grace: Bool,
  is_left_out: [Bool; max_loads],
  end: Moment,
  done: [Moment; max_loads],
}

Rank is Ordered

data Choice { order: List<Assignment>, rank: Rank }

// A machine, and the first time at which it can take one of the loads.
data Station { machine_index: Size, free: Moment, usual_length: Length }

// How far a load has got, and when.
type Stage = left_out | wet(Moment) | done(Moment)

fn Stage.time(self) -> Moment? {
  match self {
    :left_out => none
    :wet(time) | :done(time) => time
  }
}

// A part of a plan.
data Draft {
  order: List<Assignment> = [],
  stages: [Stage; max_loads] = [:left_out; max_loads],
  begins_in_period: Bool = false,
  keeps_booking: Bool = false,
}

data Search { loads: Loads, window: Window }

// Returns the best plan in any of a period's windows.
pub fn best_plan(windows: [Window], outlooks: [Outlook], loads: Loads) -> Plan? {
  claim if result is some(plan) {
    is_workable(plan, outlooks, loads) and any window in windows {
      plan.deadline == window.deadline and fit_in(window, plan.spans())
    }
  }

  var best: Plan? = none, best_rank: Rank? = none
  for window in windows {
    choice = best_order(loads, outlooks, window) else continue
    if best_rank is some(rank) and rank <= choice.rank { continue }

    plan = lay_out(choice.order, loads, outlooks, window.start, window.deadline)
      else panic("the search chooses whole loads that fit")
    if not plan.steps.any(step => step.turn.span.start < window.period_end) {
      panic("the search chooses a plan that begins within its period")
    }

    best = plan
    best_rank = choice.rank
  }

  best
}

// Returns none if no load fits.
fn best_order(loads: Loads, outlooks: [Outlook], window: Window) -> Choice? {
  var search = Search { loads, window }
  (washers, dryers) = (search.stations(:washer, outlooks), search.stations(:dryer, outlooks))
  var drafts = search.first_drafts(outlooks)

  // A grace period that's still to come slows the search, so it's dropped if it's out of reach.
  if window.grace is some(grace) {
    is_in_reach = drafts.any(draft => search.latest_end(draft, washers, dryers) > grace.start)
    if not is_in_reach { search.window.grace = none }
  }

  for washer in washers {
    var kept = Map<[Bool; max_loads], List<Draft>>()
    for draft in drafts { search.add_washes(draft, washer, edit kept) }
    drafts = kept.values().flat_map(group => group)
  }

  // The sooner a good plan is found, the less of the rest has to be tried.
  drafts.sort_by(draft => draft.left_out())

  var best: Choice? = none
  for draft in drafts { search.add_dries(draft, dryers, edit best) }
  best
}

// There's one for each choice among the loads that are in a washer already.
fn Search.first_drafts(self, outlooks: [Outlook]) -> List<Draft> {
  var drafts: List<Draft> = [Draft {}]
  for index, load in @loads {
    washed = washed_at(load, outlooks) else continue
    var with_load = copy drafts
    for edit draft in with_load { draft.stages[index] = :wet(washed) }
    drafts.append(with_load)
  }

  drafts
}

fn Search.stations(self, kind: Kind, outlooks: [Outlook]) -> List<Station> {
  var stations = List<Station>()
  for position, outlook in outlooks {
    is_repeat = outlooks[..position].any(earlier => earlier.machine.is_same_as(outlook.machine))
    if outlook.machine.kind != kind or is_repeat { continue }

    free = max(@window.start, emptied_at(outlook, @loads, outlooks))
    stations.push(Station { machine_index: position, free, usual_length: outlook.usual_length })
  }

  stations
}

// Adds the draft to those that are kept for its loads, and then each way to go on in this washer.
fn Search.add_washes(
  self,
  draft: Draft,
  washer: Station,
  edit kept: Map<[Bool; max_loads], List<Draft>>,
) {
  edit rivals = kept.get_or_insert(draft.left_out(), [])
  if not rivals.any(rival => @is_sure_to_match(rival, draft)) {
    rivals.retain(rival => not @is_sure_to_match(draft, rival))
    rivals.push(draft)
  }

  for index, load in @loads {
    if draft.stages[index] is not :left_out { continue }

    program = load.program(:washer) else continue
    span = @first_span(washer, washer.free, program) else continue
    stage: Stage = if load.program(:dryer) is none { :done(span.end) } else { :wet(span.end) }
    @add_washes(@with_step(copy draft, index, washer, span, stage), washer.after(span), edit kept)
  }
}

// However `other` is completed, the same steps make as good a plan of `draft`, which has the same
// loads.
fn Search.is_sure_to_match(self, draft: Draft, other: Draft) -> Bool {
  if draft.begins_in_period < other.begins_in_period { return false }
  if draft.keeps_booking < other.keeps_booking { return false }

  // If the grace period is still to come, a dry that's sooner could be over before it begins.
  if @window.grace is some(grace) and grace.start > @window.start and not draft.keeps_booking {
    return draft.stages == other.stages
  }

  for index, stage in draft.stages {
    if stage.time() is some(time) and other.stages[index].time() is some(limit) and time > limit {
      return false
    }
  }

  true
}

// Tries each way to dry the wet loads. Each dryer is given all of its loads before the next is.
fn Search.add_dries(self, draft: Draft, dryers: [Station], edit best: Choice?) {
  rank = @best_hope(draft, dryers) else return
  if best is some(choice) and choice.rank <= rank { return }
  if not draft.stages.any(stage => stage is :wet(_)) {
    best = Choice { order: draft.order, rank }
    return
  }

  for position, dryer in dryers {
    var remaining = copy dryers[position..]
    for index, stage in draft.stages {
      :wet(washed) = stage else continue
      span = @first_dry(index, washed, dryer) else continue
      remaining[0] = dryer.after(span)
      @add_dries(@with_step(copy draft, index, dryer, span, :done(span.end)), remaining, edit best)
    }
  }
}

// Ranks the draft as if each wet load had the dryers to itself, which no real plan can beat. With
// no wet load, that's its own rank. Returns none if it can't be made into a plan.
fn Search.best_hope(self, draft: Draft, dryers: [Station]) -> Rank? {
  var done = [@window.start; max_loads]
  var may_begin_in_period = draft.begins_in_period, may_keep_booking = draft.keeps_booking
  for index, stage in draft.stages {
    match stage {
      :left_out => {}
      :done(time) => done[index] = time
      :wet(washed) => {
        var soonest: Moment? = none
        for dryer in dryers {
          span = @first_dry(index, washed, dryer) else continue
          soonest = min(span.end, soonest else span.end)
          if span.start < @window.period_end { may_begin_in_period = true }
          if @window.grace is some(grace) and span.start <= grace.end { may_keep_booking = true }
        }

        done[index] = try soonest
      }
    }
  }

  if not may_begin_in_period { return none }
  if may_keep_booking and not draft.keeps_booking and @window.grace is some(grace) {
    may_keep_booking = @latest_end(draft, [], dryers) > grace.start
  }

  Rank {
    misses_grace: not may_keep_booking,
    is_left_out: draft.left_out(),
    end: try done.max(),
    done,
  }
}

// No step that's added to the draft on these machines can end after this. It's as if each waited
// for all of the others, and then took the slowest machine.
fn Search.latest_end(self, draft: Draft, washers: [Station], dryers: [Station]) -> Moment {
  var start = @window.start, length = 0m
  for station in washers { start = max(start, station.free) }
  for station in dryers { start = max(start, station.free) }
  for index, load in @loads {
    stage = draft.stages[index]
    if stage is :wet(washed) {
      start = max(start, washed)
      length += longest_turn(load.program(:dryer), dryers)
    } else if stage is :left_out and not washers.is_empty() {
      length += longest_turn(load.program(:washer), washers)
      length += longest_turn(load.program(:dryer), dryers)
    }
  }

  min(start + length, @window.deadline.time())
}

// It includes the time to move the load, and the wait for a whole minute.
fn longest_turn(program: Program?, stations: [Station]) -> Duration {
  asked = program else return 0m
  slowest = stations.max_by(station => station.usual_length) else return 0m
  moving_time + 1m + (asked.length else slowest.usual_length)
}

fn Search.first_dry(self, index: Size, washed: Moment, dryer: Station) -> Span? {
  program = @loads[index].program(:dryer) else panic("only a load with a dry is left wet")
  @first_span(dryer, max(dryer.free, washed + moving_time), program)
}

// Returns none if it wouldn't be over in time.
fn Search.first_span(self, station: Station, from: Moment, program: Program) -> Span? {
  start = from.round_up(1m)
  length = program.length else station.usual_length
  if length > @window.deadline.time() - start { return none }
  Span { start, end: start + length }
}

fn Search.with_step(
  self,
  take draft: Draft,
  index: Size,
  station: Station,
  span: Span,
  stage: Stage,
) -> Draft {
  draft.order.push(Assignment { load_index: index, machine_index: station.machine_index })
  draft.stages[index] = stage
  if span.start < @window.period_end { draft.begins_in_period = true }
  if @window.grace is some(grace) and span.runs_during(grace) { draft.keeps_booking = true }
  draft
}

fn Station.after(self, span: Span) -> Station { Station { ..self, free: span.end + moving_time } }

fn Draft.left_out(self) -> [Bool; max_loads] {
  var is_left_out = [false; max_loads]
  for index, stage in @stages { is_left_out[index] = stage is :left_out }
  is_left_out
}
