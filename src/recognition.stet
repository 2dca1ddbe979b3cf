// Works out what a running machine is doing, and when it will finish, from its earlier cycles.
import ./alignment { Fit, close_fit, difference }
import ./examples { Example }
import ./machines { Machine, Watts }
import ./phases { Phase, has_wound_down }
import ./power { PowerLog, is_shown_quiet }
import ./profiles { Minute, profile }
import ./runs { last_run_start }
import ./times { Span }

// A cycle is nearly as close as the closest if it costs at most this many times as much, plus the
// slack. The costs are alignment.stet's. The ratio lets a long run's small differences add up, and
// the slack keeps an almost perfect match from shutting out others that began alike.
const nearly_as_close_ratio = 1.5
const nearly_as_close_slack = 3.0

// A minute has the phase of the one that it's lined up with only if their `difference` is at most
// this. It's a ratio of about 1.65, which is less than the 2 that tells a spin from washing.
const same_phase_difference = 0.5

pub type Forecast =
  | recognized(Estimate)
  | quiet_at_end(Moment)  // Every similar cycle had ended here. It's been quiet since this time.
  | unfamiliar
  | start_unseen  // There's no telling which part of an earlier cycle to compare it with.

pub data Estimate {
  phase: Phase?,  // None if the latest minute is unlike the similar cycles.
  finish: Span,
  similar_cycles: Size,
}

// An earlier cycle that the current one is close to.
data Match { example: read Example, fit: Fit }

// `cycle` is the current one so far, and has been watched from its start.
pub fn forecast(log: PowerLog, cycle: Span, examples: [Example]) -> Forecast {
  // Whatever the comparison finds, it never puts the finish before the latest reading.
  claim if result is :recognized(estimate) {
    cycle.end <= estimate.finish.start <= estimate.finish.end
  }

  claim if result is :quiet_at_end(since) {
    is_shown_quiet(log.metered, log.machine.standby_watts, Span { start: since, end: cycle.end })
  }

  whole = profile(log, cycle)
  run_start = last_run_start(whole, examples, log.machine) else return :unfamiliar
  run = whole[run_start..]
  matches = best_matches(run, examples, log.machine)
  if matches.is_empty() { return :unfamiliar }

  if matches.all(each => each.has_ended())
      and log.untouched_spells.last() is some(spell)
      and spell.end == cycle.end {
    return :quiet_at_end(spell.start)
  }

  latest_watts = run[run.size - 1].watts
  :recognized(Estimate {
    phase: matches.filter_map(each => each.phase(latest_watts)).first(),
    finish: finish_range(cycle.end, matches.map(each => each.minutes_left())),
    similar_cycles: matches.size,
  })
}

// Returns the closest earlier cycle, followed by all those that are nearly as close. Programs often
// begin alike, so there may be several kinds among them.
fn best_matches(run: [Minute], examples: [Example], machine: Machine) -> List<Match> {
  is_wound_down = has_wound_down(machine, run)
  var matches = List<Match>()
  for example in examples {
    fit = fit_to(run, is_wound_down, example, machine) else continue
    matches.push(Match { example, fit })
  }

  matches.sort_by(each => each.fit.cost)
  best_cost = matches.first()?.fit.cost else return matches
  most_cost = nearly_as_close_ratio * best_cost + nearly_as_close_slack
  matches.retain(each => each.fit.cost <= most_cost)
  matches
}

// Returns none if the run isn't like the example. A run that hasn't wound down can't be past the
// point at which the example had. A missing spin costs little in a long line-up, but it's what
// tells a soak from the end, and from the display that's lit after it.
fn fit_to(run: [Minute], is_wound_down: Bool, example: Example, machine: Machine) -> Fit? {
  if not is_wound_down and example.until_wound_down() is some(program) {
    fit = try close_fit(run, program, machine.standby_watts)
    return if fit.is_past_end(program) { none } else { fit }
  }

  close_fit(run, example, machine.standby_watts)
}

fn Match.has_ended(self) -> Bool { @fit.is_past_end(@example) }

fn Match.minutes_left(self) -> Int {
  if @has_ended() { 0 } else { @example.minutes.size - @fit.done }
}

// The phase at this point of the example, if it drew roughly the same power there.
fn Match.phase(self, watts: Watts) -> Phase? {
  minute = try @example.minutes.get(@fit.done - 1)
  if difference(minute.watts, watts) > same_phase_difference { return none }
  @example.phases[@fit.done - 1]
}

// Spans what the similar cycles had left, with a margin that narrows as the end gets near.
fn finish_range(from: Moment, minutes_left: [Int]) -> Span {
  least = minutes_left.min() else panic("there's a match")
  most = minutes_left.max() else panic("there's a match")
  Span { start: from + 1m * max(least - margin(least), 0), end: from + 1m * (most + margin(most)) }
}

// Three minutes, and an eighth of the time that's left.
fn margin(minutes_left: Int) -> Int { 3 + minutes_left / 8 }
