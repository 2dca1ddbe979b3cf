// Splits a machine's readings into cycles, each of which is its work from one lull to the next.
import ./lulls { agree_with_rests, begins_with_work, find_lulls, is_lull, is_rest, is_whole_pause }
import ./power { PowerLog, Reading, is_shown_quiet, is_watched_after, max_gap }
import ./times { Span }
import ./touches { is_work }

// Anything shorter isn't a run, even if it's more than a touch.
const shortest_cycle: Duration = 5m

pub type State =
  | free
  | in_cycle(Span)  // From the first work after the last lull or outage, to the latest reading.
  | unconfirmed     // It's been quiet since a break in the readings, but that may be a soak.
  | silent          // The meter has sent nothing lately.

pub data Cycles {
  state: State,
  // Whether there's been a lull since the last outage. If not, there's no telling how long the
  // current cycle has been going.
  is_start_seen: Bool,
  earlier: List<Span>,  // The finished cycles that are fit to learn from, oldest first.
}

spec fn has_lull_from(log: PowerLog, start: Moment) -> Bool {
  any lull: Span { lull.start == start and is_lull(log, lull) }
}

// The latest reading is recent, and is the end of a rest.
pub spec fn is_at_rest(log: PowerLog, now: Moment) -> Bool {
  log.readings.last() is some(latest)
    and now - latest.at <= 90s
    and any rest: Span { rest.end == latest.at and is_rest(log, rest) }
}

pub spec fn is_watched_since_a_lull(log: PowerLog) -> Bool {
  any spell in log.quiet_spells { is_lull(log, spell) and is_watched_after(log, spell.end) }
}

// The machine is working, and no reading in the 90 seconds before says that it already was. That's
// how a new run would look, if the machine was reloaded within the allowed pause.
pub spec fn may_begin_run(log: PowerLog, reading: Reading) -> Bool {
  reading.watts > log.machine.standby_watts and every earlier in log.readings {
    if earlier.at < reading.at and earlier.watts > log.machine.standby_watts {
      reading.at - earlier.at > 90s
    }
  }
}

pub fn cycles_of(log: PowerLog, now: Moment) -> Cycles {
  claim if result.is_start_seen { is_watched_since_a_lull(log) }

  // **A soak isn't a finish,** even in the past, unless it follows a spin.
  claim every cycle in result.earlier { has_lull_from(log, cycle.end) }

  lulls = find_lulls(log)
  Cycles {
    state: state(log, lulls, now),
    is_start_seen: is_start_seen(log, lulls),
    earlier: earlier_cycles(log, lulls),
  }
}

fn is_start_seen(log: PowerLog, lulls: [Span]) -> Bool {
  claim if result {
    lulls.last() is some(lull) and is_watched_after(log, lull.end)
  }

  latest = log.readings.last() else return false
  lulls.last() is some(lull) and log.watched_since(latest.at) <= lull.end
}

fn state(log: PowerLog, lulls: [Span], now: Moment) -> State {
  proved require agree_with_rests(log, lulls)

  // **A soak isn't a finish.**
  claim (result is :free) == is_at_rest(log, now)

  // Nobody is sent to a machine that was working a moment ago, or that nothing is known about.
  claim if result is :free and log.readings.all(reading => reading.at <= now) {
    every reading in log.readings {
      if reading.watts > log.machine.standby_watts { now - reading.at > log.machine.allowed_pause }
    }
  }

  // However faintly a wash stirs between its soaks, they never add up to a finish.
  claim if result is :free {
    any pause: Span {
      is_whole_pause(log, pause) and every i, reading in log.metered {
        if is_work(log.metered, i, log.machine.standby_watts) { reading.at < pause.start }
      }
    }
  }

  // **A touch alone never puts a machine in use.**
  claim if result is :in_cycle(cycle) { begins_with_work(log, cycle) }

  claim (result is :silent) == not log.readings.any(reading => now - reading.at <= 90s)

  // A cycle never reaches back past a rest, or its longest program would be over too soon.
  claim if result is :in_cycle(cycle) {
    log.readings.last() is some(latest) and cycle.end == latest.at and every quiet: Span {
      if cycle.start <= quiet.start
          and is_shown_quiet(log.metered, log.machine.standby_watts, quiet) {
        quiet.end - quiet.start < log.machine.allowed_pause
      }
    }
  }

  // Nor does it reach back past an outage, in which one wash could have ended and another begun.
  claim if result is :in_cycle(cycle) { is_watched_after(log, cycle.start) }

  latest = log.readings.last() else return :silent
  if now - latest.at > max_gap { return :silent }

  // A lull that goes on to the latest reading can only be a rest.
  if lulls.last() is some(lull) and lull.end == latest.at { return :free }

  idle_until = lulls.last()?.end else log.readings[0].at
  since = max(idle_until, log.watched_since(latest.at))
  recent = log.readings_in(Span { start: since, end: latest.at })
  first_work = recent.first_where(reading => log.is_work(reading)) else return :unconfirmed
  :in_cycle(Span { start: first_work.at, end: latest.at })
}

// Each was seen from one lull to the next without a break, and is no longer than a single program
// can be.
fn earlier_cycles(log: PowerLog, lulls: [Span]) -> List<Span> {
  proved require every lull in lulls { log.quiet_spells.has(lull) }
  claim every cycle in result { lulls.any(lull => lull.start == cycle.end) }
  claim every cycle in result { begins_with_work(log, cycle) }

  var cycles = List<Span>()
  for i in 1..lulls.size {
    unrested = Span { start: lulls[i - 1].end, end: lulls[i].start }
    if log.has_break_in(unrested) { continue }

    between = log.readings_in(unrested)
    cycle = Span { start: between[1].at, end: lulls[i].start }

    prove between[0].at == lulls[i - 1].end

    // A lull ends only at work or at a break, and there's no break here.
    prove between[1].watts > log.machine.standby_watts

    if shortest_cycle <= cycle.length() <= log.machine.longest_program { cycles.push(cycle) }
  }

  cycles
}

// Returns the latest time at which the current run may have begun.
pub fn latest_possible_start(log: PowerLog, cycle_start: Moment) -> Moment {
  claim cycle_start <= result
  claim every reading in log.readings {
    if may_begin_run(log, reading) { reading.at <= result }
  }

  claim result == cycle_start
    or any reading in log.readings { reading.at == result and may_begin_run(log, reading) }

  var start = cycle_start, last_work: Moment? = none
  for i, reading in log.readings {
    invariant every earlier in log.readings[..i] {
      if earlier.watts > log.machine.standby_watts {
        last_work is some(worked) and earlier.at <= worked
      }
    }

    invariant if last_work is some(worked) {
      any earlier in log.readings[..i] {
        earlier.at == worked and earlier.watts > log.machine.standby_watts
      }
    }

    if not log.is_work(reading) { continue }

    was_working = last_work is some(worked) and reading.at - worked <= max_gap
    if not was_working { start = max(start, reading.at) }
    last_work = reading.at
  }

  start
}
