// Splits a machine's readings into cycles. Only a rest makes a machine free, and a rest is a quiet
// spell that has a whole allowed pause with no touch in it. A soaking wash may turn its drum as
// faintly as a touch, so the quiets on either side of one can't be added up.
//
// A cycle ends at a lull. That's a rest, or a quiet after a spin or a cool tumble that would have
// been one but for its touches, once the machine has worked again or rested.
import ./power { PowerLog, Reading, is_shown_quiet, is_watched_after, max_gap }
import ./profiles { has_last_run_wound_down, profile }
import ./times { Span }
import ./touches { is_work }

// Anything shorter isn't a run, even if it's more than a touch.
const shortest_cycle: Duration = 5m

pub type State =
  | free
  | in_cycle(Span)  // From the first activity after the last lull or outage, to the latest reading.
  | unconfirmed     // It's been quiet since a break in the readings, but that may be a soak.
  | silent          // The meter has sent nothing lately.

// The meter showed nothing above standby, not even a touch, for at least the allowed pause.
pub spec fn is_whole_pause(log: PowerLog, pause: Span) -> Bool {
  pause.end - pause.start >= log.machine.allowed_pause
    and is_shown_quiet(log.metered, log.machine.standby_watts, pause)
}

// The span has a whole pause in it, and apart from that only quiet and touches.
spec fn is_rest(log: PowerLog, span: Span) -> Bool {
  is_shown_quiet(log.readings, log.machine.standby_watts, span)
    and any pause: Span { span.covers(pause) and is_whole_pause(log, pause) }
}

// The run begins with work, and there's none from its end until this time.
spec fn is_last_before(log: PowerLog, run: Span, time: Moment) -> Bool {
  begins_with_work(log, run) and run.start < run.end <= time and every reading in log.readings {
    if run.end <= reading.at <= time { reading.watts <= log.machine.standby_watts }
  }
}

spec fn is_lull(log: PowerLog, span: Span) -> Bool {
  is_rest(log, span)
    or (span.end - span.start >= log.machine.allowed_pause
      and is_shown_quiet(log.readings, log.machine.standby_watts, span)
      and any run: Span {
        is_last_before(log, run, span.start) and winds_down(log, run)
      })
}

spec fn has_lull_from(log: PowerLog, start: Moment) -> Bool {
  any lull: Span { lull.start == start and is_lull(log, lull) }
}

// The latest reading is recent, and is the end of a rest.
pub spec fn is_at_rest(log: PowerLog, now: Moment) -> Bool {
  log.readings.last() is some(latest)
    and now - latest.at <= 90s
    and any rest: Span { rest.end == latest.at and is_rest(log, rest) }
}

spec fn begins_with_work(log: PowerLog, cycle: Span) -> Bool {
  any i, reading in log.metered {
    reading.at == cycle.start and is_work(log.metered, i, log.machine.standby_watts)
  }
}

pub spec fn is_watched_since_a_lull(log: PowerLog) -> Bool {
  any spell in log.quiet_spells { is_lull(log, spell) and is_watched_after(log, spell.end) }
}

// The machine is working, and no reading in the 90 seconds before says that it already was. That's
// how a new run would look, if the machine was reloaded within the allowed pause.
pub spec fn may_begin_run(log: PowerLog, reading: Reading) -> Bool {
  reading.watts > log.machine.standby_watts and every earlier in log.readings {
    if earlier.at < reading.at and earlier.watts > log.machine.standby_watts {
      reading.at - earlier.at > 90s
    }
  }
}

fn rests(log: PowerLog) -> List<Span> {
  claim every rest in result { log.quiet_spells.has(rest) and is_rest(log, rest) }
  claim every span: Span {
    if is_rest(log, span) { result.last() is some(last) and span.end <= last.end }
  }

  pauses = log.untouched_spells.filter(spell => spell.length() >= log.machine.allowed_pause)
  found = log.quiet_spells.filter(spell => {
    spell.length() >= log.machine.allowed_pause and pauses.any(pause => spell.covers(pause))
  })

  prove every pause: Span {
    if is_whole_pause(log, pause) {
      any whole in pauses { whole.covers(pause) }
    }
  }

  prove every whole in pauses {
    is_shown_quiet(log.readings, log.machine.standby_watts, whole)
      and log.is_quiet_throughout(whole)
  }

  prove every span: Span {
    if is_rest(log, span) {
      log.is_quiet_throughout(span) and any rest in found { span.end <= rest.end }
    }
  }

  prove every rest in found { found.last() is some(last) and rest.end <= last.end }

  found
}

fn lulls(log: PowerLog) -> List<Span> {
  claim every lull in result { log.quiet_spells.has(lull) and is_lull(log, lull) }
  claim every span: Span {
    if is_rest(log, span) { result.last() is some(last) and span.end <= last.end }
  }

  all_rests = rests(log)
  last_work = log.readings.last_where(reading => log.is_work(reading))
  var found = List<Span>()
  for i, spell in log.quiet_spells {
    invariant every done in log.quiet_spells[..i] {
      if all_rests.has(done) { found.last() is some(last) and done.end <= last.end }
    }

    if spell.length() < log.machine.allowed_pause { continue }

    is_over = (last_work is some(work) and spell.end < work.at)
      or (all_rests.last() is some(rest) and spell.end < rest.start)
    if all_rests.has(spell)
        or (is_over and run_before(log, spell, found) is some(run) and winds_down(log, run)) {
      found.push(spell)
    }
  }

  found
}

// Returns the run that a quiet spell follows, from its first work to the first reading after its
// last. Returns none if an outage has come since, which may hide another run.
fn run_before(log: PowerLog, quiet: Span, earlier_lulls: [Span]) -> Span? {
  claim if result is some(run) { is_last_before(log, run, quiet.start) }

  readings = log.readings[..log.readings.partition_point(reading => reading.at <= quiet.start)]
  last = try readings.find_last_where(reading => log.is_work(reading))
  last_work = readings[last].at

  // A spin is judged against the rest of its own run, so another's work has to be left out. No run
  // lasts longer than the longest program, goes on across a lull, or is known to across an outage.
  by_length = last_work - log.machine.longest_program
  after_lull = earlier_lulls.last_where(lull => lull.end < last_work)?.end else by_length
  earliest = max(by_length, max(after_lull, log.watched_since(quiet.start)))

  within_reach = log.readings_in(Span { start: earliest, end: last_work })
  first = try within_reach.first_where(reading => log.is_work(reading))
  Span { start: first.at, end: readings[last + 1].at }
}

fn winds_down(log: PowerLog, run: Span) -> Bool {
  has_last_run_wound_down(log.machine, profile(log, run))
}

// Whether there's been a lull since the last outage. If not, there's no telling how long the
// current cycle has been going.
pub fn is_start_seen(log: PowerLog) -> Bool {
  claim if result { is_watched_since_a_lull(log) }

  latest = log.readings.last() else return false
  lulls(log).last() is some(lull) and log.watched_since(latest.at) <= lull.end
}

pub fn state(log: PowerLog, now: Moment) -> State {
  // **A soak isn't a finish.**
  claim (result is :free) == is_at_rest(log, now)

  // Nobody is sent to a machine that was working a moment ago, or that nothing is known about.
  claim if result is :free and log.readings.all(reading => reading.at <= now) {
    every reading in log.readings {
      if reading.watts > log.machine.standby_watts { now - reading.at > log.machine.allowed_pause }
    }
  }

  // However faintly a wash stirs between its soaks, they never add up to a finish.
  claim if result is :free {
    any pause: Span {
      is_whole_pause(log, pause) and every i, reading in log.metered {
        if is_work(log.metered, i, log.machine.standby_watts) { reading.at < pause.start }
      }
    }
  }

  // **A touch alone never puts a machine in use.**
  claim if result is :in_cycle(cycle) { begins_with_work(log, cycle) }

  claim (result is :silent) == not log.readings.any(reading => now - reading.at <= 90s)

  // A cycle never reaches back past a rest, or its longest program would be over too soon.
  claim if result is :in_cycle(cycle) {
    log.readings.last() is some(latest) and cycle.end == latest.at and every quiet: Span {
      if cycle.start <= quiet.start
          and is_shown_quiet(log.metered, log.machine.standby_watts, quiet) {
        quiet.end - quiet.start < log.machine.allowed_pause
      }
    }
  }

  // Nor does it reach back past an outage, in which one wash could have ended and another begun.
  claim if result is :in_cycle(cycle) { is_watched_after(log, cycle.start) }

  latest = log.readings.last() else return :silent
  if now - latest.at > max_gap { return :silent }

  if rests(log).last() is some(rest) and rest.end == latest.at { return :free }

  idle_until = lulls(log).last()?.end else log.readings[0].at
  recent =
    log.readings_in(Span { start: max(idle_until, log.watched_since(latest.at)), end: latest.at })
  first_work = recent.first_where(reading => log.is_work(reading)) else return :unconfirmed
  :in_cycle(Span { start: first_work.at, end: latest.at })
}

// Returns the latest time at which the current run may have begun.
pub fn latest_possible_start(log: PowerLog, cycle_start: Moment) -> Moment {
  claim cycle_start <= result
  claim every reading in log.readings {
    if may_begin_run(log, reading) { reading.at <= result }
  }

  claim result == cycle_start
    or any reading in log.readings { reading.at == result and may_begin_run(log, reading) }

  var start = cycle_start, last_work: Moment? = none
  for i, reading in log.readings {
    invariant every earlier in log.readings[..i] {
      if earlier.watts > log.machine.standby_watts {
        last_work is some(worked) and earlier.at <= worked
      }
    }

    invariant if last_work is some(worked) {
      any earlier in log.readings[..i] {
        earlier.at == worked and earlier.watts > log.machine.standby_watts
      }
    }

    if not log.is_work(reading) { continue }

    was_working = last_work is some(worked) and reading.at - worked <= max_gap
    if not was_working { start = max(start, reading.at) }
    last_work = reading.at
  }

  start
}

// Returns the finished cycles that are fit to learn from, oldest first. Each was seen from one lull
// to the next without a break, and is no longer than a single program can be.
pub fn earlier_cycles(log: PowerLog) -> List<Span> {
  // **A soak isn't a finish** in the past either, unless it follows a spin.
  claim every cycle in result { has_lull_from(log, cycle.end) }
  claim every cycle in result { begins_with_work(log, cycle) }

  all_lulls = lulls(log)
  var cycles = List<Span>()
  for i in 1..all_lulls.size {
    invariant every cycle in cycles { begins_with_work(log, cycle) }

    unrested = Span { start: all_lulls[i - 1].end, end: all_lulls[i].start }
    if log.has_break_in(unrested) { continue }

    between = log.readings_in(unrested)
    cycle = Span { start: between[1].at, end: all_lulls[i].start }

    // A lull ends only at work or at a break, and there's no break here.
    prove between[0].at == all_lulls[i - 1].end
    prove between[1].at - between[0].at <= max_gap
    prove between[1].watts > log.machine.standby_watts
    prove begins_with_work(log, cycle)

    if shortest_cycle <= cycle.length() <= log.machine.longest_program { cycles.push(cycle) }
  }

  cycles
}
