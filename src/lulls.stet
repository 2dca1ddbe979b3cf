// Finds the lulls in a machine's readings, which are the quiets that end its cycles. There are two
// kinds.
//
// A rest has a whole allowed pause with no touch in it, and only a rest makes a machine free. A
// soaking wash may turn its drum as faintly as a touch, so the quiets on either side of one can't
// be added up.
//
// The other kind is as long as the pause, but has touches that keep it from being a rest. It
// follows a run that wound down, so they're taken for an opened door and not for the drum.
import ./phases { has_last_run_wound_down }
import ./power { PowerLog, is_shown_quiet }
import ./profiles { profile }
import ./times { Span }
import ./touches { is_work }

// The meter showed nothing above standby, not even a touch, for at least the allowed pause.
pub spec fn is_whole_pause(log: PowerLog, pause: Span) -> Bool {
  pause.end - pause.start >= log.machine.allowed_pause
    and is_shown_quiet(log.metered, log.machine.standby_watts, pause)
}

// The span has a whole pause in it, and apart from that only quiet and touches.
pub spec fn is_rest(log: PowerLog, span: Span) -> Bool {
  is_shown_quiet(log.readings, log.machine.standby_watts, span)
    and any pause: Span { span.covers(pause) and is_whole_pause(log, pause) }
}

pub spec fn begins_with_work(log: PowerLog, cycle: Span) -> Bool {
  any i, reading in log.metered {
    reading.at == cycle.start and is_work(log.metered, i, log.machine.standby_watts)
  }
}

// The run begins with work, and there's none from its end until this time.
spec fn is_last_before(log: PowerLog, run: Span, time: Moment) -> Bool {
  begins_with_work(log, run) and run.start < run.end <= time and every reading in log.readings {
    if run.end <= reading.at <= time { reading.watts <= log.machine.standby_watts }
  }
}

pub spec fn is_lull(log: PowerLog, span: Span) -> Bool {
  is_rest(log, span)
    or (span.end - span.start >= log.machine.allowed_pause
      and is_shown_quiet(log.readings, log.machine.standby_watts, span)
      and any run: Span {
        is_last_before(log, run, span.start) and winds_down(log, run)
      })
}

// Only a rest goes on to the latest reading, and no rest comes after the last of them.
pub spec fn agree_with_rests(log: PowerLog, lulls: [Span]) -> Bool {
  (every lull in lulls {
    log.quiet_spells.has(lull)
      and (is_rest(log, lull) or log.readings.any(reading => lull.end < reading.at))
  })
    and every span: Span {
      if is_rest(log, span) { lulls.last() is some(last) and span.end <= last.end }
    }
}

pub fn find_lulls(log: PowerLog) -> List<Span> {
  claim every lull in result { is_lull(log, lull) }
  claim agree_with_rests(log, result)

  rests = find_rests(log)
  last_work = log.readings.last_where(reading => log.is_work(reading))?.at
  var lulls = List<Span>()
  for i, quiet in log.quiet_spells {
    invariant every done in log.quiet_spells[..i] {
      if rests.has(done) { lulls.last() is some(last) and done.end <= last.end }
    }

    if quiet.length() < log.machine.allowed_pause { continue }

    if not rests.has(quiet) {
      if not has_moved_on(quiet, last_work, rests) { continue }
      if not follows_wind_down(log, quiet, lulls) { continue }
    }

    lulls.push(quiet)
  }

  lulls
}

// Whether the machine has worked or rested since the quiet. Until then it's still in use, so its
// cycle has to go on.
fn has_moved_on(quiet: Span, last_work: Moment?, rests: [Span]) -> Bool {
  (last_work is some(worked) and quiet.end < worked)
    or (rests.last() is some(rest) and quiet.end < rest.start)
}

fn follows_wind_down(log: PowerLog, quiet: Span, earlier_lulls: [Span]) -> Bool {
  run_before(log, quiet, earlier_lulls) is some(run) and winds_down(log, run)
}

// Returns the run that a quiet spell follows, from its first work to the first reading after its
// last. Returns none if an outage has come since, which may hide another run.
fn run_before(log: PowerLog, quiet: Span, earlier_lulls: [Span]) -> Span? {
  claim if result is some(run) { is_last_before(log, run, quiet.start) }

  readings = log.readings[..log.readings.partition_point(reading => reading.at <= quiet.start)]
  last = try readings.find_last_where(reading => log.is_work(reading))
  last_work = readings[last].at

  // A spin is judged against the rest of its own run, so another's work has to be left out. No run
  // lasts longer than the longest program, goes on across a lull, or is known to across an outage.
  by_length = last_work - log.machine.longest_program
  after_lull = earlier_lulls.last_where(lull => lull.end < last_work)?.end else by_length
  earliest = max(by_length, max(after_lull, log.watched_since(quiet.start)))

  within_reach = log.readings_in(Span { start: earliest, end: last_work })
  first = try within_reach.first_where(reading => log.is_work(reading))
  Span { start: first.at, end: readings[last + 1].at }
}

fn winds_down(log: PowerLog, run: Span) -> Bool {
  has_last_run_wound_down(log.machine, profile(log, run))
}

fn find_rests(log: PowerLog) -> List<Span> {
  claim every rest in result { log.quiet_spells.has(rest) and is_rest(log, rest) }
  claim every span: Span {
    if is_rest(log, span) { result.last() is some(last) and span.end <= last.end }
  }

  pauses = log.untouched_spells.filter(spell => spell.length() >= log.machine.allowed_pause)
  found = log.quiet_spells.filter(spell => {
    spell.length() >= log.machine.allowed_pause and pauses.any(pause => spell.covers(pause))
  })

  prove every pause: Span {
    if is_whole_pause(log, pause) {
      any whole in pauses { whole.covers(pause) }
    }
  }

  prove every whole in pauses {
    is_shown_quiet(log.readings, log.machine.standby_watts, whole)
      and log.is_quiet_throughout(whole)
  }

  prove every span: Span {
    if is_rest(log, span) {
      log.is_quiet_throughout(span) and any rest in found { span.end <= rest.end }
    }
  }

  prove every rest in found { found.last() is some(last) and rest.end <= last.end }

  found
}
