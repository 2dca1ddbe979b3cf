// One machine's power readings, the breaks in them, and the spells in which they show that it did
// nothing.
import ./machines { Machine, Watts }
import ./times { Span }
import ./touches { differ_by_touches, without_touches }

// Meters report at least once a minute, so readings further apart than this have a break between.
pub const max_gap: Duration = 90s

pub data Reading { at: Moment, watts: Watts }

spec fn is_in_order(readings: [Reading]) -> Bool {
  every j in 0..readings.size {
    every i in 0..j { readings[i].at < readings[j].at }
  }
}

pub spec fn is_kept(sent: Reading, readings: [Reading]) -> Bool {
  any kept in readings { kept.at == sent.at and kept.watts >= sent.watts }
}

// The readings reach both ends of the span, no break touches it, and none in it is above standby.
// Where an end falls between two readings, the one outside the span has to be quiet too, since the
// machine may have been working at any time between them.
pub spec fn is_shown_quiet(readings: [Reading], standby: Int, span: Span) -> Bool {
  readings.size > 0
    and readings[0].at <= span.start
    and span.end <= readings[readings.size - 1].at
    and every i in 1..readings.size {
      if readings[i - 1].at < span.end and span.start < readings[i].at {
        readings[i].at - readings[i - 1].at <= 90s
          and readings[i - 1].watts <= standby
          and readings[i].watts <= standby
      }
    }
    and every reading in readings {
      if span.start <= reading.at <= span.end { reading.watts <= standby }
    }
}

// Every quiet reading is in a spell, and a spell ends only where the quiet or the readings do.
spec fn misses_no_quiet(spells: [Span], readings: [Reading], standby: Watts) -> Bool {
  (every reading in readings {
    if reading.watts <= standby {
      any spell in spells { spell.start <= reading.at <= spell.end }
    }
  }) and every spell in spells { is_end_of_quiet(spell.end, readings, standby) }
}

spec fn is_end_of_quiet(time: Moment, readings: [Reading], standby: Watts) -> Bool {
  any i in 0..readings.size {
    readings[i].at == time
      and (i + 1 == readings.size
        or readings[i + 1].watts > standby
        or readings[i + 1].at - time > 90s)
  }
}

spec fn end_in_order(spells: [Span]) -> Bool {
  every j in 0..spells.size {
    every i in 0..j { spells[i].end < spells[j].end }
  }
}

spec fn misses_no_break(breaks: [Span], readings: [Reading]) -> Bool {
  every i in 1..readings.size {
    if readings[i].at - readings[i - 1].at > 90s {
      any gap in breaks {
        gap.start == readings[i - 1].at and gap.end == readings[i].at
      }
    }
  }
}

// No break in the readings after this time is long enough to hide a rest.
pub spec fn is_watched_after(log: PowerLog, time: Moment) -> Bool {
  every i in 1..log.readings.size {
    gap = log.readings[i].at - log.readings[i - 1].at
    if time < log.readings[i].at { gap <= 90s or gap < log.machine.allowed_pause }
  }
}

pub type PowerLog {
  pub readonly machine: Machine,
  pub readonly metered: ProofOnly<List<Reading>>,  // What the meter sent.
  pub readonly readings: List<Reading>,            // The same, with each touch taken for standby.
  // Each longest series of unbroken readings at standby, from its first reading to its last.
  pub readonly quiet_spells: List<Span>,
  pub readonly untouched_spells: List<Span>,  // The same, but a touch ends one too.
  breaks: List<Span>,  // Each is from the reading before it to the one after.
}
  claim is_in_order(@metered)
  claim is_in_order(@readings)
  claim differ_by_touches(@readings, @metered, @machine.standby_watts)
  claim every spell in @quiet_spells { is_shown_quiet(@readings, @machine.standby_watts, spell) }
  claim misses_no_quiet(@quiet_spells, @readings, @machine.standby_watts)
  claim end_in_order(@quiet_spells)
  claim every spell in @untouched_spells { is_shown_quiet(@metered, @machine.standby_watts, spell) }
  claim misses_no_quiet(@untouched_spells, @metered, @machine.standby_watts)
  claim end_in_order(@untouched_spells)
  claim misses_no_break(@breaks, @readings)
  claim end_in_order(@breaks)

// Takes readings in any order. Those dated after `now` are left out, since they can't be true yet.
pub fn PowerLog.new(take machine: Machine, received: [Reading], now: Moment) -> PowerLog {
  claim result.machine == old machine

  // No reading is made up, and no sign of activity is lost.
  claim every kept in result.metered { kept.at <= now and received.has(kept) }
  claim every sent in received {
    if sent.at <= now { is_kept(sent, result.metered) }
  }

  metered = in_order(received.filter(reading => reading.at <= now))
  readings = without_touches(metered, machine.standby_watts)
  quiet_spells = find_quiet_spells(readings, machine.standby_watts)
  untouched_spells = find_quiet_spells(metered, machine.standby_watts)
  breaks = find_breaks(readings)
  PowerLog {
    machine,
    metered: proof_only(metered),
    readings,
    quiet_spells,
    untouched_spells,
    breaks,
  }
}

// Sorts the readings. Where several have the same time, the highest is kept.
fn in_order(received: [Reading]) -> List<Reading> {
  claim is_in_order(result)
  claim every kept in result { received.has(kept) }
  claim every sent in received { is_kept(sent, result) }

  sorted = received.sorted_by(reading => reading.at)
  var readings = List<Reading>()
  for i, reading in sorted {
    invariant every kept in readings { i > 0 and kept.at <= sorted[i - 1].at }

    if readings.last() is some(last) and last.at == reading.at {
      if reading.watts > last.watts { readings[readings.size - 1] = reading }
    } else {
      readings.push(reading)
    }
  }

  readings
}

fn find_breaks(readings: [Reading]) -> List<Span> {
  proved require is_in_order(readings)
  claim misses_no_break(result, readings)
  claim end_in_order(result)

  var breaks = List<Span>()
  for i in 1..readings.size {
    gap = Span { start: readings[i - 1].at, end: readings[i].at }
    if gap.length() > max_gap { breaks.push(gap) }
  }

  breaks
}

fn find_quiet_spells(readings: [Reading], standby: Watts) -> List<Span> {
  proved require is_in_order(readings)
  claim every spell in result { is_shown_quiet(readings, standby, spell) }
  claim misses_no_quiet(result, readings, standby)
  claim end_in_order(result)

  var spells = List<Span>(), first = 0
  for i, reading in readings {
    invariant every k in first..i { readings[k].watts <= standby }
    invariant every k in first..i {
      k + 1 < readings.size
        and readings[k + 1].at - readings[k].at <= max_gap
        and readings[k + 1].watts <= standby
    }

    invariant every k in 0..first {
      if readings[k].watts <= standby {
        any spell in spells { spell.start <= readings[k].at <= spell.end }
      }
    }

    if reading.watts > standby {
      first = i + 1
    } else if not stays_quiet_after(readings, i, standby) {
      spells.push(Span { start: readings[first].at, end: reading.at })
      first = i + 1
    }
  }

  spells
}

fn stays_quiet_after(readings: [Reading], i: Size, standby: Watts) -> Bool {
  readings.get(i + 1) is some(next)
    and next.watts <= standby
    and next.at - readings[i].at <= max_gap
}

pub fn PowerLog.is_work(self, reading: Reading) -> Bool { @machine.works_at(reading.watts) }

pub fn PowerLog.has_break_in(self, span: Span) -> Bool { @breaks.any(gap => span.covers(gap)) }

// Returns the time of the first reading after the last outage before `time`, or else of the first
// reading of all. An outage is a break that's long enough to hide a rest.
pub fn PowerLog.watched_since(self, time: Moment) -> Moment {
  require not @readings.is_empty()
  claim if @readings[@readings.size - 1].at <= time { is_watched_after(self, result) }

  outage = @breaks.last_where(gap => gap.end <= time and gap.length() >= @machine.allowed_pause)
  outage?.end else @readings[0].at
}

pub fn PowerLog.is_quiet_throughout(self, span: Span) -> Bool {
  claim if result { is_shown_quiet(@readings, @machine.standby_watts, span) }
  claim if span.start <= span.end and is_shown_quiet(@readings, @machine.standby_watts, span) {
    result
  }

  @quiet_spells.any(spell => spell.covers(span))
}

// Includes the readings at both ends of the span.
pub fn PowerLog.readings_in(self, span: Span) -> [Reading] {
  until_end = @readings[..@readings.partition_point(reading => reading.at <= span.end)]
  until_end[until_end.partition_point(reading => reading.at < span.start)..]
}
