// Decides whether a booking still stands.
import ./power { PowerLog, show_quiet }
import ./room { Length, Period, Span }

pub data Room {
  grace: Length,  // A booking is released if nothing is started within this long of its start.
  periods: List<Period>,
  logs: List<PowerLog>,  // There's one for each machine, even if its meter couldn't be read.
}

pub type Standing =
  | unbooked
  | awaited(Moment)  // It will be released unless something is started by this time.
  | started
  | unverified  // No start was seen, but the readings can't rule one out. It still stands.
  | released

// The grace period is over, and every machine's unbroken readings show no start during it.
pub spec fn is_forfeited(room: Room, period: Period, now: Moment) -> Bool {
  grace = Span { start: period.span.start, end: period.span.start + room.grace }
  grace.end <= now
    and room.logs.size > 0
    and every log in room.logs { show_quiet(log.readings, log.machine.standby_watts, grace) }
}

pub fn Room.standing(self, period: Period, now: Moment) -> Standing {
  // **Released only on evidence.**
  claim if result is :released { is_forfeited(self, period, now) }
  claim if period.booked_by is not none and is_forfeited(self, period, now) { result is :released }
  claim (result is :unbooked) == (period.booked_by is none)

  // Someone who started any machine in time never loses their booking.
  claim every log in @logs {
    every reading in log.readings {
      is_in_time = period.span.start <= reading.at <= period.span.start + @grace
      if is_in_time and reading.watts > log.machine.standby_watts { result is not :released }
    }
  }

  // Nor does someone who may have: their machine was working when it was next read.
  claim every log in @logs {
    deadline = period.span.start + @grace
    if log.readings.first_where(reading => reading.at >= deadline) is some(next) {
      if next.watts > log.machine.standby_watts { result is not :released }
    }
  }

  if period.booked_by is none { return :unbooked }

  grace = Span { start: period.span.start, end: period.span.start + @grace }
  if @logs.any(log => is_active_during(log, grace)) { return :started }
  if now < grace.end { return :awaited(grace.end) }

  is_shown_quiet = not @logs.is_empty() and @logs.all(log => log.is_quiet_throughout(grace))
  if is_shown_quiet { :released } else { :unverified }
}

fn is_active_during(log: PowerLog, span: Span) -> Bool {
  log.readings_in(span).any(reading => reading.watts > log.machine.standby_watts)
}
