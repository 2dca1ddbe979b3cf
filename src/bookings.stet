// Decides whether a booking still stands.
import ./board { Period }
import ./power { PowerLog, is_shown_quiet }
import ./request { Request }
import ./room { Room }
import ./times { Span }
import ./touches { is_work }

pub type Standing =
  | unbooked
  | awaited(Moment)  // It will be released unless something is started by this time.
  | started
  | unverified  // No start was seen, but the readings can't rule one out. It still stands.
  | released

// A booking's grace period, as the claims mean it. They don't rely on the code that works it out.
pub spec fn grace_of(room: Room, period: Period) -> Span {
  if period.booked_at is some(made) and made > period.span.start {
    Span { start: made, end: made + room.board.grace }
  } else {
    Span { start: period.span.start, end: period.span.start + room.board.grace }
  }
}

// The grace period is over, and the unbroken readings of every machine on the board show no start
// during it.
pub spec fn is_forfeited(room: Room, period: Period, now: Moment) -> Bool {
  grace = grace_of(room, period)
  grace.end <= now and room.board.machines.size > 0 and every i, machine in room.board.machines {
    is_shown_quiet(room.logs[i].readings, machine.standby_watts, grace)
  }
}

// Its holder made the booking less than a whole grace period ago.
spec fn is_newly_booked(room: Room, period: Period, now: Moment) -> Bool {
  // So however long its period has stood idle, it's neither called released nor offered to another.
  claim if result { not is_forfeited(room, period, now) }

  period.booked_by is not none and period.booked_at is some(made) and now < made + room.board.grace
}

// The booking's grace period isn't over, and no machine has been seen working during it.
pub spec fn is_awaited(room: Room, period: Period, now: Moment) -> Bool {
  grace = grace_of(room, period)
  period.booked_by is not none and now < grace.end and every log in room.logs {
    every reading in log.readings {
      if grace.start <= reading.at <= grace.end { reading.watts <= log.machine.standby_watts }
    }
  }
}

pub fn standing(room: Room, period: Period, now: Moment) -> Standing {
  // **Released only on evidence.**
  claim if result is :released { is_forfeited(room, period, now) }
  claim if period.booked_by is not none and is_forfeited(room, period, now) { result is :released }
  claim (result is :unbooked) == (period.booked_by is none)
  claim (result is :awaited(_)) == is_awaited(room, period, now)
  claim if result is :awaited(deadline) { deadline == grace_of(room, period).end }

  // **A touch isn't a start,** and anything else that the meter showed above standby is.
  claim (result is :started)
    == (period.booked_by is not none and any log in room.logs {
      any i, reading in log.metered {
        grace_of(room, period).start <= reading.at <= grace_of(room, period).end
          and is_work(log.metered, i, log.machine.standby_watts)
      }
    })

  // Nobody loses a booking before they've had the time to start.
  claim if is_newly_booked(room, period, now) { result is not :released }

  // Someone who started any machine in time never loses their booking.
  claim every log in room.logs {
    every reading in log.readings {
      is_in_time = grace_of(room, period).start <= reading.at <= grace_of(room, period).end
      if is_in_time and reading.watts > log.machine.standby_watts { result is not :released }
    }
  }

  // Nor does someone who may have: their machine was working when it was next read.
  claim every log in room.logs {
    deadline = grace_of(room, period).end
    if log.readings.first_where(reading => reading.at >= deadline) is some(next) {
      if next.watts > log.machine.standby_watts { result is not :released }
    }
  }

  if period.booked_by is none { return :unbooked }

  grace = room.board.grace_period(period)
  if room.logs.any(log => has_work_in(log, grace)) { return :started }
  if now < grace.end { return :awaited(grace.end) }

  is_shown_quiet = not room.logs.is_empty() and room.logs.all(log => log.is_quiet_throughout(grace))
  if is_shown_quiet { :released } else { :unverified }
}

// If it's the resident's booking and is waiting for a start, returns its grace period.
pub fn awaited_grace(room: Room, period: Period, request: Request) -> Span? {
  if period.booked_by != request.apartment { return none }
  if standing(room, period, request.now) is not :awaited(_) { return none }
  room.board.grace_period(period)
}

fn has_work_in(log: PowerLog, span: Span) -> Bool {
  log.readings_in(span).any(reading => log.is_work(reading))
}
