// The laundry room, as its booking board describes it.

// The time from `start` up to `end`.
pub data Span { start: Moment, end: Moment }

pub fn Span.length(self) -> Duration { @end - @start }

pub fn Span.covers(self, other: Span) -> Bool { @start <= other.start and other.end <= @end }

// A start at the very end of a grace period is still in time.
pub fn Span.runs_during(self, grace: Span) -> Bool { @start <= grace.end and grace.start < @end }

// The board and the options give lengths in minutes, and less than one is refused.
pub type Length = Duration where it >= 1m

// The largest machines draw about a fifth of this.
pub type Watts = Int where 0 <= it <= 100_000

pub type Kind = washer | dryer

pub data Machine {
  id: Text,
  name: Text,
  kind: Kind,
  standby_watts: Watts,   // The most that it draws while it's doing nothing.
  allowed_pause: Length,  // A program may go quiet for anything less than this.
  longest_program: Length,
}

// A board may list one machine twice.
pub fn Machine.is_same_as(self, other: Machine) -> Bool { @id == other.id and @kind == other.kind }

// A period in which the whole room can be booked. Outside all periods, the room is closed.
pub data Period {
  span: Span,
  booked_by: Text?,
  booked_at: Moment? = none,  // When the booking was made, which may be after the period began.
}

pub data Board {
  grace: Length,  // A booking is released if nothing is started in a grace period of this length.
  machines: List<Machine>,
  periods: List<Period>,
}

// It begins once the period has both begun and been booked, and may run past the period's end.
pub fn Board.grace_period(self, period: Period) -> Span {
  start = max(period.span.start, period.booked_at else period.span.start)
  Span { start, end: start + @grace }
}
