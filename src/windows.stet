// Finds the unbroken times that a resident can use, from a period up to a booking or closing time.
import ./board { Period }
import ./times { Span }

// What the laundry has to be done by.
pub type Deadline = next_booking(Moment) | closing(Moment)

pub fn Deadline.time(self) -> Moment {
  match self {
    :next_booking(time) | :closing(time) => time
  }
}

// A time for laundry that begins in one period, and may run on into later ones. It has no room for
// anything if its deadline has passed by its start.
pub data Window {
  start: Moment,
  deadline: Deadline,
  period_end: Moment,  // The first start has to be before this.
  grace: Span?,        // Of the period, if it's the resident's booking and is waiting for a start.
}

// The laundry begins in the window's period, and all of it is inside the window.
pub spec fn fit_in(window: Window, spans: [Span]) -> Bool {
  spans.any(span => span.start < window.period_end)
    and spans.all(span => window.start <= span.start and span.end <= window.deadline.time())
}

pub spec fn is_open_throughout(periods: [Period], from: Moment, to: Moment) -> Bool {
  every time: Moment {
    if from <= time < to {
      any period in periods { period.span.start <= time < period.span.end }
    }
  }
}

// `periods` are all of the board's, in order of their starts, and `taken` are the times of those
// that the resident can't use.
pub fn windows_in(
  period: Span,
  grace: Span?,
  earliest: Moment,
  periods: [Period],
  taken: [Span],
) -> List<Window> {
  claim every window in result {
    period.start <= window.start
      and earliest <= window.start
      and window.period_end == period.end
      and is_open_throughout(periods, window.start, window.deadline.time())
      and every booking in taken {
        booking.end <= window.start or window.deadline.time() <= booking.start
      }
  }

  openings(period, taken).map(opening => {
    start = max(opening, earliest).round_up(1m)
    Window { start, deadline: deadline_after(start, periods, taken), period_end: period.end, grace }
  })
}

// If the board lists a booking that overlaps the period, there's another chance when it ends.
fn openings(period: Span, taken: [Span]) -> List<Moment> {
  claim every opening in result { period.start <= opening }

  var times: List<Moment> = [period.start]
  for booking in taken {
    if period.start < booking.end < period.end { times.push(booking.end) }
  }

  times
}

fn deadline_after(from: Moment, periods: [Period], taken: [Span]) -> Deadline {
  claim every booking in taken { booking.end <= from or result.time() <= booking.start }
  claim is_open_throughout(periods, from, result.time())

  var closing = from
  for period in periods {
    // Closing time moves on only through a period that has begun by then, so it skips no gap.
    invariant is_open_throughout(periods, from, closing)

    if period.span.start <= closing < period.span.end { closing = period.span.end }
  }

  var deadline: Deadline = :closing(closing)
  for booking in taken {
    if from < booking.end and booking.start <= deadline.time() {
      deadline = :next_booking(booking.start)
    }
  }

  deadline
}
