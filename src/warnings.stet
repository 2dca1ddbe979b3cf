// Warns a resident if the times that they're given would put a booking of their own at risk.
// Throughout, `spans` are the times of each wash and dry in a suggestion or a plan.
import ./board { Period }
import ./bookings { awaited_grace, grace_of, is_awaited }
import ./request { Request }
import ./room { Room }
import ./times { Span }

pub data Warnings {
  // When a booking that the laundry counts on would be released, since nothing runs in time.
  missed_start: Moment?,
  // The grace period of such a booking, if the only turns that run during it begin before it.
  // Nobody can know that they'll be working in it, since they may soak or end early.
  uncertain_grace: Span?,
}

// The laundry runs into a booking of the resident's that's waiting for a start.
spec fn count_on(spans: [Span], room: Room, period: Period, request: Request) -> Bool {
  period.booked_by == request.apartment
    and is_awaited(room, period, request.now)
    and spans.any(span => span.start < period.span.end)
    and spans.any(span => period.span.start < span.end)
}

// It counts on the booking, and nothing runs during its grace period.
spec fn let_go(spans: [Span], room: Room, period: Period, request: Request) -> Bool {
  grace = grace_of(room, period)
  count_on(spans, room, period, request)
    and spans.all(span => span.end <= grace.start or grace.end < span.start)
}

spec fn any_begins_in(grace: Span, spans: [Span]) -> Bool {
  spans.any(span => grace.start <= span.start <= grace.end)
}

// All that could keep the booking is a turn that may be soaking, or over, by its grace period.
spec fn leave_to_chance(spans: [Span], room: Room, period: Period, request: Request) -> Bool {
  grace = grace_of(room, period)
  count_on(spans, room, period, request)
    and spans.any(span => span.start < grace.start < span.end)
    and not any_begins_in(grace, spans)
}

// It's the earliest release of the bookings that would be lost, or none if there are none.
spec fn is_first_release(told: Moment?, spans: [Span], room: Room, request: Request) -> Bool {
  (every period in room.board.periods {
    if let_go(spans, room, period, request) {
      told is some(release) and release <= grace_of(room, period).end
    }
  })
    and if told is some(release) {
      any period in room.board.periods {
        let_go(spans, room, period, request) and release == grace_of(room, period).end
      }
    }
}

// It's the first to end of the grace periods that are left to chance, or none if there are none.
spec fn is_first_uncertain(told: Span?, spans: [Span], room: Room, request: Request) -> Bool {
  (every period in room.board.periods {
    if leave_to_chance(spans, room, period, request) {
      told is some(grace) and grace.end <= grace_of(room, period).end
    }
  })
    and if told is some(grace) {
      any period in room.board.periods {
        leave_to_chance(spans, room, period, request) and grace == grace_of(room, period)
      }
    }
}

pub spec fn are_right_for(told: Warnings, spans: [Span], room: Room, request: Request) -> Bool {
  is_first_release(told.missed_start, spans, room, request)
    and is_first_uncertain(told.uncertain_grace, spans, room, request)
}

pub fn warnings_for(spans: [Span], room: Room, request: Request) -> Warnings {
  claim are_right_for(result, spans, room, request)

  // Only a start is sure to keep a booking. Without one, they hear of it before it can be released.
  claim every period in room.board.periods {
    grace = grace_of(room, period)
    if count_on(spans, room, period, request) and not any_begins_in(grace, spans) {
      (result.missed_start is some(release) and release <= grace.end)
        or (result.uncertain_grace is some(told) and told.end <= grace.end)
    }
  }

  Warnings {
    missed_start: missed_start(spans, room, request),
    uncertain_grace: uncertain_grace(spans, room, request),
  }
}

fn missed_start(spans: [Span], room: Room, request: Request) -> Moment? {
  claim is_first_release(result, spans, room, request)

  missed = room.board.periods.filter_map(period => {
    grace = try grace_counted_on(spans, room, period, request)
    if spans.any(span => span.runs_during(grace)) { none } else { some(grace.end) }
  })

  missed.min()
}

fn uncertain_grace(spans: [Span], room: Room, request: Request) -> Span? {
  claim is_first_uncertain(result, spans, room, request)

  uncertain = room.board.periods.filter_map(period => {
    grace = try grace_counted_on(spans, room, period, request)
    if spans.any(span => grace.start <= span.start <= grace.end) { return none }
    if spans.any(span => span.runs_during(grace)) { some(grace) } else { none }
  })

  uncertain.min_by(grace => grace.end)
}

// If the laundry runs into the period, returns its `awaited_grace`.
fn grace_counted_on(spans: [Span], room: Room, period: Period, request: Request) -> Span? {
  if spans.all(span => period.span.end <= span.start) { return none }
  if spans.all(span => span.end <= period.span.start) { return none }
  awaited_grace(room, period, request)
}
