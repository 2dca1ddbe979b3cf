// These tests read the warnings in the report, which shows minute 0 as 01:00.
import ./advice { advise }
import ./loads { parse_loads }
import ./report { report }
import ./samples { asked_at, booked, dryer, minutes, open, ready_at, room_of, washer }

type Ticks = Int where 0 <= it <= 30  // Each is five minutes.

test "it warns just when a suggestion counts on a booking that it would let go" (
  booking: Ticks,
  washer_ready: Ticks,
  dryer_ready: Ticks,
  is_own: Bool,
) {
  start = 5 * booking + 5
  periods: List<Period> = [
    open(0, start),
    if is_own { booked(start, 600, "1203") } else { open(start, 600) },
  ]
  outlooks = [ready_at(5 * washer_ready, washer(), 30m), ready_at(5 * dryer_ready, dryer(), 30m)]
  request = asked_at(0)
  for advice in advise(room_of(periods, []), outlooks, request) {
    :suggested(suggestion) = advice.outcome else continue
    spans = [suggestion.wash.span, suggestion.dry?.span else panic("there's time for a dry")]
    is_running = List.filled_by(600, n => spans.any(span => span.covers(minutes(n, n + 1))))
    lets_go =
      is_own and not is_running[start..=start + 15].has(true) and is_running[start..].has(true)
    expect report(outlooks, [advice], request).contains("your booking will be released") == lets_go
  }
}

// The wash keeps the booking that it begins in, if it's in time, and then no dryer is free for
// hours.
test "the warning names the first of the bookings in a row that would be let go" {
  (washer_ready, release) = each((0, "02:00"), (15, "02:00"), (16, "01:15"), (40, "01:15"))
  starts = each([0, 45, 90, 135], [135, 90, 45, 0], [90, 0, 135, 45])
  periods = starts.map(start => booked(start, start + 45, "1203"))
  outlooks = [ready_at(washer_ready, washer(), 30m), ready_at(150, dryer(), 30m)]
  request = asked_at(0)
  first = advise(room_of(periods, []), outlooks, request)[..1]
  var ending =
    "But your booking will be released at {release} unless something is started by then.\n"

  // A wash that's too late for the first booking runs on into the second.
  if washer_ready > 15 {
    ending += "  To keep your booking, a machine has to work between 01:45 and 02:00. "
      + "A soak doesn't count.\n"
  }

  expect report(outlooks, first, request).ends_with(ending)
}

type Booking = Int where 0 <= it <= 11  // Each is 20 minutes, and the first begins at 01:00.

// The claims stop at the wording, so this reads the lines that the resident gets.
test "the last lines give the first booking that has no turn, and the first that has an early one" (
  own: List<Booking>,
  washer_ready: Ticks,
  dryer_ready: Ticks,
  is_plan: Bool,
) {
  periods = [open(0, 600)] + own.map(n => booked(20 * n, 20 * n + 20, "1203"))
  outlooks = [ready_at(5 * washer_ready, washer(), 30m), ready_at(5 * dryer_ready, dryer(), 30m)]
  request = Request {
    ..asked_at(0),
    loads: parse_loads(if is_plan { ["usual+usual"] } else { [] }),
  }

  wash = 5 * washer_ready
  dry = max(wash + 35, 5 * dryer_ready)
  unstarted = own.map(n => 20 * n).sorted().filter(start => {
    wash < start + 20
      and start < dry + 30
      and [wash, dry].all(begun => not start <= begun <= start + 15)
  })

  var ending = "before closing time, at 11:00.\n"
  if unstarted.first_where(start => not is_running_at(start, [wash, dry])) is some(start) {
    ending += "  But your booking will be released at {shown(start + 15)} "
      + "unless something is started by then.\n"
  }

  if unstarted.first_where(start => is_running_at(start, [wash, dry])) is some(start) {
    ending += "  To keep your booking, a machine has to work between {shown(start)} and "
      + "{shown(start + 15)}. A soak doesn't count.\n"
  }

  first = advise(room_of(periods, []), outlooks, request)[..1]
  expect report(outlooks, first, request).ends_with(ending)
}

fn is_running_at(time: Int, starts: [Int]) -> Bool {
  starts.any(start => start < time < start + 30)
}

fn shown(time: Int) -> Text { "{(1 + time / 60).zero_pad(2)}:{(time % 60).zero_pad(2)}" }
