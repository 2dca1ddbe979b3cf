// In 2027, Sweden's clocks go forward at 01:00 UTC on 28 March, and back at 01:00 UTC on 31
// October.
import time
import ./advice { advise }
import ./asked { parse_loads }
import ./outlooks { Status }
import ./room { Period }
import ./samples { booked, dryer, minutes, open, ready_at, room_of, washer }

fn utc(date_and_time: Str) -> Moment {
  time.parse("2027-{date_and_time}:00Z") else panic("it's a date and a time")
}

fn period(start: Str, end: Str, take booked_by: Text? = none) -> Period {
  Period { span: Span { start: utc(start), end: utc(end) }, booked_by }
}

fn request_at(now: Str) -> Request {
  Request { apartment: "1203", now: utc(now), answered_at: utc(now), until: utc(now) + 24h }
}

// Both machines are free, and each takes an hour.
fn report_at(now: Str, take periods: List<Period>) -> Text {
  request = request_at(now)
  outlooks = [washer(), dryer()].map(machine => ready_at(0, machine))
  report(outlooks, advise(room_of(periods, []), outlooks, request), request)
}

test "in summer, the times and the day are two hours ahead of UTC" {
  periods: List<Period> = [
    period("07-01T20:00", "07-01T22:30"),
    period("07-01T22:30", "07-02T01:00", "1101"),
    period("07-02T05:00", "07-02T08:00", "1203"),
  ]
  expect report_at("07-01T20:15", periods) == """
    The laundry room on Thu 1 Jul 22:15

    Washer 1  free
    Dryer     free

    Thu 1 Jul 22:00–Fri 2 Jul 00:30  free
      Wash 22:15–23:15  Washer 1
      Dry  23:20–Fri 2 Jul 00:20  Dryer
      Both fit before the next booking, at Fri 2 Jul 00:30.

    Fri 2 Jul 00:30–03:00  booked

    Fri 2 Jul 07:00–10:00  yours: start by 07:15 to keep it
      Wash 07:00–08:00  Washer 1
      Dry  08:05–09:05  Dryer
      Both fit before closing time, at 10:00.

    """
}

test "a dry that begins after midnight gives its day" {
  expect report_at("07-01T21:00", [period("07-01T20:00", "07-02T02:00")])
    .contains("  Wash 23:00–Fri 2 Jul 00:00  Washer 1\n  Dry  Fri 2 Jul 00:05–01:05  Dryer\n")
}

test "a neighbor's booking says when it will be released from the moment that it begins" {
  periods: List<Period> = [period("07-01T08:00", "07-01T11:00", "1101")]
  expect report_at("07-01T07:59", periods).ends_with("booked\n")
  expect report_at("07-01T08:00", periods).contains("booked, but will be released at 10:15 unless")
}

test "when the clocks go forward, the hour that's skipped isn't time to wash in" {
  expect report_at("03-27T20:00", [period("03-28T00:30", "03-28T02:30")]) == """
    The laundry room on Sat 27 Mar 21:00

    Washer 1  free
    Dryer     free

    Sun 28 Mar 01:30–04:30  free
      Wash 01:30–03:30  Washer 1
      A wash fits before closing time, at 04:30, but a dry doesn't.

    """
}

test "when the clocks go back, a time in the hour that comes twice says which it is" {
  periods: List<Period> = [
    period("10-30T23:00", "10-31T00:45", "1101"),
    period("10-31T00:45", "10-31T04:00"),
  ]
  expect report_at("10-30T20:00", periods) == """
    The laundry room on Sat 30 Oct 22:00

    Washer 1  free
    Dryer     free

    Sun 31 Oct 01:00–02:45 CEST  booked

    Sun 31 Oct 02:45 CEST–05:00  free
      Wash 02:45 CEST–02:45 CET  Washer 1
      Dry  02:50 CET–03:50  Dryer
      Both fit before closing time, at 05:00.

    """
}

type Slot = Int where 0 <= it <= 30  // Each is five minutes.

test "it warns just when a suggestion counts on a booking that it would let go" (
  booking: Slot,
  washer_ready: Slot,
  dryer_ready: Slot,
  is_own: Bool,
) {
  start = 5 * booking + 5
  periods: List<Period> = [
    open(0, start),
    if is_own { booked(start, 600, "1203") } else { open(start, 600) },
  ]
  outlooks = [ready_at(5 * washer_ready, washer(), 30m), ready_at(5 * dryer_ready, dryer(), 30m)]
  request = request_at("03-01T00:00")
  for advice in advise(room_of(periods, []), outlooks, request) {
    :suggested(suggestion) = advice.outcome else continue
    loads = [suggestion.wash.span, suggestion.dry?.span else panic("there's time for a dry")]
    is_running = List.filled_by(600, n => loads.any(load => load.covers(minutes(n, n + 1))))
    lets_go =
      is_own and not is_running[start..=start + 15].has(true) and is_running[start..].has(true)
    expect report(outlooks, [advice], request).contains("your booking will be released") == lets_go
  }
}

// The wash keeps the booking that it begins in, if it's in time, and then no dryer is free for
// hours.
test "the warning names the first of the bookings in a row that would be let go" {
  (washer_ready, release) = each((0, "02:00"), (15, "02:00"), (16, "01:15"), (40, "01:15"))
  starts = each([0, 45, 90, 135], [135, 90, 45, 0], [90, 0, 135, 45])
  periods = starts.map(start => booked(start, start + 45, "1203"))
  outlooks = [ready_at(washer_ready, washer(), 30m), ready_at(150, dryer(), 30m)]
  request = request_at("03-01T00:00")
  first = advise(room_of(periods, []), outlooks, request)[..1]
  var ending =
    "But your booking will be released at {release} unless something is started by then.\n"

  // A wash that's too late for the first booking runs on into the second.
  if washer_ready > 15 {
    ending += "  To keep your booking, a machine has to work between 01:45 and 02:00. "
      + "A soak doesn't count.\n"
  }

  expect report(outlooks, first, request).ends_with(ending)
}

type Booking = Int where 0 <= it <= 11  // Each is 20 minutes, and the first begins at 01:00.

// The claims stop at the wording, so this reads the lines that the resident gets.
test "the last lines give the first booking that has no load, and the first that has an early one" (
  own: List<Booking>,
  washer_ready: Slot,
  dryer_ready: Slot,
  is_plan: Bool,
) {
  periods = [open(0, 600)] + own.map(n => booked(20 * n, 20 * n + 20, "1203"))
  outlooks = [ready_at(5 * washer_ready, washer(), 30m), ready_at(5 * dryer_ready, dryer(), 30m)]
  request = Request {
    ..request_at("03-01T00:00"),
    loads: parse_loads(if is_plan { ["usual+usual"] } else { [] }),
  }

  wash = 5 * washer_ready
  dry = max(wash + 35, 5 * dryer_ready)
  unstarted = own.map(n => 20 * n).sorted().filter(start => {
    wash < start + 20
      and start < dry + 30
      and [wash, dry].all(load => not start <= load <= start + 15)
  })

  var ending = "before closing time, at 11:00.\n"
  if unstarted.first_where(start => not is_running_at(start, [wash, dry])) is some(start) {
    ending += "  But your booking will be released at {shown(start + 15)} "
      + "unless something is started by then.\n"
  }

  if unstarted.first_where(start => is_running_at(start, [wash, dry])) is some(start) {
    ending += "  To keep your booking, a machine has to work between {shown(start)} and "
      + "{shown(start + 15)}. A soak doesn't count.\n"
  }

  first = advise(room_of(periods, []), outlooks, request)[..1]
  expect report(outlooks, first, request).ends_with(ending)
}

fn is_running_at(time: Int, starts: [Int]) -> Bool {
  starts.any(start => start < time < start + 30)
}

fn shown(time: Int) -> Text { "{(1 + time / 60).zero_pad(2)}:{(time % 60).zero_pad(2)}" }

test "a grace period after midnight gives its day, as a release does, and no seconds" {
  booking = Period {
    ..period("07-01T21:50", "07-02T02:00", "1203"),
    booked_at: utc("07-01T21:55") + 40s,
  }

  expect report_at("07-01T21:10", [period("07-01T20:00", "07-01T21:50"), booking])
    .contains("a machine has to work between 23:55 and Fri 2 Jul 00:10. A soak")
}

fn heading_at(now: Str) -> Text {
  report_at(now, []).lines()[0].trim_prefix("The laundry room on ")
}

test heading_at {
  "03-28T00:59" => "Sun 28 Mar 01:59"
  "03-28T01:00" => "Sun 28 Mar 03:00"
  "10-30T23:59" => "Sun 31 Oct 01:59"
  "10-31T00:00" => "Sun 31 Oct 02:00 CEST"
  "10-31T00:59" => "Sun 31 Oct 02:59 CEST"
  "10-31T01:00" => "Sun 31 Oct 02:00 CET"
  "10-31T01:59" => "Sun 31 Oct 02:59 CET"
  "10-31T02:00" => "Sun 31 Oct 03:00"
  "12-31T23:00" => "Sat 1 Jan 00:00"
}

// `now` is when the resident asks.
fn washer_status(now: Str, status: Status, ready: Moment) -> Text {
  request = request_at(now)
  outlook = Outlook { machine: washer(), status, ready, usual_length: 1h }
  report([outlook], [], request).lines()[2].trim_prefix("Washer 1  ")
}

test "a machine's times follow the clocks too, and the late ones are rounded up" {
  since = utc("10-31T00:55")
  finish = Span { start: since + 4m + 30s, end: since + 20m + 1s }
  estimate = Estimate { phase: none, finish, similar_cycles: 2 }
  expect washer_status("10-31T00:58", :busy(since, :recognized(estimate)), finish.end + 10m)
    == "running, should finish 02:59 CEST–02:16 CET (like 2 earlier cycles)"
  expect washer_status("10-31T00:58", :busy(since - 1h, :quiet_at_end(since)), since + 10m + 1s)
    == "quiet since 02:55 CEST, which may be a soak; free at 02:06 CET if it stays quiet"

  // It's still the first of July in UTC.
  expect washer_status("07-01T22:10", :busy(utc("07-01T21:50"), :unfamiliar), utc("07-02T00:00"))
    .starts_with("in use since Thu 1 Jul 23:50;")
}
