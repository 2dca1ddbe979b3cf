// In 2027, Sweden's clocks go forward at 01:00 UTC on 28 March, and back at 01:00 UTC on 31
// October.
import time
import ./advice { advise }
import ./board { Period }
import ./outlooks { Status }
import ./samples { dryer, ready_at, room_of, washer }

fn utc(date_and_time: Str) -> Moment {
  time.parse("2027-{date_and_time}:00Z") else panic("it's a date and a time")
}

fn period(start: Str, end: Str, take booked_by: Text? = none) -> Period {
  Period { span: Span { start: utc(start), end: utc(end) }, booked_by }
}

fn request_at(now: Str) -> Request {
  Request { apartment: "1203", now: utc(now), answered_at: utc(now), until: utc(now) + 24h }
}

// Both machines are free, and each takes an hour.
fn report_at(now: Str, take periods: List<Period>) -> Text {
  request = request_at(now)
  outlooks = [washer(), dryer()].map(machine => ready_at(0, machine))
  report(outlooks, advise(room_of(periods, []), outlooks, request), request)
}

test "in summer, the times and the day are two hours ahead of UTC" {
  periods: List<Period> = [
    period("07-01T20:00", "07-01T22:30"),
    period("07-01T22:30", "07-02T01:00", "1101"),
    period("07-02T05:00", "07-02T08:00", "1203"),
  ]
  expect report_at("07-01T20:15", periods) == """
    The laundry room on Thu 1 Jul 22:15

    Washer 1  free
    Dryer     free

    Thu 1 Jul 22:00–Fri 2 Jul 00:30  free
      Wash 22:15–23:15  Washer 1
      Dry  23:20–Fri 2 Jul 00:20  Dryer
      Both fit before the next booking, at Fri 2 Jul 00:30.

    Fri 2 Jul 00:30–03:00  booked

    Fri 2 Jul 07:00–10:00  yours: start by 07:15 to keep it
      Wash 07:00–08:00  Washer 1
      Dry  08:05–09:05  Dryer
      Both fit before closing time, at 10:00.

    """
}

test "a dry that begins after midnight gives its day" {
  expect report_at("07-01T21:00", [period("07-01T20:00", "07-02T02:00")])
    .contains("  Wash 23:00–Fri 2 Jul 00:00  Washer 1\n  Dry  Fri 2 Jul 00:05–01:05  Dryer\n")
}

test "a neighbor's booking says when it will be released from the moment that it begins" {
  periods: List<Period> = [period("07-01T08:00", "07-01T11:00", "1101")]
  expect report_at("07-01T07:59", periods).ends_with("booked\n")
  expect report_at("07-01T08:00", periods).contains("booked, but will be released at 10:15 unless")
}

test "when the clocks go forward, the hour that's skipped isn't time to wash in" {
  expect report_at("03-27T20:00", [period("03-28T00:30", "03-28T02:30")]) == """
    The laundry room on Sat 27 Mar 21:00

    Washer 1  free
    Dryer     free

    Sun 28 Mar 01:30–04:30  free
      Wash 01:30–03:30  Washer 1
      A wash fits before closing time, at 04:30, but a dry doesn't.

    """
}

test "when the clocks go back, a time in the hour that comes twice says which it is" {
  periods: List<Period> = [
    period("10-30T23:00", "10-31T00:45", "1101"),
    period("10-31T00:45", "10-31T04:00"),
  ]
  expect report_at("10-30T20:00", periods) == """
    The laundry room on Sat 30 Oct 22:00

    Washer 1  free
    Dryer     free

    Sun 31 Oct 01:00–02:45 CEST  booked

    Sun 31 Oct 02:45 CEST–05:00  free
      Wash 02:45 CEST–02:45 CET  Washer 1
      Dry  02:50 CET–03:50  Dryer
      Both fit before closing time, at 05:00.

    """
}

test "a grace period after midnight gives its day, as a release does, and no seconds" {
  booking = Period {
    ..period("07-01T21:50", "07-02T02:00", "1203"),
    booked_at: utc("07-01T21:55") + 40s,
  }

  expect report_at("07-01T21:10", [period("07-01T20:00", "07-01T21:50"), booking])
    .contains("a machine has to work between 23:55 and Fri 2 Jul 00:10. A soak")
}

fn heading_at(now: Str) -> Text {
  report_at(now, []).lines()[0].trim_prefix("The laundry room on ")
}

test heading_at {
  "03-28T00:59" => "Sun 28 Mar 01:59"
  "03-28T01:00" => "Sun 28 Mar 03:00"
  "10-30T23:59" => "Sun 31 Oct 01:59"
  "10-31T00:00" => "Sun 31 Oct 02:00 CEST"
  "10-31T00:59" => "Sun 31 Oct 02:59 CEST"
  "10-31T01:00" => "Sun 31 Oct 02:00 CET"
  "10-31T01:59" => "Sun 31 Oct 02:59 CET"
  "10-31T02:00" => "Sun 31 Oct 03:00"
  "12-31T23:00" => "Sat 1 Jan 00:00"
}

// `now` is when the resident asks.
fn washer_status(now: Str, status: Status, ready: Moment) -> Text {
  request = request_at(now)
  outlook = Outlook { machine: washer(), status, ready, usual_length: 1h }
  report([outlook], [], request).lines()[2].trim_prefix("Washer 1  ")
}

test "a machine's times follow the clocks too, and the late ones are rounded up" {
  since = utc("10-31T00:55")
  finish = Span { start: since + 4m + 30s, end: since + 20m + 1s }
  estimate = Estimate { phase: none, finish, similar_cycles: 2 }
  expect washer_status("10-31T00:58", :busy(since, :recognized(estimate)), finish.end + 10m)
    == "running, should finish 02:59 CEST–02:16 CET (like 2 earlier cycles)"
  expect washer_status("10-31T00:58", :busy(since - 1h, :quiet_at_end(since)), since + 10m + 1s)
    == "quiet since 02:55 CEST, which may be a soak; free at 02:06 CET if it stays quiet"

  // It's still the first of July in UTC.
  expect washer_status("07-01T22:10", :busy(utc("07-01T21:50"), :unfamiliar), utc("07-02T00:00"))
    .starts_with("in use since Thu 1 Jul 23:50;")
}
