// When a booking stands, and when it's released.
import server/scenarios { Peers, run_command }
import ../samples { Stretch, cotton_wash, quick_wash, quiet, tumble_dry }
import ./laundry {
  Laundry, add_machine, clock, list_period, own_lengths, reads, released, report_for, runs,
  unverified, with_room,
}

with scenarios
with Peers = Laundry {}

test "a released booking can be used, for a wash and a dry of the resident's own lengths" {
  with_room(clock(10, 0), scene: () => {
    runs("Washer 1", clock(7, 38), cotton_wash())
    runs("Dryer", clock(8, 11), tumble_dry())
    list_period(clock(9, 40), clock(12, 40), "1101")
    expect run_command("--wash 30 --dry 40").stdout.ends_with("""
      09:40–12:40  free: the booking was released, since nothing was started in time
        Wash 10:01–10:31  Washer 1
        Dry  10:36–11:16  Dryer
        Both fit before closing time, at 12:40.

      """)
  })
}

test "a booking in its grace period isn't offered" {
  with_room(clock(10, 0), scene: () => {
    list_period(clock(9, 50), clock(12, 40), "1101")
    expect run_command("").stdout
      .ends_with("booked, but will be released at 10:05 unless something is started\n")
  })
}

test "the resident's own booking says how it stands" {
  (dryer, standing) = each<(List<Stretch>, Str)>(
    ([], "free: your booking was released, since nothing was started in time"),
    ([:draws(11, 3)], "yours"),
    (
      [quiet(1), :draws(11, 1)],
      "free: your booking was released, since nothing was started in time",
    ),
    ([quiet(1), :silent(1)], "yours: no start was seen, but the readings can't rule one out"),
  )
  with_room(clock(10, 0), pace: 1m, scene: () => {
    runs("Washer 1", clock(7, 38), cotton_wash())
    runs("Dryer", clock(9, 45), dryer)
    list_period(clock(9, 40), clock(12, 40), "1203")
    expect report_for("").contains("09:40–12:40  {standing}\n  Wash 10:01–11:04")
  })
}

test "the resident isn't told to wait for a quicker washer until their booking has been released" {
  with_room(clock(10, 0), pace: 1m, scene: () => {
    runs("Washer 1", clock(7, 38), cotton_wash())
    runs("Dryer", clock(8, 11), tumble_dry())
    add_machine("Quick", :washer)
    runs("Quick", clock(9, 6), quick_wash() + [quiet(20), :silent(5)])
    list_period(clock(11, 50), clock(16, 40), "1203")
    expect report_for("")
      .contains("yours: start by 12:05 to keep it\n  Wash 11:50–12:53  Washer 1\n")
  })
}

test "in a room of more machines than are read at once, a start on any of them keeps the booking" {
  with_room(clock(10, 0), idle_for: 1h, pace: 1m, scene: () => {
    for n in 0..9 { add_machine("W{n}", :washer) }
    started = each(0, 5, 6, 8)
    runs("W{started}", clock(9, 46), [:draws(150, 15)])
    list_period(clock(9, 40), clock(12, 40), "1101")
    stdout = simulate(only: [], () => run_command("")).stdout
    expect stdout.ends_with("booked, and in use\n")
    for n in 0..9 {
      expect stdout.contains("W{n}        free\n") == (n != started)
    }
  })
}

// A booking that says when it was made.

fn quoted(time: Moment) -> Text { "\"{time}\"" }

fn list_booking(booked_at: Str?, booked_by: Str? = "1305") {
  list_period(clock(12, 0), clock(16, 0), booked_by, booked_at)
}

// All that the report says from that period's standing on.
fn told_to(apartment: Str) -> Text {
  report = run_command("-a {apartment} {own_lengths}").stdout
  report.cut_text("12:00–16:00  ").1 else panic("the period is listed")
}

test "a period that's booked after it has begun gets a whole grace period" {
  with_room(clock(13, 0), scene: () => {
    list_booking(booked_at: quoted(clock(12, 55)))
    expect told_to("1203") == "booked, but will be released at 13:10 unless something is started\n"
    expect told_to("1305") == """
      yours: start by 13:10 to keep it
        Wash 13:01–14:01  Washer 1
        Dry  14:06–14:51  Dryer
        Both fit before closing time, at 16:00.

      """
  })
}

test "a late booking is released in its turn, whatever was run before it was made" {
  with_room(clock(13, 20), scene: () => {
    list_booking(booked_at: quoted(clock(12, 55)))
    reads("Washer 1", each("3", "2000"), clock(12, 5), clock(12, 30))
    expect told_to("1203")
      .starts_with("{released}\n  Wash 13:21–14:21  Washer 1\n  Dry  14:26–15:11  Dryer\n")
  })
}

test "a start, or a break in the readings, keeps a late booking" {
  with_room(clock(13, 20), scene: () => {
    list_booking(booked_at: quoted(clock(12, 55)))
    if each(true, false) {
      reads("Washer 1", "2000", clock(13, 5), clock(13, 20))
      expect told_to("1203") == "booked, and in use\n"
    } else {
      reads("Dryer", none, clock(13, 0, 30), clock(13, 4, 30))
      expect told_to("1203") == "{unverified}\n"
    }
  })
}

test "a booking that was made earlier, or at no stated time, is judged from its period's start" {
  with_room(clock(13, 0), scene: () => {
    list_booking(booked_at: each<Text?>(quoted(clock(9, 0)), "null", none))
    expect told_to("1203").starts_with("{released}\n  Wash 13:01–14:01  Washer 1\n")
  })
}

test "an unbooked period is free, whenever it was last booked" {
  with_room(clock(13, 0), scene: () => {
    list_booking(booked_at: quoted(clock(12, 55)), booked_by: none)
    expect told_to("1203").starts_with("free\n  Wash 13:01–14:01  Washer 1\n")
  })
}

test "if the time of a booking isn't a time, nothing is reported" {
  with_room(clock(13, 0), scene: () => {
    list_booking(booked_at: `"soon"`)
    answer = run_command("-a 1203 {own_lengths}")
    expect answer.exit_code == 1 and answer.stdout == ""
  })
}

test "a grace period may run past the end of its period" {
  with_room(clock(15, 58), scene: () => {
    list_booking(booked_at: quoted(clock(15, 55, 40)))
    list_period(clock(16, 0), clock(20, 0))
    expect told_to("1203").starts_with("booked, but will be released at 16:10 unless")
    expect told_to("1305").starts_with("yours: start by 16:10 to keep it\n  Wash 15:59–16:59")
  })
}

test "bookings that were made at both ends of the calendar are handled" {
  with_room(clock(13, 0), scene: () => {
    (booked_at, standing) = each<(Str, Text)>(
      (`"0000-01-01T00:00:00Z"`, "{released}\n"),
      // No time is shown as later than the end of that year.
      (`"9999-12-31T23:59:59Z"`, "booked, but will be released at Fri 31 Dec 23:59 unless"),
    )
    list_booking(booked_at)
    expect told_to("1203").starts_with(standing)
  })
}
