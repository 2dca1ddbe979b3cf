// A pressed button or an opened door isn't laundry. A reading of 14 W stands for one here.
import server/scenarios { Peers }
import ../samples { cotton_wash, quiet }
import ./laundry {
  Laundry, advice_for, both_fit, clock, expect_washer, list_afternoon, list_period, reads, released,
  report_for, runs, runs_daily, unfamiliar_since, unseen_since, wash, washer_status, with_room,
}

with scenarios
with Peers = Laundry {}

// The whole report, with a free dryer. `advice` is as `advice_for` gives it.
fn expect_report(washer: Str, advice: Str, heading: Str = "12:00–16:00  free") {
  lines = advice.lines().map(line => "  {line}\n").join("")
  expect report_for()
    == "The laundry room on Mon 1 Mar 12:50\n\nWasher 1  {washer}\nDryer     free\n\n"
      + "Mon 1 Mar {heading}\n{lines}\nMon 1 Mar 16:00–19:00  booked\n"
}

fn only_a_wash(times: Str) -> Text {
  "Wash {times}  Washer 1\nA wash fits before the next booking, at 16:00, but a dry doesn't."
}

// What counts as a touch.

test "a touch doesn't put a machine in use, or delay a suggestion or a plan" {
  with_room(scene: () => {
    list_afternoon()
    reads(each("Washer 1", "Dryer"), "14", clock(12, 46), clock(12, 46, 30))
    expect_report("free", both_fit)
    expect advice_for("--load 60+45") == """
      Load 1  Wash 12:51–13:51  Washer 1
      Load 1  Dry  13:56–14:41  Dryer
      Everything fits before the next booking, at 16:00.
      """
  })
}

test "the highest and longest touch is standby, and so are two in a row" {
  with_room(scene: () => {
    list_afternoon()
    if each(true, false) {
      reads("Washer 1", "30", clock(12, 44), clock(12, 46))
    } else {
      for time in [clock(12, 44), clock(12, 45)] { reads("Washer 1", "14", time) }
    }

    expect_report("free", both_fit)
  })
}

test "anything higher or longer than a touch, or with a break in it, is work" {
  with_room(scene: () => {
    list_afternoon()
    match each(0..3) {
      0 => reads("Washer 1", "30.1", clock(12, 44))
      1 => reads("Washer 1", "14", clock(12, 44), clock(12, 46, 30))
      else => {
        reads("Washer 1", "14", clock(12, 44))
        reads("Washer 1", none, clock(12, 44, 30), clock(12, 45, 30))
      }
    }

    expect_report(unfamiliar_since("12:44"), only_a_wash("14:54–15:54"))
  })
}

test "a touch counts as work until it's over" {
  with_room(scene: () => {
    list_afternoon()
    reads("Washer 1", each("3", "14"), clock(12, 49))
    reads("Washer 1", "14", clock(12, 50))
    expect_report(unfamiliar_since("12:50"), only_a_wash("15:00–16:00"))
  })
}

// A touch isn't a start.

test "a touch doesn't keep another's booking" {
  with_room(scene: () => {
    list_afternoon(booked_by: "1101")
    reads("Dryer", "14", clock(12, 5))
    expect_report("free", both_fit, "12:00–16:00  {released}")
    reads("Dryer", "31", clock(12, 5))
    expect_report("free", "", "12:00–16:00  booked, and in use")
  })
}

test "a touch doesn't keep the resident's own booking" {
  with_room(scene: () => {
    list_afternoon(clock(12, 40), "1203")
    reads("Washer 1", "14", clock(12, 46))
    expect_report("free", both_fit, "12:40–16:00  yours: start by 12:55 to keep it")
  })
}

test "taking out the last resident's laundry doesn't keep a booking" {
  with_room(scene: () => {
    list_afternoon(booked_by: "1101")
    reads("Dryer", "2000", clock(11, 10), clock(11, 58))
    reads("Dryer", "14", clock(12, 3))
    expect_report("free", both_fit, "12:00–16:00  {released}")
  })
}

test "a cycle doesn't begin with a touch" {
  with_room(scene: () => {
    list_afternoon()
    reads("Washer 1", "14", clock(12, 30))
    reads("Washer 1", "2000", clock(12, 35), clock(12, 50))
    expect_report(unfamiliar_since("12:35"), only_a_wash("14:45–15:45"))
  })
}

test "a touch before or after an earlier cycle doesn't make it longer" {
  with_room(scene: () => {
    list_afternoon()
    reads("Washer 1", each("14", "3"), each(clock(5, 55), clock(6, 45)))
    runs("Washer 1", clock(6, 0), [:draws(2000, 40)])
    expect advice_for("--dry 45") == """
      Wash 12:51–13:32  Washer 1
      Dry  13:37–14:22  Dryer
      Both fit before the next booking, at 16:00.
      """
  })
}

// A touch in a soak may be a turn of the drum.

test "a touch between two short soaks neither finishes the wash nor begins a new one" {
  with_room(scene: () => {
    list_afternoon()
    reads("Washer 1", "2000", clock(12, 20), clock(12, 37))
    reads("Washer 1", "25", clock(12, 44))
    expect_report(unfamiliar_since("12:20"), only_a_wash("14:30–15:30"))
  })
}

test "a wash that turns its drum faintly in a long soak is learned whole" {
  with_room(scene: () => {
    list_afternoon()
    runs("Washer 1", clock(6, 0), wash(55))
    runs("Washer 1", clock(6, 20), [quiet(15)])
    reads("Washer 1", "25", clock(6, 27))
    expect advice_for("--dry 45").starts_with("Wash 12:51–13:47  Washer 1\n")
  })
}

test "a cold wash's washing isn't taken for a spin beside a gentler program that rested before it" {
  with_room(scene: () => {
    list_afternoon()
    runs("Washer 1", clock(6, 0), [:draws(70, 30), :draws(300, 4)])
    runs("Washer 1", clock(7, 0), [:draws(150, 15), quiet(15), :draws(150, 14), :draws(500, 6)])
    reads("Washer 1", "25", clock(7, 22))
    expect advice_for("--dry 45").starts_with("Wash 12:51–13:42  Washer 1\n")
  })
}

// A touch after a spin is the door. It starts the pause again, but joins no two cycles.

test "if the door is opened soon after a wash, the machine is free one allowed pause later" {
  (now, status) = each(
    (clock(10, 0), "quiet since 09:52, which may be a soak; free at 10:02 if it stays quiet"),
    (clock(10, 2), "free"),
  )
  with_room(now, pace: 1m, scene: () => {
    for start in [clock(7, 21), clock(8, 44)] { runs("Washer 1", start, cotton_wash()) }
    reads("Washer 1", "14", clock(9, 51))
    expect washer_status() == status
  })
}

test "opening the door after a long, familiar wash costs no more than after a short one" {
  with_room(scene: () => {
    list_afternoon()
    for start in [clock(4, 30), clock(10, 37)] { runs("Washer 1", start, wash(118)) }
    reads("Washer 1", "14", clock(12, 43))
    advice = """
      Wash 12:54–13:54  Washer 1
      Dry  13:59–14:44  Dryer
      Both fit before the next booking, at 16:00.
      """
    expect_report("quiet since 12:43, which may be a soak; free at 12:54 if it stays quiet", advice)
  })
}

test "opening the door between two washes doesn't lengthen the time allowed" {
  with_room(scene: () => {
    list_afternoon()
    for start in [clock(6, 10), clock(7, 5)] { runs("Washer 1", start, wash()) }
    reads("Washer 1", "14", clock(6, 57))
    expect advice_for("--dry 45").starts_with("Wash 12:51–13:32  Washer 1\n")
  })
}

test "opening the door between two washes doesn't shorten the time allowed, so that a wash fits" {
  with_room(scene: () => {
    list_period(clock(12, 0), clock(13, 20))
    list_period(clock(13, 20), clock(19, 0), "1305")
    runs("Washer 1", clock(21, 50) - 24h, wash(20))
    for start in [clock(6, 10), clock(7, 25)] { runs("Washer 1", start, wash(60)) }
    reads("Washer 1", "14", clock(7, 17))
    expect advice_for("--dry 45") == "A wash doesn't fit."
  })
}

test "opening the door between two dries doesn't make them one" {
  with_room(scene: () => {
    list_afternoon()
    for start in [clock(6, 10), clock(7, 10)] {
      runs("Dryer", start, [:draws(2500, 40), :draws(200, 5)])
    }

    reads("Dryer", "14", clock(7, 2))
    expect advice_for("--wash 60").lines()[1] == "Dry  13:56–14:42  Dryer"
  })
}

test "a wash that began after the door was opened is timed from its own start" {
  with_room(scene: () => {
    list_afternoon()
    for start in [clock(11, 50), clock(12, 45)] { runs("Washer 1", start, wash()) }
    reads("Washer 1", "14", clock(12, 37))
    expect_washer("heating, should finish 13:18–13:32 (like 1 earlier cycle)", "13:42–14:42")
  })
}

test "a quiet with a touch in it doesn't follow a spin if an outage came between them" {
  (missing_from, status, times) = each<(Moment, Text, Str)>(
    (clock(12, 20), unseen_since("12:45"), "14:55–15:55"),
    (clock(12, 21), "heating, should finish 13:18–13:32 (like 5 earlier cycles)", "13:42–14:42"),
  )
  with_room(scene: () => {
    list_afternoon()
    runs_daily(wash())
    for start in [clock(11, 40), clock(12, 45)] { runs("Washer 1", start, wash()) }
    reads("Washer 1", none, missing_from, clock(12, 29, 30))
    reads("Washer 1", "14", clock(12, 37))
    expect_washer(status, times)
  })
}
