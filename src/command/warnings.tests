// A resident is told if the times that they're given would lose them a booking, or might.
import server/scenarios { Peers }
import ../samples { cotton_wash, quiet, tumble_dry }
import ./laundry {
  Laundry, add_machine, advice_for, both_fit, busy_until_13_40, clock, list_afternoon, list_period,
  released, report_for, runs, with_room,
}

with scenarios
with Peers = Laundry {}

// A booking that would be lost.

test "if no washer is expected to be free in time to keep the resident's booking, it says so" {
  with_room(clock(10, 0), pace: 1m, scene: () => {
    runs("Washer 1", clock(8, 33), cotton_wash() + [quiet(20), :silent(5)])
    runs("Dryer", clock(8, 11), tumble_dry())
    list_period(clock(11, 50), clock(16, 40), "1203")
    expect report_for("").ends_with("""
      yours: start by 12:05 to keep it
        Wash 12:11–13:14  Washer 1
        Dry  13:19–14:09  Dryer
        Both fit before closing time, at 16:40.
        But your booking will be released at 12:05 unless something is started by then.

      """)
  })
}

test "if a suggestion would lose several bookings, the warning gives the earliest release" {
  with_room(clock(12, 0), scene: () => {
    add_machine("Washer 1", :washer, longest_program: 15)
    for name in ["Washer 1", "Dryer"] { Peers.meters[name] = Map() }
    first = (clock(12, 5), clock(13, 35))
    second = (clock(13, 35), clock(17, 5))
    for (start, end) in each([first, second], [second, first]) { list_period(start, end, "1203") }
    expect report_for().contains("""
      12:05–13:35  yours: start by 12:20 to keep it
        Wash 12:26–13:26  Washer 1
        Dry  14:11–14:56  Dryer
        Both fit before closing time, at 17:05.
        But your booking will be released at 12:20 unless something is started by then.

      """)
  })
}

test "a plan warns of a later booking that it runs into between two of its steps" {
  with_room(scene: () => {
    busy_until_13_40("Dryer")
    list_period(clock(13, 0), clock(13, 20))
    list_period(clock(13, 20), clock(16, 0), "1203")
    expect advice_for("--load 20+30") == """
      Load 1  Wash 13:00–13:20  Washer 1
      Load 1  Dry  13:40–14:10  Dryer
      Everything fits before closing time, at 16:00.
      But your booking will be released at 13:35 unless something is started by then.
      """
    for load in ["21+30", "20+none"] { expect not advice_for("--load {load}").contains("released") }
  })
}

// A booking that's left to chance.

fn has_to_work(times: Str) -> Text {
  "\nTo keep your booking, a machine has to work between {times}. A soak doesn't count."
}

test "if a wash that begins before the grace period is all that keeps the booking, it says so" {
  with_room(scene: () => {
    Peers.grace_minutes = 10
    add_machine("Washer 1", :washer, pause: 15)
    list_period(clock(12, 0), clock(13, 0))
    list_afternoon(clock(13, 0), "1203")
    last_line = has_to_work("13:00 and 13:10")
    expect advice_for() == both_fit + last_line
    expect advice_for("--load 60+45").ends_with("at 16:00." + last_line)
    expect advice_for(period: 1) == """
      Wash 13:00–14:00  Washer 1
      Dry  14:05–14:50  Dryer
      Both fit before the next booking, at 16:00.
      """
  })
}

test "a dry that begins in the grace period keeps the booking, and one that begins before may not" {
  (booked_from, last_line) = each<(Moment, Text)>(
    (clock(13, 40), has_to_work("13:40 and 13:55")),
    (clock(13, 41), ""),
    (clock(13, 56), ""),
    (clock(13, 57), has_to_work("13:57 and 14:12")),
    (clock(14, 41), ""),
  )
  with_room(scene: () => {
    list_period(clock(12, 0), booked_from)
    list_afternoon(booked_from, "1203")
    expect advice_for() == both_fit + last_line
  })
}
