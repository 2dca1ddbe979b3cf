// The plans that --load gives.
import server/scenarios { Peers }
import ./laundry {
  Laundry, add_machine, advice_for, busy_until_13_40, clock, list_afternoon, list_period, with_room,
}

with scenarios
with Peers = Laundry {}

test "a short wash goes first if that has the plan over sooner" {
  with_room(scene: () => {
    list_afternoon(clock(13, 0))
    expect advice_for("--load 60+45 --load 30+60") == """
      Load 2  Wash 13:00–13:30  Washer 1
      Load 1  Wash 13:35–14:35  Washer 1
      Load 2  Dry  13:35–14:35  Dryer
      Load 1  Dry  14:40–15:25  Dryer
      Everything fits before the next booking, at 16:00.
      """
  })
}

test "a busy washer is used once it's expected to be free" {
  with_room(scene: () => {
    list_afternoon(clock(13, 0))
    add_machine("Washer 2", :washer)
    busy_until_13_40("Washer 2")
    expect advice_for("--load 60+45 --load 30+45 --load 70+none") == """
      Load 2  Wash 13:00–13:30  Washer 1
      Load 1  Wash 13:35–14:35  Washer 1
      Load 2  Dry  13:35–14:20  Dryer
      Load 3  Wash 13:40–14:50  Washer 2
      Load 1  Dry  14:40–15:25  Dryer
      Everything fits before the next booking, at 16:00.
      """
  })
}

test "the loads that there's no room for are named" {
  with_room(scene: () => {
    list_afternoon(clock(13, 0))
    expect advice_for("--load 60+60 --load 60+60 --load 30+none --load 200+none") == """
      Load 1  Wash 13:00–14:00  Washer 1
      Load 1  Dry  14:05–15:05  Dryer
      Load 3  Wash 14:05–14:35  Washer 1
      No room for load 2, load 4 before the next booking, at 16:00.
      """
  })
}

test "a load fits to the minute, or is left out whole" {
  with_room(scene: () => {
    list_afternoon(clock(13, 0))
    expect advice_for("--load 60+55 --load 60+50") == """
      Load 1  Wash 13:00–14:00  Washer 1
      Load 1  Dry  14:05–15:00  Dryer
      Load 2  Wash 14:05–15:05  Washer 1
      Load 2  Dry  15:10–16:00  Dryer
      Everything fits before the next booking, at 16:00.
      """
    expect advice_for("--load 60+55 --load 60+51") == """
      Load 1  Wash 13:00–14:00  Washer 1
      Load 1  Dry  14:05–15:00  Dryer
      No room for load 2 before the next booking, at 16:00.
      """
    expect advice_for("--load 120+60") == "No load fits."
  })
}

test "laundry that's in a washer is dried when that's free" {
  with_room(scene: () => {
    list_afternoon(clock(13, 0))
    busy_until_13_40("Washer 1")
    expect advice_for(`--load "@Washer 1+45" --load 40+45`) == """
      Load 1  Dry  13:45–14:30  Dryer
      Load 2  Wash 13:45–14:25  Washer 1
      Load 2  Dry  14:35–15:20  Dryer
      Everything fits before the next booking, at 16:00.
      """
  })
}

test "keeping the booking comes before load 1, and a plan that can't keep it says so" {
  with_room(scene: () => {
    list_afternoon(clock(13, 0), "1203")
    add_machine("Washer 2", :washer)
    busy_until_13_40("Washer 2")
    expect advice_for(`--load "@Washer 2+130" --load 30+45`) == """
      Load 2  Wash 13:00–13:30  Washer 1
      Load 2  Dry  13:35–14:20  Dryer
      No room for load 1 before the next booking, at 16:00.
      """
    expect advice_for(`--load "@Washer 2+130"`) == """
      Load 1  Dry  13:45–15:55  Dryer
      Everything fits before the next booking, at 16:00.
      But your booking will be released at 13:15 unless something is started by then.
      """
  })
}

test "each period has its own plan, which may run on into the next" {
  with_room(scene: () => {
    list_period(clock(13, 0), clock(14, 0))
    list_period(clock(14, 0), clock(18, 0))
    expect advice_for("--load usual+usual --load 20+none") == """
      Load 1  Wash 13:00–15:00  Washer 1
      Load 1  Dry  15:05–17:05  Dryer
      Load 2  Wash 15:05–15:25  Washer 1
      Everything fits before closing time, at 18:00.
      """
    expect advice_for("--load usual+usual --load 20+none", period: 1) == """
      Load 2  Wash 14:00–14:20  Washer 1
      No room for load 1 before closing time, at 18:00.
      """
  })
}

test "a plan's lines after midnight give their day" {
  with_room(scene: () => {
    list_period(clock(23, 0), clock(4, 0) + 24h)
    expect advice_for("--load 60+60") == """
      Load 1  Wash 23:00–Tue 2 Mar 00:00  Washer 1
      Load 1  Dry  Tue 2 Mar 00:05–01:05  Dryer
      Everything fits before closing time, at Tue 2 Mar 04:00.
      """
  })
}

test "the longest loads are handled" {
  with_room(scene: () => {
    list_afternoon(clock(13, 0))
    most = Int.max_value()
    expect advice_for("--load {most}+5 --load 5+{most} --load 1+none") == """
      Load 3  Wash 13:00–13:01  Washer 1
      No room for load 1, load 2 before the next booking, at 16:00.
      """
  })
}
