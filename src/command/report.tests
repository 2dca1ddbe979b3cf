// What the report lists, and how it's laid out.
import server/scenarios { CommandResult, Peers, run_command }
import ../samples { cotton_wash, tumble_dry }
import ./laundry { Laundry, add_machine, clock, list_period, runs, with_room }

with scenarios
with Peers = Laundry {}

test "the report gives each machine and each period" {
  with_room(clock(10, 0), pace: 1m, scene: () => {
    add_machine("Dryer", :dryer, pause: 5, longest_program: 90)
    for start in [clock(8, 4), clock(9, 27)] { runs("Washer 1", start, cotton_wash()) }
    runs("Dryer", clock(8, 11), tumble_dry())
    list_period(clock(9, 0), clock(10, 30), "1101")
    list_period(clock(10, 30), clock(13, 0))
    list_period(clock(13, 0), clock(14, 30), "1102")
    list_period(clock(14, 30), clock(16, 0), "1203")
    list_period(clock(9, 0) + 24h, clock(9, 30) + 24h)
    list_period(clock(11, 0) + 24h, clock(12, 40) + 24h)
    expected = """
      The laundry room on Mon 1 Mar 10:00

      Washer 1  soaking, should finish 10:23–10:35 (like 1 earlier cycle)
      Dryer     free

      Mon 1 Mar 09:00–10:30  booked, and in use

      Mon 1 Mar 10:30–13:00  free
        Wash 10:45–11:48  Washer 1
        Dry  11:53–12:43  Dryer
        Both fit before the next booking, at 13:00.

      Mon 1 Mar 13:00–14:30  booked

      Mon 1 Mar 14:30–16:00  yours: start by 14:45 to keep it
        Wash 14:30–15:33  Washer 1
        A wash fits before closing time, at 16:00, but a dry doesn't.

      Tue 2 Mar 09:00–09:30  free
        A wash doesn't fit.

      """
    expect run_command("--apartment 1203") == CommandResult { stdout: expected }
  })
}

test "only the periods that begin within the hours asked for are listed" {
  with_room(clock(10, 0), scene: () => {
    list_period(clock(11, 30), clock(13, 20), "1101")
    expect run_command("--hours 1").stdout.ends_with("The board lists no periods in that time.\n")
    expect run_command("--hours 2").stdout.ends_with("11:30–13:20  booked\n")
  })
}

test "a machine's name can't add a line to the report" {
  with_room(clock(10, 0), scene: () => {
    add_machine("W\nWasher 1  free", :washer)
    runs("Washer 1", clock(9, 56), [:draws(2000, 5)])
    list_period(clock(10, 0), clock(13, 0))
    stdout = run_command("").stdout
    expect stdout.contains("Wash 10:01–12:01  W") and not stdout.contains("\nWasher 1  free")
  })
}

test "periods at both ends of the calendar are handled" {
  with_room(clock(10, 0), scene: () => {
    Peers.periods.push(
      `{"start": "0000-01-01T00:00:00Z", "end": "9999-12-31T23:59:59Z", "booked_by": "1101"}`
    )
    list_period(clock(10, 0), clock(13, 0))
    answer = run_command("")
    expect answer.exit_code == 0 and answer.stdout.ends_with("free\n  A wash doesn't fit.\n")
  })
}
