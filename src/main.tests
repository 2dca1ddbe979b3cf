// These tests run the real main against a fake board and fake meters. Each begins on Monday
// 2027-03-01, just after 10:00 in Sweden, and gives times in minutes from then.
import json
import time
import server/scenarios {
  Behavior, CommandResult, FakeResponse, PeerRequest, Peers, checkpoint, move_clock, peer_address,
  run_command, set_peer, set_peer_behavior,
}
import ./samples {
  Stretch, cotton_wash, length_of, minute, quick_wash, quiet, readings_of, tumble_dry,
}

with scenarios

fn at(minutes: Int) -> Moment { minute(9 * 60 + minutes) }

// A meter lists its watts at each time, as JSON. The meter of any other machine fails.
shared type Laundry {
  grace_minutes: Int = 15,
  machines: List<Text> = [washer_and_dryer],
  periods: List<Text> = [],
  meters: Map<Text, Map<Moment, Text>> = Map(),
}

// `booked_at` is JSON.
fn Laundry.list(edit self, start: Int, end: Int, booked_by: Str?, booked_at: Str? = none) {
  times = "\"start\": \"{at(start)}\", \"end\": \"{at(end)}\""
  holder = booked_by.map(name => json.quote(name)) else "null"
  made = booked_at.map(value => ", \"booked_at\": {value}") else ""
  @periods.push("\{{times}, \"booked_by\": {holder}{made}\}")
}

// The stretches end with the reading at 10:00.
fn Laundry.meter(edit self, id: Str, stretches: [Stretch]) {
  shift = at(0) - minute(length_of(stretches) - 1)
  @meters[id] = Map.of(readings_of(stretches), reading => (reading.at + shift, "{reading.watts}"))
}

// Sets the readings on each minute and half minute, including both ends, or takes them away.
fn Laundry.reads(edit self, id: Str, from: Moment, to: Moment, watts: Str?) {
  edit meter = @meters.get_or_insert(id, Map())
  for n in 0..=(to - from) / 30s {
    time = from + 30s * n
    if watts is some(value) { meter[time] = value } else { meter.swap_remove(time) }
  }
}

fn Laundry.add_washer(edit self, id: Str, stretches: [Stretch]) {
  @machines.push(listing(id, "washer"))
  @meter(id, stretches)
}

fn listing(id: Str, kind: Str, longest_program: Int = 120, pause: Int = 10) -> Text {
  listed = json.object().put("id", id).put("name", id).put("kind", kind).put("standby_watts", 10)
  listed
    .put("allowed_pause_minutes", pause)
    .put("longest_program_minutes", longest_program)
    .finish()
}

const washer_and_dryer = `
  {"id": "w&1", "name": "Washer", "kind": "washer", "standby_watts": 10,
    "allowed_pause_minutes": 10, "longest_program_minutes": 120},
  {"id": "d1", "name": "Dryer", "kind": "dryer", "standby_watts": 10,
    "allowed_pause_minutes": 5, "longest_program_minutes": 90}
  `

Laundry is Peers {
  fn respond(edit self, request: PeerRequest) -> FakeResponse {
    if request.peer == "board" {
      expect request.route == ["GET", "board"]
      (machines, periods) = (@machines.join(","), @periods.join(","))
      lists = "\"machines\": [{machines}], \"periods\": [{periods}]"
      return FakeResponse { body: "\{\"grace_minutes\": {@grace_minutes}, {lists}\}" }
    }

    expect request.route == ["GET", "readings"]
    meter = @meters.get(request.query["machine"]) else return FakeResponse { status: 404 }
    from = time.parse(request.query["from"]) else panic("from is a time")
    to = time.parse(request.query["to"]) else panic("to is a time")
    readings_between(from, to, meter)
  }
}

fn readings_between(from: Moment, to: Moment, meter: Map<Moment, Text>) -> FakeResponse {
  var listed = List<Text>()
  for time, watts in meter {
    if from <= time <= to { listed.push("\{\"at\": \"{time}\", \"watts\": {watts}\}") }
  }

  FakeResponse { body: "\{\"readings\": [{listed.join(",")}]\}" }
}

with Peers = Laundry {}

// Both machines ran once, and have been idle for an hour.
fn with_laundry(scene: fn()) {
  Peers.meter("w&1", after_one_wash([quiet(60)]))
  Peers.meter("d1", [quiet(20)] + tumble_dry() + [quiet(60)])
  urls: [Str] = ["BOARD_URL={peer_address("board")}", "METERS_URL={peer_address("meters")}"]
  scenarios.run(main, autostart: false, settings: urls, scene)
}

fn after_one_wash(since: [Stretch]) -> List<Stretch> {
  [quiet(20)] + cotton_wash() + [quiet(20)] + since
}

test "it reports the machines and each period" {
  with_laundry(() => {
    Peers.meter("w&1", after_one_wash(cotton_wash()[..3] + [quiet(4)]))
    Peers.list(-60, 30, "1101")
    Peers.list(30, 180, none)
    Peers.list(180, 270, "1102")
    Peers.list(270, 360, "1203")
    Peers.list(1380, 1410, none)
    Peers.list(1500, 1600, none)
    expected = """
      The laundry room on Mon 1 Mar 10:00

      Washer  soaking, should finish 10:23–10:35 (like 1 earlier cycle)
      Dryer   free

      Mon 1 Mar 09:00–10:30  booked, and in use

      Mon 1 Mar 10:30–13:00  free
        Wash 10:45–11:48  Washer
        Dry  11:53–12:43  Dryer
        Both fit before the next booking, at 13:00.

      Mon 1 Mar 13:00–14:30  booked

      Mon 1 Mar 14:30–16:00  yours: start by 14:45 to keep it
        Wash 14:30–15:33  Washer
        A wash fits before closing time, at 16:00, but a dry doesn't.

      Tue 2 Mar 09:00–09:30  free
        A wash doesn't fit.

      """
    expect run_command("--apartment 1203") == CommandResult { stdout: expected }
  })
}

test "a released booking can be used, for loads of the resident's own lengths" {
  with_laundry(() => {
    Peers.list(-20, 160, "1101")
    expect run_command("--wash 30 --dry 40").stdout.ends_with("""
      09:40–12:40  free: the booking was released, since nothing was started in time
        Wash 10:01–10:31  Washer
        Dry  10:36–11:16  Dryer
        Both fit before closing time, at 12:40.

      """)
  })
}

test "the resident's own booking says how it stands" {
  with_laundry(() => {
    Peers.list(-20, 160, "1203")
    (dryer, standing) = each<(List<Stretch>, Str)>(
      ([quiet(60)], "free: your booking was released, since nothing was started in time"),
      ([quiet(44), :draws(11, 3), quiet(13)], "yours"),
      (
        [quiet(45), :draws(11, 1), quiet(14)],
        "free: your booking was released, since nothing was started in time",
      ),
      (
        [quiet(45), :silent(1), quiet(14)],
        "yours: no start was seen, but the readings can't rule one out",
      ),
    )
    Peers.meter("d1", dryer)
    expect run_command("-a 1203").stdout.contains("09:40–12:40  {standing}\n  Wash 10:01–11:04")
  })
}

test "the resident isn't told to wait for a quicker washer until their booking has been released" {
  with_laundry(() => {
    Peers.add_washer("Quick", [quiet(20)] + quick_wash() + [quiet(20), :silent(5)])
    Peers.list(110, 400, "1203")
    expect run_command("-a 1203").stdout
      .contains("yours: start by 12:05 to keep it\n  Wash 11:50–12:53  Washer\n")
  })
}

test "only the periods that begin within the hours asked for are listed" {
  with_laundry(() => {
    Peers.list(90, 200, "1101")
    expect run_command("--hours 1").stdout.ends_with("The board lists no periods in that time.\n")
    expect run_command("--hours 2").stdout.ends_with("11:30–13:20  booked\n")
  })
}

test "a machine's name can't add a line to the report" {
  with_laundry(() => {
    Peers.add_washer("W\nWasher  free", [quiet(20)])
    Peers.list(0, 180, none)
    Peers.meter("w&1", [:draws(2000, 5)])
    stdout = run_command("").stdout
    expect stdout.contains("Wash 10:01–12:01  W") and not stdout.contains("\nWasher  free")
  })
}

test "periods at both ends of the calendar are handled" {
  with_laundry(() => {
    Peers.periods.push(
      `{"start": "0000-01-01T00:00:00Z", "end": "9999-12-31T23:59:59Z", "booked_by": "1101"}`
    )
    Peers.list(0, 180, none)
    run = run_command("")
    expect run.exit_code == 0 and run.stdout.ends_with("free\n  A wash doesn't fit.\n")
  })
}

test "a booking in its grace period isn't offered" {
  with_laundry(() => {
    Peers.list(-10, 160, "1101")
    expect run_command("").stdout
      .ends_with("booked, but will be released at 10:05 unless something is started\n")
  })
}

test "if one meter can't be read, its machine is unknown and nothing is released" {
  with_laundry(() => {
    Peers.meters.swap_remove("d1")
    Peers.list(-20, 160, "1101")
    run = run_command("")
    expect run.exit_code == 0 and run.stderr.contains("some readings of Dryer are missing")
    expect run.stdout.contains("Washer  free\nDryer   unknown: its meter has no recent readings\n")
    expect run.stdout.ends_with("booked: no start was seen, but the readings can't rule one out\n")
  })
}

test "in a room of more machines than are read at once, a start on any of them keeps the booking" {
  with_laundry(() => {
    started = each(0, 5, 6, 8)
    for n in 0..9 {
      Peers.add_washer("W{n}", [quiet(30), :draws(if n == started { 150 } else { 3 }, 15)])
    }

    Peers.list(-20, 160, "1101")
    stdout = simulate(only: [], () => run_command("")).stdout
    expect stdout.ends_with("booked, and in use\n")
    for n in 0..9 { expect stdout.contains("W{n}      free\n") == (n != started) }
  })
}

test "whatever call fails, a started booking is never offered" {
  with_laundry(() => {
    Peers.meter("d1", [quiet(60), :draws(2400, 5), quiet(30)])
    Peers.list(-40, 160, "1101")
    run = simulate(() => run_command(""))
    expect not run.stdout.contains("released") and not run.stdout.contains("Wash ")
    expect run_command("").stdout.ends_with("booked, and in use\n")
  })
}

test "if the meters are slow to answer, the wash still isn't suggested for a time that has passed" {
  with_laundry(() => {
    Peers.list(-20, 160, none)
    set_peer("meters", :slow(9s))
    run = run_command("--wash 30")
    expect at(1) < Moment.from_ms(checkpoint().at) < at(2)
    expect run.stdout.contains("Washer  free\n")
    expect run.stdout.contains("Wash 10:02–10:32")
  })
}

test "without the board, nothing is reported" {
  with_laundry(() => {
    set_peer_behavior("board", each(Behavior { response: :status(503) }, Behavior { body: "[]" }))
    run = run_command("")
    expect run.exit_code == 1 and run.stdout == ""
    expect run.stderr.contains("can't read the booking board")
  })
}

test "a call that fails is tried just once more" {
  with_laundry(() => {
    (peer, path, calls) = each(("board", "GET /board", 2), ("meters", "GET /readings", 4))
    set_peer(peer, :status(503))
    since = checkpoint()
    _ = run_command("")
    expect since.outgoing_calls(path).size == calls
  })
}

test "wrong options are refused" {
  with_laundry(() => {
    expect run_command(each("--hours 0", "--wash 0", "--dry -5", "--apartment=")).exit_code == 2
  })
}

test "it says which setting is missing" {
  scenarios.run(main, autostart: false, () => {
    expect run_command("")
      == CommandResult { exit_code: 2, stderr: "washer-free: BOARD_URL isn't set\n" }
  })
}

test "the meters' address is needed too" {
  scenarios.run(main, autostart: false, settings: ["BOARD_URL={peer_address("board")}"], () => {
    expect run_command("")
      == CommandResult { exit_code: 2, stderr: "washer-free: METERS_URL isn't set\n" }
  })
}

test "the largest options are handled" {
  with_laundry(() => {
    Peers.list(0, 180, none)
    most = Int.max_value()
    expect run_command("--hours {most} --wash {most}").stdout.ends_with("A wash doesn't fit.\n")
    expect run_command("--dry {most}").stdout.ends_with("but a dry doesn't.\n")
  })
}

// The tests below give times as the room's clock shows them.
fn clock(hour: Int, minutes: Int) -> Moment { at(60 * (hour - 10) + minutes) }

fn quoted(time: Moment) -> Text { "\"{time}\"" }

// It's ten seconds after `now`. Washer and Dryer have read 3 W twice a minute for two days.
fn with_idle_room(now: Moment, scene: fn()) {
  with_laundry(() => {
    Peers.machines = [listing("Washer", "washer"), listing("Dryer", "dryer")]
    for id in ["Washer", "Dryer"] { Peers.reads(id, now - 48h, now, "3") }
    move_clock(now + 10s - at(0))
    scene()
  })
}

// Lists the period from 12:00 to 16:00.
fn list_afternoon(booked_by: Str? = "1305", booked_at: Str? = none) {
  Peers.list(120, 360, booked_by, booked_at)
}

fn ask_as(apartment: Str) -> CommandResult { run_command("-a {apartment} --wash 60 --dry 45") }

// All that's said of the afternoon's period, when it's the only one.
fn afternoon_for(apartment: Str) -> Text {
  ask_as(apartment).stdout.cut_text("12:00–16:00  ").1 else panic("the period is listed")
}

const released = "free: the booking was released, since nothing was started in time\n"
const unverified = "booked: no start was seen, but the readings can't rule one out\n"

test "a period that's booked after it has begun gets a whole grace period" {
  with_idle_room(clock(13, 0), () => {
    list_afternoon(booked_at: quoted(clock(12, 55)))
    expect afternoon_for("1203")
      == "booked, but will be released at 13:10 unless something is started\n"
    expect afternoon_for("1305") == """
      yours: start by 13:10 to keep it
        Wash 13:01–14:01  Washer
        Dry  14:06–14:51  Dryer
        Both fit before closing time, at 16:00.

      """
  })
}

test "a late booking is released in its turn, whatever was run before it was made" {
  with_idle_room(clock(13, 20), () => {
    list_afternoon(booked_at: quoted(clock(12, 55)))
    Peers.reads("Washer", clock(12, 5), clock(12, 30), each("3", "2000"))
    expect afternoon_for("1203")
      .starts_with("{released}  Wash 13:21–14:21  Washer\n  Dry  14:26–15:11  Dryer\n")
  })
}

test "a start, or a break in the readings, keeps a late booking" {
  with_idle_room(clock(13, 20), () => {
    list_afternoon(booked_at: quoted(clock(12, 55)))
    if each(true, false) {
      Peers.reads("Washer", clock(13, 5), clock(13, 20), "2000")
      expect afternoon_for("1203") == "booked, and in use\n"
    } else {
      Peers.reads("Dryer", clock(13, 0) + 30s, clock(13, 5) - 30s, none)
      expect afternoon_for("1203") == unverified
    }
  })
}

test "a booking that was made earlier, or at no stated time, is judged from its period's start" {
  with_idle_room(clock(13, 0), () => {
    list_afternoon(booked_at: each<Text?>(quoted(clock(9, 0)), "null", none))
    expect afternoon_for("1203").starts_with("{released}  Wash 13:01–14:01  Washer\n")
  })
}

test "an unbooked period is free, whenever it was last booked" {
  with_idle_room(clock(13, 0), () => {
    list_afternoon(booked_by: none, booked_at: quoted(clock(12, 55)))
    expect afternoon_for("1203").starts_with("free\n  Wash 13:01–14:01  Washer\n")
  })
}

test "if the time of a booking isn't a time, nothing is reported" {
  with_idle_room(clock(13, 0), () => {
    list_afternoon(booked_at: `"soon"`)
    run = ask_as("1203")
    expect run.exit_code == 1 and run.stdout == ""
  })
}

test "a grace period may run past the end of its period" {
  with_idle_room(clock(15, 58), () => {
    list_afternoon(booked_at: quoted(clock(15, 55) + 40s))
    Peers.list(360, 600, none)
    expect afternoon_for("1203").starts_with("booked, but will be released at 16:10 unless")
    expect afternoon_for("1305").starts_with("yours: start by 16:10 to keep it\n  Wash 15:59–16:59")
  })
}

test "bookings that were made at both ends of the calendar are handled" {
  with_idle_room(clock(13, 0), () => {
    (booked_at, standing) = each<(Str, Str)>(
      (`"0000-01-01T00:00:00Z"`, released),
      // No time is shown as later than the end of that year.
      (`"9999-12-31T23:59:59Z"`, "booked, but will be released at Fri 31 Dec 23:59 unless"),
    )
    list_afternoon(booked_at: booked_at)
    expect afternoon_for("1203").starts_with(standing)
  })
}

// Both machines are free, nothing is warned of, and the period's standing begins with these words.
fn expect_free_machines_and(standing: Str) {
  run = ask_as("1203")
  expect run.exit_code == 0 and run.stderr == ""
  expect run.stdout.contains("Washer  free\nDryer   free\n\nMon 1 Mar 12:00–16:00  {standing}")
}

test "a meter that reads a little under zero is quiet" {
  with_idle_room(clock(13, 0), () => {
    list_afternoon()
    (from, to, watts) = each<(Moment, Moment, Str)>(
      (clock(12, 5), clock(12, 5), "-0.1"),
      (clock(13, 0) - 48h, clock(13, 0), "-5"),
    )
    Peers.reads("Washer", from, to, watts)
    expect_free_machines_and(released)
  })
}

test "one impossible reading costs a meter none of its others" {
  with_idle_room(clock(13, 0), () => {
    list_afternoon()
    Peers.reads("Washer", clock(12, 5), clock(12, 5), each("-2000", "4294967295", "1e999"))
    expect_free_machines_and(released)
  })
}

test "impossible readings aren't evidence that nothing was started" {
  with_idle_room(clock(13, 0), () => {
    list_afternoon()
    Peers.reads("Washer", clock(12, 5), clock(12, 6), "-5.1")
    expect_free_machines_and(unverified)
  })
}

// It's 12:50:10. Washer 1 and Dryer are idle, and 13:00–16:00 is followed by 1305's booking.
fn with_afternoon_to_plan(booked_by: Str?, scene: fn()) {
  with_idle_room(clock(12, 50), () => {
    Peers.machines[0] = listing("Washer 1", "washer")
    Peers.reads("Washer 1", clock(12, 50) - 48h, clock(12, 50), "3")
    Peers.list(180, 360, booked_by)
    Peers.list(360, 540, "1305")
    scene()
  })
}

// The lines under a period's heading, without the two spaces that each begins with.
fn plan_for(options: Str, period: Size = 0) -> Text {
  run = run_command("-a 1203 {options}")
  expect run.exit_code == 0 and run.stderr == ""
  lines = run.stdout.split_text("\n\n").list()[2 + period].lines()
  lines[1..].map(line => line.strip_prefix("  ") else panic("it's indented")).join("\n")
}

test "wrong loads are refused" {
  with_afternoon_to_plan(none, () => {
    run = run_command(
      each<Text>(
        "--load 60",
        "--load 0+45",
        "--load none+45",
        "--load 60+45 ".repeat(6),
        "--load 60+45 --dry 45",
        "--wash 60 --load 60+45",
        `--load "@Washer 1+none"`,
        "--load @Dryer+45",
        `--load "@Washer 9+45"`,
        `--load "@Washer 1+45" `.repeat(2),
        "--load",
      )
    )
    expect run.exit_code == 2 and run.stdout == "" and run.stderr.contains("--load")
  })
}

test "if the meters are slow to answer, a plan doesn't begin at a time that has passed" {
  with_afternoon_to_plan(none, () => {
    Peers.list(0, 180, none)
    set_peer("meters", :slow(9s))
    lines = plan_for("--load 30+none")
    expect clock(12, 51) < Moment.from_ms(checkpoint().at) < clock(12, 52)
    expect lines.starts_with("Load 1  Wash 12:52–13:22  Washer 1\n")
  })
}

test "each wrong --load has its own message, which needs neither service" {
  (options, message) = each<(Text, Str)>(
    ("--load 60", "usual+none"),
    (`--load "@Washer 1+none"`, "already"),
    (`--load "@Washer 1+45" --load "@Washer 1+30"`, "twice"),
    ("--load 60+45 ".repeat(6), "five"),
  )
  scenarios.run(main, autostart: false, () => {
    run = run_command(options)
    expect run.exit_code == 2 and run.stdout == "" and run.stderr.contains(message)
  })
}
