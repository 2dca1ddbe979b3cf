// These tests run the real main against a fake board and fake meters. Each begins on Monday
// 2027-03-01, just after 10:00 in Sweden, and gives times in minutes from then.
import json
import time
import server/scenarios {
  Behavior, CommandResult, FakeResponse, PeerRequest, Peers, checkpoint, move_clock, peer_address,
  run_command, set_peer, set_peer_behavior,
}
import ./samples { Stretch, cotton_wash, length_of, minute, quiet, readings_of, tumble_dry }

with scenarios

fn at(minutes: Int) -> Moment { minute(9 * 60 + minutes) }

// A meter lists its watts at each time, as JSON. The meter of any other machine fails.
shared type Laundry {
  grace_minutes: Int = 15,
  machines: List<Text> = [washer_and_dryer],
  periods: List<Text> = [],
  meters: Map<Text, Map<Moment, Text>> = Map(),
}

// `booked_at` is JSON.
fn Laundry.list(edit self, start: Int, end: Int, booked_by: Str?, booked_at: Str? = none) {
  times = "\"start\": \"{at(start)}\", \"end\": \"{at(end)}\""
  holder = booked_by.map(name => json.quote(name)) else "null"
  made = booked_at.map(value => ", \"booked_at\": {value}") else ""
  @periods.push("\{{times}, \"booked_by\": {holder}{made}\}")
}

// The stretches end with the reading at 10:00.
fn Laundry.meter(edit self, id: Str, stretches: [Stretch]) {
  shift = at(0) - minute(length_of(stretches) - 1)
  @meters[id] = Map.of(readings_of(stretches), reading => (reading.at + shift, "{reading.watts}"))
}

// Sets the readings on each minute and half minute, including both ends, or takes them away.
fn Laundry.reads(edit self, id: Str, from: Moment, to: Moment, watts: Str?) {
  edit meter = @meters.get_or_insert(id, Map())
  for n in 0..=(to - from) / 30s {
    time = from + 30s * n
    if watts is some(value) { meter[time] = value } else { meter.swap_remove(time) }
  }
}

fn Laundry.add_washer(edit self, id: Str, stretches: [Stretch]) {
  @machines.push(listing(id, "washer"))
  @meter(id, stretches)
}

fn listing(id: Str, kind: Str, longest_program: Int = 120, pause: Int = 10) -> Text {
  listed = json.object().put("id", id).put("name", id).put("kind", kind).put("standby_watts", 10)
  listed
    .put("allowed_pause_minutes", pause)
    .put("longest_program_minutes", longest_program)
    .finish()
}

const washer_and_dryer = `
  {"id": "w&1", "name": "Washer", "kind": "washer", "standby_watts": 10,
    "allowed_pause_minutes": 10, "longest_program_minutes": 120},
  {"id": "d1", "name": "Dryer", "kind": "dryer", "standby_watts": 10,
    "allowed_pause_minutes": 5, "longest_program_minutes": 90}
  `

Laundry is Peers {
  fn respond(edit self, request: PeerRequest) -> FakeResponse {
    if request.peer == "board" {
      expect request.route == ["GET", "board"]
      (machines, periods) = (@machines.join(","), @periods.join(","))
      lists = "\"machines\": [{machines}], \"periods\": [{periods}]"
      return FakeResponse { body: "\{\"grace_minutes\": {@grace_minutes}, {lists}\}" }
    }

    expect request.route == ["GET", "readings"]
    meter = @meters.get(request.query["machine"]) else return FakeResponse { status: 404 }
    from = time.parse(request.query["from"]) else panic("from is a time")
    to = time.parse(request.query["to"]) else panic("to is a time")
    readings_between(from, to, meter)
  }
}

fn readings_between(from: Moment, to: Moment, meter: Map<Moment, Text>) -> FakeResponse {
  var listed = List<Text>()
  for time, watts in meter {
    if from <= time <= to { listed.push("\{\"at\": \"{time}\", \"watts\": {watts}\}") }
  }

  FakeResponse { body: "\{\"readings\": [{listed.join(",")}]\}" }
}

with Peers = Laundry {}

// Both machines ran once, and have been idle for an hour.
fn with_laundry(scene: fn()) {
  Peers.meter("w&1", after_one_wash([quiet(60)]))
  Peers.meter("d1", [quiet(20)] + tumble_dry() + [quiet(60)])
  urls: [Str] = ["BOARD_URL={peer_address("board")}", "METERS_URL={peer_address("meters")}"]
  scenarios.run(main, autostart: false, settings: urls, scene)
}

fn after_one_wash(since: [Stretch]) -> List<Stretch> {
  [quiet(20)] + cotton_wash() + [quiet(20)] + since
}

test "it reports the machines and each period" {
  with_laundry(() => {
    Peers.meter("w&1", after_one_wash(cotton_wash()[..3] + [quiet(4)]))
    Peers.list(-60, 30, "1101")
    Peers.list(30, 180, none)
    Peers.list(180, 270, "1102")
    Peers.list(270, 360, "1203")
    Peers.list(1380, 1410, none)
    Peers.list(1500, 1600, none)
    expected = """
      The laundry room on Mon 1 Mar 10:00

      Washer  soaking, should finish 10:23–10:35 (like 1 earlier cycle)
      Dryer   free

      Mon 1 Mar 09:00–10:30  booked, and in use

      Mon 1 Mar 10:30–13:00  free
        Wash 10:45–11:48  Washer
        Dry  11:53–12:43  Dryer
        Both fit before the next booking, at 13:00.

      Mon 1 Mar 13:00–14:30  booked

      Mon 1 Mar 14:30–16:00  yours: start by 14:45 to keep it
        Wash 14:30–15:33  Washer
        A wash fits before closing time, at 16:00, but a dry doesn't.

      Tue 2 Mar 09:00–09:30  free
        A wash doesn't fit.

      """
    expect run_command("--apartment 1203") == CommandResult { stdout: expected }
  })
}

test "only the periods that begin within the hours asked for are listed" {
  with_laundry(() => {
    Peers.list(90, 200, "1101")
    expect run_command("--hours 1").stdout.ends_with("The board lists no periods in that time.\n")
    expect run_command("--hours 2").stdout.ends_with("11:30–13:20  booked\n")
  })
}

test "a machine's name can't add a line to the report" {
  with_laundry(() => {
    Peers.add_washer("W\nWasher  free", [quiet(20)])
    Peers.list(0, 180, none)
    Peers.meter("w&1", [:draws(2000, 5)])
    stdout = run_command("").stdout
    expect stdout.contains("Wash 10:01–12:01  W") and not stdout.contains("\nWasher  free")
  })
}

test "periods at both ends of the calendar are handled" {
  with_laundry(() => {
    Peers.periods.push(
      `{"start": "0000-01-01T00:00:00Z", "end": "9999-12-31T23:59:59Z", "booked_by": "1101"}`
    )
    Peers.list(0, 180, none)
    run = run_command("")
    expect run.exit_code == 0 and run.stdout.ends_with("free\n  A wash doesn't fit.\n")
  })
}

test "wrong options are refused" {
  with_laundry(() => {
    expect run_command(each("--hours 0", "--wash 0", "--dry -5", "--apartment=")).exit_code == 2
  })
}

test "it says which setting is missing" {
  scenarios.run(main, autostart: false, () => {
    expect run_command("")
      == CommandResult { exit_code: 2, stderr: "washer-free: BOARD_URL isn't set\n" }
  })
}

test "the meters' address is needed too" {
  scenarios.run(main, autostart: false, settings: ["BOARD_URL={peer_address("board")}"], () => {
    expect run_command("")
      == CommandResult { exit_code: 2, stderr: "washer-free: METERS_URL isn't set\n" }
  })
}

test "the largest options are handled" {
  with_laundry(() => {
    Peers.list(0, 180, none)
    most = Int.max_value()
    expect run_command("--hours {most} --wash {most}").stdout.ends_with("A wash doesn't fit.\n")
    expect run_command("--dry {most}").stdout.ends_with("but a dry doesn't.\n")
  })
}

// The tests below give times as the room's clock shows them.
fn clock(hour: Int, minutes: Int) -> Moment { at(60 * (hour - 10) + minutes) }

// It's ten seconds after `now`. Washer and Dryer have read 3 W twice a minute for two days.
fn with_idle_room(now: Moment, scene: fn()) {
  with_laundry(() => {
    Peers.machines = [listing("Washer", "washer"), listing("Dryer", "dryer")]
    for id in ["Washer", "Dryer"] { Peers.reads(id, now - 48h, now, "3") }
    move_clock(now + 10s - at(0))
    scene()
  })
}

// It's 12:50:10. Washer 1 and Dryer are idle, and 13:00–16:00 is followed by 1305's booking.
fn with_afternoon_to_plan(booked_by: Str?, scene: fn()) {
  with_idle_room(clock(12, 50), () => {
    Peers.machines[0] = listing("Washer 1", "washer")
    Peers.reads("Washer 1", clock(12, 50) - 48h, clock(12, 50), "3")
    Peers.list(180, 360, booked_by)
    Peers.list(360, 540, "1305")
    scene()
  })
}

test "wrong loads are refused" {
  with_afternoon_to_plan(none, () => {
    run = run_command(
      each<Text>(
        "--load 60",
        "--load 0+45",
        "--load none+45",
        "--load 60+45 ".repeat(6),
        "--load 60+45 --dry 45",
        "--wash 60 --load 60+45",
        `--load "@Washer 1+none"`,
        "--load @Dryer+45",
        `--load "@Washer 9+45"`,
        `--load "@Washer 1+45" `.repeat(2),
        "--load",
      )
    )
    expect run.exit_code == 2 and run.stdout == "" and run.stderr.contains("--load")
  })
}

test "each wrong --load has its own message, which needs neither service" {
  (options, message) = each<(Text, Str)>(
    ("--load 60", "usual+none"),
    (`--load "@Washer 1+none"`, "already"),
    (`--load "@Washer 1+45" --load "@Washer 1+30"`, "twice"),
    ("--load 60+45 ".repeat(6), "five"),
  )
  scenarios.run(main, autostart: false, () => {
    run = run_command(options)
    expect run.exit_code == 2 and run.stdout == "" and run.stderr.contains(message)
  })
}
