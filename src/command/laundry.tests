// A fake board and fake meters, for the tests that run the real main. Every test is on
// Monday 2027-03-01, and gives its times as the room's clock shows them.
import json
import time
import server/scenarios {
  CommandResult, FakeResponse, PeerRequest, Peers, move_clock, peer_address, run_command,
}
import ../machines { Kind }
import ../main
import ../samples { Stretch, length_of, minute }
import ../times { Span }

pub fn clock(hour: Int, minutes: Int, seconds: Int = 0) -> Moment {
  minute(60 * (hour - 1) + minutes) + 1s * seconds
}

// The machines, the periods and the watts are kept as JSON, so that a test can send what's wrong.
pub shared data Laundry {
  grace_minutes: Int = 15,
  machines: Map<Text, Text> = Map(),  // By name.
  periods: List<Text> = [],
  meters: Map<Text, Map<Moment, Text>> = Map(),  // By name. Any other machine's meter fails.
  pace: Duration = 30s,                          // From one reading to the next.
  // When a machine reads 3 W, unless a test says otherwise.
  idle: Span = Span { start: clock(0, 0), end: clock(0, 0) },
}

// A machine's id isn't its name, and has to be escaped in a URL.
const id_prefix = "id&"

pub Laundry is Peers {
  fn respond(edit self, request: PeerRequest) -> FakeResponse {
    if request.peer == "board" {
      expect request.route == ["GET", "board"]
      (machines, periods) = (@machines.values().join(","), @periods.join(","))
      lists = "\"machines\": [{machines}], \"periods\": [{periods}]"
      return FakeResponse { body: "\{\"grace_minutes\": {@grace_minutes}, {lists}\}" }
    }

    expect request.route == ["GET", "readings"]
    name = request.query["machine"].strip_prefix(id_prefix) else panic("it's a machine's id")
    meter = @meters.get(name) else return FakeResponse { status: 404 }
    from = time.parse(request.query["from"]) else panic("from is a time")
    to = time.parse(request.query["to"]) else panic("to is a time")
    readings_between(from, to, meter)
  }
}

fn readings_between(from: Moment, to: Moment, meter: Map<Moment, Text>) -> FakeResponse {
  var listed = List<Text>()
  for time, watts in meter {
    if from <= time <= to { listed.push("\{\"at\": \"{time}\", \"watts\": {watts}\}") }
  }

  FakeResponse { body: "\{\"readings\": [{listed.join(",")}]\}" }
}

with scenarios
with Peers = Laundry {}

// It's ten seconds after `now`. The board lists Washer 1 and Dryer, and no periods. The meters go
// back six days, unless a test that's run many times asks for less.
pub fn with_room(
  now: Moment = clock(12, 50),
  idle_for: Duration = 144h,
  pace: Duration = 30s,
  scene: fn(),
) {
  Peers.pace = pace
  Peers.idle = Span { start: now - idle_for, end: now }
  add_machine("Washer 1", :washer)
  add_machine("Dryer", :dryer)
  urls: [Str] = ["BOARD_URL={peer_address("board")}", "METERS_URL={peer_address("meters")}"]
  scenarios.run(main.main, autostart: false, settings: urls, () => {
    // The simulated clock starts just after 10:00.
    move_clock(now + 10s - clock(10, 0))
    scene()
  })
}

// It replaces any machine of that name. Its standby is 10 W, and it has read 3 W until now.
pub fn add_machine(name: Str, kind: Kind, pause: Int = 10, longest_program: Int = 120) {
  Peers.machines[name] = json.object()
    .put("id", "{id_prefix}{name}")
    .put("name", name)
    .put("kind", kind.name)
    .put("standby_watts", 10)
    .put("allowed_pause_minutes", pause)
    .put("longest_program_minutes", longest_program)
    .finish()
  reads(name, "3", Peers.idle.start, Peers.idle.end)
}

// `booked_at` is JSON.
pub fn list_period(start: Moment, end: Moment, booked_by: Str? = none, booked_at: Str? = none) {
  holder = booked_by.map(name => json.quote(name)) else "null"
  made = booked_at.map(value => ", \"booked_at\": {value}") else ""
  Peers.periods.push(
    "\{\"start\": \"{start}\", \"end\": \"{end}\", \"booked_by\": {holder}{made}\}"
  )
}

// Lists a period that ends at 16:00, and then 1305's booking until 19:00.
pub fn list_afternoon(start: Moment = clock(12, 0), booked_by: Str? = none) {
  list_period(start, clock(16, 0), booked_by)
  list_period(clock(16, 0), clock(19, 0), "1305")
}

// Sets the reading at `first`, or each one from then to `last`. With no watts, they're missing.
pub fn reads(name: Str, watts: Str?, first: Moment, last: Moment? = none) {
  Peers.set_readings(name, watts, first, last else first)
}

fn Laundry.set_readings(edit self, name: Str, watts: Str?, first: Moment, last: Moment) {
  edit meter = @meters.get_or_insert(name, Map())
  for n in 0..=(last - first) / @pace {
    time = first + @pace * n
    if watts is some(value) { meter[time] = value } else { meter.swap_remove(time) }
  }
}

// Sets the readings for each stretch in turn. Those after the time of the report aren't sent.
pub fn runs(name: Str, from: Moment, stretches: [Stretch]) {
  var start = from
  for stretch in stretches {
    end = start + 1m * length_of([stretch])
    watts = if stretch is :draws(level, _) { some("{level}") } else { none }
    if start < end { reads(name, watts, start, end - Peers.pace) }
    start = end
  }
}

// It heats for ten minutes and spins for its last six.
pub fn wash(length: Int = 40) -> List<Stretch> {
  [:draws(2000, 10), :draws(150, length - 16), :draws(500, 6)]
}

// Washer 1 ran the program at 06:00 on each of the five days before today.
pub fn runs_daily(program: [Stretch]) {
  for days in 1..=5 { runs("Washer 1", clock(6, 0) - 24h * days, program) }
}

// It began an unfamiliar cycle at 11:30, and so is allowed its longest program and its pause.
pub fn busy_until_13_40(name: Str) { reads(name, "2000", clock(11, 30), clock(12, 50)) }

pub const own_lengths = "--wash 60 --dry 45"

// Returns the report for apartment 1203, which has to come with no error or warning.
pub fn report_for(options: Str = own_lengths) -> Text {
  answer = run_command("-a 1203 {options}")
  expect answer.exit_code == 0 and answer.stderr == ""
  answer.stdout
}

// What the report says of Washer 1.
pub fn washer_status() -> Text {
  report_for().lines()[2].strip_prefix("Washer 1  ") else panic("Washer 1 comes first")
}

// The lines under a period's heading, without the two spaces that each begins with.
pub fn advice_for(options: Str = own_lengths, period: Size = 0) -> Text {
  lines = report_for(options).split_text("\n\n").list()[2 + period].lines()
  lines[1..].map(line => line.strip_prefix("  ") else panic("it's indented")).join("\n")
}

// Washer 1 has this status, and a wash of an hour is suggested in it at these times.
pub fn expect_washer(status: Str, times: Str) {
  lines = report_for().lines()
  expect lines[2] == "Washer 1  {status}" and lines[6] == "  Wash {times}  Washer 1"
}

pub fn unfamiliar_since(time: Str) -> Text {
  "in use since {time}; no earlier cycle is like this one, so there's no estimate"
}

pub fn unseen_since(time: Str) -> Text {
  "in use since {time} or earlier; its start wasn't seen, so there's no estimate"
}

pub const released = "free: the booking was released, since nothing was started in time"
pub const unverified = "booked: no start was seen, but the readings can't rule one out"

// The advice at 12:50 for `own_lengths`, if both machines are free and so is the afternoon.
pub const both_fit = """
  Wash 12:51–13:51  Washer 1
  Dry  13:56–14:41  Dryer
  Both fit before the next booking, at 16:00.
  """
