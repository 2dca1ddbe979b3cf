import ./power { Reading }
import ./samples {
  Stretch, cotton_wash, dryer, length_of, log_of, minute, quick_wash, quiet, readings_of, rinse,
  tumble_dry, washer, with_rests,
}

fn outlook_at(now: Int, stretches: [Stretch]) -> Outlook {
  outlook(PowerLog(washer(), readings_of(stretches), minute(now)), minute(now))
}

// The second wash runs from minute 100 to minute 163.
fn two_washes() -> List<Stretch> {
  [quiet(20)] + cotton_wash() + [quiet(17)] + cotton_wash() + [quiet(60)]
}

test "a machine is ready one allowed pause after its latest finish" {
  expect outlook_at(155, two_washes()).ready == minute(175)
  expect outlook_at(170, two_washes()).ready == minute(173)
}

test "a wash is never free, or ready, before its last soak could have ended" {
  now = each(100..180)
  found = outlook_at(now, two_washes())
  expect (found.status is :free) == (now >= 173)
  expect found.ready >= minute(173)
}

test "an unfamiliar cycle is allowed the longest program, and then another" {
  expect outlook_at(30, [quiet(20), :draws(900, 300)]).ready == minute(150)
  expect outlook_at(140, [quiet(20), :draws(900, 300)]).ready == minute(270)
}

test "an unfamiliar run that followed another without a rest is allowed its own program" {
  reloaded: [Stretch] = [quiet(20), :draws(150, 105), quiet(5), :draws(2000, 60)]
  expect outlook_at(134, reloaded).ready == minute(260)
}

test "a drum that stops for a few seconds doesn't begin a new run" {
  readings = List.filled_by(240, n => {
    Reading { at: minute(0) + 15s * n, watts: if n < 80 or n % 4 == 3 { 3 } else { 150 } }
  })

  expect outlook(PowerLog(washer(), readings, minute(60)), minute(60)).ready == minute(150)
}

test "a machine that nothing is known about may have just begun its longest program" {
  expect outlook_at(30, [quiet(20)]).ready == minute(160)
  expect outlook_at(30, [quiet(20), :silent(8), quiet(3)]).ready == minute(160)
}

fn usual_length_after(lengths: [Int]) -> Duration {
  outlook_at(1000, with_rests(lengths.map(length => [:draws(150, length)]))).usual_length
}

test usual_length_after {
  []                    => 2h
  [40]                  => 40m
  [60, 40]              => 60m
  [60, 30, 50, 40]      => 60m
  [50, 110, 40, 60, 45] => 60m
}

// A meter's readings over a while, at one power and one pace.
data Burst { power: Power, pace: Pace, count: Count }
type Bursts = List<Burst> where it.size <= 12
type Count = Int where 1 <= it <= 15

table Power | watts: Int {
  off       | 0
  standby   | 10
  barely_on | 11
  display   | 30
  rocking   | 31
  motor     | 150
  heater    | 2000
  most      | 100_000
}

table Pace | gap: Duration {
  repeated | 0s
  rapid    | 7s
  usual    | 60s
  slowest  | 90s
  broken   | 91s
}

// Follows the readings one at a time, for a standby of 10 W and an allowed pause of three minutes.
data Watch {
  has_rested: Bool = false,
  quiet_since: Moment? = none,  // None if the latest reading is above standby.
  touch_from: Moment? = none,   // The last quiet reading, if all since then could be a touch.
  last_active: Moment? = none,
  last_work: Moment? = none,  // The last activity that's over and wasn't a touch.
}

fn watch(readings: [Reading]) -> Watch {
  var seen = Watch {}, previous: Moment? = none
  for same_time in readings.chunks_by(reading => reading.at) {
    at = same_time[0].at
    was_active = previous is not none and seen.last_active == previous
    if previous is some(time) and at - time > 90s {
      seen = Watch { last_active: seen.last_active, last_work: seen.last_work }
    }

    previous = at
    if same_time.any(reading => reading.watts > 30) { seen.touch_from = none }
    if same_time.any(reading => reading.watts > 10) {
      seen.quiet_since = none
      seen.last_active = at
      continue
    }

    if was_active and not (seen.touch_from is some(from) and at - from <= 3m) {
      seen.has_rested = false
      seen.last_work = seen.last_active
    }

    since = seen.quiet_since else at
    if at - since >= 3m { seen.has_rested = true }
    seen.quiet_since = since
    seen.touch_from = at
  }

  seen
}

// The claims are about calls that return, so this also looks for a panic in the estimates.
test "however uneven the readings, a machine is free just after an unbroken pause and any touches" (
  bursts: Bursts,
  is_dryer: Bool,
) {
  machine = Machine { ..if is_dryer { dryer() } else { washer() }, allowed_pause: 3m }
  var readings = List<Reading>(), now = minute(0)

  // It goes through them twice, so that later cycles have earlier ones to be compared with.
  for burst in bursts + bursts {
    for _ in 0..burst.count {
      now += burst.pace.gap
      readings.push(Reading { at: now, watts: burst.power.watts })
    }

    found = outlook(PowerLog(machine, readings, now), now)
    seen = watch(readings)
    is_free = seen.has_rested and seen.quiet_since is not none
    expect (found.status is :free) == is_free
    if seen.last_work is some(work) { expect found.ready >= work + 3m }
    if not is_free and seen.last_active is some(active) { expect found.ready >= active + 3m }
  }
}

// A run that winds down, and the quiet after it, in which the door may be opened several times.
data Visit { program: Sample, lit: Few, lost: Lost, waits: Waits }
type Visits = List<Visit> where 1 <= it.size <= 4
type Sample = long | short | cold
type Few = Int where 0 <= it <= 3
type Waits = List<Count> where 1 <= it.size <= 3

// Where the meter drops out: for ten minutes early in the run, or for one in the quiet.
type Lost = nothing | start | before_door | after_door

table stretches_of(program: Sample, is_dryer: Bool) -> List<Stretch> {
  :long  | false => cotton_wash()
  :short | false => quick_wash()
  :cold  | false => rinse()
  :long  | true  => tumble_dry()
  _      | true  => [:draws(2400, 15), :draws(200, 3)]
}

fn Visit.stretches(self, is_dryer: Bool, door: Stretch) -> List<Stretch> {
  program = stretches_of(@program, is_dryer)
  var stretches: List<Stretch> = if @lost is :start { [:silent(10)] } else { [] }
  stretches += program + [:draws(14, @lit)]
  if @lost is :before_door { stretches += [quiet(@waits[0]), :silent(1)] }
  for wait in @waits { stretches += [quiet(wait), door] }
  stretches.push(quiet(@waits[0]))
  if @lost is :after_door { stretches += [:silent(1), quiet(1)] }
  stretches
}

fn latest_outlook(stretches: [Stretch], is_dryer: Bool) -> Outlook {
  log = log_of(stretches, if is_dryer { dryer() } else { washer() })
  outlook(log, minute(length_of(stretches) - 1))
}

test "once the machine has worked again or is free, no touch after a spin makes any difference" (
  visits: Visits,
  is_dryer: Bool,
  next: Sample?,
  stages: Few,
) {
  since: List<Stretch> = match next {
    some(program) => stretches_of(program, is_dryer).first_items(1 + stages)
    none => [quiet(11)]
  }

  outlooks = [Stretch.draws(14, 1), quiet(1)].map(door => {
    history = visits.flat_map(visit => visit.stretches(is_dryer, door))
    latest_outlook([quiet(20)] + history + since, is_dryer)
  })

  expect outlooks[0] == outlooks[1]
}

type Soak = Int where 1 <= it <= 10

test "a touch after other work never parts a run, whatever went just before it" (
  before: Sample?,
  is_gentle: Bool,
  washing: Count,
  soak: Soak,
  is_dryer: Bool,
) {
  var earlier = before.map(program => stretches_of(program, is_dryer) + [quiet(4)]) else []

  // Beside this one's washing, an ordinary wash's looks like a spin.
  if is_gentle and not is_dryer { earlier += [:draws(70, 30), :draws(300, 4), quiet(4)] }

  work: List<Stretch> = if is_dryer {
    [:draws(2400, washing)]
  } else {
    [:draws(2000, 10), :draws(150, washing)]
  }

  soaking: [Stretch] = [quiet(soak), :draws(25, 1), quiet(soak)]
  found = latest_outlook([quiet(20)] + earlier + work + soaking + [:draws(150, 2)], is_dryer)
  expect found.status is :busy(since, _) and since == minute(20)
}

test "a quiet with a touch in it never makes the machine free, even after a spin" (
  program: Sample,
  soaks: List<Soak>,
  is_dryer: Bool,
) {
  var stretches = [quiet(20)] + stretches_of(program, is_dryer)
  for soak in soaks.first_items(6) {
    stretches.push(quiet(soak))
    expect latest_outlook(stretches, is_dryer).status is :busy(since, _) and since == minute(20)
    stretches.push(:draws(14, 1))
  }
}

type Spare = Int where 0 <= it <= 90  // Minutes short of the longest program.

test "however long a familiar run and the touches after it, it's free a pause after the last" (
  spare: Spare,
  soaks: List<Soak>,
  is_dryer: Bool,
) {
  run: List<Stretch> = if is_dryer {
    [:draws(2400, 115 - spare), :draws(200, 5)]
  } else {
    [:draws(2000, 10), :draws(150, 104 - spare), :draws(500, 6)]
  }

  var stretches = [quiet(20)] + run + [quiet(20)] + run
  for soak in soaks.first_items(20) {
    since = minute(length_of(stretches))
    stretches.push(quiet(soak))

    // In the first minutes it may still be said to be finishing.
    if soak >= 3 {
      expect latest_outlook(stretches, is_dryer).ready == since + 10m
    }

    stretches.push(:draws(14, 1))
  }
}
