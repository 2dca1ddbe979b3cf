import random
import ./cycles { cycles_of }
import ./power { Reading }
import ./runs { single_runs }
import ./samples {
  Stretch, cotton_wash, dryer, examples_in, length_of, log_of, minute, minutes, quick_wash, quiet,
  readings_of, rinse, tumble_dry, washer, with_rests,
}

// Runs the earlier cycles with rests between them, and starts the current one at minute 0. Returns
// the forecast at minute `now`. With a seed, each reading is off by up to 15%.
fn forecast_at(
  now: Int,
  current: [Stretch],
  earlier: [List<Stretch>],
  take machine: Machine = washer(),
  seed: u64? = none,
) -> Forecast {
  history = with_rests(earlier)
  history_length = 1m * readings_of(history).size
  var readings = readings_of(history + current + [quiet(20)]), rng = random.new(seed else 0)
  for edit reading in readings {
    reading.at -= history_length
    if seed is not none { reading.watts = reading.watts * (85 + rng.below(31)) / 100 }
  }

  forecast_from(PowerLog(machine, readings, minute(now)), minute(now))
}

fn forecast_from(log: PowerLog, now: Moment) -> Forecast {
  cycles = cycles_of(log, now)
  :in_cycle(cycle) = cycles.state else panic("the machine should be in a cycle")
  expect cycles.is_start_seen
  forecast(log, cycle, single_runs(log, cycles.earlier))
}

fn estimate(forecast: Forecast) -> Estimate {
  :recognized(found) = forecast else panic("it wasn't recognized")
  found
}

test "it recognizes each phase of a wash that heats for longer than the earlier one" {
  phases = [20, 30, 40, 50, 65].map(now => {
    estimate(forecast_at(now, cotton_wash(heating: 22), [cotton_wash()])).phase
  })

  expect phases == [:heating, :washing, :soaking, :washing, :spinning]
}

test "it recognizes a dryer's phases" {
  expect estimate(forecast_at(20, tumble_dry(), [tumble_dry()], dryer())).phase == :drying
  expect estimate(forecast_at(45, tumble_dry(), [tumble_dry()], dryer())).phase == :tumbling
}

test "the range covers every program that began alike, and narrows once they differ" {
  earlier = [cotton_wash(), quick_wash()]
  expect estimate(forecast_at(5, cotton_wash(), earlier))
    == Estimate { phase: :heating, finish: minutes(23, 72), similar_cycles: 2 }
  expect estimate(forecast_at(55, cotton_wash(), earlier))
    == Estimate { phase: :spinning, finish: minutes(59, 65), similar_cycles: 1 }
}

test "quiet after the spin looks like the end, and quiet before it doesn't" {
  expect forecast_at(68, cotton_wash(), [cotton_wash()]) == :quiet_at_end(minute(63))
  expect estimate(forecast_at(37, cotton_wash(), [cotton_wash()])).phase == :soaking
}

test "if a similar cycle went on after a soak, the quiet isn't taken for the end" {
  with_rinse = quick_wash() + [quiet(8), :draws(150, 20)]
  expect estimate(forecast_at(34, with_rinse, [quick_wash(), with_rinse])).finish == minutes(34, 62)
}

test "a short break in the readings doesn't lose the cycle" {
  broken: [Stretch] = [:draws(120, 3), :draws(2000, 12), :silent(6), :draws(150, 9), quiet(8)]
  found = estimate(forecast_at(33, broken, [cotton_wash()]))
  expect found.phase == :soaking and found.finish.covers(minutes(63, 63))
}

test "nothing is guessed about a cycle that's unlike all the earlier ones" {
  expect forecast_at(20, cotton_wash(), []) == :unfamiliar
  expect forecast_at(30, [:draws(900, 60)], [cotton_wash()]) == :unfamiliar
  expect forecast_at(170, [:draws(120, 3), :draws(2000, 180)], [cotton_wash()]) == :unfamiliar
}

test "a machine that's reloaded within the allowed pause is timed from its last run" {
  runs = cotton_wash() + [quiet(4)] + quick_wash() + [quiet(3)] + cotton_wash()
  earlier = [cotton_wash(), quick_wash()]
  elapsed = each(1, 5, 35, 55, 68)
  found = forecast_after_reload(100, elapsed, runs, earlier)
  alone = forecast_at(elapsed, cotton_wash(), earlier)
  expect found == alone
}

// Returns the forecast as it would read if the run that began at `start` had begun at minute 0.
fn forecast_after_reload(
  start: Int,
  elapsed: Int,
  runs: [Stretch],
  earlier: [List<Stretch>],
) -> Forecast {
  shift = 1m * start
  match forecast_at(start + elapsed, runs, earlier) {
    :recognized(found) => :recognized(Estimate {
      ..found,
      finish: Span { start: found.finish.start - shift, end: found.finish.end - shift },
    })
    :quiet_at_end(since) => :quiet_at_end(since - shift)
    :unfamiliar => :unfamiliar
    :start_unseen => :start_unseen
  }
}

test "an earlier pair of runs doesn't decide what the second run is this time" {
  two_quick = quick_wash() + [quiet(4)] + quick_wash()
  current = quick_wash() + [quiet(4)] + cotton_wash()
  earlier = [two_quick, quick_wash(), cotton_wash()]
  expect estimate(forecast_at(39, current, earlier)).finish.covers(minutes(97, 97))
  expect forecast_at(32, current, earlier) == :quiet_at_end(minute(30))
}

test "an unfamiliar second run isn't taken for the end of the first" {
  runs = cotton_wash() + [quiet(4), :draws(9000, 60)]
  expect forecast_at(each(70, 75, 90), runs, [cotton_wash()]) == :unfamiliar
}

type Heating = Int where 11 <= it <= 19
type Elapsed = Int where 0 <= it <= 58

test "with noisy readings, the range holds the real finish" (
  heating: Heating,
  now: Elapsed,
  seed: u64,
) {
  earlier = [cotton_wash(heating: 13), quick_wash(), cotton_wash(heating: 17)]
  finish = estimate(forecast_at(now, cotton_wash(heating), earlier, seed: seed)).finish
  expect finish.covers(minutes(48 + heating, 48 + heating))
  if now >= 45 { expect finish.length() <= 16m }
}

// A wash that soaks, or a dry that pauses, before its work is done.
data Interrupted {
  is_dry: Bool,
  heating: PartLength,
  before: PartLength,
  pause: Pause,
  after: PartLength,
}

type PartLength = Int where 4 <= it <= 20
type Pause = Int where 1 <= it <= 9

fn Interrupted.machine(self) -> Machine {
  if @is_dry { dryer() } else { washer() }
}

fn Interrupted.first_half(self) -> List<Stretch> {
  if @is_dry { return [:draws(2400, @heating + @before)] }
  [:draws(120, 3), :draws(2000, @heating), :draws(150, @before)]
}

fn Interrupted.second_half(self) -> List<Stretch> {
  if @is_dry { return [:draws(2400, @after), :draws(200, 8)] }
  [:draws(150, @after), :draws(500, 8)]
}

fn Interrupted.whole(self) -> List<Stretch> { @first_half() + [quiet(@pause)] + @second_half() }

// What else the machine ran that week. The halves are what's seen of a run that was stopped for
// longer than the allowed pause.
type Other = short_program | cold_program | first_half | second_half
type Others = List<Other> where it.size <= 4

fn Interrupted.other(self, other: Other) -> List<Stretch> {
  match other {
    :short_program => if @is_dry { [:draws(2400, 15), :draws(200, 3)] } else { quick_wash() }
    :cold_program => if @is_dry { [:draws(200, 15)] } else { rinse() }
    :first_half => @first_half()
    :second_half => @second_half()
  }
}

test "a program that soaks is learned and timed whole, whatever else the machine has run" (
  program: Interrupted,
  others: Others,
) {
  earlier = others.map(other => program.other(other)) + [program.whole()]
  expect examples_in(log_of(with_rests(earlier), program.machine())).size == earlier.size

  (soak_start, end) = (length_of(program.first_half()), length_of(program.whole()))
  for now in soak_start..=soak_start + program.pause {
    found = forecast_at(now, program.whole(), earlier, program.machine())
    expect estimate(found).finish.covers(minutes(end, end))
  }
}

test "a new program's soak isn't taken for the end of one that finishes differently" (
  program: Interrupted,
) {
  earlier = [program.other(:short_program), program.second_half()]
  soak_start = length_of(program.first_half())
  for now in soak_start..soak_start + program.pause {
    expect forecast_at(now, program.whole(), earlier, program.machine()) is not :quiet_at_end(_)
  }
}

// A program that spins, or tumbles cool, and then works on for some minutes before it goes quiet.
fn works_on_after_spin(minutes_more: Int, is_dry: Bool) -> List<Stretch> {
  if is_dry { return tumble_dry() + [:draws(2400, minutes_more)] }
  quick_wash() + [:draws(150, minutes_more)]
}

// The earlier programs are just like the two sides of the quiet, so only the spin can tell.
test "a quiet ends a run just when it comes within a minute of a spin or a cool tumble" {
  (minutes_more, is_dry) = (each(0..=14), each(false, true))
  machine = if is_dry { dryer() } else { washer() }
  first = works_on_after_spin(minutes_more, is_dry)
  second: List<Stretch> = if is_dry { [:draws(2400, 15), :draws(200, 3)] } else { rinse() }
  whole = first + [quiet(7)] + second
  history = with_rests([first, second, whole])
  learned = examples_in(log_of(history, machine)).map(single => single.minutes.size)
  is_reload = minutes_more <= 1
  expect learned.has(length_of(whole)) == not is_reload

  // Nor is a machine that has worked on said to be done, like a program that ends with that spin.
  found = forecast_at(length_of(first) + 5, whole, [works_on_after_spin(0, is_dry)], machine)
  expect (found is :quiet_at_end(_)) == is_reload
}

// A display that's lit for longer than a touch, either at once or when the door is opened.
data Display { wait: Wait, watts: Faint, length: Lit }
type Wait = Int where 0 <= it <= 3
type Faint = Int where 11 <= it <= 30
type Lit = Int where 1 <= it <= 25

fn Display.stretches(self) -> List<Stretch> {
  [quiet(@wait), :draws(@watts, if @wait == 0 { @length } else { max(@length, 3) })]
}

test "a lit display after the earlier cycles gives no end, and no estimate, to a new program's soak" (
  program: Interrupted,
  display: Display,
) {
  earlier = [program.other(:short_program), program.second_half()]
  lit = earlier.map(cycle => cycle + display.stretches())
  soak_start = length_of(program.first_half())

  // The display is part of a cycle's length, so it can be what makes one long enough to be alike.
  is_decided_by_length = earlier.any(cycle => {
    3 * length_of(cycle) < 2 * (soak_start - 1) <= 3 * length_of(cycle + display.stretches())
  })

  for now in soak_start..soak_start + program.pause {
    found = forecast_at(now, program.whole(), lit, program.machine())
    expect found is not :quiet_at_end(_)
    if not is_decided_by_length
        and forecast_at(now, program.whole(), earlier, program.machine()) is :unfamiliar {
      expect found is :unfamiliar
    }
  }
}

test "whatever the display does before a quiet, that ends a run just if the machine wound down" (
  program: Interrupted,
  display: Display,
  is_finished: Bool,
) {
  finished = program.first_half() + program.second_half() + display.stretches()
  current = if is_finished { finished } else { program.first_half() + display.stretches() }
  found = forecast_at(length_of(current) + 8, current, [finished], program.machine())
  expect (found is :quiet_at_end(_)) == is_finished
}

test "a lit display doesn't change what the rest of a cycle is called" (
  program: Interrupted,
  display: Display,
) {
  lit = display.stretches()
  phases = [program.whole(), program.whole() + lit, lit[1..] + program.whole()].map(cycle => {
    learned = examples_in(log_of(with_rests([cycle]), program.machine()))
    learned[0].phases
  })

  expect phases[1].first_items(phases[0].size) == phases[0]
  expect phases[2].last_items(phases[0].size) == phases[0]
}

// Its length is in seconds, and it heats for the first third. A washer then spins for the last
// sixth, and a dryer tumbles cool.
fn steady_watts(second: Int, length: Int, is_dry: Bool) -> Watts {
  if not 0 <= second < length { return 3 }
  if 6 * second >= 5 * length {
    return if is_dry { 200 } else { 500 }
  }

  if is_dry or 3 * second < length { 2000 } else { 150 }
}

table Meter | seconds: Int {
  rapid     | 10
  twice     | 30
  usual     | 60
  slowest   | 90
}

type Usual = Int where 10 <= it <= 25   // In threes of minutes.
type Overrun = Int where -4 <= it <= 4  // In readings.

// Each stage of the run is drawn out, so it has just the shape of the earlier one.
test "a run is like an earlier cycle until it has lasted one and a half times as long" (
  usual: Usual,
  overrun: Overrun,
  meter: Meter,
  is_dry: Bool,
  is_reload: Bool,
) {
  length = 180 * usual
  lasted = (3 * length / 2).round_down(meter.seconds) + overrun * meter.seconds
  first = 1800
  second = first + length + 1800
  start = if is_reload { second + length + 360 } else { second }
  readings = List.filled_by((start + lasted) / meter.seconds + 1, n => {
    at = n * meter.seconds
    watts = if at >= start {
      steady_watts(at - start, lasted + 60, is_dry)
    } else {
      steady_watts(at - if at < second { first } else { second }, length, is_dry)
    }

    Reading { at: minute(0) + 1s * at, watts }
  })

  now = minute(0) + 1s * (start + lasted)
  log = PowerLog(if is_dry { dryer() } else { washer() }, readings, now)
  expect (forecast_from(log, now) is :unfamiliar) == (2 * lasted > 3 * length)
}

test "the quiet after a run doesn't make it too long to be like an earlier one" {
  slow: List<Stretch> = [:draws(120, 3), :draws(2000, 10), :draws(150, 25), :draws(500, 7)]
  expect forecast_at(53, slow, [quick_wash()]) == :quiet_at_end(minute(45))
}

test "what came before a short quiet isn't like a cycle that it outlasted by more than half" {
  (washing, is_like) = each((26, true), (27, false))
  slow: List<Stretch> = [:draws(120, 3), :draws(2000, 10), :draws(150, washing), :draws(500, 7)]
  found = forecast_at(60, slow + [quiet(4)] + quick_wash(), [quick_wash()])
  expect (found is :recognized(_)) == is_like
}
