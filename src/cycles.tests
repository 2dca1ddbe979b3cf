import ./samples { Stretch, length_of, log_of, minute, minutes, quiet, washer, with_rests }

// It's the last minute that the stretches cover.
fn cycles_after(stretches: [Stretch]) -> Cycles {
  cycles_of(log_of(stretches), minute(length_of(stretches) - 1))
}

fn state_after(stretches: [Stretch]) -> State { cycles_after(stretches).state }

test "a machine is free once it's been quiet for the allowed pause, and no sooner" {
  expect state_after([quiet(20), :draws(2000, 15), quiet(10)]) == :in_cycle(minutes(20, 44))
  expect state_after([quiet(20), :draws(2000, 15), quiet(11)]) == :free
}

test "a cycle goes on across a soak" {
  wash: [Stretch] = [quiet(20), :draws(2000, 15), quiet(10), :draws(150, 5)]
  expect state_after(wash) == :in_cycle(minutes(20, 49))
  expect cycles_after(wash + [quiet(11)]).earlier == [minutes(20, 50)]
}

test "a break in the readings doesn't count as quiet" {
  expect state_after([:draws(2000, 5), quiet(8), :silent(1), quiet(8)]) == :in_cycle(minutes(0, 21))
  expect state_after([quiet(20), :silent(30), quiet(5)]) == :unconfirmed
  expect state_after([quiet(20), :silent(30), quiet(11)]) == :free
}

test "a meter that has stopped says nothing about its machine" {
  expect state_after([quiet(20), :silent(1)]) == :free
  expect state_after([quiet(20), :silent(2)]) == :silent
  expect state_after([]) == :silent
}

test "only whole, unbroken cycles of a plausible length are learned from" {
  start_unseen: [Stretch] = [:draws(150, 30)]
  whole: [Stretch] = [quiet(20), :draws(150, 30)]
  broken: [Stretch] = [quiet(20), :draws(150, 10), :silent(5), :draws(150, 15)]
  blip: [Stretch] = [quiet(20), :draws(40, 1)]
  too_long: [Stretch] = [quiet(19), :draws(150, 121)]
  outage: [Stretch] = [quiet(19), :silent(60)]
  longest: [Stretch] = [quiet(20), :draws(150, 120)]
  soaking: [Stretch] = [quiet(20), :draws(150, 30), quiet(5)]
  week = start_unseen + whole + broken + blip + too_long + outage + longest + soaking
  expect cycles_after(week).earlier == [minutes(50, 80), minutes(390, 510)]
}

fn is_learned_from(cycle: [Stretch]) -> Bool { cycles_after(with_rests([cycle])).earlier.size == 1 }

test is_learned_from {
  [:draws(150, 4)]                               => false
  [:draws(150, 5)]                               => true
  [:draws(150, 10), :silent(1), :draws(150, 10)] => false
}

test "a cycle is learned from if its meter reports only every 90 seconds" {
  readings = List.filled_by(30, n => {
    Reading { at: minute(0) + 90s * n, watts: if 10 <= n < 20 { 150 } else { 3 } }
  })

  expect cycles_of(PowerLog(washer(), readings, minute(60)), minute(60)).earlier
    == [minutes(15, 30)]
}

type Reports = Int where 1 <= it <= 13
type Activity = works(Reports) | idles(Reports) | drops_out(Reports)

test "a machine is free just when its last eleven reports were quiet" (activities: List<Activity>) {
  var stretches = List<Stretch>(), quiet_reports = 0
  for activity in activities {
    stretches.push(match activity {
      :works(n) => :draws(150, n)
      :idles(n) => quiet(n)
      :drops_out(n) => :silent(n + 1)
    })

    quiet_reports = if activity is :idles(n) { quiet_reports + n } else { 0 }
    expect (state_after(stretches) is :free) == (quiet_reports >= 11)
    expect cycles_after(stretches).earlier.all(cycle => cycle.start < cycle.end)
  }
}

test "the pause is timed from the first quiet reading, and not from the last active one" {
  var readings: List<Reading> = [Reading { at: minute(0), watts: 2000 }]
  for n in 1..=10 { readings.push(Reading { at: minute(n) + 30s, watts: 3 }) }
  now = minute(10) + 30s
  expect cycles_of(PowerLog(washer(), readings, now), now).state is :in_cycle(_)
}

test "a break as long as the allowed pause starts the cycle afresh, with its start unseen" {
  before: [Stretch] = [quiet(20), :draws(150, 10)]
  short = before + [:silent(8), :draws(150, 5)]
  expect state_after(short) == :in_cycle(minutes(20, 42)) and cycles_after(short).is_start_seen

  long = before + [:silent(9), :draws(150, 5)]
  expect state_after(long) == :in_cycle(minutes(39, 43)) and not cycles_after(long).is_start_seen
  expect cycles_after(long + [quiet(11), :draws(150, 5)]).is_start_seen
  expect not cycles_after([quiet(10), :draws(150, 5)]).is_start_seen
}

fn touch() -> Stretch { :draws(14, 1) }

test "a free machine stays free, however often it's touched" {
  expect state_after([quiet(11)] + List.filled(30, [touch(), quiet(1)][..]).join([])) == :free
}

test "the quiets on either side of a touch don't add up to the allowed pause" {
  soaking: [Stretch] = [quiet(20), :draws(2000, 15), quiet(10), touch(), quiet(10)]
  expect state_after(soaking) == :in_cycle(minutes(20, 55))
  expect state_after(soaking + [quiet(1)]) == :free
  expect cycles_after(soaking + [:draws(150, 5), quiet(11)]).earlier == [minutes(20, 61)]
}

test "a touch after a break in the readings doesn't begin a cycle, or rule out a soak" {
  touched: [Stretch] = [quiet(20), :silent(30), quiet(10), touch(), quiet(10)]
  expect state_after(touched) == :unconfirmed
  expect state_after(touched + [quiet(1)]) == :free
}
