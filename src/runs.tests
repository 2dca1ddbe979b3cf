import ./samples {
  Stretch, cotton_wash, dryer, examples_in, log_of, minutes, quick_wash, quiet, rinse, tumble_dry,
  with_rests,
}

fn single_lengths(earlier: [List<Stretch>]) -> List<Int> {
  examples_in(log_of(with_rests(earlier))).map(single => single.minutes.size)
}

test "cycles that held several runs aren't learned from" {
  two = quick_wash() + [quiet(4)] + cotton_wash()
  three = quick_wash() + [quiet(2)] + quick_wash() + [quiet(9)] + quick_wash()
  expect single_lengths([two, cotton_wash(), three, quick_wash()]) == [30, 63]
}

test "a program that goes on after a soak is a single run" {
  with_rinse = quick_wash() + [quiet(8), :draws(150, each(3, 20))]
  expect single_lengths([with_rinse, quick_wash()]).size == 2
}

test "a dryer that's reloaded after its cool tumble held two runs" {
  two = tumble_dry() + [quiet(4)] + tumble_dry()
  log = log_of(with_rests([two, tumble_dry()]), dryer())
  expect examples_in(log).map(single => single.minutes.size) == [50]
}

test "a second run's washing isn't taken for a spin because the first run was gentler" {
  gentle: List<Stretch> = [:draws(70, 30), :draws(300, 4)]
  until_soak = cotton_wash()[..3]
  history = with_rests([gentle, until_soak, rinse()])
  log = log_of(gentle + [quiet(4)] + cotton_wash())

  // The cotton wash goes on at minute 76, after its soak.
  start = last_run_start(profile(log, minutes(0, 80)), examples_in(log_of(history)), log.machine)
  expect start == 38
}
