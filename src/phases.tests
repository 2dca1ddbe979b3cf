import ./examples { example }
import ./profiles { profile }
import ./samples { Stretch, dryer, log_of, minutes, washer }

fn phases(machine: Machine, peaks: [Watts]) -> Text {
  log = log_of(peaks.map(watts => Stretch.draws(watts, 1)), machine)
  example(machine, profile(log, minutes(0, peaks.size - 1))).phases
    .map(phase => "{phase}")
    .join(" ")
}

test "a spin is told from washing by the rest of its own cycle" {
  expect phases(washer(), [2000, 150, 4, 160, 450, 3]) == "heating washing soaking washing spinning"
  expect phases(washer(), [400, 450, 900]) == "washing washing spinning"
  expect phases(washer(), [2000, 2000]) == "heating heating"
}

test "a dryer is judged against its own peak" {
  expect phases(dryer(), [4000, 700, 3, 3900]) == "drying tumbling paused drying"
  expect phases(dryer(), [700, 750, 150]) == "drying drying tumbling"
}
