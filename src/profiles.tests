import ./power { Reading }
import ./samples { Stretch, dryer, log_of, minute, minutes, quiet, washer }

fn peaks_of(log: PowerLog, span: Span) -> List<Watts> { profile(log, span).map(each => each.watts) }

test "a minute counts as its highest reading" {
  watts: [Watts] = [40, 150, 5, 140, 5, 3, 3]
  readings = List.filled_by(7, i => Reading { at: minute(0) + 30s * i, watts: watts[i] })
  expect peaks_of(PowerLog(washer(), readings, minute(3)), minutes(0, 3)) == [40, 150, 140, 3]
}

test "a minute with no reading repeats the one before" {
  log = log_of([quiet(1), :draws(2000, 1), :silent(2), :draws(150, 1), quiet(1)])
  expect peaks_of(log, minutes(1, 4)) == [2000, 2000, 2000, 150]
}

fn phases(machine: Machine, peaks: [Watts]) -> Text {
  log = log_of(peaks.map(watts => Stretch.draws(watts, 1)), machine)
  example(machine, profile(log, minutes(0, peaks.size - 1))).phases
    .map(phase => "{phase}")
    .join(" ")
}

test "a spin is told from washing by the rest of its own cycle" {
  expect phases(washer(), [2000, 150, 4, 160, 450, 3]) == "heating washing soaking washing spinning"
  expect phases(washer(), [400, 450, 900]) == "washing washing spinning"
  expect phases(washer(), [2000, 2000]) == "heating heating"
}

test "a dryer is judged against its own peak" {
  expect phases(dryer(), [4000, 700, 3, 3900]) == "drying tumbling paused drying"
  expect phases(dryer(), [700, 750, 150]) == "drying drying tumbling"
}
