import ./power { Reading }
import ./samples { log_of, minute, minutes, quiet, washer }

fn peaks_of(log: PowerLog, span: Span) -> List<Watts> { profile(log, span).map(each => each.watts) }

test "a minute counts as its highest reading" {
  watts: [Watts] = [40, 150, 5, 140, 5, 3, 3]
  readings = List.filled_by(7, i => Reading { at: minute(0) + 30s * i, watts: watts[i] })
  expect peaks_of(PowerLog(washer(), readings, minute(3)), minutes(0, 3)) == [40, 150, 140, 3]
}

test "a minute with no reading repeats the one before" {
  log = log_of([quiet(1), :draws(2000, 1), :silent(2), :draws(150, 1), quiet(1)])
  expect peaks_of(log, minutes(1, 4)) == [2000, 2000, 2000, 150]
}
