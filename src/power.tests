import ./samples { log_of, minute, minutes, quiet, washer }

test "activity or a missed reading ends a quiet spell, and a touch ends only an untouched one" {
  log = log_of([quiet(3), :draws(11, 2), :draws(10, 4), :silent(1), quiet(1)])
  expect log.untouched_spells == [minutes(0, 2), minutes(5, 8), minutes(10, 10)]
  expect log.quiet_spells == [minutes(0, 8), minutes(10, 10)]
  expect log_of([quiet(3), :draws(11, 3), quiet(3)]).quiet_spells == [minutes(0, 2), minutes(6, 8)]
  expect log_of([]).quiet_spells.is_empty()
}

test "readings may be 90 seconds apart, and no more" {
  for (gap, is_unbroken) in [(90s, true), (90s + 1ms, false)] {
    readings = [Reading { at: minute(0), watts: 0 }, Reading { at: minute(0) + gap, watts: 0 }]
    expect PowerLog(washer(), readings, minute(5)).is_quiet_throughout(minutes(0, 1)) == is_unbroken
  }
}

test "readings are sorted, the highest wins a tie, and those from the future are left out" {
  sent: List<(Int, Watts)> = [(2, 0), (1, 0), (3, 0), (1, 900), (0, 0), (1, 5)]
  log = PowerLog(washer(), sent.map(((n, watts)) => Reading { at: minute(n), watts }), minute(2))
  expect log.readings.map(reading => Int(reading.watts)) == [0, 900, 0]
}

type MinuteNumber = Int where 0 <= it <= 5

test "a span is quiet just when each of its minutes was reported as quiet, or is in a touch" (
  sent: List<(MinuteNumber, Bool)>,
) {
  readings =
    sent.map(((n, is_active)) => Reading { at: minute(n), watts: if is_active { 11 } else { 10 } })
  log = PowerLog(washer(), readings, minute(5))

  // A letter for each minute: missed, active or quiet.
  letters = List.filled_by(6, n => {
    reports = sent.filter(report => report.0 == n)
    if reports.is_empty() { "m" } else if reports.any(report => report.1) { "a" } else { "q" }
  })

  // It takes two passes, since two touches may share a quiet minute.
  var pattern = letters.join("")
  for _ in 0..2 {
    pattern = pattern.replace("qaq", "qqq").replace("qaaq", "qqqq")
  }

  for start in 0..=5 {
    var is_quiet = true
    for end in start..=5 {
      is_quiet = is_quiet and pattern[end] == 'q'
      expect log.is_quiet_throughout(minutes(start, end)) == is_quiet
    }
  }
}
