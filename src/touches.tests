import ./samples { minute }

// Takes each reading's second and watts, on a machine whose standby is 10 W.
fn watts_without_touches(sent: [(Int, Watts)]) -> List<Watts> {
  metered = sent.map(((second, watts)) => Reading { at: minute(0) + 1s * second, watts })
  without_touches(metered, 10).map(reading => reading.watts)
}

test "a touch is taken to have read what the quiet reading before it did" {
  expect watts_without_touches([(0, 3), (30, 11), (60, 30), (90, 10)]) == [3, 3, 3, 10]
}

test "two touches may share a quiet reading" {
  expect watts_without_touches([(0, 3), (90, 14), (180, 4), (270, 14), (360, 5)]) == [3, 3, 4, 4, 5]
}

test "anything higher, longer, broken or without a quiet reading on each side is left whole" {
  sent = each<List<(Int, Watts)>>(
    [(0, 3), (30, 14), (60, 31), (90, 14), (120, 3)],
    [(0, 3), (60, 14), (120, 14), (181, 3)],
    [(0, 3), (91, 14), (120, 3)],
    [(0, 3), (10, 14), (101, 14), (120, 3)],
    [(0, 3), (10, 14), (101, 3)],
    [(0, 14), (30, 3)],
    [(0, 3), (30, 14)],
    [],
  )
  expect watts_without_touches(sent) == sent.map(reading => reading.1)
}

table Power | over_standby: Int {
  under     | -1
  standby   | 0
  barely_on | 1
  brightest | 20
  working   | 21
}

table Pace | gap: Duration {
  rapid    | 1ms
  twice    | 30s
  usual    | 60s
  slowest  | 90s
  broken   | 90s + 1ms
}

type Standby = Int where 1 <= it <= 50

test "a reading is changed just when the quiet ones on either side make it part of a touch" (
  sent: List<(Pace, Power)>,
  standby: Standby,
) {
  var metered = List<Reading>(), at = minute(0)
  for (pace, power) in sent {
    at += pace.gap
    metered.push(Reading { at, watts: standby + power.over_standby })
  }

  var expected = List<Reading>()
  for i, reading in metered {
    expected.push(reading)
    before = metered[..i + 1].find_last_where(each => each.watts <= standby) else continue
    after = i + (metered[i..].find_where(each => each.watts <= standby) else continue)
    if metered[after].at - metered[before].at <= 3m
        and sent[before + 1..after + 1].all(
          ((pace, power)) => pace != :broken and power != :working
        ) {
      expected[i].watts = metered[before].watts
    }
  }

  expect without_touches(metered, standby) == expected
}
