import ./machines { Watts }
import ./power { Reading }
import ./samples { Stretch, booked, log_of, minute, quiet, readings_of, room_of, washer }

// The standing of a booking whose grace period is from minute 10 to minute 25.
fn standing_at(now: Int, take logs: List<PowerLog>) -> Standing {
  booking = booked(10, 190)
  standing(room_of([booking], logs), booking, minute(now))
}

test "a booking is released when its grace period ends with no start" {
  expect standing_at(5, [log_of([quiet(6)])]) == :awaited(minute(25))
  expect standing_at(24, [log_of([quiet(25)])]) == :awaited(minute(25))
  expect standing_at(25, [log_of([quiet(26)]), log_of([quiet(26)])]) == :released
}

test "a start on any machine, in any minute of the grace period, keeps the booking" {
  started = log_of([quiet(each(10..=25)), :draws(150, 1), quiet(30)])
  expect standing_at(40, [log_of([quiet(41)]), started]) == :started
}

test "a start after the grace period is too late" {
  expect standing_at(40, [log_of([quiet(26), :draws(2000, 15)])]) == :released
}

test "a reading that any machine missed in the grace period keeps the booking" {
  broken = log_of([quiet(each(10..=25)), :silent(1), quiet(30)])
  expect standing_at(40, [log_of([quiet(41)]), broken]) == :unverified
}

test "breaks and activity outside the grace period don't matter" {
  around: [Stretch] = [:draws(150, 5), :silent(5), quiet(16), :silent(15)]
  expect standing_at(40, [log_of(around)]) == :released
}

test "having no readings, or no machines, isn't evidence" {
  expect standing_at(40, [log_of([quiet(41)]), log_of([])]) == :unverified
  expect standing_at(40, []) == :unverified
}

test "a start between the last quiet reading and the deadline can't be ruled out" {
  var readings = List<Reading>()
  for n in 0..30 {
    readings.push(Reading { at: minute(n) + 30s, watts: if n < 25 { 3 } else { 2000 } })
  }

  expect standing_at(40, [PowerLog(washer(), readings, minute(40))]) == :unverified
}

test "a grace period that falls between two readings is released only if both are quiet" {
  (before, after) = (each(3, 2000), each(3, 2000))
  readings = [
    Reading { at: minute(10) - 15s, watts: Watts(before) },
    Reading { at: minute(11) + 15s, watts: Watts(after) },
  ]
  booking = booked(10, 190)
  room = room_of([booking], [PowerLog(washer(), readings, minute(12))], grace: 1m)
  expect standing(room, booking, minute(12))
    == if before == 3 and after == 3 { :released } else { :unverified }
}

type MinuteNumber = Int where 0 <= it <= 60

test "a booking is judged by the 15 minutes after both it and its period began, and no others" (
  booked_at: MinuteNumber,
  odd_minute: MinuteNumber,
  is_missed: Bool,
) {
  booking = Period { ..booked(10, 40), booked_at: minute(booked_at) }
  odd: Stretch = if is_missed { :silent(1) } else { :draws(150, 1) }
  readings = readings_of([quiet(odd_minute), odd, quiet(80)])
  first = max(booked_at, 10)
  for now in 0..80 {
    is_odd = first <= odd_minute <= min(first + 15, now)
    expected: Standing = if is_odd and not is_missed {
      :started
    } else if now < first + 15 {
      :awaited(minute(first + 15))
    } else if is_odd {
      :unverified
    } else {
      :released
    }

    room = room_of([booking], [PowerLog(washer(), readings, minute(now))])
    expect standing(room, booking, minute(now)) == expected
  }
}
