// Pressing a button or opening the door lights a machine's display for a moment. That's a touch,
// and it isn't laundry.
import ./machines { Watts }
import ./power { Reading, max_gap }

// The most that a lit display adds.
pub const most_watts_over_standby = 20

// From the quiet reading before a touch to the one after it.
const longest_touch: Duration = 3m

// The readings between these two positions are a touch, as the claims mean it.
spec fn is_touch(metered: [Reading], before: Int, after: Int, standby: Int) -> Bool {
  0 <= before
    and before + 1 < after < metered.size
    and metered[before].watts <= standby
    and metered[after].watts <= standby
    and metered[after].at - metered[before].at <= 3m
    and (every i in before + 1..after { standby < metered[i].watts <= standby + 20 })
    and every i in before + 1..=after { metered[i].at - metered[i - 1].at <= 90s }
}

spec fn is_in_touch(metered: [Reading], i: Int, standby: Int) -> Bool {
  any before in 0..i {
    any after in i + 1..metered.size { is_touch(metered, before, after, standby) }
  }
}

// This reading is above standby, and isn't part of a touch.
pub spec fn is_work(metered: [Reading], i: Int, standby: Int) -> Bool {
  0 <= i < metered.size and metered[i].watts > standby and not is_in_touch(metered, i, standby)
}

// Every touch is at standby, and nothing else has changed.
pub spec fn differ_by_touches(readings: [Reading], metered: [Reading], standby: Int) -> Bool {
  readings.size == metered.size and every i in 0..metered.size {
    readings[i].at == metered[i].at
      and if is_in_touch(metered, i, standby) {
        readings[i].watts <= standby < metered[i].watts
      } else {
        readings[i].watts == metered[i].watts
      }
  }
}

// Returns the readings with each touch at the level of the quiet reading before it, so that the
// estimates are what they'd have been without it. `metered` is in order of time.
pub fn without_touches(metered: [Reading], standby: Watts) -> List<Reading> {
  claim differ_by_touches(result, metered, standby)

  // Whatever it's beside, a reading that's too high for a touch is never lowered.
  claim every i in 0..metered.size {
    if metered[i].watts > standby + 20 { result[i] == metered[i] }
  }

  var readings = copy metered
  for before, quiet in metered {
    invariant every i in 0..metered.size {
      is_done = any first in 0..min(before, i) {
        any last in i + 1..metered.size { is_touch(metered, first, last, standby) }
      }

      readings[i].at == metered[i].at
        and if is_done {
          readings[i].watts <= standby < metered[i].watts
        } else {
          readings[i].watts == metered[i].watts
        }
    }

    after = end_of_touch(metered, before, standby) else continue
    for i in before + 1..after { readings[i].watts = quiet.watts }
  }

  readings
}

// If a touch comes straight after the reading at `before`, returns the position of the quiet
// reading that ends it.
fn end_of_touch(metered: [Reading], before: Size, standby: Watts) -> Size? {
  claim if result is some(after) { is_touch(metered, before, after, standby) }
  claim every after in 0..metered.size {
    if is_touch(metered, before, after, standby) { result is some(found) and found == after }
  }

  if metered[before].watts > standby { return none }

  for i in before + 1..metered.size {
    if metered[i].at - metered[i - 1].at > max_gap { return none }
    if metered[i].watts > standby + most_watts_over_standby { return none }
    if metered[i].watts <= standby {
      is_brief = metered[i].at - metered[before].at <= longest_touch
      return if i > before + 1 and is_brief { i } else { none }
    }
  }

  none
}
