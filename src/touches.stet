// Pressing a button or opening the door lights a machine's display for a moment. That's a touch,
// and it isn't laundry.
import ./power { Reading, max_gap }
import ./room { Watts }

const most_watts_over_standby = 20

// From the quiet reading before a touch to the one after it.
const longest_touch: Duration = 3m

// Returns the readings with each touch at the level of the quiet reading before it, so that the
// estimates are what they'd have been without it. `metered` is in order of time.
pub fn without_touches(metered: [Reading], standby: Watts) -> List<Reading> {
  var readings = copy metered
  for before, quiet in metered {
    after = end_of_touch(metered, before, standby) else continue
    for i in before + 1..after { readings[i].watts = quiet.watts }
  }

  readings
}

// If a touch comes straight after the reading at `before`, returns the position of the quiet
// reading that ends it.
fn end_of_touch(metered: [Reading], before: Size, standby: Watts) -> Size? {
  if metered[before].watts > standby { return none }

  for i in before + 1..metered.size {
    if metered[i].at - metered[i - 1].at > max_gap { return none }
    if metered[i].watts > standby + most_watts_over_standby { return none }
    if metered[i].watts <= standby {
      is_brief = metered[i].at - metered[before].at <= longest_touch
      return if i > before + 1 and is_brief { i } else { none }
    }
  }

  none
}
