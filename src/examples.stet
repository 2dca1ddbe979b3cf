// An example is an earlier, finished cycle, which later runs are compared with.
import ./machines { Machine }
import ./phases { Phase, phases_of, wound_down_after }
import ./profiles { Minute, first_work }

pub data Example {
  minutes: List<Minute>,    // Up to its last work.
  phases: List<Phase>,      // One for each minute.
  wound_down_after: Size?,  // In minutes. None if it ended with no spin or cool tumble.
  length: Duration,         // From its first work to its first quiet reading.
} where minutes.size > 0 and phases.size == minutes.size

// `cycle` ends with its first quiet reading.
pub fn example(machine: Machine, cycle: [Minute]) -> Example {
  last_work = cycle.find_last_where(minute => machine.works_at(minute.watts))
    else panic("a cycle begins with work")
  minutes = cycle[..last_work + 1]
  Example {
    minutes,
    phases: phases_of(machine, minutes),
    wound_down_after: wound_down_after(machine, minutes),
    length: cycle[cycle.size - 1].end - first_work(cycle),
  }
}

// Leaves out any display that stayed lit after the spin or the cool tumble, but keeps the length.
// Returns none if the cycle ended in some other way.
pub fn Example.until_wound_down(self) -> Example? {
  end = try @wound_down_after
  Example { ..self, minutes: @minutes[..end], phases: @phases[..end] }
}
