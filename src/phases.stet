// Names what a machine was doing in each minute of a run, and tells whether the run has wound down.
// Both look past a lit display, which may begin or end a run and is no part of its program.
import ./machines { Machine, Watts }
import ./profiles { Minute }
import ./touches { most_watts_over_standby }

// A washer's heater draws about 2,000 W, and its motor under 1,000 W even at full spin.
const least_heater_watts = 1200

pub type Phase = heating | washing | soaking | spinning | drying | tumbling | paused

// The minutes of a run from `start` up to `end`.
data Part { start: Size, end: Size }

// Leaves out the minutes on either side of the program that drew no more than a lit display does.
// Returns none if that's all that there are.
fn program_part(machine: Machine, run: [Minute]) -> Part? {
  brightest = machine.standby_watts + most_watts_over_standby
  first = try run.find_where(minute => minute.watts > brightest)
  last = try run.find_last_where(minute => minute.watts > brightest)
  Part { start: first, end: last + 1 }
}

// Each minute is judged against the whole run, since a spin only stands out against the rest of its
// wash.
pub fn phases_of(machine: Machine, run: [Minute]) -> List<Phase> {
  match machine.kind {
    :washer => washer_phases(machine, run)
    :dryer => dryer_phases(machine, run)
  }
}

// A spin draws at least twice what the run's washing does.
fn washer_phases(machine: Machine, run: [Minute]) -> List<Phase> {
  washing = washing_watts(machine, run)
  run.map(minute => if not machine.works_at(minute.watts) {
    Phase.soaking
  } else if is_heating(machine, minute) {
    Phase.heating
  } else if washing is some(usual) and minute.watts >= 2 * usual {
    Phase.spinning
  } else {
    Phase.washing
  })
}

fn is_heating(machine: Machine, minute: Minute) -> Bool {
  machine.works_at(minute.watts) and minute.watts >= least_heater_watts
}

// The lower quartile, since a short program may spin for half of the time that its motor runs.
fn washing_watts(machine: Machine, run: [Minute]) -> Watts? {
  program = try program_part(machine, run)
  motor = run[program.start..program.end]
    .map(minute => minute.watts)
    .filter(watts => machine.works_at(watts) and watts < least_heater_watts)
    .sorted()
  motor.get(motor.size / 4)
}

// A heat pump draws far less than a heating element, so a dryer is judged against its own peak.
fn dryer_phases(machine: Machine, run: [Minute]) -> List<Phase> {
  peak = run.max_by(minute => minute.watts) else panic("a run isn't empty")
  run.map(minute => if not machine.works_at(minute.watts) {
    Phase.paused
  } else if 2 * minute.watts >= peak.watts {
    Phase.drying
  } else {
    Phase.tumbling
  })
}

// Whether the run's program, as far as it has gone, ends as a finished one does: with a spin or a
// dryer's cool tumble. A soak has water in the drum, so it doesn't follow a spin.
pub fn has_wound_down(machine: Machine, run: [Minute]) -> Bool {
  wound_down_after(machine, run) is not none
}

// If the run has wound down, returns how many of its minutes that took. Any others are a lit
// display or quiet.
pub fn wound_down_after(machine: Machine, run: [Minute]) -> Size? {
  program = try program_part(machine, run)
  if ends_by_winding_down(phases_of(machine, run[..program.end])) { program.end } else { none }
}

// The last minute may be just the drum slowing.
fn ends_by_winding_down(phases: [Phase]) -> Bool {
  claim result == any i, phase in phases {
    minutes_since = phases.size - 1 - i
    phase is :spinning | :tumbling and 0 <= minutes_since <= 1
  }

  phases.last_items(2).any(phase => phase is :spinning | :tumbling)
}

// Like `has_wound_down`, for minutes that may hold several runs. One that heats after another has
// wound down is judged by itself, or its washing could pass for a spin beside the other's.
pub fn has_last_run_wound_down(machine: Machine, minutes: [Minute]) -> Bool {
  if minutes.find_last_where(minute => is_heating(machine, minute)) is some(heated)
      and minutes[..heated].find_last_where(minute => not machine.works_at(minute.watts))
        is some(quiet)
      and has_wound_down(machine, minutes[..quiet]) {
    return has_wound_down(machine, minutes[quiet + 1..])
  }

  has_wound_down(machine, minutes)
}
