// The shape of a cycle, minute by minute, and what the machine was doing in each minute of a
// finished one.
import ./machines { Machine, Watts }
import ./power { PowerLog }
import ./times { Span }
import ./touches { most_watts_over_standby }

// A washer's heater draws about 2,000 W, and its motor under 1,000 W even at full spin.
const least_heater_watts = 1200

pub type Phase = heating | washing | soaking | spinning | drying | tumbling | paused

pub data Minute {
  watts: Watts,  // The highest reading, since a drum stops for a few seconds when it turns around.
  work: Span?,   // From the first reading above standby to the last.
  end: Moment,
}

// An earlier cycle, with each minute up to its last active one and that minute's phase. Those from
// `program_end` on drew no more than a lit display does.
pub data Example { minutes: List<Minute>, phases: List<Phase>, program_end: Size, length: Duration }
  where minutes.size > 0 and phases.size == minutes.size and program_end <= minutes.size

// Returns each minute of a span that begins and ends with a reading. They're counted back from the
// end, so that the last is a whole one.
pub fn profile(log: PowerLog, span: Span) -> List<Minute> {
  last = span.length() / 1m
  var minutes = List<Minute>()
  for reading in log.readings_in(span) {
    position = last - (span.end - reading.at) / 1m
    while minutes.size <= position {
      // A minute with no reading is taken to be like the one before it.
      watts = if minutes.size < position { minutes[minutes.size - 1].watts } else { reading.watts }
      minutes.push(Minute { watts, work: none, end: span.end - 1m * (last - minutes.size) })
    }

    edit minute = minutes[position]
    minute.watts = max(minute.watts, reading.watts)
    if log.is_work(reading) {
      minute.work = Span { start: minute.work?.start else reading.at, end: reading.at }
    }
  }

  minutes
}

pub fn first_work(minutes: [Minute]) -> Moment {
  minutes[0].work?.start else panic("a run begins with work")
}

// Names each minute of a finished cycle. This needs hindsight, since a spin only stands out against
// the rest of its wash.
pub fn example(machine: Machine, minutes: [Minute]) -> Example {
  peaks = minutes.map(minute => minute.watts)
  last_active = peaks.find_last_where(watts => machine.works_at(watts))
    else panic("a cycle begins with activity")
  cycle = peaks[..last_active + 1]

  // The display may be lit on either side of the program.
  brightest = machine.standby_watts + most_watts_over_standby
  program_start = cycle.find_where(watts => watts > brightest) else 0
  program_end = cycle.find_last_where(watts => watts > brightest).map(last => last + 1) else 0
  phases = match machine.kind {
    :washer => washer_phases(cycle, cycle[program_start..program_end], machine)
    :dryer => dryer_phases(cycle, machine)
  }

  length = minutes[minutes.size - 1].end - first_work(minutes)
  Example { minutes: minutes[..cycle.size], phases, program_end, length }
}

pub fn Example.without_display(self) -> Example {
  require @program_end > 0

  Example { ..self, minutes: @minutes[..@program_end], phases: @phases[..@program_end] }
}

// Whether the program ended as a finished run's does, with a spin or a dryer's cool tumble. A
// soak has water in the drum, so it doesn't follow a spin. The last minute may be just the drum
// slowing.
pub fn Example.has_wound_down(self) -> Bool {
  claim result == any i, phase in @phases {
    minutes_since = @program_end - 1 - i
    phase is :spinning | :tumbling and 0 <= minutes_since <= 1
  }

  @phases[..@program_end].last_items(2).any(phase => phase is :spinning | :tumbling)
}

// Likewise, for minutes that may hold several runs. One that heats after another has wound down
// is judged by itself, or its washing could pass for a spin beside the other's.
pub fn has_last_run_wound_down(machine: Machine, minutes: [Minute]) -> Bool {
  heated = minutes.find_last_where(
    each => machine.works_at(each.watts) and each.watts >= least_heater_watts
  ) else 0
  if minutes[..heated].find_last_where(each => not machine.works_at(each.watts)) is some(quiet)
      and example(machine, minutes[..quiet]).has_wound_down() {
    return example(machine, minutes[quiet + 1..]).has_wound_down()
  }

  example(machine, minutes).has_wound_down()
}

fn washer_phases(cycle: [Watts], program: [Watts], machine: Machine) -> List<Phase> {
  // The lower quartile, since a short program may spin for half of the time that its motor runs.
  motor = program.filter(watts => machine.works_at(watts) and watts < least_heater_watts).sorted()
  cycle.map(watts => if not machine.works_at(watts) {
    Phase.soaking
  } else if watts >= least_heater_watts {
    Phase.heating
  } else if motor.get(motor.size / 4) is some(washing) and watts >= 2 * washing {
    Phase.spinning
  } else {
    Phase.washing
  })
}

// A heat pump draws far less than a heating element, so a dryer is judged against its own peak.
fn dryer_phases(cycle: [Watts], machine: Machine) -> List<Phase> {
  peak = cycle.max() else panic("a cycle isn't empty")
  cycle.map(watts => if not machine.works_at(watts) {
    Phase.paused
  } else if 2 * watts >= peak {
    Phase.drying
  } else {
    Phase.tumbling
  })
}
