// Gives times to several loads, once their machines and their order have been chosen.
import ./asked { AskedLoad }
import ./outlooks { Outlook }
import ./plan { Deadline, Load, first_load, moving_time }
import ./room { Kind, Span }

// A wash or a dry, as the positions of its load among those asked for and of its machine's outlook.
pub data Step { load: Size, machine: Size }

// A wash or a dry for the load at `index`, which is one less than its number.
pub data Turn { index: Size, load: Load }

pub data Plan {
  turns: List<Turn>,  // In order of start, and then of load.
  left_out: List<Size>,
  deadline: Deadline,
}

pub fn Plan.spans(self) -> List<Span> { @turns.map(turn => turn.load.span) }

// Begins each step as soon as `from`, its machine and the steps before it allow. Returns none
// unless the order holds whole loads, with each wash before its dry, and fits before the deadline.
pub fn lay_out(
  order: [Step],
  loads: [AskedLoad],
  outlooks: [Outlook],
  from: Moment,
  deadline: Deadline,
) -> Plan? {
  var turns = List<Turn>()
  for step in order {
    on = outlooks[step.machine]
    program = try loads[step.load].program(on.machine.kind)
    if on.machine.kind is :washer and turns.any(turn => turn.index == step.load) { return none }

    var start = max(from, emptied_at(on, loads, outlooks))
    if washed_at(loads[step.load], outlooks) is some(washed) {
      start = max(start, washed + moving_time)
    }

    for turn in turns {
      if turn.index == step.load or turn.load.on.machine.is_same_as(on.machine) {
        start = max(start, turn.load.span.end + moving_time)
      }
    }

    load = try first_load(on, start, deadline, program.length)
    turns.push(Turn { index: step.load, load })
  }

  turns.sort_by(turn => (turn.load.span.start, turn.index))

  var left_out = List<Size>()
  for index, load in loads {
    if not turns.any(turn => turn.index == index) {
      left_out.push(index)
    } else if not is_whole(load, index, turns) {
      return none
    }
  }

  Plan { turns, left_out, deadline }
}

// If the load is in a washer already, returns when its wash is taken to end.
pub fn washed_at(load: AskedLoad, outlooks: [Outlook]) -> Moment? {
  outlooks.filter(outlook => load.is_in(outlook.machine)).map(washer => washer.ready).max()
}

// When the machine is free, and any laundry of the resident's that's in it now has been taken out.
pub fn emptied_at(on: Outlook, loads: [AskedLoad], outlooks: [Outlook]) -> Moment {
  var time = on.ready
  for outlook in outlooks {
    if outlook.machine.is_same_as(on.machine) and loads.any(load => load.is_in(outlook.machine)) {
      time = max(time, outlook.ready + moving_time)
    }
  }

  time
}

// The load at `index` has a turn for each wash or dry that it needs, and no other.
fn is_whole(load: AskedLoad, index: Size, turns: [Turn]) -> Bool {
  Kind.all.all(kind => {
    needed = if load.program(kind) is none { 0 } else { 1 }
    turns.count(turn => turn.index == index and turn.load.on.machine.kind == kind) == needed
  })
}
