// Gives times to several loads, once their machines and their order have been chosen.
import ./asked { AskedLoad }
import ./outlooks { Outlook }
import ./plan { Load, first_load, is_whole_load, moving_time }
import ./room { Kind, Span }
import ./windows { Deadline }

// A wash or a dry, as the positions of its load among those asked for and of its machine's outlook.
pub data Step { load: Size, machine: Size }

// A wash or a dry for the load at `index`, which is one less than its number.
pub data Turn { index: Size, load: Load }

pub data Plan {
  turns: List<Turn>,  // In order of start, and then of load.
  left_out: List<Size>,
  deadline: Deadline,
}

pub fn Plan.spans(self) -> List<Span> { @turns.map(turn => turn.load.span) }

spec fn share_machine(a: Outlook, b: Outlook) -> Bool {
  a.machine.id == b.machine.id and a.machine.kind == b.machine.kind
}

spec fn follows(later: Turn, earlier: Turn) -> Bool {
  later.load.span.start - earlier.load.span.end >= 5m
}

// Two loads in one machine are at least five minutes apart, and so are a wash and its dry.
pub spec fn are_kept_apart(turns: [Turn]) -> Bool {
  every a in turns {
    every b in turns {
      if a.index != b.index {
        if share_machine(a.load.on, b.load.on) { follows(a, b) or follows(b, a) }
      } else {
        if a.load.on.machine.kind is :washer and b.load.on.machine.kind is :dryer { follows(b, a) }
      }
    }
  }
}

// Likewise for laundry that's in a washer now, whether or not it's in the plan.
pub spec fn waits_for_washers(turn: Turn, loads: [AskedLoad], outlooks: [Outlook]) -> Bool {
  every index, asked in loads {
    every washer in outlooks {
      is_in_it = asked is :in_washer(name, _)
        and washer.machine.kind is :washer
        and washer.machine.name == name
      if is_in_it and (turn.index == index or share_machine(turn.load.on, washer)) {
        turn.load.span.start - washer.ready >= 5m
      }
    }
  }
}

// It's a step that was asked for, on one of these machines, and has all the time that it needs.
pub spec fn is_as_asked(turn: Turn, loads: [AskedLoad], outlooks: [Outlook]) -> Bool {
  turn.index < loads.size and match loads[turn.index] {
    :unwashed(wash, dry) => is_whole_load(turn.load, :washer, wash.length, outlooks)
      or (dry is some(program) and is_whole_load(turn.load, :dryer, program.length, outlooks))
    :in_washer(_, dry) => is_whole_load(turn.load, :dryer, dry.length, outlooks)
  }
}

spec fn turns_on(kind: Kind, index: Int, turns: [Turn]) -> Int {
  turns.count(turn => turn.index == index and turn.load.on.machine.kind == kind)
}

// The load either has one turn for each of its steps, or has none and is listed as left out.
spec fn is_accounted_for(index: Int, asked: AskedLoad, turns: [Turn], left_out: [Size]) -> Bool {
  (washes, dries) = (turns_on(:washer, index, turns), turns_on(:dryer, index, turns))
  if left_out.any(listed => listed == index) {
    washes == 0 and dries == 0
  } else {
    match asked {
      :unwashed(_, dry) => washes == 1 and dries == if dry is none { 0 } else { 1 }
      :in_washer(_, _) => washes == 0 and dries == 1
    }
  }
}

pub spec fn accounts_for(plan: Plan, loads: [AskedLoad]) -> Bool {
  every index, asked in loads { is_accounted_for(index, asked, plan.turns, plan.left_out) }
}

spec fn is_placed(
  turn: Turn,
  loads: [AskedLoad],
  outlooks: [Outlook],
  from: Moment,
  deadline: Deadline,
) -> Bool {
  is_as_asked(turn, loads, outlooks)
    and waits_for_washers(turn, loads, outlooks)
    and from <= turn.load.span.start
    and turn.load.span.end <= deadline.time()
}

// Begins each step as soon as `from`, its machine and the steps before it allow. Returns none
// unless the order holds whole loads, with each wash before its dry, and fits before the deadline.
pub fn lay_out(
  order: [Step],
  loads: [AskedLoad],
  outlooks: [Outlook],
  from: Moment,
  deadline: Deadline,
) -> Plan? {
  claim if result is some(plan) {
    are_kept_apart(plan.turns) and accounts_for(plan, loads) and plan.deadline == deadline
  }

  claim if result is some(plan) {
    every turn in plan.turns { is_placed(turn, loads, outlooks, from, deadline) }
  }

  var turns = List<Turn>()
  for step in order {
    turns.push(try next_turn(step, turns, loads, outlooks, from, deadline))
  }

  turns.sort_by(turn => (turn.load.span.start, turn.index))
  left_out = try left_out_of(turns, loads)
  Plan { turns, left_out, deadline }
}

fn next_turn(
  step: Step,
  turns: [Turn],
  loads: [AskedLoad],
  outlooks: [Outlook],
  from: Moment,
  deadline: Deadline,
) -> Turn? {
  claim if result is some(next) { is_placed(next, loads, outlooks, from, deadline) }
  claim if result is some(next) {
    every turn in turns {
      if turn.index == next.index {
        next.load.on.machine.kind is :dryer and follows(next, turn)
      } else {
        if share_machine(turn.load.on, next.load.on) { follows(next, turn) }
      }
    }
  }

  on = outlooks[step.machine]
  program = try loads[step.load].program(on.machine.kind)
  if on.machine.kind is :washer and turns.any(turn => turn.index == step.load) { return none }

  var start = max(from, emptied_at(on, loads, outlooks))
  if washed_at(loads[step.load], outlooks) is some(washed) {
    start = max(start, washed + moving_time)
  }

  spec earliest = start
  for at, turn in turns {
    invariant earliest <= start
    invariant every before in turns[..at] {
      if before.index == step.load or share_machine(before.load.on, on) {
        before.load.span.end + 5m <= start
      }
    }

    if turn.index == step.load or turn.load.on.machine.is_same_as(on.machine) {
      start = max(start, turn.load.span.end + moving_time)
    }
  }

  Turn { index: step.load, load: try first_load(on, start, deadline, program.length) }
}

// If the load is in a washer already, returns when its wash is taken to end.
pub fn washed_at(load: AskedLoad, outlooks: [Outlook]) -> Moment? {
  claim every washer in outlooks {
    if load.is_in(washer.machine) { result is some(time) and washer.ready <= time }
  }

  outlooks.filter(outlook => load.is_in(outlook.machine)).map(washer => washer.ready).max()
}

// When the machine is free, and any laundry of the resident's that's in it now has been taken out.
pub fn emptied_at(on: Outlook, loads: [AskedLoad], outlooks: [Outlook]) -> Moment {
  claim every washer in outlooks {
    every load in loads {
      if share_machine(on, washer) and load.is_in(washer.machine) { washer.ready + 5m <= result }
    }
  }

  var time = on.ready
  for outlook in outlooks {
    if outlook.machine.is_same_as(on.machine) and loads.any(load => load.is_in(outlook.machine)) {
      time = max(time, outlook.ready + moving_time)
    }
  }

  time
}

// Lists the loads that have no turn. Returns none if any other hasn't just the turns that it needs.
fn left_out_of(turns: [Turn], loads: [AskedLoad]) -> List<Size>? {
  claim if result is some(left_out) {
    every index, asked in loads { is_accounted_for(index, asked, turns, left_out) }
  }

  var left_out = List<Size>()
  for index, load in loads {
    invariant every done in 0..index { is_accounted_for(done, loads[done], turns, left_out) }
    invariant every listed in left_out { listed < index }

    washes = turns.count(turn => turn.index == index and turn.load.on.machine.kind == :washer)
    dries = turns.count(turn => turn.index == index and turn.load.on.machine.kind == :dryer)
    if washes + dries == 0 {
      left_out.push(index)
    } else if washes != turns_needed(load, :washer) or dries != turns_needed(load, :dryer) {
      return none
    }
  }

  left_out
}

fn turns_needed(load: AskedLoad, kind: Kind) -> Int {
  if load.program(kind) is none { 0 } else { 1 }
}
