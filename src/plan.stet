// A plan for several loads, and the times that it gives them once their order has been chosen.
import ./loads { Load }
import ./machines { Kind }
import ./outlooks { Outlook }
import ./times { Span }
import ./turns { Turn, first_turn, is_whole_turn, moving_time }
import ./windows { Deadline }

// Puts a load in a machine, at no time yet. They're positions among the loads and the outlooks.
pub data Assignment { load_index: Size, machine_index: Size }

// A turn in a plan, and the load that it's for. A load's index is one less than its number.
pub data Step { load_index: Size, turn: Turn }

pub data Plan {
  steps: List<Step>,  // In order of start, and then of load.
  left_out: List<Size>,
  deadline: Deadline,
}

pub fn Plan.spans(self) -> List<Span> { @steps.map(step => step.turn.span) }

spec fn share_machine(a: Outlook, b: Outlook) -> Bool {
  a.machine.id == b.machine.id and a.machine.kind == b.machine.kind
}

spec fn follows(later: Step, earlier: Step) -> Bool {
  later.turn.span.start - earlier.turn.span.end >= 5m
}

// Two loads in one machine are at least five minutes apart, and so are a wash and its dry.
spec fn are_kept_apart(steps: [Step]) -> Bool {
  every a in steps {
    every b in steps {
      if a.load_index != b.load_index {
        if share_machine(a.turn.on, b.turn.on) { follows(a, b) or follows(b, a) }
      } else {
        if a.turn.on.machine.kind is :washer and b.turn.on.machine.kind is :dryer { follows(b, a) }
      }
    }
  }
}

// Likewise for laundry that's in a washer now, whether or not it's in the plan.
spec fn waits_for_washers(step: Step, loads: [Load], outlooks: [Outlook]) -> Bool {
  every index, load in loads {
    every washer in outlooks {
      is_in_it = load is :in_washer(name, _)
        and washer.machine.kind is :washer
        and washer.machine.name == name
      if is_in_it and (step.load_index == index or share_machine(step.turn.on, washer)) {
        step.turn.span.start - washer.ready >= 5m
      }
    }
  }
}

// It's a step that was asked for, on one of these machines, and has all the time that it needs.
spec fn is_as_asked(step: Step, loads: [Load], outlooks: [Outlook]) -> Bool {
  step.load_index < loads.size and match loads[step.load_index] {
    :unwashed(wash, dry) => is_whole_turn(step.turn, :washer, wash.length, outlooks)
      or (dry is some(program) and is_whole_turn(step.turn, :dryer, program.length, outlooks))
    :in_washer(_, dry) => is_whole_turn(step.turn, :dryer, dry.length, outlooks)
  }
}

spec fn steps_on(kind: Kind, index: Int, steps: [Step]) -> Int {
  steps.count(step => step.load_index == index and step.turn.on.machine.kind == kind)
}

// The load either has each of the steps that it needs, or has none and is listed as left out.
spec fn is_accounted_for(index: Int, load: Load, steps: [Step], left_out: [Size]) -> Bool {
  (washes, dries) = (steps_on(:washer, index, steps), steps_on(:dryer, index, steps))
  if left_out.any(listed => listed == index) {
    washes == 0 and dries == 0
  } else {
    match load {
      :unwashed(_, dry) => washes == 1 and dries == if dry is none { 0 } else { 1 }
      :in_washer(_, _) => washes == 0 and dries == 1
    }
  }
}

spec fn accounts_for(plan: Plan, loads: [Load]) -> Bool {
  every index, load in loads { is_accounted_for(index, load, plan.steps, plan.left_out) }
}

pub spec fn is_workable(plan: Plan, outlooks: [Outlook], loads: [Load]) -> Bool {
  are_kept_apart(plan.steps) and accounts_for(plan, loads) and every step in plan.steps {
    is_as_asked(step, loads, outlooks) and waits_for_washers(step, loads, outlooks)
  }
}

spec fn is_placed(
  step: Step,
  loads: [Load],
  outlooks: [Outlook],
  from: Moment,
  deadline: Deadline,
) -> Bool {
  is_as_asked(step, loads, outlooks)
    and waits_for_washers(step, loads, outlooks)
    and from <= step.turn.span.start
    and step.turn.span.end <= deadline.time()
}

// Begins each step as soon as `from`, its machine and the steps before it allow. Returns none
// unless the order holds whole loads, with each wash before its dry, and fits before the deadline.
pub fn lay_out(
  order: [Assignment],
  loads: [Load],
  outlooks: [Outlook],
  from: Moment,
  deadline: Deadline,
) -> Plan? {
  claim if result is some(plan) {
    are_kept_apart(plan.steps) and accounts_for(plan, loads) and plan.deadline == deadline
  }

  claim if result is some(plan) {
    every step in plan.steps { is_placed(step, loads, outlooks, from, deadline) }
  }

  var steps = List<Step>()
  for assignment in order {
    steps.push(try next_step(assignment, steps, loads, outlooks, from, deadline))
  }

  steps.sort_by(step => (step.turn.span.start, step.load_index))
  left_out = try left_out_of(steps, loads)
  Plan { steps, left_out, deadline }
}

fn next_step(
  assignment: Assignment,
  steps: [Step],
  loads: [Load],
  outlooks: [Outlook],
  from: Moment,
  deadline: Deadline,
) -> Step? {
  claim if result is some(next) { is_placed(next, loads, outlooks, from, deadline) }
  claim if result is some(next) {
    every step in steps {
      if step.load_index == next.load_index {
        next.turn.on.machine.kind is :dryer and follows(next, step)
      } else {
        if share_machine(step.turn.on, next.turn.on) { follows(next, step) }
      }
    }
  }

  (load_index, on) = (assignment.load_index, outlooks[assignment.machine_index])
  program = try loads[load_index].program(on.machine.kind)
  if on.machine.kind is :washer and steps.any(step => step.load_index == load_index) { return none }

  var start = max(from, emptied_at(on, loads, outlooks))
  if washed_at(loads[load_index], outlooks) is some(washed) {
    start = max(start, washed + moving_time)
  }

  spec earliest = start
  for at, step in steps {
    invariant earliest <= start
    invariant every before in steps[..at] {
      if before.load_index == load_index or share_machine(before.turn.on, on) {
        before.turn.span.end + 5m <= start
      }
    }

    if step.load_index == load_index or step.turn.on.machine.is_same_as(on.machine) {
      start = max(start, step.turn.span.end + moving_time)
    }
  }

  Step { load_index, turn: try first_turn(on, start, deadline, program.length) }
}

// If the load is in a washer already, returns when its wash is taken to end.
pub fn washed_at(load: Load, outlooks: [Outlook]) -> Moment? {
  claim every washer in outlooks {
    if load.is_in(washer.machine) { result is some(time) and washer.ready <= time }
  }

  outlooks.filter(outlook => load.is_in(outlook.machine)).map(washer => washer.ready).max()
}

// When the machine is free, and any laundry of the resident's that's in it now has been taken out.
pub fn emptied_at(on: Outlook, loads: [Load], outlooks: [Outlook]) -> Moment {
  claim every washer in outlooks {
    every load in loads {
      if share_machine(on, washer) and load.is_in(washer.machine) { washer.ready + 5m <= result }
    }
  }

  var time = on.ready
  for outlook in outlooks {
    if outlook.machine.is_same_as(on.machine) and loads.any(load => load.is_in(outlook.machine)) {
      time = max(time, outlook.ready + moving_time)
    }
  }

  time
}

// Lists the loads that have no step. Returns none if any other hasn't just the steps that it needs.
fn left_out_of(steps: [Step], loads: [Load]) -> List<Size>? {
  claim if result is some(left_out) {
    every index, load in loads { is_accounted_for(index, load, steps, left_out) }
  }

  var left_out = List<Size>()
  for index, load in loads {
    invariant every done in 0..index { is_accounted_for(done, loads[done], steps, left_out) }
    invariant every listed in left_out { listed < index }

    washes = steps.count(step => step.load_index == index and step.turn.on.machine.kind == :washer)
    dries = steps.count(step => step.load_index == index and step.turn.on.machine.kind == :dryer)
    if washes + dries == 0 {
      left_out.push(index)
    } else if washes != steps_needed(load, :washer) or dries != steps_needed(load, :dryer) {
      return none
    }
  }

  left_out
}

fn steps_needed(load: Load, kind: Kind) -> Int {
  if load.program(kind) is none { 0 } else { 1 }
}
