// Compares each plan with a slow model that tries every plan. It's written from the rules in
// NOTES.md.
import random
import ./advice { advise }
import ./board { Period }
import ./drawn {
  Holder, ModelBoard, ModelMachine, ModelPeriod, Slot, Slots, periods_of, usable_slots,
}
import ./loads { parse_loads }
import ./machines { Machine }
import ./request { Request }
import ./samples { asked_at, dryer, minute, room_of, washer }

type ModelTime = usual | lasts(Slots)
type ModelLoad = wash_and_dry(ModelTime, ModelTime) | hung_up(ModelTime) | in_washer(ModelTime)
type ModelLoads = List<ModelLoad> where 1 <= it.size <= 3
type ModelPair = List<ModelMachine> where 1 <= it.size <= 2

// The washers come first among the machines. A load that's `in_washer` is in the one that has its
// own position, and the period runs from `start` to `end`.
data Model {
  loads: List<ModelLoad>,
  machines: List<ModelMachine>,
  washer_count: Int,
  is_mine: List<Bool>,
  start: Int,
  end: Int,
  grace_start: Int?,
}

data ModelStep { load_index: Int, machine_index: Int, start: Int, end: Int }
type ModelRank = (Bool, List<Bool>, Int, List<Int>)

fn Model.time_of(self, load: Int, is_wash: Bool) -> ModelTime? {
  match @loads[load] {
    :wash_and_dry(wash, dry) => if is_wash { wash } else { dry }
    :hung_up(wash) => if is_wash { wash } else { none }
    :in_washer(dry) => if is_wash { none } else { dry }
  }
}

// The step that the load would get on the machine after these ones, in a plan that opens at `from`.
fn Model.next_step(self, steps: [ModelStep], load: Int, machine: Int, from: Int) -> ModelStep? {
  is_wash = machine < @washer_count
  time = try @time_of(load, is_wash)
  steps_before = if not is_wash and @loads[load] is :wash_and_dry(_, _) { 1 } else { 0 }
  if steps.count(step => step.load_index == load) != steps_before { return none }

  var limits: List<Int> = [from, @machines[machine].ready]
  for step in steps {
    if step.load_index == load or step.machine_index == machine { limits.push(step.end + 1) }
  }

  for position in [load, machine] {
    if @loads.get(position) is some(:in_washer(_)) { limits.push(@machines[position].ready + 1) }
  }

  start = try limits.max()
  end = start + if time is :lasts(slots) { slots } else { @machines[machine].usual }
  if end > @is_mine.size or @is_mine[from..end].has(false) { return none }
  ModelStep { load_index: load, machine_index: machine, start, end }
}

// Adds these steps and every way to go on from them, in order of start and then of load.
fn Model.add_plans(self, steps: [ModelStep], from: Int, edit plans: List<List<ModelStep>>) {
  plans.push(steps)
  for load in 0..@loads.size {
    for machine in 0..@machines.size {
      step = @next_step(steps, load, machine, from) else continue
      if steps.last() is some(last)
          and (step.start, step.load_index) < (last.start, last.load_index) {
        continue
      }

      @add_plans(steps + [step], from, edit plans)
    }
  }
}

// Returns none if the steps aren't a plan for the period.
fn Model.rank(self, steps: [ModelStep]) -> ModelRank? {
  if (try steps.first()).start >= @end { return none }

  var done = List.filled(@loads.size, 0)
  for step in steps { done[step.load_index] = step.end }
  for load, asked in @loads {
    is_half_done =
      asked is :wash_and_dry(_, _) and steps.count(step => step.load_index == load) == 1
    if is_half_done { return none }
  }

  misses_grace =
    @grace_start is some(first) and steps.all(step => step.end <= first or step.start > first + 3)
  (misses_grace, done.map(slot => slot == 0), try done.max(), done)
}

fn ModelTime.option(self) -> Text {
  if self is :lasts(slots) { "{5 * slots}" } else { "usual" }
}

fn ModelLoad.option(self, position: Int) -> Text {
  match self {
    :wash_and_dry(wash, dry) => "{wash.option()}+{dry.option()}"
    :hung_up(wash) => "{wash.option()}+none"
    :in_washer(dry) => "@{position}+{dry.option()}"
  }
}

fn slot_of(time: Moment) -> Int {
  expect time.round_down(5m) == time
  (time - minute(0)) / 5m
}

fn expect_best_plans(
  board: [ModelPeriod],
  booked_at: Slot?,
  washers: [ModelMachine],
  dryers: [ModelMachine],
  drawn: [ModelLoad],
) {
  made = booked_at.map(slot => minute(5 * slot))
  periods = periods_of(board).map(period => Period { ..period, booked_at: made })
  is_mine = usable_slots(board)
  machines = washers + dryers
  outlooks = List.filled_by(machines.size, position => {
    like = if position < washers.size { washer() } else { dryer() }
    machines[position].outlook(Machine { ..like, id: "{position}", name: "{position}" })
  })

  // There has to be a washer for a load to be in.
  loads = List.filled_by(drawn.size, position => {
    if drawn[position] is :in_washer(dry) and position >= washers.size {
      ModelLoad.wash_and_dry(:usual, dry)
    } else {
      drawn[position]
    }
  })

  options = List.filled_by(loads.size, position => loads[position].option(position))
  request = Request { ..asked_at(30), loads: parse_loads(options) }

  for advice in advise(room_of(periods, []), outlooks, request) {
    (start, end) = (slot_of(advice.period.span.start), slot_of(advice.period.span.end))
    first = max(start, booked_at else 0)
    is_awaited = advice.period.booked_by == "1203" and first + 3 > 6
    grace_start = if is_awaited { some(first) } else { none }
    model = Model { loads, machines, washer_count: washers.size, is_mine, start, end, grace_start }

    var plans = List<List<ModelStep>>()
    for from in start..end {
      if is_mine[from] and (from == start or not is_mine[from - 1]) {
        model.add_plans([], from, edit plans)
      }
    }

    best = plans.filter_map(steps => model.rank(steps)).min()
    expect advice.outcome is not :suggested(_)
      and (advice.outcome is :planned(_)) == (best is not none)
    :planned(plan) = advice.outcome else continue
    steps = plan.steps.map(step => ModelStep {
      load_index: step.load_index,
      machine_index: outlooks.find(step.turn.on) else panic("it's one of the machines"),
      start: slot_of(step.turn.span.start),
      end: slot_of(step.turn.span.end),
    })

    expect plans.has(steps) and model.rank(steps) == best
    for load in 0..loads.size {
      expect plan.left_out.has(load) == steps.all(step => step.load_index != load)
    }
  }
}

test "a plan is the best of all that could be made" (
  board: ModelBoard,
  booked_at: Slot?,
  washers: ModelPair,
  dryers: ModelPair,
  loads: ModelLoads,
) {
  expect_best_plans(board, booked_at, washers, dryers, loads)
}

// Drawn inputs are mostly small, so these have four or five loads, and time for most of them.
test "a plan for four or five loads is the best of all that could be made" {
  var rng = random.new(each(0..30))
  holders: [Holder] = [:nobody, :me]
  board: List<ModelPeriod> = [
    (1, 1 + rng.below(4), holders[rng.below(2)]),
    (2 + rng.below(2), 4, holders[rng.below(2)]),
  ]
  booked_at = if rng.below(2) == 0 { some(rng.below(25)) } else { none }
  machines = List.filled_by(5, _ => ModelMachine { ready: rng.below(16), usual: 1 + rng.below(12) })
  loads = List.filled_by(4 + rng.below(2), _ => random_load(edit rng))
  washer_count = if loads.size == 4 { 3 } else { 2 }
  expect_best_plans(board, booked_at, machines[..washer_count], machines[3..], loads)
}

fn random_load(edit rng: random.Rng) -> ModelLoad {
  times = List.filled_by(2, _ => {
    if rng.below(3) == 0 { ModelTime.usual } else { ModelTime.lasts(1 + rng.below(12)) }
  })

  match rng.below(4) {
    0 => :hung_up(times[0])
    1 => :in_washer(times[0])
    else => :wash_and_dry(times[0], times[1])
  }
}
