import random
import ./asked { parse_loads }
import ./room { Machine }
import ./samples { booked, dryer, log_of, minute, minutes, open, quiet, ready_at, room_of, washer }

fn at_minute_30() -> Request {
  Request { apartment: "1203", now: minute(30), answered_at: minute(30), until: minute(600) }
}

// Apartment 1203 asks at minute 30, and the meters have been quiet since minute 10.
fn advice_on(
  take periods: List<Period>,
  machines: [Outlook] = [ready_at(30, washer()), ready_at(30, dryer())],
) -> List<Advice> {
  room = room_of(periods, [log_of([:silent(10), quiet(21)])])
  advise(room, machines, at_minute_30())
}

fn Advice.suggestion(self) -> Suggestion? {
  if @outcome is :suggested(suggestion) { suggestion } else { none }
}

fn times(advice: Advice) -> (Span, Span?, Deadline)? {
  suggestion = try advice.suggestion()
  (suggestion.wash.span, suggestion.dry?.span, suggestion.deadline)
}

test "a wash and dry may end just as the next booking begins" {
  expect times(advice_on([open(0, 155), booked(155, 300)])[0])
    == (minutes(30, 90), minutes(95, 155), :next_booking(minute(155)))
  expect times(advice_on([open(0, 154), booked(154, 300)])[0])
    == (minutes(30, 90), none, :next_booking(minute(154)))
  expect times(advice_on([open(0, 89), booked(89, 300)])[0]) is none
}

test "laundry may run on into free periods and the resident's own, but not past closing" {
  advice = advice_on([open(140, 160), booked(60, 140, "1203"), open(0, 60), open(161, 400)])
  expect times(advice[0]) == (minutes(30, 90), minutes(95, 155), :closing(minute(160)))
  expect times(advice[1]) == (minutes(60, 120), none, :closing(minute(160)))
  expect times(advice[2]) is none
}

test "another's booking is usable only once it's released" {
  for (start, is_usable) in [(9, false), (10, true), (15, true), (16, false), (100, false)] {
    advice = advice_on([booked(start, 300)])[0]
    expect if is_usable { advice.outcome is :suggested(_) } else { advice.outcome is :unusable }
  }
}

test "a booking counts even if it's too far off to be listed" {
  advice = advice_on([open(0, 30), open(540, 600), booked(600, 700)])
  expect advice.map(times) == [(minutes(540, 600), none, :next_booking(minute(600)))]
}

test "a booking that's listed inside a free period is stepped around" {
  advice = advice_on([open(0, 400), booked(100, 200)])
  expect times(advice[0]) == (minutes(200, 260), minutes(265, 325), :closing(minute(400)))
}

test "it waits for busy machines, and picks those that finish first" {
  machines = [
    ready_at(30, washer(), usual_length: 100m),
    ready_at(50, washer()),
    ready_at(200, dryer()),
    ready_at(120, dryer()),
  ]
  expect times(advice_on([open(0, 400)], machines)[0])
    == (minutes(50, 110), minutes(120, 180), :closing(minute(400)))
  expect times(advice_on([open(0, 50), open(50, 400)], machines[1..])[0]) is none
}

test "a load isn't cut short to fit before the last time that a clock can hold" {
  last = minute(0) + Duration.from_seconds(Int.max_value())
  endless = Period { span: Span { start: minute(0), end: last }, booked_by: none }
  machines = [ready_at(30, washer(), usual_length: last - minute(0))]
  expect times(advice_on([endless], machines)[0]) is none
}

type Hour = Int where 0 <= it <= 6
type Hours = Int where 1 <= it <= 4
type Holder = nobody | me | neighbor

fn held(start: Int, end: Int, holder: Holder) -> Period {
  match holder {
    :nobody => open(start, end)
    :me => booked(start, end, "1203")
    :neighbor => booked(start, end)
  }
}

test "a wash is suggested just when one fits, minute by minute, on any board" (
  board: List<(Hour, Hours, Holder)>,
  washer_ready: Hour,
) {
  periods = board.map(((start, length, holder)) => held(60 * start, 60 * (start + length), holder))

  // The readings release none of these. Every change is on a half hour.
  is_mine = List.filled_by(30, half => {
    holders = board.filter(((start, length, _)) => 2 * start <= half < 2 * (start + length))
    half >= 1 and holders.size > 0 and holders.all(listed => listed.2 is not :neighbor)
  })

  advice = advice_on(periods, [ready_at(60 * washer_ready, washer()), ready_at(0, dryer(), 25m)])
  expect advice.size == board.size
  for listed in advice {
    var first_wash: Span? = none, first_with_dry: Span? = none
    for half in reverse 2 * washer_ready..24 {
      if not listed.period.span.covers(minutes(30 * half, 30 * half + 1)) { continue }
      if is_mine[half] and is_mine[half + 1] {
        first_wash = minutes(30 * half, 30 * half + 60)
        if is_mine[half + 2] { first_with_dry = first_wash }
      }
    }

    // A dry isn't worth losing the resident's booking for.
    keeps_booking =
      listed.period.booked_by == "1203" and first_wash?.start == listed.period.span.start
    if keeps_booking and first_with_dry != first_wash { first_with_dry = none }

    expect listed.suggestion()?.wash.span == (first_with_dry else first_wash)
    expect (listed.suggestion()?.dry is none) == (first_with_dry is none)
  }
}

test "a short dry that begins later beats a long one" {
  dryers = [ready_at(30, dryer(), usual_length: 90m), ready_at(110, dryer(), usual_length: 30m)]
  expect times(advice_on([open(0, 400)], [ready_at(30, washer())] + dryers)[0])
    == (minutes(30, 90), minutes(110, 140), :closing(minute(400)))
}

test "a wash that leaves room for a dry after a booking beats one that's over before it" {
  machines = [ready_at(30, washer()), ready_at(30, dryer())]
  expect times(advice_on([open(0, 400), booked(90, 100), booked(400, 500)], machines)[0])
    == (minutes(100, 160), minutes(165, 225), :next_booking(minute(400)))
}

// The model below counts time in slots of five minutes. The resident asks at slot 6.
type Slot = Int where 0 <= it <= 24
type Slots = Int where 1 <= it <= 12
data ModelMachine { ready: Slot, usual: Slots }
type ModelMachines = List<ModelMachine> where it.size <= 3
type ModelBoard = List<(Hour, Hours, Holder)> where it.size <= 5

// Tries every start on every machine, and lists the loads that fit as (start, end).
fn every_load(machines: [ModelMachine], asked: Slots?, is_mine: [Bool]) -> List<(Int, Int)> {
  var loads = List<(Int, Int)>()
  for machine in machines {
    length = asked else machine.usual
    for start in machine.ready..is_mine.size - length {
      if not is_mine[start..start + length].has(false) { loads.push((start, start + length)) }
    }
  }

  loads
}

test "with several machines, the suggestion is the best of all that could be made" (
  board: ModelBoard,
  washers: ModelMachines,
  dryers: ModelMachines,
  wash: Slots?,
  dry: Slots?,
) {
  periods = board.map(((start, length, holder)) => held(30 * start, 30 * (start + length), holder))
  is_mine = List.filled_by(61, slot => {
    holders = board.filter(((start, length, _)) => 6 * start <= slot < 6 * (start + length))
    slot >= 6 and holders.size > 0 and holders.all(holder => holder.2 is not :neighbor)
  })

  outlooks = washers.map(machine => ready_at(5 * machine.ready, washer(), 5m * machine.usual))
    + dryers.map(machine => ready_at(5 * machine.ready, dryer(), 5m * machine.usual))
  request = Request {
    ..at_minute_30(),
    wash_length: wash.map(slots => 5m * slots),
    dry_length: dry.map(slots => 5m * slots),
  }

  dries = every_load(dryers, dry, is_mine)
  for advice in advise(room_of(periods, []), outlooks, request) {
    var washes = every_load(washers, wash, is_mine)
      .filter(((start, _)) => advice.period.span.covers(minutes(5 * start, 5 * start + 1)))

    // If any wash would keep the resident's booking, no other will do.
    in_time = washes.filter(((start, _)) => minute(5 * start) <= advice.period.span.start + 15m)
    if advice.period.booked_by == "1203" and not in_time.is_empty() { washes = in_time }

    after_a_wash = dries.filter(((start, _)) => {
      washes.any(((_, washed)) => washed < start and not is_mine[washed..start].has(false))
    })

    best = if after_a_wash.is_empty() { washes } else { after_a_wash }
    expect advice.suggestion()?.end() == best.map(load => minute(5 * load.1)).min()
    expect (advice.suggestion()?.dry is none) == after_a_wash.is_empty()
  }
}

// A booking that's dated after slot 6 comes from a board whose clock is fast.
test "the resident's booking is kept, or they're warned, by the grace period since they made it" (
  booked_at: Slot,
  length: Slots,
  washers: ModelMachines,
) {
  booking = Period { ..booked(20, 25 + 5 * length, "1203"), booked_at: minute(5 * booked_at) }
  outlooks = washers.map(machine => ready_at(5 * machine.ready, washer(), 5m * machine.usual))
  room = room_of([booking, open(25 + 5 * length, 600)], [])
  advice =
    advise(room, outlooks, at_minute_30()).first_where(each => each.period == booking) else return

  // Each washer's first wash, as its slots.
  washes = washers
    .map(machine => List.filled_by(machine.usual, n => max(machine.ready, 6) + n))
    .filter(slots => slots[0] < 5 + length)
  first = max(booked_at, 4)
  keeping = washes.filter(slots => slots.any(slot => first <= slot <= first + 3))
  best = if keeping.is_empty() { washes } else { keeping }
  expect advice.suggestion()?.end() == best.map(slots => minute(5 * (slots[0] + slots.size))).min()

  is_lost = keeping.is_empty() and not washes.is_empty()
  expect advice.warnings.missed_start == if is_lost { some(minute(5 * first + 15)) } else { none }
}

// The model below tries every plan. It's written from the rules in NOTES.md, and counts in slots.
type ModelTime = usual | lasts(Slots)
type ModelLoad = wash_and_dry(ModelTime, ModelTime) | hung_up(ModelTime) | in_washer(ModelTime)
type ModelLoads = List<ModelLoad> where 1 <= it.size <= 3
type ModelPair = List<ModelMachine> where 1 <= it.size <= 2

// The washers come first among the machines. A load that's `in_washer` is in the one that has its
// own position, and the period runs from `start` to `end`.
data Model {
  loads: List<ModelLoad>,
  machines: List<ModelMachine>,
  washer_count: Int,
  is_mine: List<Bool>,
  start: Int,
  end: Int,
  grace_start: Int?,
}

data ModelTurn { load: Int, machine: Int, start: Int, end: Int }
type ModelRank = (Bool, List<Bool>, Int, List<Int>)

fn Model.time_of(self, load: Int, is_wash: Bool) -> ModelTime? {
  match @loads[load] {
    :wash_and_dry(wash, dry) => if is_wash { wash } else { dry }
    :hung_up(wash) => if is_wash { wash } else { none }
    :in_washer(dry) => if is_wash { none } else { dry }
  }
}

// The turn that the load would get on the machine after these ones, in a plan that opens at `from`.
fn Model.next_turn(self, turns: [ModelTurn], load: Int, machine: Int, from: Int) -> ModelTurn? {
  is_wash = machine < @washer_count
  time = try @time_of(load, is_wash)
  steps_before = if not is_wash and @loads[load] is :wash_and_dry(_, _) { 1 } else { 0 }
  if turns.count(turn => turn.load == load) != steps_before { return none }

  var limits: List<Int> = [from, @machines[machine].ready]
  for turn in turns {
    if turn.load == load or turn.machine == machine { limits.push(turn.end + 1) }
  }

  for position in [load, machine] {
    if @loads.get(position) is some(:in_washer(_)) { limits.push(@machines[position].ready + 1) }
  }

  start = try limits.max()
  end = start + if time is :lasts(slots) { slots } else { @machines[machine].usual }
  if end > @is_mine.size or @is_mine[from..end].has(false) { return none }
  ModelTurn { load, machine, start, end }
}

// Adds these turns and every way to go on from them, in order of start and then of load.
fn Model.add_plans(self, turns: [ModelTurn], from: Int, edit plans: List<List<ModelTurn>>) {
  plans.push(turns)
  for load in 0..@loads.size {
    for machine in 0..@machines.size {
      turn = @next_turn(turns, load, machine, from) else continue
      if turns.last() is some(last) and (turn.start, turn.load) < (last.start, last.load) {
        continue
      }

      @add_plans(turns + [turn], from, edit plans)
    }
  }
}

// Returns none if the turns aren't a plan for the period.
fn Model.rank(self, turns: [ModelTurn]) -> ModelRank? {
  if (try turns.first()).start >= @end { return none }

  var done = List.filled(@loads.size, 0)
  for turn in turns { done[turn.load] = turn.end }
  for load, asked in @loads {
    is_half_done = asked is :wash_and_dry(_, _) and turns.count(turn => turn.load == load) == 1
    if is_half_done { return none }
  }

  misses_grace =
    @grace_start is some(first) and turns.all(turn => turn.end <= first or turn.start > first + 3)
  (misses_grace, done.map(slot => slot == 0), try done.max(), done)
}

fn ModelTime.option(self) -> Text {
  if self is :lasts(slots) { "{5 * slots}" } else { "usual" }
}

fn ModelLoad.option(self, position: Int) -> Text {
  match self {
    :wash_and_dry(wash, dry) => "{wash.option()}+{dry.option()}"
    :hung_up(wash) => "{wash.option()}+none"
    :in_washer(dry) => "@{position}+{dry.option()}"
  }
}

fn slot_of(time: Moment) -> Int {
  expect time.round_down(5m) == time
  (time - minute(0)) / 5m
}

fn expect_best_plans(
  board: [(Hour, Hours, Holder)],
  booked_at: Slot?,
  washers: [ModelMachine],
  dryers: [ModelMachine],
  drawn: [ModelLoad],
) {
  periods = board.map(((start, length, holder)) => {
    period = held(30 * start, 30 * (start + length), holder)
    Period { ..period, booked_at: booked_at.map(slot => minute(5 * slot)) }
  })

  is_mine = List.filled_by(61, slot => {
    holders = board.filter(((start, length, _)) => 6 * start <= slot < 6 * (start + length))
    slot >= 6 and holders.size > 0 and holders.all(holder => holder.2 is not :neighbor)
  })

  machines = washers + dryers
  outlooks = List.filled_by(machines.size, position => {
    like = if position < washers.size { washer() } else { dryer() }
    machine = Machine { ..like, id: "{position}", name: "{position}" }
    ready_at(5 * machines[position].ready, machine, 5m * machines[position].usual)
  })

  // There has to be a washer for a load to be in.
  loads = List.filled_by(drawn.size, position => {
    if drawn[position] is :in_washer(dry) and position >= washers.size {
      ModelLoad.wash_and_dry(:usual, dry)
    } else {
      drawn[position]
    }
  })

  options = List.filled_by(loads.size, position => loads[position].option(position))
  request = Request { ..at_minute_30(), loads: parse_loads(options) }

  for advice in advise(room_of(periods, []), outlooks, request) {
    (start, end) = (slot_of(advice.period.span.start), slot_of(advice.period.span.end))
    first = max(start, booked_at else 0)
    is_awaited = advice.period.booked_by == "1203" and first + 3 > 6
    grace_start = if is_awaited { some(first) } else { none }
    model = Model { loads, machines, washer_count: washers.size, is_mine, start, end, grace_start }

    var plans = List<List<ModelTurn>>()
    for from in start..end {
      if is_mine[from] and (from == start or not is_mine[from - 1]) {
        model.add_plans([], from, edit plans)
      }
    }

    best = plans.filter_map(turns => model.rank(turns)).min()
    expect advice.outcome is not :suggested(_)
      and (advice.outcome is :planned(_)) == (best is not none)
    :planned(plan) = advice.outcome else continue
    turns = plan.steps.map(step => ModelTurn {
      load: step.load_index,
      machine: outlooks.find(step.turn.on) else panic("it's one of the machines"),
      start: slot_of(step.turn.span.start),
      end: slot_of(step.turn.span.end),
    })

    expect plans.has(turns) and model.rank(turns) == best
    for load in 0..loads.size {
      expect plan.left_out.has(load) == turns.all(turn => turn.load != load)
    }
  }
}

test "a plan is the best of all that could be made" (
  board: ModelBoard,
  booked_at: Slot?,
  washers: ModelPair,
  dryers: ModelPair,
  loads: ModelLoads,
) {
  expect_best_plans(board, booked_at, washers, dryers, loads)
}

// Drawn inputs are mostly small, so these have four or five loads, and time for most of them.
test "a plan for four or five loads is the best of all that could be made" {
  var rng = random.new(each(0..30))
  holders: [Holder] = [:nobody, :me]
  board: List<(Hour, Hours, Holder)> = [
    (1, 1 + rng.below(4), holders[rng.below(2)]),
    (2 + rng.below(2), 4, holders[rng.below(2)]),
  ]
  booked_at = if rng.below(2) == 0 { some(rng.below(25)) } else { none }
  machines = List.filled_by(5, _ => ModelMachine { ready: rng.below(16), usual: 1 + rng.below(12) })
  loads = List.filled_by(4 + rng.below(2), _ => random_load(edit rng))
  washer_count = if loads.size == 4 { 3 } else { 2 }
  expect_best_plans(board, booked_at, machines[..washer_count], machines[3..], loads)
}

fn random_load(edit rng: random.Rng) -> ModelLoad {
  times = List.filled_by(2, _ => {
    if rng.below(3) == 0 { ModelTime.usual } else { ModelTime.lasts(1 + rng.below(12)) }
  })

  match rng.below(4) {
    0 => :hung_up(times[0])
    1 => :in_washer(times[0])
    else => :wash_and_dry(times[0], times[1])
  }
}
