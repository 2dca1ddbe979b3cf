import ./advice { Advice, advise }
import ./board { Period }
import ./drawn {
  ModelBoard, ModelMachine, ModelPeriod, PeriodStart, Slot, Slots, periods_of, usable_slots,
}
import ./samples {
  asked_at, booked, dryer, log_of, minute, minutes, open, quiet, ready_at, room_of, washer,
}

// Apartment 1203 asks at minute 30, and the meters have been quiet since minute 10.
fn advice_on(
  take periods: List<Period>,
  machines: [Outlook] = [ready_at(30, washer()), ready_at(30, dryer())],
) -> List<Advice> {
  room = room_of(periods, [log_of([:silent(10), quiet(21)])])
  advise(room, machines, asked_at(30))
}

fn Advice.suggestion(self) -> Suggestion? {
  if @outcome is :suggested(suggestion) { suggestion } else { none }
}

fn times(advice: Advice) -> (Span, Span?, Deadline)? {
  suggestion = try advice.suggestion()
  (suggestion.wash.span, suggestion.dry?.span, suggestion.deadline)
}

test "a wash and dry may end just as the next booking begins" {
  expect times(advice_on([open(0, 155), booked(155, 300)])[0])
    == (minutes(30, 90), minutes(95, 155), :next_booking(minute(155)))
  expect times(advice_on([open(0, 154), booked(154, 300)])[0])
    == (minutes(30, 90), none, :next_booking(minute(154)))
  expect times(advice_on([open(0, 89), booked(89, 300)])[0]) is none
}

test "laundry may run on into free periods and the resident's own, but not past closing" {
  advice = advice_on([open(140, 160), booked(60, 140, "1203"), open(0, 60), open(161, 400)])
  expect times(advice[0]) == (minutes(30, 90), minutes(95, 155), :closing(minute(160)))
  expect times(advice[1]) == (minutes(60, 120), none, :closing(minute(160)))
  expect times(advice[2]) is none
}

test "another's booking is usable only once it's released" {
  for (start, is_usable) in [(9, false), (10, true), (15, true), (16, false), (100, false)] {
    advice = advice_on([booked(start, 300)])[0]
    expect if is_usable { advice.outcome is :suggested(_) } else { advice.outcome is :unusable }
  }
}

test "a booking counts even if it's too far off to be listed" {
  advice = advice_on([open(0, 30), open(540, 600), booked(600, 700)])
  expect advice.map(times) == [(minutes(540, 600), none, :next_booking(minute(600)))]
}

test "a booking that's listed inside a free period is stepped around" {
  advice = advice_on([open(0, 400), booked(100, 200)])
  expect times(advice[0]) == (minutes(200, 260), minutes(265, 325), :closing(minute(400)))
}

test "it waits for busy machines, and picks those that finish first" {
  machines = [
    ready_at(30, washer(), usual_length: 100m),
    ready_at(50, washer()),
    ready_at(200, dryer()),
    ready_at(120, dryer()),
  ]
  expect times(advice_on([open(0, 400)], machines)[0])
    == (minutes(50, 110), minutes(120, 180), :closing(minute(400)))
  expect times(advice_on([open(0, 50), open(50, 400)], machines[1..])[0]) is none
}

test "a wash isn't cut short to fit before the last time that a clock can hold" {
  last = minute(0) + Duration.from_seconds(Int.max_value())
  endless = Period { span: Span { start: minute(0), end: last }, booked_by: none }
  machines = [ready_at(30, washer(), usual_length: last - minute(0))]
  expect times(advice_on([endless], machines)[0]) is none
}

test "a wash is suggested just when one fits, minute by minute, on any board" (
  board: List<ModelPeriod>,
  washer_ready: PeriodStart,
) {
  periods = periods_of(board, unit_minutes: 60)

  // The readings release none of these. Every change is on a half hour.
  is_mine = List.filled_by(30, half => {
    holders = board.filter(((start, length, _)) => 2 * start <= half < 2 * (start + length))
    half >= 1 and holders.size > 0 and holders.all(listed => listed.2 is not :neighbor)
  })

  advice = advice_on(periods, [ready_at(60 * washer_ready, washer()), ready_at(0, dryer(), 25m)])
  expect advice.size == board.size
  for listed in advice {
    var first_wash: Span? = none, first_with_dry: Span? = none
    for half in reverse 2 * washer_ready..24 {
      if not listed.period.span.covers(minutes(30 * half, 30 * half + 1)) { continue }
      if is_mine[half] and is_mine[half + 1] {
        first_wash = minutes(30 * half, 30 * half + 60)
        if is_mine[half + 2] { first_with_dry = first_wash }
      }
    }

    // A dry isn't worth losing the resident's booking for.
    keeps_booking =
      listed.period.booked_by == "1203" and first_wash?.start == listed.period.span.start
    if keeps_booking and first_with_dry != first_wash { first_with_dry = none }

    expect listed.suggestion()?.wash.span == (first_with_dry else first_wash)
    expect (listed.suggestion()?.dry is none) == (first_with_dry is none)
  }
}

test "a short dry that begins later beats a long one" {
  dryers = [ready_at(30, dryer(), usual_length: 90m), ready_at(110, dryer(), usual_length: 30m)]
  expect times(advice_on([open(0, 400)], [ready_at(30, washer())] + dryers)[0])
    == (minutes(30, 90), minutes(110, 140), :closing(minute(400)))
}

test "a wash that leaves room for a dry after a booking beats one that's over before it" {
  machines = [ready_at(30, washer()), ready_at(30, dryer())]
  expect times(advice_on([open(0, 400), booked(90, 100), booked(400, 500)], machines)[0])
    == (minutes(100, 160), minutes(165, 225), :next_booking(minute(400)))
}

type ModelMachines = List<ModelMachine> where it.size <= 3

// Tries every start on every machine, and lists the turns that fit as (start, end).
fn every_turn(machines: [ModelMachine], asked: Slots?, is_mine: [Bool]) -> List<(Int, Int)> {
  var turns = List<(Int, Int)>()
  for machine in machines {
    length = asked else machine.usual
    for start in machine.ready..is_mine.size - length {
      if not is_mine[start..start + length].has(false) { turns.push((start, start + length)) }
    }
  }

  turns
}

test "with several machines, the suggestion is the best of all that could be made" (
  board: ModelBoard,
  washers: ModelMachines,
  dryers: ModelMachines,
  wash: Slots?,
  dry: Slots?,
) {
  (periods, is_mine) = (periods_of(board), usable_slots(board))
  outlooks = washers.map(machine => machine.outlook(washer()))
    + dryers.map(machine => machine.outlook(dryer()))
  request = Request {
    ..asked_at(30),
    wash_length: wash.map(slots => 5m * slots),
    dry_length: dry.map(slots => 5m * slots),
  }

  dries = every_turn(dryers, dry, is_mine)
  for advice in advise(room_of(periods, []), outlooks, request) {
    var washes = every_turn(washers, wash, is_mine)
      .filter(((start, _)) => advice.period.span.covers(minutes(5 * start, 5 * start + 1)))

    // If any wash would keep the resident's booking, no other will do.
    in_time = washes.filter(((start, _)) => minute(5 * start) <= advice.period.span.start + 15m)
    if advice.period.booked_by == "1203" and not in_time.is_empty() { washes = in_time }

    after_a_wash = dries.filter(((start, _)) => {
      washes.any(((_, washed)) => washed < start and not is_mine[washed..start].has(false))
    })

    best = if after_a_wash.is_empty() { washes } else { after_a_wash }
    expect advice.suggestion()?.end() == best.map(turn => minute(5 * turn.1)).min()
    expect (advice.suggestion()?.dry is none) == after_a_wash.is_empty()
  }
}

// A booking that's dated after slot 6 comes from a board whose clock is fast.
test "the resident's booking is kept, or they're warned, by the grace period since they made it" (
  booked_at: Slot,
  length: Slots,
  washers: ModelMachines,
) {
  booking = Period { ..booked(20, 25 + 5 * length, "1203"), booked_at: minute(5 * booked_at) }
  outlooks = washers.map(machine => machine.outlook(washer()))
  room = room_of([booking, open(25 + 5 * length, 600)], [])
  advice =
    advise(room, outlooks, asked_at(30)).first_where(each => each.period == booking) else return

  // Each washer's first wash, as its slots.
  washes = washers
    .map(machine => List.filled_by(machine.usual, n => max(machine.ready, 6) + n))
    .filter(slots => slots[0] < 5 + length)
  first = max(booked_at, 4)
  keeping = washes.filter(slots => slots.any(slot => first <= slot <= first + 3))
  best = if keeping.is_empty() { washes } else { keeping }
  expect advice.suggestion()?.end() == best.map(slots => minute(5 * (slots[0] + slots.size))).min()

  is_lost = keeping.is_empty() and not washes.is_empty()
  expect advice.warnings.missed_start == if is_lost { some(minute(5 * first + 15)) } else { none }
}
