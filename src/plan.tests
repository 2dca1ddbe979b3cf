import ./loads { parse_loads }
import ./machines { Machine }
import ./samples { dryer, minute, ready_at, washer }

// Washer 1, Washer 2 and Dryer. Washer 2 is expected to be free in the middle of minute 40.
fn machines() -> List<Outlook> {
  second = Machine { ..washer(), id: "w2", name: "Washer 2", allowed_pause: 1m }
  [
    ready_at(0, washer(), 50m),
    Outlook { ..ready_at(40, second, 50m), ready: minute(40) + 30s },
    ready_at(0, dryer(), 50m),
  ]
}

// Each pair is a load's position and a machine's. The plan may run from minute 10 to minute 300.
fn plan_of(loads: [Text], order: [(Size, Size)], outlooks: [Outlook] = machines()) -> Plan? {
  assignments = order.map(((load_index, machine_index)) => Assignment { load_index, machine_index })
  lay_out(assignments, parse_loads(loads), outlooks, minute(10), :closing(minute(300)))
}

fn Plan.lines(self) -> List<Text> {
  @steps.map(step => {
    (start, end) = ((step.turn.span.start - minute(0)) / 1m, (step.turn.span.end - minute(0)) / 1m)
    "{step.load_index} {step.turn.on.machine.id} {start}-{end}"
  })
}

test "a step waits five minutes for its load's wash, and for the load before it on its machine" {
  plan = try plan_of(["60+usual", "30+70"], [(1, 0), (0, 0), (1, 2), (0, 2)])
  expect plan.lines() == ["1 w1 10-40", "0 w1 45-105", "1 d1 45-115", "0 d1 120-170"]
  expect plan.left_out == []
}

test "a washer that someone else is using is taken on the first whole minute that it's free" {
  expect plan_of(["20+none", "20+none"], [(0, 1), (1, 1)])?.lines() == ["0 w2 41-61", "1 w2 66-86"]
}

test "laundry that's in a washer counts as a wash, even if it's left out" {
  loads: List<Text> = ["@Washer 2+45", "20+none"]
  expect plan_of(loads, [(1, 1), (0, 2)])?.lines() == ["0 d1 46-91", "1 w2 46-66"]
  expect plan_of(loads, [(1, 1)])?.lines() == ["1 w2 46-66"]
  expect plan_of(loads, [(1, 0)])?.lines() == ["1 w1 10-30"]
}

test "the loads that have no step are listed as left out" {
  expect plan_of(["20+20", "20+none", "@Washer 1+20"], [(1, 1)])?.left_out == [0, 2]
}

test "a washer that's listed twice still takes one load at a time" {
  twice = machines() + machines()[..1]
  expect plan_of(["20+none", "20+none"], [(0, 0), (1, 3)], twice)?.lines()
    == ["0 w1 10-30", "1 w1 35-55"]
}

test "an order with half a load, a step too many or too little time is never made a plan" {
  order = each<List<(Size, Size)>>(
    [(0, 0)],
    [(0, 2)],
    [(0, 2), (0, 0)],
    [(0, 0), (0, 2), (0, 2)],
    [(1, 0), (1, 2)],
    [(1, 0), (0, 0), (0, 2)],
  )
  expect plan_of(["20+20", "250+none"], order) is none
}
