// What's reported when the board or a meter fails, is slow or sends what can't be true.
import server/scenarios { Behavior, Peers, checkpoint, run_command, set_peer, set_peer_behavior }
import ./laundry {
  Laundry, advice_for, clock, list_afternoon, list_period, reads, released, report_for, runs,
  unverified, with_room,
}

with scenarios
with Peers = Laundry {}

// A call that fails.

test "without the board, nothing is reported" {
  with_room(scene: () => {
    set_peer_behavior("board", each(Behavior { response: :status(503) }, Behavior { body: "[]" }))
    answer = run_command("")
    expect answer.exit_code == 1 and answer.stdout == ""
    expect answer.stderr.contains("can't read the booking board")
  })
}

test "if one meter can't be read, its machine is unknown and nothing is released" {
  with_room(scene: () => {
    Peers.meters.swap_remove("Dryer")
    list_period(clock(12, 0), clock(16, 0), "1101")
    answer = run_command("")
    expect answer.exit_code == 0 and answer.stderr.contains("some readings of Dryer are missing")
    expect answer.stdout.contains(
      "Washer 1  free\nDryer     unknown: its meter has no recent readings\n"
    )
    expect answer.stdout.ends_with("{unverified}\n")
  })
}

test "whatever call fails, a started booking is never offered" {
  with_room(clock(10, 0), idle_for: 2h, pace: 1m, scene: () => {
    runs("Dryer", clock(9, 26), [:draws(2400, 5)])
    list_period(clock(9, 20), clock(12, 40), "1101")
    answer = simulate(() => run_command(""))
    expect not answer.stdout.contains("released") and not answer.stdout.contains("Wash ")
    expect run_command("").stdout.ends_with("booked, and in use\n")
  })
}

test "a call that fails is tried just once more" {
  with_room(scene: () => {
    (peer, path, calls) = each(("board", "GET /board", 2), ("meters", "GET /readings", 4))
    set_peer(peer, :status(503))
    since = checkpoint()
    _ = run_command("")
    expect since.outgoing_calls(path).size == calls
  })
}

// Slow meters.

test "if the meters are slow to answer, the wash still isn't suggested for a time that has passed" {
  with_room(scene: () => {
    list_afternoon()
    set_peer("meters", :slow(9s))
    answer = run_command("--wash 30")
    expect clock(12, 51) < Moment.from_ms(checkpoint().at) < clock(12, 52)
    expect answer.stdout.contains("Washer 1  free\n")
    expect answer.stdout.contains("Wash 12:52–13:22")
  })
}

test "if the meters are slow to answer, a plan doesn't begin at a time that has passed" {
  with_room(scene: () => {
    list_period(clock(10, 0), clock(13, 0))
    list_afternoon(clock(13, 0))
    set_peer("meters", :slow(9s))
    lines = advice_for("--load 30+none")
    expect clock(12, 51) < Moment.from_ms(checkpoint().at) < clock(12, 52)
    expect lines.starts_with("Load 1  Wash 12:52–13:22  Washer 1\n")
  })
}

// Readings that are out of range.

// Both machines are free, nothing is warned of, and the period's standing is this.
fn expect_free_machines_and(standing: Str) {
  expect report_for()
    .contains("Washer 1  free\nDryer     free\n\nMon 1 Mar 12:00–16:00  {standing}\n")
}

test "a meter that reads a little under zero is quiet" {
  (watts, first, last) = each<(Str, Moment, Moment)>(
    ("-0.1", clock(12, 5), clock(12, 5)),
    ("-5", clock(12, 50) - 24h * 6, clock(12, 50)),
  )
  with_room(scene: () => {
    list_afternoon(booked_by: "1101")
    reads("Washer 1", watts, first, last)
    expect_free_machines_and(released)
  })
}

test "one impossible reading costs a meter none of its others" {
  with_room(scene: () => {
    list_afternoon(booked_by: "1101")
    reads("Washer 1", each("-2000", "4294967295", "1e999"), clock(12, 5))
    expect_free_machines_and(released)
  })
}

test "impossible readings aren't evidence that nothing was started" {
  with_room(scene: () => {
    list_afternoon(booked_by: "1101")
    reads("Washer 1", "-5.1", clock(12, 5), clock(12, 6))
    expect_free_machines_and(unverified)
  })
}
