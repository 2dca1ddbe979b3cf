// What a machine is said to be doing, when it should finish, and the time allowed for a wash.
import server/scenarios { Peers, run_command }
import ../machines { Watts }
import ../samples { Stretch, cotton_wash, quick_wash, quiet, rinse, with_rests }
import ./laundry {
  Laundry, clock, expect_washer, list_afternoon, list_period, reads, report_for, runs, runs_daily,
  unfamiliar_since, unseen_since, wash, washer_status, with_room,
}

with scenarios
with Peers = Laundry {}

// A soak isn't a finish.

test "a machine that may be soaking isn't called free" {
  (start, stretches, status) = each<(Moment, List<Stretch>, Text)>(
    (
      clock(7, 30),
      cotton_wash() + [quiet(20)] + cotton_wash(),
      "quiet since 09:56, which may be a soak; free at 10:06 if it stays quiet",
    ),
    (clock(9, 21), [:draws(900, 30)], unfamiliar_since("09:21")),
    (clock(9, 21), [:silent(30)], unconfirmed),
  )
  with_room(clock(10, 0), pace: 1m, scene: () => {
    runs("Washer 1", start, stretches)
    expect washer_status() == status
  })
}

test "a cotton wash's soak isn't taken for the end of a quick wash that a rinse followed" {
  with_room(clock(10, 0), pace: 1m, scene: () => {
    earlier = [quick_wash(), rinse()] + List.filled(8, cotton_wash())
    runs("Washer 1", clock(20, 0) - 24h, with_rests(earlier))
    list_period(clock(10, 0), clock(10, 45))
    list_period(clock(10, 45), clock(13, 0), "1101")
    expect run_command("").stdout.contains("10:00–10:45  free\n  A wash doesn't fit.\n")

    runs("Washer 1", clock(9, 25), cotton_wash())
    expect washer_status().starts_with("soaking, should finish")
  })
}

test "a wash that soaks a few minutes after a spin is allowed all of its time" {
  with_room(clock(13, 0), scene: () => {
    quick: List<Stretch> = [:draws(120, 2), :draws(2050, 5), :draws(160, 12), :draws(520, 6)]
    rinsing: List<Stretch> = [:draws(120, 2), :draws(160, 8), :draws(520, 6)]
    cotton = quick + [:draws(160, 3), quiet(7)] + rinsing
    for i, program in [quick, rinsing] + List.filled(5, cotton) {
      runs("Washer 1", clock(13, 0) - 4h * (7 - i), program)
    }

    list_period(clock(12, 0), clock(16, 0))

    // That's its 51 minutes, and the one in which it's first seen to be quiet.
    expect report_for("--dry 45").contains("free\n  Wash 13:01–13:53  Washer 1\n")
  })
}

// A break in the readings.

const unconfirmed = "unknown: it's quiet, but its readings were broken, so it may be soaking"

test "no finish is guessed across a long break in the readings" {
  (start, stretches, status) = each<(Moment, List<Stretch>, Text)>(
    // The wash from before the break was over long ago, so this may be anyone's new one.
    (
      clock(8, 31),
      cotton_wash()[..4] + [:draws(150, 10), :silent(40), :draws(150, 2)],
      unseen_since("09:59"),
    ),
    // This cotton wash heated during the break, and has 35 minutes left.
    (clock(8, 50), rinse() + [quiet(20), :silent(18), :draws(150, 10)], unseen_since("09:51")),
    (clock(8, 19), cotton_wash() + [quiet(2), :silent(35)], unconfirmed),
  )
  with_room(clock(10, 0), pace: 1m, scene: () => {
    runs("Washer 1", clock(6, 0), cotton_wash())
    runs("Washer 1", start, stretches)
    expect washer_status() == status
  })
}

// A lit display.

test "a new program's soak isn't taken for the end of a wash whose display stayed lit" {
  with_room(scene: () => {
    list_afternoon()
    runs_daily(wash() + [:draws(14, each(0, 2, 15))])
    runs("Washer 1", clock(12, 12), [:draws(2000, 10), :draws(150, 24)])
    expect_washer(unfamiliar_since("12:12"), "14:22–15:22")
  })
}

test "a wash that has spun is quiet from when its display goes out" {
  with_room(scene: () => {
    list_afternoon()
    lit = wash() + [:draws(14, 2)]
    runs_daily(lit)
    runs("Washer 1", clock(12, 5), lit)
    expect_washer(
      "quiet since 12:47, which may be a soak; free at 12:57 if it stays quiet",
      "12:57–13:57",
    )
  })
}

// Which earlier cycles a wash is like.

test "a wash that has lasted far longer than the earlier ones isn't about to finish" {
  (start, since, times) =
    each((clock(11, 25), "11:25", "13:35–14:35"), (clock(11, 45), "11:45", "13:55–14:55"))
  with_room(scene: () => {
    list_afternoon()
    runs_daily(wash())
    runs("Washer 1", start, wash(115))
    expect_washer(unfamiliar_since(since), times)
  })
}

test "a long wash is like the shorter ones until it has outlasted them by half" {
  with_room(scene: () => {
    list_afternoon()
    runs_daily(wash())
    runs("Washer 1", clock(11, 55), wash(115))
    expect_washer("washing, should finish 12:54–13:00 (like 5 earlier cycles)", "13:10–14:10")
  })
}

test "a wash that has outlasted the shorter ones is still like one that was as long" {
  with_room(scene: () => {
    list_afternoon()
    runs_daily(wash())
    for start in [clock(8, 0), clock(11, 25)] { runs("Washer 1", start, wash(115)) }
    expect_washer("washing, should finish 13:14–13:26 (like 1 earlier cycle)", "13:36–14:36")
  })
}

test "the range for the finish takes in an earlier cycle only if it's nearly as close as the best" {
  (watts, finish) = each<(Watts, Str)>(
    (220, "12:56–13:26 (like 2 earlier cycles)"),
    (240, "12:56–13:04 (like 1 earlier cycle)"),
  )
  with_room(scene: () => {
    list_afternoon()
    runs("Washer 1", clock(6, 0) - 24h, [:draws(2000, 10), :draws(180, 24), :draws(500, 6)])
    runs("Washer 1", clock(8, 0) - 24h, [:draws(2000, 10), :draws(watts, 44), :draws(500, 6)])
    runs("Washer 1", clock(12, 20), wash())
    expect washer_status() == "washing, should finish {finish}"
  })
}

// The phases.

test "a phase is named only if the latest reading is near what the earlier cycles drew in it" {
  (watts, phase) = each(("300", "running"), ("200", "washing"))
  with_room(scene: () => {
    list_afternoon()
    runs_daily(wash())
    runs("Washer 1", clock(12, 30), wash())
    reads("Washer 1", watts, clock(12, 50))
    expect washer_status() == "{phase}, should finish 13:05–13:15 (like 5 earlier cycles)"
  })
}

test "a washer that draws 1,200 W is heating" {
  with_room(scene: () => {
    list_afternoon()
    program: List<Stretch> = [:draws(1200, 10), :draws(150, 24), :draws(500, 6)]
    runs_daily(program)
    runs("Washer 1", clock(12, 45), program)
    expect washer_status() == "heating, should finish 13:18–13:32 (like 5 earlier cycles)"
  })
}
