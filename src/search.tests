import ./loads { parse_loads }
import ./machines { Machine }
import ./samples { dryer, minute, minutes, ready_at, washer }

// It's called by its id, and is free from `ready`.
fn machine(id: Str, ready: Int = 0, usual_length: Length = 60m) -> Outlook {
  like = if id.starts_with("w") { washer() } else { dryer() }
  ready_at(ready, Machine { ..like, id, name: id }, usual_length)
}

fn until(end: Int) -> Window {
  Window { start: minute(0), deadline: :closing(minute(end)), period_end: minute(end), grace: none }
}

// The minute at which each load is done in the best plan.
fn done_at(
  loads: [Text],
  window: Window,
  outlooks: [Outlook] = [machine("w1"), machine("d1")],
) -> List<Int?>? {
  rank = (try best_order(parse_loads(loads), outlooks, window)).rank
  List.filled_by(loads.size, index => {
    if rank.is_left_out[index] { none } else { some((rank.done[index] - minute(0)) / 1m) }
  })
}

test "the order that's over first wins, and then the one that has load 1 done first" {
  expect done_at(["60+45", "30+60"], until(180)) == [145, 95]
  expect done_at(["60+none", "30+none"], until(180)) == [60, 95]
}

test "a load counts for more than all of those after it" {
  expect done_at(["90+none", "20+none", "20+none"], until(100)) == [90, none, none]
  expect done_at(["101+none", "20+none", "20+none"], until(100)) == [none, 20, 45]
  expect done_at(["101+none", "60+36"], until(100)) is none
}

test "a load isn't planned without a machine for each of its steps" {
  expect done_at(["20+20", "20+none"], until(100), [machine("w1")]) == [none, 20]
  expect done_at(["20+20", "20+none"], until(100), [machine("d1")]) is none
}

test "a quick machine is worth waiting for" {
  outlooks = [machine("w1", 0, 100m), machine("w2", 30, 20m), machine("d1")]
  expect done_at(["usual+none", "usual+none"], until(300), outlooks) == [50, 75]
}

test "a washer that's listed twice counts once" {
  expect done_at(["20+none", "20+none"], until(100), [machine("w1"), machine("w1")]) == [20, 45]
}

test "a dry that begins after the period needs another load to begin within it" {
  outlooks = [machine("w1"), machine("w2", 40), machine("d1")]
  window = Window { ..until(300), period_end: minute(45) }
  expect done_at(["@w2+30"], window, outlooks) is none
  expect done_at(["@w2+30", "20+none"], window, outlooks) == [75, 20]
}

test "a slow washer is used if the quick one would begin too late" {
  outlooks = [machine("w1", 16, 20m), machine("w2", 15, 100m)]
  window = each(
    Window { ..until(300), period_end: minute(16) },
    Window { ..until(300), grace: minutes(0, 15) },
  )
  expect done_at(["usual+none"], window, outlooks) == [115]
}

test "a slow washer is used if only the dry after it would run in a grace period that's to come" {
  outlooks = [machine("w1", 0, 20m), machine("w2", 0, 40m), machine("d1")]
  expect done_at(["usual+30"], Window { ..until(300), grace: minutes(60, 75) }, outlooks) == [75]
  expect done_at(["usual+30"], Window { ..until(300), grace: minutes(75, 90) }, outlooks) == [55]
}

test "a dry that begins at the very end of the grace period comes before load 1" {
  (ready, done) = each<(Int, List<Int?>)>((10, [none, 115]), (11, [125, none]))
  outlooks = [machine("w1", 20), machine("w2", ready), machine("d1")]
  window = Window { ..until(130), grace: minutes(0, 15) }
  expect done_at(["@w1+100", "@w2+100"], window, outlooks) == done
}

test "a grace period that only the slowest plan reaches is still kept" {
  outlooks = [machine("w1", 0, 20m), machine("w2", 30), machine("d1", 0, 20m), machine("d2")]
  (start, done) = each((154, 155), (155, 45), (1000, 45))
  window = Window { ..until(2000), grace: minutes(start, start + 15) }
  expect done_at(["usual+usual"], window, outlooks) == [done]
}
