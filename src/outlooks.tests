import ./samples { Stretch, cotton_wash, minute, quiet, readings_of, washer }

fn outlook_at(now: Int, stretches: [Stretch]) -> Outlook {
  outlook(PowerLog(washer(), readings_of(stretches), minute(now)), minute(now))
}

// The second wash runs from minute 100 to minute 163.
fn two_washes() -> List<Stretch> {
  [quiet(20)] + cotton_wash() + [quiet(17)] + cotton_wash() + [quiet(60)]
}

test "a machine is ready one allowed pause after its latest finish" {
  expect outlook_at(155, two_washes()).ready == minute(175)
  expect outlook_at(170, two_washes()).ready == minute(173)
}

test "a wash is never free, or ready, before its last soak could have ended" {
  now = each(100..180)
  found = outlook_at(now, two_washes())
  expect (found.status is :free) == (now >= 173)
  expect found.ready >= minute(173)
}

test "an unfamiliar cycle is allowed the longest program, and then another" {
  expect outlook_at(30, [quiet(20), :draws(900, 300)]).ready == minute(150)
  expect outlook_at(140, [quiet(20), :draws(900, 300)]).ready == minute(270)
}

test "a machine that nothing is known about may have just begun its longest program" {
  expect outlook_at(30, [quiet(20)]).ready == minute(160)
  expect outlook_at(30, [quiet(20), :silent(8), quiet(3)]).ready == minute(160)
}

fn usual_length_after(lengths: [Int]) -> Duration {
  var stretches: List<Stretch> = [quiet(20)]
  for length in lengths { stretches += [:draws(150, length), quiet(20)] }
  outlook_at(1000, stretches).usual_length
}

test usual_length_after {
  []                    => 2h
  [40]                  => 40m
  [60, 40]              => 60m
  [50, 110, 40, 60, 45] => 60m
}
