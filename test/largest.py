#!/usr/bin/env python3
# Runs the built program on a week of readings taken every second, from machines that are hardly
# ever idle, and on a year of periods.
import os
import pathlib
import random
import subprocess
import sys
import time

sys.path.insert(0, str(pathlib.Path(__file__).resolve().parent.parent / "demo"))
from laundry_room import DAY, DRY, HOUR, MINUTE, WASHES, Machine, period, serve, vary

rng = random.Random(2)
now = time.time()


def unused(name, kind, interval):
    return Machine(name, kind, now - 8 * DAY, rng, interval)


def keep_running(machine, programs, start, until, pause):
    while start < until:
        start = machine.start(vary(rng.choice(programs), rng), start) + pause
    return start


# It has half a week of cycles to learn from, and has been reloaded without a rest since then.
busy = unused("Busy", "washer", interval=1)
washes = list(WASHES.values())
halfway = keep_running(busy, washes, now - 7 * DAY, now - 3.5 * DAY, 12 * MINUTE)
keep_running(busy, washes, halfway, now + HOUR, 3 * MINUTE)

dryer = unused("Dryer", "dryer", interval=1)
keep_running(dryer, [DRY], now - 7 * DAY, now - 2 * HOUR, 12 * MINUTE)

stuck = unused("Stuck", "washer", interval=10)
stuck.start([("heating", 8 * DAY, 40)], now - 7 * DAY)

count = 365 * 8
starts = [int(now) + 3 * HOUR * (i + 1) for i in range(count)]
periods = [period(start, start + 3 * HOUR, "1101" if i % 2 else None) for i, start in enumerate(starts)]

url = serve(int(os.environ["PORT"]), [busy, dryer, stuck], periods)
settings = {**os.environ, "BOARD_URL": url, "METERS_URL": url}
run = subprocess.run([os.environ["PROGRAM"], "--hours", "9000"], env=settings, text=True, capture_output=True)
print(run.stdout[:500], run.stderr)
assert run.returncode == 0 and "missing" not in run.stderr
lines = run.stdout.splitlines()
assert "should finish" in lines[2] or "may be a soak" in lines[2]
assert lines[3] == "Dryer  free"
assert lines[4].startswith("Stuck  in use since")
assert run.stdout.count("Both fit before the next booking") == count // 2
