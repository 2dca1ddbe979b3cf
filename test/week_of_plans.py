#!/usr/bin/env python3
# Runs the built program on five loads, four washers and three dryers, over a week of periods that
# are an hour each. The search is slowest when no two machines take as long and the dries queue up.
import os
import pathlib
import random
import resource
import subprocess
import sys
import time

sys.path.insert(0, str(pathlib.Path(__file__).resolve().parent.parent / "demo"))
from laundry_room import DAY, HOUR, Machine, period, serve, stamp

now = time.time()


def idle(name, kind, minutes):
    machine = Machine(name, kind, now - 8 * DAY, random.Random(1), interval=60)
    listing = {**machine.listing(), "longest_program_minutes": minutes}
    machine.listing = lambda: listing
    return machine


def processor_seconds():
    return resource.getrusage(resource.RUSAGE_CHILDREN).ru_utime


machines = [idle(f"Washer {n}", "washer", n) for n in [20, 23, 27, 31]]
machines += [idle(f"Dryer {n}", "dryer", n) for n in [100, 110, 125]]

# The first day's periods are the resident's, by a board whose clock is days ahead. The last period
# gives every plan the time to finish.
starts = [now // HOUR * HOUR + HOUR * (i + 1) for i in range(7 * 24)]
periods = [{**period(start, start + HOUR, "1203"), "booked_at": stamp(now + 3 * DAY)} for start in starts[:24]]
periods += [period(start, start + HOUR) for start in starts[24:]]
periods.append(period(starts[-1] + HOUR, starts[-1] + DAY))

url = serve(int(os.environ["PORT"]), machines, periods)
settings = {**os.environ, "BOARD_URL": url, "METERS_URL": url}
for loads in [["usual+usual"] * 5, [f"usual+{minutes}" for minutes in [120, 110, 100, 90, 80]]]:
    before = processor_seconds()
    options = ["-a", "1203", "--hours", "170"] + [f"--load={load}" for load in loads]
    report = subprocess.check_output([os.environ["PROGRAM"]] + options, env=settings, text=True)
    seconds = processor_seconds() - before
    print(report[:1000], f"\n{seconds:.1f} s")
    assert report.count("Everything fits") == len(periods)
    assert report.count("  Load ") == 10 * len(periods)
    assert seconds < 10  # It's under 2 on a quiet machine.
