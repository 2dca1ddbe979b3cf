#!/usr/bin/env python3
# Runs the built program against the README's demo, over a real socket.
import os
import pathlib
import subprocess
import sys

sys.path.insert(0, str(pathlib.Path(__file__).resolve().parent.parent / "demo"))
import laundry_room

url = laundry_room.serve_demo(int(os.environ["PORT"]))
settings = {**os.environ, "BOARD_URL": url, "METERS_URL": url}
report = subprocess.check_output([os.environ["PROGRAM"], "--apartment", "1203"], env=settings, text=True)
print(report)
for expected in [
    "Washer 1  soaking, should finish",
    "Washer 2  free",
    "the booking was released",
    "Both fit before the next booking",
    "yours: start by",
    "but a dry doesn't",
]:
    assert expected in report, expected
