"""A made-up laundry room, which stands in for both services. The scripts in test/ use it too.

    python3 demo/laundry_room.py PORT

serves it on the loopback address for ten minutes.
"""
import bisect
import datetime
import http.server
import json
import random
import sys
import threading
import time
import urllib.parse

MINUTE, HOUR, DAY = 60, 3600, 86400

# Each part of a program is a phase, its usual minutes and its usual watts.
WASHES = {
    "cotton": [("washing", 3, 110), ("heating", 18, 2050), ("washing", 12, 150), ("soaking", 6, 3),
               ("washing", 8, 150), ("spinning", 3, 420), ("washing", 9, 140), ("spinning", 9, 560)],
    "quick": [("washing", 3, 110), ("heating", 7, 2050), ("washing", 14, 150), ("spinning", 6, 500)],
    "wool": [("washing", 3, 90), ("heating", 4, 2050), ("soaking", 7, 3), ("washing", 6, 80),
             ("soaking", 6, 3), ("washing", 10, 80), ("spinning", 4, 300)],
}
DRY = [("drying", 38, 2400), ("tumbling", 7, 210)]


def stamp(seconds):
    return datetime.datetime.fromtimestamp(seconds, datetime.timezone.utc).isoformat()


def vary(program, rng):
    """Returns one run of a program, as (phase, seconds, watts). No two are quite alike."""
    return [(phase, minutes * MINUTE * rng.uniform(0.85, 1.15), watts * rng.uniform(0.9, 1.1))
            for phase, minutes, watts in program]


def length(run):
    return sum(seconds for _, seconds, _ in run)


class Machine:
    """A machine with a week of earlier cycles, the last of them over by `idle_from`."""

    def __init__(self, name, kind, idle_from, rng, interval=10):
        self.name, self.kind, self.rng, self.interval = name, kind, rng, interval
        self.changes = [(0, "idle", 3)]
        programs = list(WASHES.values()) if kind == "washer" else [DRY]
        start = idle_from - 7 * DAY
        while start < idle_from - 2 * HOUR:
            end = self.start(vary(rng.choice(programs), rng), start)
            start = end + rng.choice([4 * MINUTE, 30 * MINUTE, 3 * HOUR, 9 * HOUR])

    def start(self, run, at):
        """Returns when the run ends."""
        for phase, seconds, watts in run:
            self.changes.append((at, phase, watts))
            at += seconds
        self.changes.append((at, "idle", 3))
        return at

    def doing(self, at):
        return self.changes[bisect.bisect(self.changes, (at, "~")) - 1][1:]

    def watts(self, at):
        phase, watts = self.doing(at)
        if phase == "washing" and at % 17 < 4:
            return 6.0  # The drum is turning around.
        return round(watts * self.rng.uniform(0.9, 1.1), 1)

    def readings(self, start, end):
        times = range(int(end), int(start), -self.interval)
        return [{"at": stamp(at), "watts": self.watts(at)} for at in times]

    def listing(self):
        return {"id": self.name, "name": self.name, "kind": self.kind, "standby_watts": 10,
                "allowed_pause_minutes": 10, "longest_program_minutes": 90}


def period(start, end, booked_by=None):
    return {"start": stamp(start), "end": stamp(end), "booked_by": booked_by}


def serve(port, machines, periods):
    """Serves the room until this process ends, and returns its URL."""
    by_id = {machine.name: machine for machine in machines}
    board = {"grace_minutes": 15, "machines": [m.listing() for m in machines], "periods": periods}

    class Services(http.server.BaseHTTPRequestHandler):
        def do_GET(self):
            url = urllib.parse.urlsplit(self.path)
            reply = board
            if url.path == "/readings":
                query = dict(urllib.parse.parse_qsl(url.query))
                start, end = (datetime.datetime.fromisoformat(query[name].replace("Z", "+00:00"))
                              for name in ("from", "to"))
                reply = {"readings": by_id[query["machine"]].readings(start.timestamp(), end.timestamp())}
            body = json.dumps(reply).encode()
            self.send_response(200)
            self.send_header("Content-Length", str(len(body)))
            self.end_headers()
            self.wfile.write(body)

        def log_message(self, *_):
            pass

    class Server(http.server.ThreadingHTTPServer):
        request_queue_size = 32

    server = Server(("127.0.0.1", port), Services)
    threading.Thread(target=server.serve_forever, daemon=True).start()
    return f"http://127.0.0.1:{server.server_port}"


def serve_demo(port):
    """Nobody came for the current booking, and a neighbor has just taken one of the washers."""
    rng = random.Random(1)
    now = time.time()
    began = now // HOUR * HOUR - HOUR
    machines = [Machine(name, kind, began, rng)
                for name, kind in [("Washer 1", "washer"), ("Washer 2", "washer"), ("Dryer", "dryer")]]
    machines[0].start(vary(WASHES["cotton"], rng), now - 36 * MINUTE)
    periods = [period(began, began + 5 * HOUR, "1101"),
               period(began + 5 * HOUR, began + 8 * HOUR, "1302"),
               period(began + 8 * HOUR, began + 9.5 * HOUR, "1203")]
    return serve(port, machines, periods)


if __name__ == "__main__":
    print("Serving", serve_demo(int(sys.argv[1])), "for ten minutes", flush=True)
    time.sleep(10 * MINUTE)
