# Is the Washer Free

`washer-free` reads a laundry room's booking board and its machines' power meters. It says what each
machine is doing and when it should finish, which periods you can use, and whether a wash and a dry
fit before the next booking. It changes nothing and saves nothing.

## Running it
Build it, start the made-up room in demo/ (it stops after ten minutes), and ask:

    stet build
    python3 demo/laundry_room.py 8471 &
    sleep 1
    BOARD_URL=http://127.0.0.1:8471 METERS_URL=http://127.0.0.1:8471 tmp/main --apartment 1203

It prints something like this, in Swedish time:

    The laundry room on Thu 7 Jan 09:43

    Washer 1  soaking, should finish 10:07–10:24 (like 9 earlier cycles)
    Washer 2  free
    Dryer     free

    Thu 7 Jan 08:00–13:00  free: the booking was released, since nothing was started in time
      Wash 09:44–10:52  Washer 2
      Dry  10:57–11:46  Dryer
      Both fit before the next booking, at 13:00.

    Thu 7 Jan 13:00–16:00  booked

    Thu 7 Jan 16:00–17:30  yours: start by 16:15 to keep it
      Wash 16:00–17:07  Washer 1
      A wash fits before closing time, at 17:30, but a dry doesn't.

| Option | Meaning |
|-|-|
| `-a`, `--apartment NAME` | Your apartment, exactly as the board writes it, so that your own bookings are usable |
| `--hours N` | List the periods that begin within N hours (24 by default) |
| `--wash MINUTES`, `--dry MINUTES` | How long your programs take. By default it's judged from earlier cycles |

It exits with 0 after a report, 1 if the board can't be read, and 2 for a wrong option or setting.
If a meter can't be read, it warns on standard error and reports what it does know.

## The services
Times are RFC 3339, and each reply may be up to 16 MiB.

`GET $BOARD_URL/board` lists the machines, and every current and future period. All of these fields
are required. A `kind` is `washer` or `dryer`, and `booked_by` is null in a free period.

    {"grace_minutes": 15,
     "machines": [{"id": "w1", "name": "Washer 1", "kind": "washer", "standby_watts": 10,
                   "allowed_pause_minutes": 10, "longest_program_minutes": 120}],
     "periods": [{"start": "2027-01-07T07:00:00+01:00", "end": "2027-01-07T10:00:00+01:00",
                  "booked_by": "1101"}]}

`GET $METERS_URL/readings?machine=ID&from=TIME&to=TIME` lists a machine's readings, in any order. A
meter has to report at least once a minute. `watts` is from 0 to 100,000, or null for a failed
reading. The last seven days are asked for, a day at a time.

    {"readings": [{"at": "2027-01-07T06:00:10Z", "watts": 2043.5}]}

## How it recognizes a cycle
It splits each machine's week into cycles, and names the phases of the finished ones with hindsight.
It then lines the current cycle up against each of them, by dynamic time warping. The closest gives
the phase, and all that are nearly as close give the range for the finish. So the range is wide
while several programs look alike, and narrows once they differ.

## What's proved
These hold for any board and any readings, once they've been read from the services.
- **A soak isn't a finish.** A machine is free just when its latest readings are unbroken and quiet
  for the whole allowed pause, and the last is at most 90 seconds old. An earlier cycle counts as
  finished only if such a quiet follows it. (src/cycles.stet, src/outlooks.stet)
- **A machine that isn't free is given its time.** One that's silent or unconfirmed is expected to
  be free after its longest program and the allowed pause, from now. An unfamiliar cycle gets that
  from a start that's after the machine's last rest, or from now once that program would be over.
  Whatever the estimate, no machine is expected to be free within the allowed pause of its last
  activity. (src/outlooks.stet)
- **A booking is released only on evidence.** Its grace period has to be over, and the readings
  of every machine on the board have to be unbroken and quiet throughout it, from the last one at or before its start to
  the first at or after its end. Given that evidence, it is released. (src/bookings.stet)
- **A suggested wash or dry never overlaps another resident's booking,** unless that evidence has
  released it. It doesn't begin before the time of the report, or before its machine is expected to
  be free. (src/plan.stet)
- **A suggested load is a whole one.** The wash is on one of the board's washers and the dry on one
  of its dryers, and each lasts exactly as long as was asked for, or else its machine's usual
  length. (src/plan.stet, src/main.stet)
- A suggested wash begins within its period, on a whole minute, and the dry at least five minutes
  after it ends. The board's periods cover all the time until both are over. (src/plan.stet)
- Putting a meter's readings in order makes none up, and loses no sign of activity up to the time
  of the report. (src/power.stet)

## What's only tested
- That a time *is* suggested when one fits, and that it's the best one.
- The phases, the range for the finish and the usual lengths. They're estimates, and have been
  tried only on made-up readings.
- Fetching and reading the replies, and printing the report.

A week of readings taken every second from two machines, with a year of periods, takes under a
second of processor time and about 60 MB.
