# Is the Washer Free

`washer-free` tells a resident of an apartment building when they can do their laundry. Residents
book the laundry room for a period, but a booking is released if nobody starts a machine in its
first minutes, which are its grace period. So the booking board alone doesn't say what's free.

The program reads the board and each machine's power meter. It says what each machine is doing and
when it should finish, which periods you can use, and whether a wash and a dry fit before the next
booking. It can also plan up to five loads of laundry. It changes nothing and saves nothing.

## Running it
You need Stet to build it, and Python 3 for the made-up room in demo/, which stops after ten
minutes. From the top of the project, build it, start that room and ask as apartment 1203:

    stet build
    python3 demo/laundry_room.py 8471 &
    sleep 1
    export BOARD_URL=http://127.0.0.1:8471 METERS_URL=http://127.0.0.1:8471
    tmp/main --apartment 1203

It prints a report like this one. The times are Swedish, and depend on when you ask.

    The laundry room on Thu 7 Jan 09:43

    Washer 1  soaking, should finish 10:07–10:24 (like 9 earlier cycles)
    Washer 2  free
    Dryer     free

    Thu 7 Jan 08:00–13:00  free: the booking was released, since nothing was started in time
      Wash 09:44–10:52  Washer 2
      Dry  10:57–11:46  Dryer
      Both fit before the next booking, at 13:00.

    Thu 7 Jan 13:00–16:00  booked

    Thu 7 Jan 16:00–17:30  yours: start by 16:15 to keep it
      Wash 16:00–17:07  Washer 1
      A wash fits before closing time, at 17:30, but a dry doesn't.

For a real room, set `BOARD_URL` and `METERS_URL` to its two services. These are the options:

| Option | Meaning |
|-|-|
| `-a`, `--apartment NAME` | Your apartment, exactly as the board writes it, so that your own bookings are usable |
| `--hours N` | List the periods that begin within N hours (24 by default) |
| `--wash MINUTES`, `--dry MINUTES` | How long your programs take. By default it's judged from earlier cycles |
| `--load WASH+DRY` | A load to plan, in place of `--wash` and `--dry`. Give up to five, the most important first |

If the times that it suggests would lose you a booking of your own, it says when that booking will
be released. A wash or dry that begins before your grace period may be soaking, or over, all through
it. If nothing else that's suggested would keep the booking, the period's last line says so:

    To keep your booking, a machine has to work between 13:00 and 13:10. A soak doesn't count.

Both warnings may appear, for different bookings.

It exits with 0 after a report, 1 if the board can't be read, and 2 for a wrong option or setting.
If a meter can't be read, it warns on standard error and reports what it does know. If the report
can't be written it exits with 101, and a closed pipe ends it quietly.

## Planning several loads
A *load* is a batch of laundry, which is washed and then dried. In `--load`, WASH is minutes, or
`usual` for the time that each machine is allowed by default. For laundry that's in a washer now,
it's `@` and that washer's name, which has to be exactly one washer's and can be given once. DRY
follows the last `+`. It's minutes, `usual`, or `none` for laundry that you hang up, though not
after `@`. With the made-up room still running, ask for three loads:

    tmp/main --apartment 1203 --load "@Washer 1+usual" --load 60+45 --load 30+none

Each period that you can use then gets a plan in place of its suggestion, like these:

    Thu 7 Jan 08:00–13:00  free: the booking was released, since nothing was started in time
      Load 3  Wash 09:44–10:14  Washer 2
      Load 2  Wash 10:19–11:19  Washer 2
      Load 1  Dry  10:39–11:28  Dryer
      Load 2  Dry  11:33–12:18  Dryer
      Everything fits before the next booking, at 13:00.

    Thu 7 Jan 13:00–16:00  booked

    Thu 7 Jan 16:00–17:30  yours: start by 16:15 to keep it
      Load 1  Dry  16:00–16:49  Dryer
      Load 3  Wash 16:00–16:30  Washer 2
      No room for load 2 before closing time, at 17:30.

Keeping your booking comes first, then having the most important loads, and then being done soonest.
NOTES.md has the exact rules.

## The services
Times are RFC 3339, and each reply may be up to 16 MiB.

`GET $BOARD_URL/board` lists the machines, and every current and future period. All of these fields
but `booked_at` are required. A `kind` is `washer` or `dryer`, and `booked_by` is null in a free
period. The numbers are whole ones, and minutes are at least 1.

    {"grace_minutes": 15,
     "machines": [{"id": "w1", "name": "Washer 1", "kind": "washer", "standby_watts": 10,
                   "allowed_pause_minutes": 10, "longest_program_minutes": 120}],
     "periods": [{"start": "2027-01-07T07:00:00+01:00", "end": "2027-01-07T10:00:00+01:00",
                  "booked_by": "1101", "booked_at": "2027-01-07T07:55:00+01:00"}]}

A booking is for the whole room, so a start on any machine during its grace period keeps it. That
begins at the period's start or at `booked_at`, whichever is later, and may run past the period's
end. `booked_at` may be missing or null, and has no effect on a free period. If it's anything else
that isn't a time, the board is refused.

`GET $METERS_URL/readings?machine=ID&from=TIME&to=TIME` lists a machine's readings, in any order. A
meter has to report at least once a minute. `watts` is from 0 to 100,000, or null for a failed
reading. From -5 up to 0 counts as 0, and any other number is a failed reading too. Only a gap of
over 90 seconds is a *break* in the readings, however many failed, and one that's also as long as
the allowed pause is an *outage*. The last seven days are asked for, a day at a time.

    {"readings": [{"at": "2027-01-07T06:00:10Z", "watts": 2043.5}]}

## How it recognizes a cycle
A machine is *quiet* while it draws no more than its standby. Pressing a button or opening a door
lights its display for a moment. A *touch* is one or more readings in a row that are above standby
by at most 20 W, between two quiet readings that are at most three minutes apart with no break. Once
it's over, it's taken for standby: it doesn't put a machine in use, keep a booking or begin a cycle.
Any other reading above standby is *work*.

A wash goes quiet while it soaks, so a machine is free only after a *rest*, which is a quiet that
has a whole allowed pause with no touch in it. A *cycle* is the work from one *lull* to the next. A
lull is a rest, or a quiet that would be one but for its touches, if the machine had *wound down*
with a spin or a dryer's cool tumble and has since worked again or rested. So opening the door after
a wash doesn't join it to the next one. A cycle usually holds one *run* of a program, but holds
several if the machine was reloaded within the pause.

The program splits each machine's week into cycles, and names the phases of the finished ones with
hindsight. It then lines the current run up against each of them, by dynamic time warping. The
closest gives the phase, and all that are nearly as close give the range for the finish. So the
range is wide while several programs look alike, and narrows once they differ. There's no estimate
for a run that's unlike all the earlier cycles, or whose start may have been lost in an outage.

An earlier cycle isn't like a run that has lasted more than one and a half times as long. The run
is timed from its first work to its latest, and the earlier cycle until its first quiet reading.
Until then, a new program may be taken for a shorter one.

## Limits
For a resident:
- A program that begins with no more than a touch, and then waits, can't be told from a pressed
  button. It starts when it next works, which may be too late to keep a booking.
- Nor can a faint turn of the drum during a soak be told from an opened door. So after work or a
  break in the readings, a machine is free only once it's had an allowed pause with no touch in it.
  Each touch before then starts that pause again.
- Until then, a machine with no estimate is allowed its longest program. If it looks idle, ask again
  after that pause.
- The last resident's laundry, if it's still running in a grace period, keeps that booking.
- A program that spins, goes quiet and carries on may be estimated as two runs, even if it turns
  its drum faintly in that quiet. Its machine is still free only after the allowed pause.
- A washer's heating may be taken for a spin if it draws under 1,200 W. It's then called spinning,
  and a soak straight after it may be estimated as the end of the wash.
- About one wash or dry in five takes longer than the time allowed, and giving its minutes is the
  remedy. So it is if that time is far off: a long-lit display may be learned as a run, runs with
  less than a pause between them as one, and a cycle with a break in its readings not at all.
- A wash may be suggested for the last instant of your grace period. Start before that minute.
- A plan counts on you to empty a washer within five minutes, even if the load's dry comes later, or
  after a neighbor's booking.

For the building:
- Have the meters report twice a minute or more. At once a minute, one failed reading is a break,
  and readings that fall in a drum's stops can show a running washer as free.
- The meters' clocks have to agree with the resident's.
- Without `booked_at`, a booking made after its period began may be called released.
- With a `booked_at` some hours after both now and its period's start, a plan of five loads for that
  period can take a second or two, and over a minute in a room of 20 machines.
- End each period exactly when the next begins. After one that ends at :59:59, the room is closed
  for a second, and no laundry runs across that.
- List each machine once. One that's both a washer and a dryer may be given two loads at once, and a
  washer that's listed twice can't be named with `@`.

## What's proved
The compiler proves the rules below for any board and any readings, once they've been parsed. The
proofs are about the times that the program gives, which rest on estimates. So a wash that takes
longer than it was allowed may still overlap the next booking.

About the machines:
- **A soak isn't a finish.** A machine is called free just when it has been quiet for a whole
  allowed pause with no touch in it, has shown nothing since but quiet and touches, with no break,
  and was last read at most 90 seconds ago.
- **A soak doesn't end an earlier cycle either.** One counts as finished only if an unbroken quiet
  as long as the allowed pause follows it. Touches count towards that only after what was taken for
  a spin or a cool tumble. Telling those from other work is only tested.
- **A touch isn't a start, and nothing else is taken for a touch.** Each cycle, now or earlier,
  begins with work. A booking counts as started just when a machine has work in its grace period.
- **A machine that isn't free is given its allowed pause.** It's never expected to be free within
  that long of its last work or touch.
- **With no estimate, it's given its longest program too.** For a machine whose state is unknown,
  that counts from now. For one in use, it counts from no earlier than when it last began to work
  after more than 90 seconds without work, or from now if that program would be over already.
- **No finish is guessed across an outage.** One is estimated only if the machine has had a lull,
  and no outage since.
- **A reading is valid just when it's from -5 to 100,000 W.** It counts as 0 just when it's 0 or
  less, and is never rounded down. No reading is made up or kept from the future, and no valid one
  above standby is lost from a day that was read.

About bookings:
- **A booking is released on evidence, and only then.** Its grace period has to be over, and every
  machine's readings have to cover it from end to end, with no break and no work. The board has to
  list at least one machine. A period is usable just when it's unbooked, released or your own.
- **A new booking gets its whole grace period.** Until that long after its `booked_at`, it isn't
  called released, and no time in it is suggested to anyone else.

About suggestions and plans:
- **They never overlap another resident's booking,** unless that evidence has released it. That
  holds from the first start to the last end.
- **They keep to the opening hours.** Nothing begins before its period, and the board's periods
  cover all the time until the laundry is done. A suggested wash begins within its period.
- **You're never told to start too soon.** Each wash and dry begins on a whole minute, and not
  before the time of the report or before its machine is expected to be free. A dry begins at least
  five minutes after its wash ends.
- **Each wash and dry gets its whole time.** It's on one of the board's machines, of the right kind,
  for exactly as long as you asked, or else for that machine's usual length.
- **You're warned if the times would lose you a booking.** There's a warning just when they run into
  a booking of yours that's waiting for a start, with no wash or dry during its grace period. Of
  several, it gives the earliest release.
- **You're told if keeping it depends on an earlier wash or dry.** You're given such a booking's
  grace period just when one runs during it, and none begins in it. Of several, it's the one that
  ends first.
- **A plan keeps your loads in one machine at least five minutes apart.** Laundry that's in a washer
  counts as a wash that ends when the washer is expected to be free, even if it's left out of the
  plan. A machine that the board lists as both a washer and a dryer counts as two.
- **They're worked out from the whole board.** That's every machine, with its own limits, and every
  booking. They're for the apartment, lengths and loads in your options, and each `@` name is
  exactly one washer's.

The proofs stop at the report's wording, and don't rule out a panic. Three rules are checked on
every call, and the program would stop rather than break one: a usual length is at least a minute,
each load is either planned whole or listed as left out, and a plan's first start is within its
period.

## What's only tested
The proofs say that the times you're given are safe, but not that you're given any. Tests check that
a suggestion or a plan is given whenever one fits, and that it's the best one, by comparing it with
a search of every possibility. They also check that a wash which keeps your own booking is
preferred, and that each step of a plan begins as soon as it can.

The phases, the range for the finish and the usual lengths are estimates, and have been tried only
on made-up readings. The tests check these things about them:
- A soak isn't taken for the end of a run. A short quiet after a spin is, though that never makes a
  machine free.
- A display that's lit before or after a program neither hides a spin nor passes for one.
- No run is like an earlier cycle that it has outlasted by more than half.
- A touch just before or after an earlier cycle doesn't lengthen it, and touches after a familiar
  run only start its pause again.
- A touch after a spin or a cool tumble makes no difference once the machine has worked again or is
  free. One after other work doesn't split a run.
- A cycle is timed from the right minute, and the right earlier cycles are learned from.

What goes in and what comes out is only tested too:
- `--load` is read as it's described above, and wrong options are refused.
- The replies are fetched and parsed, the right meter is asked for the whole week, and each machine
  is judged by the readings that were collected for it.
- No number, however far out of range, keeps the rest of its day from being read.
- The clock is read again once the meters have answered, so that a slow service can't put a
  suggested start in the past.
- The report lists the right periods, and says how a booking that isn't released stands. Its wording
  and its Swedish times are right, including in summer and at both changes of the clocks.

A week of readings taken every second from two machines, with a year of periods, takes under a
second of processor time and about 60 MB. Five loads on four washers and three dryers, over a
week of hourly periods, take under two seconds.

## Changing it
Run `stet prove` for the proofs and `stet test --scripts` for the tests. NOTES.md has the rules that
must always hold, and the finer ones that this page leaves out. The code is in src/:

| Job | Files |
|-|-|
| Reading the options and the services | main, request, loads, board, meters |
| The things that it's about | room, machines, times |
| Finding touches, breaks, lulls and cycles | touches, power, lulls, cycles |
| Estimating when a machine will be free | profiles, phases, examples, alignment, runs, recognition, outlooks |
| Judging the bookings | bookings |
| Finding times for the laundry | advice, windows, turns, suggestion, plan, search, warnings |
| Wording the answer | report |

The code has four more words. An *example* is an earlier cycle that runs are compared with. A
*window* is an unbroken time that the resident can use. A *turn* is one wash or dry, with its time
and its machine, and a *step* is a load's turn in a plan.

Each file's tests are beside it. Those that run the whole command are in src/command/, with a file
for each subject, and test/ has scripts that run the built program.
