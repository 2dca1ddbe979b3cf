# Reviews

## 2027-01-07, of b247761
Two bugs were found, both about touches. Neither breaks a claim.

The cases use TICKET.md's room and its time of 12:50:10, with the options `-a 1203 --dry 45`. A
*wash* draws 2,000 W for ten minutes, 500 W for its last six and 150 W between. A *touch* is one
reading of 14 W. Each was run on the built program, and its times are shifted to that clock.

### Bug 1: a touch between two washes joins them, and changes the time allowed for a load
**Input:** Washer 1 washed 06:10–06:50 and 07:05–07:45, with a touch at 06:57. That's the door being
opened between two loads.

**Right answer:** `Wash 12:51–13:32`, as it is without the touch. The ticket says that a touch
doesn't delay a suggestion. NOTES.md says that it's never a part of a cycle's length, and its one
exception is for when a machine is free.

**What it did:** `Wash 12:51–14:27`, which is 96 minutes for a wash of 40. It shows in other ways:
- **Too short a time.** Take washes at 21:50–22:10 yesterday, 06:10–07:10 and 07:25–08:25, and
  1305's booking at 13:20. It rightly says "A wash doesn't fit." With a touch at 07:17 it says
  `Wash 12:51–13:12`, and that this fits. A wash like two of those three would run 31 minutes into
  the neighbor's booking.
- **A wrong finish.** On each of the last five days, washes ran 12:50–13:30 and 13:45–14:25, with a
  touch at 13:37. Another began at 12:20 today. It "should finish 13:44–14:06 (like 5 earlier
  cycles)". Without the touches that's 12:56–13:04, which is right.
- **A wrong start.** After a wash at 11:50–12:30 and a touch at 12:37, another began at 12:45. It's
  "in use since 11:50; no earlier cycle is like this one", and `--wash 60` is at 14:55. Without the
  touch it's "heating, should finish 13:18–13:32", and the wash is at 13:42.

In 713 drawn weeks of the demo's programs, a touch a few minutes after each wash changed the time
allowed in 470. That was often by over 20 minutes, and in either direction.

### Bug 2: after a long, familiar wash, a touch loses the estimate and costs two hours
**Input:** Washer 1 washed 04:30–06:28, and in just the same way 10:37–12:35. There was a touch at
12:43. Add `--wash 60`.

**Right answer:** "free" by the ticket. By NOTES.md's exception, it's "quiet since 12:43, which may
be a soak; free at 12:54 if it stays quiet", with a wash at 12:54. It says that if both washes took
40 minutes.

**What it did:** "in use since 10:37; no earlier cycle is like this one, so there's no estimate",
and "A wash doesn't fit." in a period that's free until 16:00.

### For the owner to decide
These follow from NOTES.md or README.md, but could hurt a resident.
1. **The open question in NOTES.md costs more than a pause.** After an unfamiliar wash at
   11:55–12:35, a touch at 12:43 moves `--wash 60` from 12:51 to 14:05. After a break in the
   readings at 12:33–12:35, the same touch leaves no room for it before 16:00.
2. **A wash that ends early can lose me my booking, with no warning under the suggestion** (rule 6).
   With no earlier cycles, and my booking at 14:20, it gives `Wash 12:51–14:51` and
   `Dry 14:56–15:41`. If the wash takes an hour and I dry when told, the booking is released at
   14:35. The time allowed is meant to be more than most loads take.
3. **A lit display is learned as a load.** If the week's only activity is 14 W for six minutes, a
   wash is allowed seven, and "fits" before a neighbor's booking at 13:00.
4. **Loads that follow each other within the pause are learned as one,** if no single load is like
   them. Two washes of 40 minutes, five minutes apart, make the time allowed 86.
5. **One failed reading can cost an afternoon.** If an idle meter reports once a minute and sent
   null at 12:45, `--wash 60` "doesn't fit" before 16:00. Nothing says to ask again at 12:56.
6. **A plan can leave wet laundry in a washer throughout a neighbor's booking.** With
   `--load "@Washer 1+45"`, a wash under way and 1305's booking at 13:00–16:00, it gives a dry at
   16:00 and "Everything fits". README.md says that I have to empty the washer, but the plan doesn't.
7. **A machine that's listed twice under one id.** As a washer and as a dryer, it's given two loads
   at once. As a washer both times, `@` and its name is refused, though it's one machine to a plan.
8. **README.md's other limits do happen, with no warning.** A booking made after its grace period,
   with no `booked_at`, is offered to others. So is one whose program drew 25 W for a minute and
   then waited. The last resident's dryer keeps a no-show's booking if it overruns by a minute. A
   meter whose clock is five minutes fast shows a washer that began three minutes ago as free.
9. **The accepted wait for a `booked_at` that's hours ahead grows with the room.** Five loads took
   0.5 s on 4 washers and 3 dryers, 8 s on 8 and 6, and were stopped after a minute on 12 and 8.

### Tried, with nothing found
- Plans of up to three loads for 2,292 periods on drawn boards, against a separate search of every
  plan. The boards had overlaps, gaps, own and released bookings, busy machines and `@` loads.
- Those 713 weeks without touches: no wash was suggested before the running one had really ended.
- Huge numbers in the options and on the board, years 1 and 9999, both changes of the clocks,
  nanoseconds, a byte-order mark, odd names and ids, a URL with a path, and an empty board.
- Services that hang, redirect, answer 500 or 503, or cut a reply short.
- A machine that doesn't rest for days, and a week of plans on 20 machines (3 s).

## 2027-01-07, a second review, of a18bae7
Four more bugs were found: one loses a booking, and three are in the estimates. None breaks a claim.
The code is the same as above, so bugs 1 and 2 are still open, and the numbers go on from theirs.

The room, the clock and a *wash* are as above, but the options are `-a 1203 --wash 60 --dry 45`.
*The usual week* has a wash at 06:00–06:40 on Washer 1 on each of the last five days. Each case was
run on the built program.

### Bug 3: a suggested wash that soaks through my grace period loses my booking, with no warning
**Input:** The grace period is 10 minutes, and Washer 1's allowed pause is 15. 12:00–13:00 is
unbooked, and I have 13:00–16:00. My program draws 2,000 W for 8 minutes, soaks for 12, and draws
150 W for 34 and 500 W for 6. It has run on each of the last five days.

**Right answer:** A warning under `Wash 12:51–13:51`, or else a booking that's kept. NOTES.md's rule
6 says that I'm never given a time that would lose me the booking without being told so. Unlike gap
2 above, the wash takes exactly the time given, so README.md's caveat doesn't cover it.

**What it did:** `Wash 12:51–13:51`, `Dry 13:56–14:41` and "Both fit", with no warning. I start at
12:51. At 13:20, with my wash running, it says "free: your booking was released, since nothing was
started in time", and offers 1305 a wash at 14:12.

It happens with TICKET.md's own 15 and 10 minutes too, if the wash soaks 12:59–13:07, turns its drum
at 25 W for one reading, and soaks again until 13:16.

### Bug 4: a wash that has run twice as long as any earlier one is "like" them, and about to finish
**Input:** The usual week, and a wash of 115 minutes that began at 11:25. It really ends at 13:20.

**Right answer:** "no earlier cycle is like this one, so there's no estimate" and
`Wash 13:35–14:35`, as it says with no earlier cycles. README.md says that there's no estimate for a
cycle that's unlike all the earlier ones. This one is 85 minutes old and hasn't spun, and none of
them lasted over 40.

**What it did:** "washing, should finish 12:54–13:00 (like 5 earlier cycles)" and
`Wash 13:10–14:10`, on a machine that's still running then.
- It says the same "4 to 10 minutes from now" at 12:00, 12:20, 12:30, 12:50 and 13:05. So a resident
  who comes when told is put off again and again, for over an hour.
- If 1305's booking is at 14:15, it says that a wash fits before it, and none can.
- A dryer whose earlier cycles all took 45 minutes is still "like" them after 100 minutes of heat.

### Bug 5: if the display stays lit after a wash, a new program's soak is taken for its end
**Input:** The usual week, but each wash is followed straight away by two minutes of 14 W. Another
program began at 12:12: 2,000 W for 10 minutes, 150 W for 24, and a soak since 12:46. It will soak
for 8 minutes in all, and end at 13:34.

**Right answer:** "no earlier cycle is like this one" and `Wash 14:22–15:22`, as it says without the
14 W. README.md says that the estimates take a short quiet for the end of a load only if it follows
a spin, and this wash hasn't spun.

**What it did:** "quiet since 12:46, which may be a soak; free at 12:56 if it stays quiet", with
`Wash 12:56–13:56`, `Dry 14:01–14:46` and "Both fit". That start is 38 minutes before the wash ends.
It's right again once that program is among the earlier cycles.

### Bug 6: if the display stays lit for longer, washing is called spinning
**Input:** The usual week, but each wash is followed straight away by 15 minutes of 14 W. The same
wash began at 12:38, so it has just stopped heating and draws 150 W.

**Right answer:** "washing", as it says if the display is lit for 10 minutes or not at all. SPEC.md
says that it recognizes spinning, and this program spins at 500 W, from 13:12.

**What it did:** "spinning, should finish 13:25–13:41 (like 5 earlier cycles)". With the demo's
programs and that display, the phase was wrong for 42 of 72 drawn washes. Without it, none was.

### For the owner to decide
These follow from NOTES.md or README.md, but could hurt a resident.

10. **A few failed readings shorten the time allowed.** A long cycle is likelier to have a break, and
    so not to be learned from. Take a meter that reports once a minute, and a week in which a third
    of the washes took 100 minutes and the rest 30. A wash is allowed 100. With one reading in a
    hundred null, it was allowed 30 in 12 of 20 drawn weeks, and nothing said so.
11. **A wash may be suggested for the last instant of my grace period.** With "start by 12:51", it
    gives `Wash 12:51–13:51` and no warning. If I press start at 12:51:05, the booking is released.
12. **Once a minute may be too seldom for a meter.** If a drum stops for five seconds in every thirty,
    and the readings fall in those stops, a washer in mid-wash is "free". With the demo's drum and
    uneven readings, one wash in 72 was "free" over a minute after it began.
13. **A board whose periods end at :59:59 is closed between them.** With 13:00:00–13:59:59 and
    14:00:00–14:59:59 both free, a wash of 60 minutes "doesn't fit" in either.

### Tried, with nothing found
- The range for the finish, against the real end of 1,008 drawn cycles of familiar programs. It held
  the end in all 1,006 that got one. They had readings every 10, 30 and 60 seconds, uneven and lost
  ones, spins between rinses, reloads, lit displays, and dryers with thermostats and crease guards.
- The time taken by five loads on four washers and three dryers, for a day of periods on each of 400
  drawn boards (0.4 s at most), and by a dryer that's busy all week with a crease guard (0.3 s).
- `--load` with commas, plus signs and empty values, and an option that's given twice.
- Services that answer 204, 304, 401, 404, or 429 with a short or long `Retry-After`, or in gzip.
