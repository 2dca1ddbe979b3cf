# Reviews

## 2027-01-07, of b247761
Two bugs were found, both about touches. Neither breaks a claim.

The cases use TICKET.md's room and its time of 12:50:10, with the options `-a 1203 --dry 45`. A
*wash* draws 2,000 W for ten minutes, 500 W for its last six and 150 W between. A *touch* is one
reading of 14 W. Each was run on the built program, and its times are shifted to that clock.

### Bug 1: a touch between two washes joins them, and changes the time allowed for a load
**Input:** Washer 1 washed 06:10–06:50 and 07:05–07:45, with a touch at 06:57. That's the door being
opened between two loads.

**Right answer:** `Wash 12:51–13:32`, as it is without the touch. The ticket says that a touch
doesn't delay a suggestion. NOTES.md says that it's never a part of a cycle's length, and its one
exception is for when a machine is free.

**What it did:** `Wash 12:51–14:27`, which is 96 minutes for a wash of 40. It shows in other ways:
- **Too short a time.** Take washes at 21:50–22:10 yesterday, 06:10–07:10 and 07:25–08:25, and
  1305's booking at 13:20. It rightly says "A wash doesn't fit." With a touch at 07:17 it says
  `Wash 12:51–13:12`, and that this fits. A wash like two of those three would run 31 minutes into
  the neighbor's booking.
- **A wrong finish.** On each of the last five days, washes ran 12:50–13:30 and 13:45–14:25, with a
  touch at 13:37. Another began at 12:20 today. It "should finish 13:44–14:06 (like 5 earlier
  cycles)". Without the touches that's 12:56–13:04, which is right.
- **A wrong start.** After a wash at 11:50–12:30 and a touch at 12:37, another began at 12:45. It's
  "in use since 11:50; no earlier cycle is like this one", and `--wash 60` is at 14:55. Without the
  touch it's "heating, should finish 13:18–13:32", and the wash is at 13:42.

In 713 drawn weeks of the demo's programs, a touch a few minutes after each wash changed the time
allowed in 470. That was often by over 20 minutes, and in either direction.

### Bug 2: after a long, familiar wash, a touch loses the estimate and costs two hours
**Input:** Washer 1 washed 04:30–06:28, and in just the same way 10:37–12:35. There was a touch at
12:43. Add `--wash 60`.

**Right answer:** "free" by the ticket. By NOTES.md's exception, it's "quiet since 12:43, which may
be a soak; free at 12:54 if it stays quiet", with a wash at 12:54. It says that if both washes took
40 minutes.

**What it did:** "in use since 10:37; no earlier cycle is like this one, so there's no estimate",
and "A wash doesn't fit." in a period that's free until 16:00.

### For the owner to decide
These follow from NOTES.md or README.md, but could hurt a resident.
1. **The open question in NOTES.md costs more than a pause.** After an unfamiliar wash at
   11:55–12:35, a touch at 12:43 moves `--wash 60` from 12:51 to 14:05. After a break in the
   readings at 12:33–12:35, the same touch leaves no room for it before 16:00.
2. **A wash that ends early can lose me my booking, with no warning under the suggestion** (rule 6).
   With no earlier cycles, and my booking at 14:20, it gives `Wash 12:51–14:51` and
   `Dry 14:56–15:41`. If the wash takes an hour and I dry when told, the booking is released at
   14:35. The time allowed is meant to be more than most loads take.
3. **A lit display is learned as a load.** If the week's only activity is 14 W for six minutes, a
   wash is allowed seven, and "fits" before a neighbor's booking at 13:00.
4. **Loads that follow each other within the pause are learned as one,** if no single load is like
   them. Two washes of 40 minutes, five minutes apart, make the time allowed 86.
5. **One failed reading can cost an afternoon.** If an idle meter reports once a minute and sent
   null at 12:45, `--wash 60` "doesn't fit" before 16:00. Nothing says to ask again at 12:56.
6. **A plan can leave wet laundry in a washer throughout a neighbor's booking.** With
   `--load "@Washer 1+45"`, a wash under way and 1305's booking at 13:00–16:00, it gives a dry at
   16:00 and "Everything fits". README.md says that I have to empty the washer, but the plan doesn't.
7. **A machine that's listed twice under one id.** As a washer and as a dryer, it's given two loads
   at once. As a washer both times, `@` and its name is refused, though it's one machine to a plan.
8. **README.md's other limits do happen, with no warning.** A booking made after its grace period,
   with no `booked_at`, is offered to others. So is one whose program drew 25 W for a minute and
   then waited. The last resident's dryer keeps a no-show's booking if it overruns by a minute. A
   meter whose clock is five minutes fast shows a washer that began three minutes ago as free.
9. **The accepted wait for a `booked_at` that's hours ahead grows with the room.** Five loads took
   0.5 s on 4 washers and 3 dryers, 8 s on 8 and 6, and were stopped after a minute on 12 and 8.

### Tried, with nothing found
- Plans of up to three loads for 2,292 periods on drawn boards, against a separate search of every
  plan. The boards had overlaps, gaps, own and released bookings, busy machines and `@` loads.
- Those 713 weeks without touches: no wash was suggested before the running one had really ended.
- Huge numbers in the options and on the board, years 1 and 9999, both changes of the clocks,
  nanoseconds, a byte-order mark, odd names and ids, a URL with a path, and an empty board.
- Services that hang, redirect, answer 500 or 503, or cut a reply short.
- A machine that doesn't rest for days, and a week of plans on 20 machines (3 s).
