# Notes

## Open questions about the spec
None.

## Rules that must always hold
1. A quiet soak shorter than the allowed pause never makes a machine free. Nor does it end a
   cycle, unless it follows a spin or a dryer's cool tumble.
2. My booking is called released only when unbroken readings, from every machine, show no start
   during its grace period.
3. A time that's suggested to me never overlaps another resident's valid booking.
4. A machine whose meter has gone silent is never called free.
5. I'm never told to start in the past, or on a machine before it's expected to be free.
6. I'm never given a time that would lose me the booking it counts on, without being told so.
7. My booking is never called released, or offered to anyone else, before I've had a whole grace
   period since I made it.
8. A reading that's out of range never counts as quiet, unless it's from -5 to 0 W, and never costs
   the meter its other readings.
9. A plan never has two of my loads in one machine at once, or less than five minutes apart.
10. Every load that I ask for is either planned whole or reported as not fitting.
11. All that holds for a suggested time holds for every time in a plan.
12. Once it's over, a touch alone never puts a machine in use or keeps a booking.
13. Nothing higher or longer than a touch is ever taken for standby.
14. I'm always told when keeping my booking depends on a load that begins before its grace period.

## Other rules
- A *touch* is one or more readings in a row that are above standby by at most 20 W, between two
  quiet readings that are at most three minutes apart with no break. Until the second has come, it
  counts as work.
- A touch is taken to have read what the quiet reading before it did. So it's never a start or a
  new load, even on a machine that isn't free.
- A touch doesn't count towards the allowed pause that makes a machine free, after work or a break
  in the readings. That takes a whole pause with no touch in it, and so does the end of a cycle.
- The exception is a touch in the quiet after a spin, or a dryer's cool tumble. Once the machine has
  worked again or become free, the report is as it would be without that touch. A quiet isn't taken
  to follow a spin if a break as long as the allowed pause has come between them.
- A booking that the readings can't settle still stands, as does every booking in a room with no
  machines. A start after the grace period doesn't bring a released booking back.
- If a grace period begins or ends between two readings, both have to be quiet for a release.
- A machine is expected to be free one allowed pause after the end of its finish range.
- A break in the readings that's as long as the allowed pause may hide one wash's end and another's
  start. No finish is estimated after it until a cycle has ended or the machine has been free, and
  until then a cycle is treated as an unfamiliar one that began when it was first seen.
- A machine whose state is unknown is allowed its longest program from now. One in an unfamiliar
  cycle is allowed that from when it last began to work after more than 90 seconds without a sign of
  it, since that may have been a new load, or from now once that has passed.
- The time allowed for a load is what was enough for four in five of that machine's earlier loads,
  or its longest program if it has none. Five minutes are allowed between the wash and the dry.
- An earlier cycle isn't learned from if it's under five minutes, is longer than the longest
  program, has a break in its readings or held several loads.
- An earlier cycle isn't like a load that has lasted more than one and a half times as long, from
  the load's first work to its latest. The earlier cycle lasted until its first quiet reading. This
  goes for the next rule too.
- A quiet shorter than the allowed pause is taken for a change of load only straight after a spin,
  or a dryer's cool tumble, and where what came before it is like a whole earlier cycle.
- Whatever begins or ends a cycle at no more than 20 W above standby is taken for a lit display. If
  it's longer than a touch it's work, and part of the cycle's length. But it has no say in what's a
  spin or a cool tumble, and a quiet that follows it is straight after whatever came before it.
- A suggested wash begins within its period, on a whole minute. The laundry may run on into
  adjoining periods that are free or the resident's own, but not into a time that no period covers.
- The report describes the room as it was when the meters were asked. If they're slow to answer, a
  suggested wash begins after they have.
- In the resident's own booking, a wash that runs during its grace period beats any other. Then a
  suggestion with a dry beats one without, and then the one that's over first wins.
- A `booked_at` in the future is taken at its word, but no wash is put off to wait for it.
- The end of a grace period is printed without its seconds, so a start by that time is in time.
- If a suggestion runs into the resident's own booking with no load running during its grace period,
  the report says when that booking will be released. Of several, it gives the earliest.
- If the only loads that run during that grace period begin before it, a last line gives the grace
  period. Of several, it gives the one that ends first. Both lines may appear, for different
  bookings, and each of their times has its day if that isn't the heading's.
- Where periods on the board overlap, another resident's valid booking wins.
- In the hour that comes twice when the clocks go back, a time is followed by CEST or CET.
- Of two readings with the same time, the higher counts. One that's dated in the future is ignored.
- If a day's readings can't be fetched or are malformed, that day and all before it are left out.
- A call that fails is tried once more, where that could help.

## Other rules, for `--load`
- Each usable period gets a plan of its own, in place of its suggestion. Loads may use any washers
  and dryers, in any order.
- A dry begins at least five minutes after its wash ends. A machine needs five minutes between two
  of my loads, whatever its allowed pause.
- For those five minutes, an `@` load counts as a wash that ends when its washer is expected to be
  free, even if it's left out. Only its dry is part of the plan, so only that can keep a booking.
- Each wash and dry begins on the first whole minute that its period, its load and its turn on its
  machine allow.
- A plan's first start is within its period. It may run on as a suggestion may, but never skips over
  a time that I can't use. So it's all before or all after another's booking inside the period.
- The best plan that has any load is given, by these tests in order. Any other tie goes either way.
  1. If the period is my booking and is waiting for a start, a wash or dry runs in its grace period.
  2. It has load 1. Then it has load 2, and so on.
  3. It's over first.
  4. Load 1 is done first. Then load 2 is, and so on.
- For a `booked_at` in the future, the first test may choose a slower order, but adds no wait.
- The lines are in order of start and then of load number. They're followed by the loads that have
  no room, or by "Everything fits", and then by any warnings about my bookings. With no plan, the
  only line is "No load fits."
- A washer or a dryer that the board lists twice, under one id, is one machine to a plan.
- An `@` name is checked against the board, so if that can't be read, the exit code is 1.
- Five loads on four washers and three dryers, over a week of periods, take a few seconds at most.
