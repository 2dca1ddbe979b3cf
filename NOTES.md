# Notes

## Open questions about the spec
None.

## Rules that must always hold
README.md explains the words.

1. A quiet soak shorter than the allowed pause never makes a machine free. Nor does it end a
   cycle, unless it follows a spin or a dryer's cool tumble.
2. A machine whose meter has gone silent is never called free.
3. A reading that's out of range never counts as quiet, unless it's from -5 to 0 W, and never costs
   the meter its other readings.
4. Once it's over, a touch alone never puts a machine in use or keeps a booking. Nothing higher or
   longer than a touch is ever taken for standby.
5. My booking is called released, or offered to anyone else, only when I've had a whole grace period
   since I made it, and unbroken readings from every machine show no start during that period.
6. No time in a suggestion or a plan overlaps another resident's valid booking.
7. No suggestion or plan has me start in the past, or on a machine before it's expected to be free.
8. I'm always told if a suggestion or a plan would lose me a booking that it counts on, or if
   keeping that booking depends on a wash or dry that begins before its grace period.
9. A plan never has two of my loads in one machine at once, or less than five minutes apart,
   whatever that machine's allowed pause.
10. Every load that I ask for is either planned whole or reported as not fitting.

## Other rules
### Readings
- Of two readings with the same time, the higher counts.
- If a day's readings can't be fetched or are malformed, that day and all before it are left out.
- A call that fails is tried once more, where that could help.
- The report describes the room as it was when the meters were asked, however slow they are.

### Machines
- A touch counts as work until the quiet reading that ends it has come. It's then taken to have read
  what the quiet reading before it did, so it's never a new run, even on a machine that isn't free.
- Whatever begins or ends a cycle at no more than 20 W above standby is taken for a lit display. If
  it's longer than a touch it's work, and part of the cycle's length. But it has no say in what's a
  spin or a cool tumble, and a quiet that follows it is straight after whatever came before it.
- A quiet shorter than the allowed pause is taken for a reload only straight after a spin or a cool
  tumble, and where what came before it is like a whole earlier cycle, in length as well as shape.
- An outage may hide one wash's end and another's start. So a quiet after one isn't taken to follow
  a spin before it, and until the next lull, a cycle is treated as an unfamiliar one that began when
  it was first seen.
- A machine is expected to be free one allowed pause after the end of its finish range.
- A machine's usual length is what was enough for four in five of its earlier runs, or its longest
  program if it has none.
- An earlier cycle isn't learned from if it's under five minutes, is longer than the longest
  program, has a break in its readings or held several runs.

### Bookings
- If a grace period begins or ends between two readings, both have to be quiet for a release.
- A start after the grace period doesn't bring a released booking back.
- Where periods on the board overlap, another resident's valid booking wins.
- A `booked_at` in the future is taken at its word. No wash or dry is put off to wait for it, though
  a plan may take a slower order to keep that booking.

### Suggestions and plans
- Laundry may run on into adjoining periods that are free or my own, but never skips over a time
  that I can't use. So it's all before or all after another's booking inside its period.
- In my own booking, a suggested wash that runs during its grace period beats any other. Then a
  suggestion with a dry beats one without, and then the one that's over first wins.
- A plan may use any washers and dryers, in any order. One that the board lists twice, under one id,
  is one machine to a plan.
- Only the dry of an `@` load is part of a plan, so only that can keep a booking.
- The best plan that has any load is given, by these tests in order. Any other tie goes either way.
  1. If the period is my booking and is waiting for a start, a wash or dry runs in its grace period.
  2. It has load 1. Then it has load 2, and so on.
  3. It's over first.
  4. Load 1 is done first. Then load 2 is, and so on.
- Each step of a plan begins on the first whole minute that its period, its load and the step before
  it on its machine allow.
- An `@` name is checked against the board, so if that can't be read, the exit code is 1.

### The report
- A plan's lines are in order of start and then of load number. They're followed by the loads that
  have no room, or by "Everything fits", and then by any warnings about my bookings. With no plan,
  the only line is "No load fits."
- The end of a grace period is printed without its seconds, so a start by that time is in time.
- Each time in a warning has its day if that isn't the heading's.
- In the hour that comes twice when the clocks go back, a time is followed by CEST or CET.
