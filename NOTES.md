# Notes

## Open questions about the spec
- **What do the services look like?** The spec names no API, so README.md gives one. Only
  src/board.stet and src/meters.stet know it.
- **Is a booking for the room or for one machine?** Taken as the whole room, so a start on any
  washer or dryer keeps it.
- **Does the last resident's wash, still running in a grace period, count as a start?** A meter
  can't tell whose laundry it is. Any power above standby keeps the booking, which is the safer
  mistake.
- **How long are the grace period and the allowed pause?** The board says, and there's no default.
- **When are readings broken?** Taken as more than 90 seconds between two of them, so that a meter
  that reports each minute can't miss one.

## Rules that must always hold
1. A quiet soak shorter than the allowed pause never counts as a finished wash.
2. My booking is called released only when unbroken readings, from every machine, show no start
   during its grace period.
3. A time that's suggested to me never overlaps another resident's valid booking.
4. A machine whose meter has gone silent is never called free.
5. I'm never told to start in the past, or on a machine before it's expected to be free.
