// A turn is one wash or one dry, with its time and its machine.
import ./machines { Kind }
import ./outlooks { Outlook }
import ./times { Length, Span }
import ./windows { Deadline }

// For carrying the laundry from the washer to the dryer, or for changing a machine's load.
pub const moving_time: Duration = 5m

pub type Turn { pub readonly on: Outlook, pub readonly span: Span }
  claim @on.ready <= @span.start
  // Seconds aren't printed, so any other start would be shown as earlier than it is.
  claim @span.start.micros() % 60_000_000 == 0

// It's on one of these machines, of the right kind, and has all the time that it needs.
pub spec fn is_whole_turn(turn: Turn, kind: Kind, asked: Length?, outlooks: [Outlook]) -> Bool {
  outlooks.has(turn.on)
    and turn.on.machine.kind == kind
    and turn.span.end - turn.span.start == (asked else turn.on.usual_length)
}

// Returns none if it wouldn't be over by the deadline. Turns begin on whole minutes, since that's
// how they're printed.
pub fn first_turn(on: Outlook, from: Moment, deadline: Deadline, asked: Length?) -> Turn? {
  claim if result is some(turn) { from <= turn.span.start and turn.span.end <= deadline.time() }

  start = max(from, on.ready).round_up(1m)
  length = asked else on.usual_length
  if length > deadline.time() - start { return none }
  Turn { on, span: Span { start, end: start + length } }
}
