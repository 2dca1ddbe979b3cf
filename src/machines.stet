// The washers and dryers, as the booking board describes them.
import ./times { Length }

// The largest machines draw about a fifth of this.
pub type Watts = Int where 0 <= it <= 100_000

pub type Kind = washer | dryer

pub data Machine {
  id: Text,
  name: Text,
  kind: Kind,
  standby_watts: Watts,   // The most that it draws while it's doing nothing.
  allowed_pause: Length,  // A program may go quiet for anything less than this.
  longest_program: Length,
}

// It's for readings in which each touch has been taken for standby, as a PowerLog's have.
pub fn Machine.works_at(self, watts: Watts) -> Bool { watts > @standby_watts }

// A board may list one machine twice.
pub fn Machine.is_same_as(self, other: Machine) -> Bool { @id == other.id and @kind == other.kind }
