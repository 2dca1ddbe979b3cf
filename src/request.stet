// What a resident asks, and when.
import ./loads { Loads }
import ./times { Length }

pub data Request {
  apartment: Text?,     // Without one, every booking is someone else's.
  now: Moment,          // The machines and the bookings are judged by the readings up to this time.
  answered_at: Moment,  // When those readings had all come, which may be minutes later.
  until: Moment,        // Periods that begin at this time or later aren't listed.
  // Without these, each machine's usual length is allowed.
  wash_length: Length? = none,
  dry_length: Length? = none,
  loads: Loads = [],  // With any of these, a period gets a plan in place of a suggestion.
}
