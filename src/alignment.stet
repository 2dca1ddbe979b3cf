// Lines a cycle up against an earlier one by dynamic time warping. Either may be stretched, since
// colder water takes longer to heat and a heavier load takes longer to balance.
import ./examples { Example }
import ./machines { Watts }
import ./profiles { Minute, first_work }

// Costs are in the units of `difference`, where 0.7 is twice the power.
const warp_cost = 0.3        // For each minute that's repeated or skipped.
const max_minute_cost = 2.0  // One odd minute shouldn't spoil a match.

// Two runs of one program differ by less than this in an average minute. It's a ratio of about 1.3.
const close_cost_per_minute = 0.25

// A run's first few minutes are too few to average out a difference, so they're allowed this too.
const close_cost_at_start = 1.0

// Power is compared by its ratio. These watts are added to keep changes at standby from counting.
const level_offset_watts = 20

fn level(watts: Watts) -> F64 { F64(watts + level_offset_watts).ln() }

// A quiet reading is anything from zero to the standby, so the middle is never far from it.
fn quiet_level(standby: Watts) -> F64 { level(standby / 2) }

pub fn difference(a: Watts, b: Watts) -> F64 { (level(a) - level(b)).abs() }

// The best way to line up the minutes so far. `done` is how many of the example's minutes they
// take up, and is one more than it has if they run on into the quiet after it.
pub data Fit { done: Size, cost: F64 }

// Stretching costs so little that a run could otherwise seem about to finish for hours.
fn has_outlasted(worked: Duration, example: Example) -> Bool {
  one_and_a_half_times = example.length * 3 / 2
  worked > one_and_a_half_times
}

// Returns a Fit for each minute of a run, which covers that minute and all before it. It stops
// early once no later minute could be close, or the run has lasted too long to be like the
// example.
pub fn align(run: [Minute], example: Example, standby: Watts) -> List<Fit> {
  var levels = example.minutes.map(minute => level(minute.watts))
  levels.push(quiet_level(standby))

  // costs[n] is the least cost of a line-up that takes up n of the levels.
  var costs = List.filled(levels.size + 1, F64.infinity()), fits = List<Fit>()
  costs[0] = 0.0
  began = first_work(run)
  for minute in run {
    if minute.work is some(work) and has_outlasted(work.end - began, example) { break }

    seen = level(minute.watts)
    for n in reverse 1..costs.size {
      // The quiet after a cycle may last any time.
      repeated = costs[n] + if n == levels.size { 0.0 } else { warp_cost }
      skipped = if n >= 2 { costs[n - 2] + warp_cost } else { F64.infinity() }
      mismatch = min((seen - levels[n - 1]).abs(), max_minute_cost)
      costs[n] = min(costs[n - 1], min(repeated, skipped)) + mismatch
    }

    costs[0] = F64.infinity()
    done = costs.find_min_by(cost => cost) else panic("there's always a level")
    fit = Fit { done, cost: costs[done] }
    if not fit.is_close(run.size) { break }
    fits.push(fit)
  }

  fits
}

// Whether this many minutes are like enough to the example to be the same program.
pub fn Fit.is_close(self, minutes: Size) -> Bool {
  @cost <= close_cost_at_start + close_cost_per_minute * F64(minutes)
}

pub fn Fit.is_past_end(self, example: Example) -> Bool { @done > example.minutes.size }

// Returns the fit of the whole run, if it's close both overall and lately.
pub fn close_fit(run: [Minute], example: Example, standby: Watts) -> Fit? {
  fits = align(run, example, standby)
  fit = try fits.get(run.size - 1)
  if is_still_close(fits) { fit } else { none }
}

// A long, good match would hide a poor ending, so the last three minutes are judged by themselves.
// They may cost as much as two odd minutes.
fn is_still_close(fits: [Fit]) -> Bool {
  recent = fits.last_items(4)
  recent.size < 4 or recent[3].cost - recent[0].cost <= 2.0 * max_minute_cost
}
