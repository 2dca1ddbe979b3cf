// A run is one program on one machine, as its meter shows it. A machine that's reloaded within the
// allowed pause never rests, so one cycle may hold several runs. They're told apart by comparison
// with cycles that held one, and only where the machine had wound down, since the parts on either
// side of a soak may each look like a whole program.
import ./alignment { align }
import ./examples { Example, example }
import ./machines { Machine }
import ./phases { has_wound_down }
import ./power { PowerLog }
import ./profiles { Minute, profile }
import ./times { Span }

// Added to the cost of taking a quiet for a reload, so that a soak wins a tie.
const reload_cost = 2.0

// Returns the earlier cycles that held a single run, shortest first. The others would make every
// wash look as if it might go on for another.
pub fn single_runs(log: PowerLog, earlier_cycles: [Span]) -> List<Example> {
  earlier = earlier_cycles.map(span => example(log.machine, profile(log, span)))
  var singles = List<Example>()
  for candidate in earlier.sorted_by(each => each.minutes.size) {
    if not is_several_runs(candidate, singles, log.machine) { singles.push(candidate) }
  }

  singles
}

fn is_several_runs(candidate: Example, singles: [Example], machine: Machine) -> Bool {
  // With a quiet minute added, a whole last run goes past the end of the example that it's like.
  var minutes = copy candidate.minutes
  end = minutes[minutes.size - 1].end + 1m
  minutes.push(Minute { watts: machine.standby_watts, work: none, end })

  start = last_run_start(minutes, singles, machine) else return false
  start > 0 and singles.any(single => {
    fits = align(minutes[start..], single, machine.standby_watts)
    fits.get(minutes.size - start - 1) is some(fit) and fit.is_past_end(single)
  })
}

// Finds the cheapest way to read `minutes` as whole examples and then part of one, and returns the
// minute at which that last part begins.
pub fn last_run_start(minutes: [Minute], examples: [Example], machine: Machine) -> Size? {
  // The least cost of all the runs before each minute at which one could begin.
  var cost_before = List.filled(minutes.size, F64.infinity())
  cost_before[0] = 0.0
  var best_start: Size? = none, best_cost = F64.infinity()
  for start in 0..minutes.size {
    if cost_before[start] == F64.infinity() { continue }

    run = longest_run(minutes[start..], machine)
    for earlier in examples {
      for i, fit in align(run, earlier, machine.standby_watts) {
        next = start + i + 1
        cost = cost_before[start] + fit.cost
        if next < minutes.size {
          resumes =
            not machine.works_at(minutes[next - 1].watts) and machine.works_at(minutes[next].watts)
          if resumes
              and fit.is_past_end(earlier)
              and fit.is_close(i + 1)
              and has_wound_down(machine, minutes[start..next]) {
            cost_before[next] = min(cost_before[next], cost + reload_cost)
          }
        } else if cost < best_cost {
          best_start = start
          best_cost = cost
        }
      }
    }
  }

  best_start
}

// Returns as many of the first minutes as could be one run and the quiet after it. Only its work
// has a limit, since touches can draw out that quiet for any time.
fn longest_run(minutes: [Minute], machine: Machine) -> [Minute] {
  limit = min((machine.longest_program + machine.allowed_pause) / 1m, minutes.size)
  quiet = minutes[limit..].find_where(each => machine.works_at(each.watts)) else return minutes
  minutes[..limit + quiet]
}
