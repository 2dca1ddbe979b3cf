// Finds the best time for one wash and its dry, for a resident who hasn't asked for a plan.
import ./outlooks { Outlook }
import ./request { Request }
import ./times { Length, Span }
import ./turns { Turn, first_turn, is_whole_turn, moving_time }
import ./windows { Deadline, Window, fit_in }

pub data Suggestion { wash: Turn, dry: Turn?, deadline: Deadline }

pub fn Suggestion.end(self) -> Moment { @dry?.span.end else @wash.span.end }

pub fn Suggestion.spans(self) -> List<Span> {
  if @dry is some(dry) { [@wash.span, dry.span] } else { [@wash.span] }
}

data Candidate { suggestion: Suggestion, misses_grace: Bool }

// It's a whole wash, and then perhaps a whole dry, with the time to move the laundry between them.
pub spec fn is_wash_then_dry(
  suggestion: Suggestion,
  outlooks: [Outlook],
  request: Request,
) -> Bool {
  is_whole_turn(suggestion.wash, :washer, request.wash_length, outlooks)
    and if suggestion.dry is some(dry) {
      is_whole_turn(dry, :dryer, request.dry_length, outlooks)
        and dry.span.start - suggestion.wash.span.end >= 5m
    }
}

// Returns the best suggestion in any of a period's windows. A wash that runs during the grace
// period beats any other, since it keeps the resident their booking.
pub fn suggest(windows: [Window], outlooks: [Outlook], request: Request) -> Suggestion? {
  claim if result is some(suggestion) {
    is_wash_then_dry(suggestion, outlooks, request) and any window in windows {
      suggestion.deadline == window.deadline and fit_in(window, suggestion.spans())
    }
  }

  var candidates = List<Candidate>()
  for window in windows {
    for washer in outlooks {
      if washer.machine.kind is not :washer { continue }

      wash = first_turn(washer, window.start, window.deadline, request.wash_length) else continue
      if wash.span.start >= window.period_end { continue }

      misses_grace = window.grace is some(grace) and not wash.span.runs_during(grace)
      dry = first_dry(wash, window.deadline, outlooks, request.dry_length)
      suggestion = Suggestion { wash, dry, deadline: window.deadline }
      candidates.push(Candidate { suggestion, misses_grace })
    }
  }

  best = try candidates.min_by(each => {
    (each.misses_grace, each.suggestion.dry is none, each.suggestion.end())
  })

  best.suggestion
}

// Returns the dry that's over soonest, if any is over by the deadline.
fn first_dry(wash: Turn, deadline: Deadline, outlooks: [Outlook], length: Length?) -> Turn? {
  claim if result is some(dry) {
    dry.span.start - wash.span.end >= 5m
      and dry.span.end <= deadline.time()
      and is_whole_turn(dry, :dryer, length, outlooks)
  }

  outlooks
    .filter(outlook => outlook.machine.kind is :dryer)
    .filter_map(dryer => first_turn(dryer, wash.span.end + moving_time, deadline, length))
    .min_by(dry => dry.span.end)
}
