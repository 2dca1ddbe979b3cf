// Says which periods a resident can use, and gives each a suggestion or a plan.
import ./board { Period }
import ./bookings { Standing, awaited_grace, is_forfeited, standing }
import ./outlooks { Outlook }
import ./plan { Plan, is_workable }
import ./request { Request }
import ./room { Room }
import ./search { best_plan }
import ./suggestion { Suggestion, is_wash_then_dry, suggest }
import ./times { Span }
import ./warnings { Warnings, are_right_for, warnings_for }
import ./windows { Deadline, Window, fit_in, is_open_throughout, windows_in }

// What a period has to offer the resident.
pub type Outcome = unusable | suggested(Suggestion) | no_wash_fits | planned(Plan) | no_load_fits

pub data Advice { period: Period, standing: Standing, outcome: Outcome, warnings: Warnings }

spec fn is_valid_for_another(room: Room, period: Period, request: Request) -> Bool {
  period.booked_by is not none
    and period.booked_by != request.apartment
    and not is_forfeited(room, period, request.now)
}

// The times of each wash and dry. The rules about times hold for a suggestion and a plan alike.
spec fn spans_of(outcome: Outcome) -> [Span] {
  match outcome {
    :suggested(suggestion) => if suggestion.dry is some(dry) {
      [suggestion.wash.span, dry.span]
    } else {
      [suggestion.wash.span]
    }
    :planned(plan) => plan.steps.map(step => step.turn.span)
    :unusable | :no_wash_fits | :no_load_fits => []
  }
}

spec fn deadline_of(outcome: Outcome) -> Deadline? {
  match outcome {
    :suggested(suggestion) => suggestion.deadline
    :planned(plan) => plan.deadline
    :unusable | :no_wash_fits | :no_load_fits => none
  }
}

// No time from the first start to the last end is in the booking.
spec fn avoids(spans: [Span], booking: Span) -> Bool {
  spans.all(span => booking.end <= span.start) or spans.all(span => span.end <= booking.start)
}

// The laundry is still to come and begins during `period`, and the room stays open until it's done.
spec fn keeps_to_hours(
  outcome: Outcome,
  period: Span,
  periods: [Period],
  request: Request,
) -> Bool {
  deadline = deadline_of(outcome) else return true
  spans = spans_of(outcome)
  spans.any(span => span.start < period.end) and every span in spans {
    period.start <= span.start
      and request.now <= span.start
      and request.answered_at <= span.start
      and span.end <= deadline.time()
      and is_open_throughout(periods, span.start, deadline.time())
  }
}

// It's the kind of answer that was asked for, and the machines can do all that it says.
spec fn answers(outcome: Outcome, outlooks: [Outlook], request: Request) -> Bool {
  match outcome {
    :unusable => true
    :no_wash_fits => request.loads.is_empty()
    :no_load_fits => not request.loads.is_empty()
    :suggested(suggestion) =>
      request.loads.is_empty() and is_wash_then_dry(suggestion, outlooks, request)
    :planned(plan) => not request.loads.is_empty() and is_workable(plan, outlooks, request.loads)
  }
}

// Returns advice on each period that's under way or begins before `request.until`, in order.
pub fn advise(room: Room, outlooks: [Outlook], request: Request) -> List<Advice> {
  // **Nobody's booking is intruded on,** whether or not it's among the periods that are listed.
  claim every advice in result {
    every period in room.board.periods {
      if is_valid_for_another(room, period, request) {
        avoids(spans_of(advice.outcome), period.span)
      }
    }
  }

  // **A booking is called released, or offered to another, just when it's been forfeited.**
  claim every advice in result {
    room.board.periods.has(advice.period)
      and (advice.standing is :released)
        == (advice.period.booked_by is not none and is_forfeited(room, advice.period, request.now))
      and (advice.outcome is :unusable) == is_valid_for_another(room, advice.period, request)
  }

  // **Nobody is told to start in the past, or to go on after closing time.**
  claim every advice in result {
    keeps_to_hours(advice.outcome, advice.period.span, room.board.periods, request)
  }

  // **No two loads are in one machine, and none is cut short, left half done or unmentioned.**
  claim every advice in result { answers(advice.outcome, outlooks, request) }

  // **The resident is told if a booking of theirs would be lost, or left to chance.**
  claim every advice in result {
    are_right_for(advice.warnings, spans_of(advice.outcome), room, request)
  }

  earliest = max(request.now, request.answered_at)
  periods = room.board.periods.sorted_by(period => period.span.start)
  taken = room.board.periods
    .filter(period => not is_usable(room, period, request))
    .map(period => period.span)

  var advice = List<Advice>()
  for period in periods {
    if period.span.end <= request.now or period.span.start >= request.until { continue }

    var outcome: Outcome = :unusable
    if is_usable(room, period, request) {
      grace = awaited_grace(room, period, request)
      windows = windows_in(period.span, grace, earliest, periods, taken)
      outcome = best_outcome(windows, outlooks, request)
    }

    warnings = warnings_for(outcome.spans(), room, request)
    advice.push(Advice { period, standing: standing(room, period, request.now), outcome, warnings })
  }

  advice
}

fn best_outcome(windows: [Window], outlooks: [Outlook], request: Request) -> Outcome {
  claim result is not :unusable and answers(result, outlooks, request)
  claim if deadline_of(result) is some(deadline) {
    any window in windows {
      window.deadline == deadline and fit_in(window, spans_of(result))
    }
  }

  if request.loads.is_empty() {
    :suggested(suggest(windows, outlooks, request) else return :no_wash_fits)
  } else {
    :planned(best_plan(windows, outlooks, request.loads) else return :no_load_fits)
  }
}

fn Outcome.spans(self) -> List<Span> {
  claim result == spans_of(self)

  match self {
    :suggested(suggestion) => suggestion.spans()
    :planned(plan) => plan.spans()
    :unusable | :no_wash_fits | :no_load_fits => []
  }
}

fn is_usable(room: Room, period: Period, request: Request) -> Bool {
  claim result == not is_valid_for_another(room, period, request)

  period.booked_by == request.apartment
    or standing(room, period, request.now) is :unbooked | :released
}
