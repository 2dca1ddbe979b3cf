// Words the answer for a resident.
import printf
import tzdata
import unicode
import zone
import ./advice { Advice }
import ./outlooks { Outlook }
import ./plan { Plan }
import ./recognition { Estimate }
import ./request { Request }
import ./suggestion { Suggestion }
import ./times { Span }
import ./turns { Turn }
import ./warnings { Warnings }
import ./windows { Deadline }

// Shows times as the clock in the laundry room does, wherever the resident is.
data WallClock { zone: zone.Zone, now: Moment }

pub fn report(outlooks: [Outlook], advice: [Advice], request: Request) -> Text {
  sweden = tzdata.load("Europe/Stockholm") else panic("the time zone is built in")
  clock = WallClock { zone: sweden, now: request.now }

  var text = "The laundry room on {clock.date_and_time(request.now)}\n\n"
  rows = outlooks.map(outlook => machine_row(outlook, clock))
  text += unicode.format_table(rows, [])

  if advice.is_empty() { text += "\nThe board lists no periods in that time.\n" }
  for each_period in advice { text += "\n" + period_lines(each_period, request, clock) }
  text
}

fn machine_row(outlook: Outlook, clock: WallClock) -> List<Text> {
  status: Text = match outlook.status {
    :free => "free"
    :busy(_, :recognized(estimate)) => describe_estimate(estimate, clock)
    :busy(_, :quiet_at_end(since)) => "quiet since {clock.time(since)}, which may be a soak; "
      + "free at {clock.time(outlook.ready.round_up(1m))} if it stays quiet"
    :busy(since, :unfamiliar) => "in use since {clock.time(since)}; "
      + "no earlier cycle is like this one, so there's no estimate"
    :busy(since, :start_unseen) => "in use since {clock.time(since)} or earlier; "
      + "its start wasn't seen, so there's no estimate"
    :unconfirmed => "unknown: it's quiet, but its readings were broken, so it may be soaking"
    :silent => "unknown: its meter has no recent readings"
  }

  [outlook.machine.name, status]
}

fn describe_estimate(estimate: Estimate, clock: WallClock) -> Text {
  phase = estimate.phase?.name else "running"
  finish = Span { ..estimate.finish, end: estimate.finish.end.round_up(1m) }
  evidence = estimate.similar_cycles.with_noun("earlier cycle", "earlier cycles")
  "{phase}, should finish {clock.range(finish)} (like {evidence})"
}

fn period_lines(advice: Advice, request: Request, clock: WallClock) -> Text {
  span = advice.period.span
  when = "{clock.date_and_time(span.start)}–{clock.time_after(span.start, span.end)}"
  heading = "{when}  {describe_standing(advice, request, clock)}\n"
  lines: Text = match advice.outcome {
    :unusable => ""
    :suggested(suggestion) => suggestion_lines(suggestion, span.start, clock)
    :no_wash_fits => "  A wash doesn't fit.\n"
    :planned(plan) => plan_lines(plan, span.start, clock)
    :no_load_fits => "  No load fits.\n"
  }

  heading + lines + warning_lines(advice.warnings, span.start, clock)
}

fn warning_lines(warnings: Warnings, heading_time: Moment, clock: WallClock) -> Text {
  var lines = ""
  if warnings.missed_start is some(release) {
    lines += "  But your booking will be released at {clock.time_after(heading_time, release)} "
      + "unless something is started by then.\n"
  }

  if warnings.uncertain_grace is some(grace) {
    start = clock.time_after(heading_time, grace.start)
    end = clock.time_after(heading_time, grace.end)
    lines += "  To keep your booking, a machine has to work between {start} and {end}. "
      + "A soak doesn't count.\n"
  }

  lines
}

fn describe_standing(advice: Advice, request: Request, clock: WallClock) -> Text {
  is_own = advice.period.booked_by == request.apartment
  has_begun = advice.period.span.start <= request.now
  match advice.standing {
    :unbooked => "free"
    :released if is_own => "free: your booking was released, since nothing was started in time"
    :released => "free: the booking was released, since nothing was started in time"
    :awaited(deadline) if is_own => {
      "yours: start by {clock.time_after(advice.period.span.start, deadline)} to keep it"
    }
    :awaited(deadline) if has_begun => {
      "booked, but will be released at {clock.time(deadline)} unless something is started"
    }
    :awaited(_) => "booked"
    :started => if is_own { "yours" } else { "booked, and in use" }
    :unverified => {
      holder = if is_own { "yours" } else { "booked" }
      "{holder}: no start was seen, but the readings can't rule one out"
    }
  }
}

// `heading_time` is the time whose date is in the line above.
fn suggestion_lines(suggestion: Suggestion, heading_time: Moment, clock: WallClock) -> Text {
  deadline = describe_deadline(suggestion.deadline, heading_time, clock)
  wash = "  Wash {describe_turn(suggestion.wash, heading_time, clock)}\n"
  dry = suggestion.dry else return wash + "  A wash fits before {deadline}, but a dry doesn't.\n"
  wash + "  Dry  {describe_turn(dry, heading_time, clock)}\n  Both fit before {deadline}.\n"
}

fn plan_lines(plan: Plan, heading_time: Moment, clock: WallClock) -> Text {
  var lines = ""
  for step in plan.steps {
    verb = if step.turn.on.machine.kind is :washer { "Wash" } else { "Dry " }
    lines += "  Load {step.load_index + 1}  {verb} {describe_turn(step.turn, heading_time, clock)}\n"
  }

  deadline = describe_deadline(plan.deadline, heading_time, clock)
  if plan.left_out.is_empty() { return lines + "  Everything fits before {deadline}.\n" }

  left_out = plan.left_out.map(index => "load {index + 1}").join(", ")
  lines + "  No room for {left_out} before {deadline}.\n"
}

fn describe_deadline(deadline: Deadline, heading_time: Moment, clock: WallClock) -> Text {
  time = clock.time_after(heading_time, deadline.time())
  match deadline {
    :next_booking(_) => "the next booking, at {time}"
    :closing(_) => "closing time, at {time}"
  }
}

fn describe_turn(turn: Turn, heading_time: Moment, clock: WallClock) -> Text {
  start = clock.time_after(heading_time, turn.span.start)
  end = clock.time_after(turn.span.start, turn.span.end)
  "{start}–{end}  {printf.replace_control_chars(turn.on.machine.name)}"
}

fn WallClock.date_and_time(self, time: Moment) -> Text {
  "{@zone.format("%a %-d %b", time)} {@time_of_day(time)}"
}

// When the clocks go back, an hour comes twice. Taking one for the other could mean washing in a
// neighbor's booking, so a time in that hour says which it is.
fn WallClock.time_of_day(self, time: Moment) -> Text {
  comes_twice = @zone.to_moment(@zone.to_local(time)) is :ambiguous(_, _)
  if comes_twice { @zone.format("%H:%M %Z", time) } else { @zone.format("%H:%M", time) }
}

fn WallClock.time(self, time: Moment) -> Text { @time_after(@now, time) }

fn WallClock.range(self, span: Span) -> Text {
  "{@time(span.start)}–{@time_after(span.start, span.end)}"
}

// Leaves out the date if it's the same as that of `known`.
fn WallClock.time_after(self, known: Moment, time: Moment) -> Text {
  is_same_day = @zone.to_local(known).date == @zone.to_local(time).date
  if is_same_day { @time_of_day(time) } else { @date_and_time(time) }
}
