// The booking board, which lists the room's machines and its periods, and the service that has it.
import json { Json }
import web
import ./machines { Kind, Machine, Watts }
import ./times { Length, Span }

// A period in which the whole room can be booked. Outside all periods, the room is closed.
pub data Period {
  span: Span,
  booked_by: Text?,
  booked_at: Moment? = none,  // When the booking was made, which may be after the period began.
}

pub data Board {
  grace: Length,  // A booking is released if nothing is started in a grace period of this length.
  machines: List<Machine>,
  periods: List<Period>,
}

// It begins once the period has both begun and been booked, and may run past the period's end.
pub fn Board.grace_period(self, period: Period) -> Span {
  start = max(period.span.start, period.booked_at else period.span.start)
  Span { start, end: start + @grace }
}

pub type Minutes = Int where it >= 1

data Reply is Json {
  grace_minutes: Minutes,
  machines: List<ListedMachine>,
  periods: List<ListedPeriod>,
}

data ListedMachine {
  id: Text,
  name: Text,
  kind: Kind,
  standby_watts: Watts,
  allowed_pause_minutes: Minutes,
  longest_program_minutes: Minutes,
}

// An unbooked period has to say null. If a missing field would do, a board that renamed it would
// make every booking look free.
data ListedPeriod { start: Moment, end: Moment, booked_by: Text??, booked_at: Moment? }
  where start < end, "must end after it starts",
    booked_by is not none, "needs booked_by, which is null if it's free"

pub fn fetch(api: web.Client) -> Board {
  // No machine or period in the reply is left out, and no booking loses its holder or its times.
  claim if succeeds {
    any web.Client.get_json<Reply>(_, _) returned reply {
      result.grace == 1m * reply.grace_minutes
        and result.machines == reply.machines.map(listed => listed.machine())
        and result.periods.size == reply.periods.size
        and every i, listed in reply.periods {
          result.periods[i].span.start == listed.start
            and result.periods[i].span.end == listed.end
            and listed.booked_by == some(result.periods[i].booked_by)
            and result.periods[i].booked_at == listed.booked_at
        }
    }
  }

  reply = api.get_json<Reply>("/board")
  Board {
    grace: 1m * reply.grace_minutes,
    machines: reply.machines.map(listed => listed.machine()),
    periods: reply.periods.map(listed => listed.period()),
  }
}

fn ListedMachine.machine(self) -> Machine {
  // Every rule is judged by these, so they have to be the machine's own.
  claim result.id == @id and result.kind == @kind and result.standby_watts == @standby_watts
  claim result.allowed_pause == 1m * @allowed_pause_minutes
  claim result.longest_program == 1m * @longest_program_minutes

  Machine {
    id: @id,
    name: @name,
    kind: @kind,
    standby_watts: @standby_watts,
    allowed_pause: 1m * @allowed_pause_minutes,
    longest_program: 1m * @longest_program_minutes,
  }
}

fn ListedPeriod.period(self) -> Period {
  booked_by = @booked_by else panic("a period without booked_by is refused")
  Period { span: Span { start: @start, end: @end }, booked_by, booked_at: @booked_at }
}
