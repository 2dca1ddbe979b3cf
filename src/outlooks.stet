// When each machine can next be used, and how long to allow for a wash or a dry in it.
import ./cycles {
  cycles_of, is_at_rest, is_watched_since_a_lull, latest_possible_start, may_begin_run,
}
import ./examples { Example }
import ./machines { Machine }
import ./power { PowerLog }
import ./recognition { Forecast, forecast }
import ./runs { single_runs }
import ./times { Length }

pub type Status = free | busy(since: Moment, Forecast) | unconfirmed | silent

pub data Outlook {
  machine: Machine,
  status: Status,
  ready: Moment,  // When the meter is expected to have shown that it's free.
  usual_length: Length,
}

pub fn outlook(log: PowerLog, now: Moment) -> Outlook {
  claim result.machine == log.machine

  // However much a cycle looks finished, only a rest makes a machine free.
  claim (result.status is :free) == is_at_rest(log, now)
  claim if result.status is :free { result.ready == now } else { result.ready >= now + 1m }

  // The status is the one that the readings show, and a cycle is timed from its own start.
  claim match cycles_of(log, now).state {
    :free => result.status is :free
    :in_cycle(cycle) => result.status is :busy(since, _) and since == cycle.start
    :unconfirmed => result.status is :unconfirmed
    :silent => result.status is :silent
  }

  // A finish is estimated only for a cycle that's been watched from its start.
  claim if result.status is :busy(_, :recognized(_) | :quiet_at_end(_)) {
    is_watched_since_a_lull(log)
  }

  // It's allowed the time that its program may still take, and then the pause.
  spec longest = log.machine.longest_program
  spec pause = log.machine.allowed_pause
  claim match result.status {
    :free => true
    :busy(_, :recognized(estimate)) => result.ready >= estimate.finish.end + pause
    :busy(_, :quiet_at_end(since)) => result.ready >= since + pause
    :busy(since, :unfamiliar | :start_unseen) => {
      finish = latest_possible_start(log, since) + longest
      result.ready == if finish > now { finish + pause } else { now + longest + pause }
    }
    :unconfirmed | :silent => result.ready == now + longest + pause
  }

  // Without an estimate, nobody is sent to a machine while any run in it could still be going.
  claim if result.status is :busy(_, :unfamiliar | :start_unseen) {
    every reading in log.readings {
      if reading.at <= now and may_begin_run(log, reading) {
        result.ready >= reading.at + longest + pause
      }
    }
  }

  // However wrong the estimate is, nobody is sent to a machine while its last soak could go on.
  claim if log.readings.all(reading => reading.at <= now) {
    every reading in log.readings {
      if reading.watts > log.machine.standby_watts { result.ready >= reading.at + pause }
    }
  }

  // That goes for a soak that follows a touch too.
  claim if result.status is not :free and log.readings.all(reading => reading.at <= now) {
    every reading in log.metered {
      if reading.watts > log.machine.standby_watts { result.ready >= reading.at + pause }
    }
  }

  cycles = cycles_of(log, now)
  examples = single_runs(log, cycles.earlier)
  status: Status = match cycles.state {
    :free => :free
    :in_cycle(cycle) if not cycles.is_start_seen => :busy(cycle.start, :start_unseen)
    :in_cycle(cycle) => :busy(cycle.start, forecast(log, cycle, examples))
    :unconfirmed => :unconfirmed
    :silent => :silent
  }

  ready = ready_time(log, status, now)
  Outlook { machine: log.machine, status, ready, usual_length: usual_length(log.machine, examples) }
}

fn ready_time(log: PowerLog, status: Status, now: Moment) -> Moment {
  longest = log.machine.longest_program
  latest_finish = match status {
    :free => return now
    :busy(_, :recognized(estimate)) => estimate.finish.end
    :busy(_, :quiet_at_end(since)) => since
    :busy(since, :unfamiliar | :start_unseen) => {
      finish = latest_possible_start(log, since) + longest
      if finish > now { finish } else { now + longest }
    }
    // For all that's known, the longest program has only just begun.
    :unconfirmed | :silent => now + longest
  }

  max(latest_finish + log.machine.allowed_pause, now + 1m)
}

// The time that was enough for four in five earlier runs, so that one slow eco wash doesn't set
// the pace for everyone.
fn usual_length(machine: Machine, examples: [Example]) -> Length {
  minutes = examples.map(example => example.minutes.size).sorted()
  if minutes.is_empty() { return machine.longest_program }

  1m * minutes[(4 * minutes.size).ceil_div(5) - 1]
}
