// The service that collects the readings of the machines' power meters.
import error
import json { Json }
import web
import ./machines { Machine, Watts }
import ./power { PowerLog, Reading, is_kept }

// Most households wash weekly, so this is enough to have seen their programs.
const days_of_history = 7

data Reply is Json { readings: List<ListedReading> }

// A meter that couldn't take a reading may list it as null, or as an impossible number. An F64
// would refuse the whole reply for one as large as 1e999.
data ListedReading { at: Moment, watts: json.Number? }

pub data Fetched { log: PowerLog, problem: error.Error? }

// Fetches a day at a time, newest first, and keeps what it has if a day can't be read. Missing
// readings are safe, since they never make a machine free or release a booking.
pub fn fetch(api: web.Client, machine: Machine, now: Moment) -> Fetched {
  claim result.log.machine == machine
  claim every reading in result.log.readings { reading.at <= now }

  // A reading that was dropped could hide a start, and one that was made up could hide a break.
  claim every fetch_between(_, _, _, _) returned day {
    every sent in day {
      if sent.at <= now { is_kept(sent, result.log.metered) }
    }
  }

  claim every kept in result.log.metered {
    any fetch_between(_, _, _, _) returned day { day.has(kept) }
  }

  var readings = List<Reading>()
  for days_ago in 0..days_of_history {
    to = now - 24h * days_ago
    readings += fetch_between(api, machine, to - 24h, to) catch e {
      return Fetched { log: PowerLog(machine, readings, now), problem: e }
    }
  }

  Fetched { log: PowerLog(machine, readings, now), problem: none }
}

fn fetch_between(api: web.Client, machine: Machine, from: Moment, to: Moment) -> List<Reading> {
  claim if succeeds {
    any web.Client.get_json<Reply>(_, _) returned reply {
      (every listed in reply.readings {
        if from <= listed.at <= to and listed.reading() is some(sent) { result.has(sent) }
      })
        and every kept in result {
          any listed in reply.readings { listed.reading() == some(kept) }
        }
    }
  }

  reply = api.get_json<Reply>("/readings?machine={machine.id}&from={from}&to={to}")

  // A meter that has lost its clock may date a reading in 1970.
  reply.readings.filter_map(listed => listed.reading()).filter(reading => from <= reading.at <= to)
}

// Returns none for a failed reading. Rounds up, so that anything above standby stays above it.
fn ListedReading.reading(self) -> Reading? {
  claim (result is not none) == (@metered() is some(metered) and -5.0 <= metered <= 100_000.0)
  claim if result is some(reading) and @metered() is some(metered) {
    reading.at == @at and F64(reading.watts) >= metered and (reading.watts == 0) == (metered <= 0.0)
  }

  metered = try @metered()
  if not (-5.0 <= metered <= 100_000.0) { return none }

  // An idle meter may read a little under zero.
  if metered <= 0.0 { return Reading { at: @at, watts: 0 } }

  watts = metered.ceil().to_int() else panic("its range was checked")
  Reading { at: @at, watts: Watts(watts) }
}

fn ListedReading.metered(self) -> F64? { (try @watts).float() }
