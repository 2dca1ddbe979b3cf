// Machines and readings for the other tests. Times are in minutes after an arbitrary midnight.
import ./board { Board, Period }
import ./cycles { cycles_of }
import ./examples { Example }
import ./machines { Machine, Watts }
import ./outlooks { Outlook }
import ./power { PowerLog, Reading }
import ./request { Request }
import ./room { Room }
import ./runs { single_runs }
import ./times { Length, Span }

pub fn minute(n: Int) -> Moment { Moment.from_seconds(1_803_859_200) + 1m * n }

pub fn minutes(start: Int, end: Int) -> Span { Span { start: minute(start), end: minute(end) } }

pub fn washer() -> Machine {
  Machine {
    id: "w1",
    name: "Washer 1",
    kind: :washer,
    standby_watts: 10,
    allowed_pause: 10m,
    longest_program: 2h,
  }
}

pub fn dryer() -> Machine {
  Machine { ..washer(), id: "d1", name: "Dryer", kind: :dryer }
}

// What a meter reports for a number of minutes.
pub type Stretch = draws(Watts, Int) | silent(Int)

pub fn length_of(stretches: [Stretch]) -> Int {
  stretches.sum(stretch => match stretch {
    :draws(_, length) | :silent(length) => length
  })
}

pub fn quiet(length: Int) -> Stretch { :draws(3, length) }

// The cycles in turn, with a rest of 20 minutes before, between and after them.
pub fn with_rests(cycles: [List<Stretch>]) -> List<Stretch> {
  [quiet(20)] + cycles.flat_map(cycle => cycle + [quiet(20)])
}

// Returns a reading for each minute that isn't silent, starting at minute 0.
pub fn readings_of(stretches: [Stretch]) -> List<Reading> {
  var readings = List<Reading>(), next = 0
  for stretch in stretches {
    match stretch {
      :draws(watts, length) => for _ in 0..length {
        readings.push(Reading { at: minute(next), watts })
        next += 1
      }
      :silent(length) => next += length
    }
  }

  readings
}

const long_after = 1_000_000

pub fn log_of(stretches: [Stretch], take machine: Machine = washer()) -> PowerLog {
  PowerLog(machine, readings_of(stretches), minute(long_after))
}

pub fn examples_in(log: PowerLog) -> List<Example> {
  single_runs(log, cycles_of(log, minute(long_after)).earlier)
}

pub fn room_of(take periods: List<Period>, take logs: List<PowerLog>, grace: Length = 15m) -> Room {
  machines = logs.map(log => log.machine)
  Room(Board { grace, machines, periods }, logs)
}

// It's free at minute `ready`.
pub fn ready_at(ready: Int, take machine: Machine, usual_length: Length = 60m) -> Outlook {
  Outlook { machine, status: :free, ready: minute(ready), usual_length }
}

pub fn open(start: Int, end: Int) -> Period {
  Period { span: minutes(start, end), booked_by: none }
}

pub fn booked(start: Int, end: Int, apartment: Str = "1101") -> Period {
  Period { span: minutes(start, end), booked_by: apartment }
}

// Apartment 1203 asks about the periods that begin before minute 600.
pub fn asked_at(now: Int) -> Request {
  Request { apartment: "1203", now: minute(now), answered_at: minute(now), until: minute(600) }
}

// Takes 63 minutes when it heats for 15.
pub fn cotton_wash(heating: Int = 15) -> List<Stretch> {
  [
    :draws(120, 3),
    :draws(2000, heating),
    :draws(150, 12),
    quiet(8),
    :draws(150, 15),
    :draws(500, 10),
  ]
}

// Takes 30 minutes, and begins as a cotton wash does.
pub fn quick_wash() -> List<Stretch> {
  [:draws(120, 3), :draws(2000, 7), :draws(150, 15), :draws(500, 5)]
}

// Takes 23 minutes, and is much like the end of a cotton wash.
pub fn rinse() -> List<Stretch> { [:draws(150, 15), :draws(500, 8)] }

// Takes 50 minutes.
pub fn tumble_dry() -> List<Stretch> { [:draws(2400, 42), :draws(200, 8)] }
