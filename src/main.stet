// Tells a resident what the laundry room's machines are doing, and when they could start a wash.
// BOARD_URL and METERS_URL say where the booking board and the power meters are.
import cli
import error
import io
import settings
import tasks
import web
import ./advice { advise }
import ./board { Minutes }
import ./loads { LoadError, check_washers, parse_loads }
import ./machines { Machine }
import ./meters
import ./outlooks { outlook }
import ./power { PowerLog }
import ./report { report }
import ./request { Request }
import ./room { Room, are_logs_of }

// Says what the laundry room's machines are doing, and when you could start a wash.
data Options {
  // your apartment, as the board writes it, so that your bookings are usable
  apartment: Apartment?,
  hours: Hours = 24,  // list the periods that begin within this many hours
  wash: Minutes?,     // how long your wash takes (by default, judged from earlier cycles)
  dry: Minutes?,      // how long your dry takes (likewise)
  // a load to plan, up to five, with the most important first. WASH is minutes, usual, or @ and the
  // name of the washer that it's in. DRY is minutes, usual or none
  load: List<Text>,
} where load.is_empty() or (wash is none and dry is none), "--load can't go with --wash or --dry"

Options is cli.Cli {
  apartment as "-a --apartment NAME",
  wash as "--wash MINUTES",
  dry as "--dry MINUTES",
  load as "--load WASH+DRY"
}

type Apartment = Text where not it.is_blank(), "can't be blank"
type Hours = Int where it >= 1

// Both services are only read, so a call that fails can be made again.
fn client(url: Url) -> web.Client {
  web.Client { site: web.site(url), retry: web.Retry { max_attempts: 2 } }
}

fn connect() -> (web.Client, web.Client) {
  board_url = settings.url("BOARD_URL") else fail error.bad_request("BOARD_URL isn't set")
  meters_url = settings.url("METERS_URL") else fail error.bad_request("METERS_URL isn't set")
  (client(board_url), client(meters_url))
}

fn refuse(problem: LoadError) -> u8 { cli.report(cli.invalid("washer-free", problem.message)) }

// A meter that can't be read gets a warning, and its machine is judged by the readings that came.
fn read_meters(api: web.Client, machines: [Machine], now: Moment) -> List<PowerLog> {
  claim are_logs_of(result, machines)
  claim every log in result {
    every reading in log.readings { reading.at <= now }
  }

  var logs = List<PowerLog>()
  replies = tasks.map(machines, max_tasks: 8, machine => meters.fetch(api, machine, now))
  for i, fetched in take replies {
    // The logs stay in the board's order, whichever meter answered first.
    invariant are_logs_of(logs, machines[..i])

    if fetched.problem is some(problem) {
      Log.line("washer-free: some readings of {fetched.log.machine.name} are missing: {problem}")
    }

    logs.push(take fetched.log)
  }

  logs
}

// The advice is about the board as it was fetched, with none of its machines or bookings left out.
claim before advise(room, _, _) {
  any board.fetch(_) returned listed { room.board == listed }
}

// A reading that's dated in the future can't make a silent meter look alive.
claim before advise(room, _, request) {
  every log in room.logs {
    every reading in log.readings { reading.at <= request.now }
  }
}

// Loads are planned on the board's machines and no others, as their own readings show them.
claim before advise(room, outlooks, request) {
  outlooks.size == room.board.machines.size and every i, each_outlook in outlooks {
    each_outlook.machine == room.board.machines[i]
      and each_outlook == outlook(room.logs[i], request.now)
  }
}

// It's planned for the resident who asked, and for the lengths that they asked for.
claim before advise(_, _, request) {
  any cli.read<Options>(_, _, _, _, _) returned options {
    request.apartment == options.apartment
      and request.wash_length == options.wash.map(minutes => 1m * minutes)
      and request.dry_length == options.dry.map(minutes => 1m * minutes)
  }
}

// The loads are the ones in the options, and each washer that they name is on the board.
claim before advise(room, _, request) {
  (any cli.read<Options>(_, _, _, _, _) returned options {
    any parse_loads(values) returned loads { values == options.load and request.loads == loads }
  })
    and every load in request.loads {
      if load is :in_washer(name, _) {
        room.board.machines.count(machine => machine.kind is :washer and machine.name == name) == 1
      }
    }
}

// What's reported is that advice and those outlooks, unchanged.
claim before report(outlooks, advice, request) {
  any advise(_, planned_on, planned_for) returned planned {
    planned == advice and planned_on == outlooks and planned_for == request
  }
}

fn main() -> u8 {
  options = cli.read<Options>("washer-free") catch e { return cli.report(e) }
  loads = parse_loads(options.load) catch e { return refuse(e) }
  (board_api, meters_api) = connect() catch e { return io.report(2, "washer-free: {e}") }
  listed = board.fetch(board_api) catch e {
    return io.report(1, "washer-free: can't read the booking board: {e}")
  }

  check_washers(loads, listed.machines) catch e { return refuse(e) }

  now = Clock.now()
  logs = read_meters(meters_api, listed.machines, now)
  room = Room(listed, logs)
  request = Request {
    apartment: options.apartment,
    now,
    answered_at: Clock.now(),
    until: now + 1h * options.hours,
    wash_length: options.wash.map(minutes => 1m * minutes),
    dry_length: options.dry.map(minutes => 1m * minutes),
    loads,
  }

  outlooks = room.logs.map(log => outlook(log, now))
  Console.print(report(outlooks, advise(room, outlooks, request), request).trim_end())
  0
}
