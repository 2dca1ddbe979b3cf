// The laundry room: its booking board, and what each of its machines' meters has shown.
import ./board { Board }
import ./machines { Machine }
import ./power { PowerLog }

// Every machine on the board has its log, even if its meter couldn't be read.
pub spec fn are_logs_of(logs: [PowerLog], machines: [Machine]) -> Bool {
  logs.size == machines.size and every i in 0..logs.size { logs[i].machine == machines[i] }
}

pub type Room { pub readonly board: Board, pub readonly logs: List<PowerLog> }
  claim are_logs_of(@logs, @board.machines)

pub fn Room.new(take board: Board, take logs: List<PowerLog>) -> Room {
  proved require are_logs_of(logs, board.machines)

  Room { board, logs }
}
