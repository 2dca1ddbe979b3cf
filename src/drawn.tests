// The boards and machines that are drawn for the slow models of a suggestion and of a plan. Those
// count time in slots of five minutes, and the resident asks at slot 6.
import ./board { Period }
import ./machines { Machine }
import ./outlooks { Outlook }
import ./samples { booked, open, ready_at }

pub type Slot = Int where 0 <= it <= 24
pub type Slots = Int where 1 <= it <= 12

pub data ModelMachine { ready: Slot, usual: Slots }

pub fn ModelMachine.outlook(self, take machine: Machine) -> Outlook {
  ready_at(5 * @ready, machine, 5m * @usual)
}

// A period's start and length, which are in half hours for the models, and whose it is.
pub type ModelPeriod = (PeriodStart, PeriodLength, Holder)
pub type PeriodStart = Int where 0 <= it <= 6
pub type PeriodLength = Int where 1 <= it <= 4
pub type Holder = nobody | me | neighbor
pub type ModelBoard = List<ModelPeriod> where it.size <= 5

pub fn periods_of(board: [ModelPeriod], unit_minutes: Int = 30) -> List<Period> {
  board.map(((first, length, holder)) => {
    (start, end) = (unit_minutes * first, unit_minutes * (first + length))
    match holder {
      :nobody => open(start, end)
      :me => booked(start, end, "1203")
      :neighbor => booked(start, end)
    }
  })
}

// Whether the resident may use each slot. The readings release no booking.
pub fn usable_slots(board: [ModelPeriod]) -> List<Bool> {
  List.filled_by(61, slot => {
    holders = board.filter(((start, length, _)) => 6 * start <= slot < 6 * (start + length))
    slot >= 6 and holders.size > 0 and holders.all(holder => holder.2 is not :neighbor)
  })
}
