// A load is a batch of the resident's laundry, which `--load` asks to have planned.
import ./machines { Kind, Machine }
import ./times { Length }

pub const max_loads = 5

// The program for a wash or a dry. Without a length, its machine's usual one is allowed.
pub data Program { length: Length? }

pub type Load =
  | unwashed(wash: Program, dry: Program?)  // Without a dry, it's hung up.
  | in_washer(name: Text, dry: Program)

// The most important comes first.
pub type Loads = List<Load> where it.size <= max_loads

pub table LoadError | message: LogLine {
  too_many          | "--load can be given at most five times"
  bad_form          | "--load takes WASH+DRY, such as 60+45, usual+none or @NAME+usual"
  nothing_to_plan   | "--load needs a dry for laundry that's already in a washer"
  washer_repeated   | "--load names the same washer twice"
  unknown_washer    | "--load has a name that isn't exactly one washer's"
}

// Returns none if the load needs no turn on that kind of machine.
pub fn Load.program(self, kind: Kind) -> Program? {
  match self {
    :unwashed(wash, dry) => if kind is :washer { wash } else { dry }
    :in_washer(_, dry) => if kind is :washer { none } else { dry }
  }
}

pub fn Load.is_in(self, machine: Machine) -> Bool {
  self is :in_washer(name, _) and machine.kind is :washer and machine.name == name
}

pub fn parse_loads(values: [Text]) -> Loads {
  if values.size > max_loads { fail LoadError.too_many }

  var loads = List<Load>(), washers = Set<Text>()
  for value in values {
    load = parse_load(value)
    if load is :in_washer(name, _) {
      if washers.has(name) { fail LoadError.washer_repeated }
      washers.add(name)
    }

    loads.push(load)
  }

  loads
}

fn parse_load(value: Str) -> Load {
  (wash, some(dry)) = value.cut_last('+') else fail LoadError.bad_form
  dry_program = if dry == "none" { none } else { some(parse_program(dry)) }
  name = wash.strip_prefix("@") else return :unwashed(parse_program(wash), dry_program)
  :in_washer(name, dry_program else fail LoadError.nothing_to_plan)
}

fn parse_program(text: Str) -> Program {
  if text == "usual" { return Program { length: none } }

  minutes = text.to_int() else fail LoadError.bad_form
  if minutes < 1 { fail LoadError.bad_form }
  Program { length: 1m * minutes }
}

// The washers' names aren't known until the board has been read.
pub fn check_washers(loads: [Load], machines: [Machine]) {
  for load in loads {
    if load is :in_washer(_, _) and machines.count(machine => load.is_in(machine)) != 1 {
      fail LoadError.unknown_washer
    }
  }
}
