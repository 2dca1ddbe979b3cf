import ./samples { dryer, washer }

fn lasting(minutes: Int) -> Program { Program { length: 1m * minutes } }

const usual = Program { length: none }

test "a load is a wash, or the washer that it's in, and then a dry" {
  expect parse_loads(["60+45", "usual+none", "1+usual", "@Washer 1+45", "@A+ 7+kg+usual"]) == [
    :unwashed(lasting(60), lasting(45)),
    :unwashed(usual, none),
    :unwashed(lasting(1), usual),
    :in_washer("Washer 1", lasting(45)),
    :in_washer("A+ 7+kg", usual),
  ]
}

test "minutes are written as for --wash" {
  expect parse_loads(["+60+045"]) == [:unwashed(lasting(60), lasting(45))]
}

test "a load that isn't WASH+DRY is refused" {
  value = each<Text>(
    "",
    "60",
    "+",
    "60+",
    "+45",
    "0+45",
    "60+0",
    "-5+45",
    "60+-5",
    "1.5+45",
    "60 +45",
    "60++45",
    "60+45+30",
    "none+45",
    "Usual+45",
    "60+@Dryer",
    "@Washer 1",
    "99999999999999999999+45",
  )
  expect parse_loads(["60+45", value]) fails :bad_form
}

test "a sixth load, one with nothing to plan and a second in one washer are refused" {
  expect parse_loads(List.filled(6, "60+45")) fails :too_many
  expect parse_loads(["@Washer 1+none"]) fails :nothing_to_plan
  expect parse_loads(["@Washer 1+45", "60+45", "@Washer 1+usual"]) fails :washer_repeated
}

test "a name has to be exactly one washer's" {
  twin = Machine { ..washer(), id: "w2", name: "Twin" }
  machines: List<Machine> = [
    washer(),
    twin,
    Machine { ..twin, id: "w3" },
    dryer(),
    Machine { ..dryer(), id: "d2", name: "Washer 1" },
  ]
  check_washers(parse_loads(["60+45", "@Washer 1+45"]), machines)

  name = each("Dryer", "Twin", "Washer 9", "washer 1", "Washer", "w1", "")
  expect check_washers(parse_loads(["60+45", "@{name}+45"]), machines) fails :unknown_washer
}
