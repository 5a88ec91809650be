import ./samples { closure_of, job, kind_at, three_depots, worker }

test "a sound closure gives its holders" {
  holders = closure_of(["s1", "n1"], [("ann", worker("s1", 2001, ["n1"]))]).check()
  expect holders.size == 1 and holders["s1"] == "ann"
}

test "a depot has to be listed, wherever it's named" {
  var sample = three_depots()
  match each(0..3) {
    0 => sample.closing_depot = "South"
    1 => sample.positions["s1"] = job("South")
    else => sample.depots["east"].km_to["South"] = 80
  }

  expect sample.check() fails Mistake.unknown_depot("South")
}

test "a position has to be listed, whether it's held or chosen" {
  ann = each(worker("n9", 2001), worker("s1", 2001, ["n1", "n9"]))
  expect closure_of(["s1", "n1"], [("ann", ann)]).check() fails Mistake.unknown_position(
    "ann",
    "n9",
  )
}

test "a position can't start with two holders" {
  sample = closure_of(["s1"], [("ann", worker("s1", 2001)), ("bob", worker("s1", 2002))])
  expect sample.check() fails Mistake.two_holders("s1", "ann", "bob")
}

test "a distance is needed only by someone with a travel limit" {
  var sample = closure_of(["s1", "n1"], [("ann", worker("s1", 2001, ["n1"]))])
  sample.depots["south"] = Depot {}
  expect sample.check().size == 1

  sample.employees["ann"].travel_limit_km = 50
  expect sample.check() fails Mistake.unknown_distance("ann", "south", "north")
}

test "a chosen kind has to match a position, even for someone who keeps their job" {
  (kind, depot) =
    each(("Driver", "north"), ("driver", "east"), ("driver", "south"), ("driver", "west"))
  ann = worker(each("s1", "n1"), 2001, ["driver at north", "{kind} at {depot}"])
  var sample = closure_of(["s1", "n1"], [("ann", ann)])
  sample.positions["n1"].kind = "driver"
  expect sample.check() fails Mistake.unknown_kind("ann", kind_at(kind, depot))
}

test "a kind needs a distance, unless it's at the closing depot" {
  var sample = closure_of(["s1", "n1", "e1"], [("ann", worker("n1", 2001, ["driver at south"]))])
  for _, edit position in sample.positions { position.kind = "driver" }
  for _, edit depot in sample.depots { depot.km_to.clear() }
  sample.employees["ann"].travel_limit_km = 50
  expect sample.check().size == 1

  sample.employees["ann"].choices.push(:kind(kind_at("driver", "east")))
  expect sample.check() fails Mistake.unknown_distance("ann", "north", "east")
}

// Returns whether the names are refused as two spellings of one kind.
fn are_refused_as_kinds(first: Str, second: Str) -> Bool {
  var kinds = closure_of(["s1", "e1"], [])
  kinds.positions["s1"].kind = Kind(first)
  kinds.positions["e1"].kind = Kind(second)
  _ = kinds.check() catch mistake {
    expect mistake == :kind_spelled_twice(Kind(first), Kind(second))
    return true
  }

  false
}

test are_refused_as_kinds {
  "driver", "Driver"          => true
  "driver", " driver"         => true
  "DRIVER  ", " driver"       => true
  "", " "                     => true
  "driver", "driver"          => false
  "driver", "drivr"           => false
  "van driver", "van  driver" => false
  "driver", "driver\t"        => false
  "driver", "driver\u{A0}"    => false
  "école", "École"            => false
}

test "a qualification has one spelling, whether it's required or held, and even in one list" {
  var sample = closure_of(["s1", "e1"], [("ann", worker("s1", 2001)), ("bob", worker("e1", 2002))])
  first_place = each(0..4)
  for (place, name) in [(first_place, "van"), (each(first_place..4), " Van")] {
    match place {
      0 => sample.positions["s1"].requires.push(name)
      1 => sample.positions["e1"].requires.push(name)
      2 => sample.employees["ann"].qualifications.push(name)
      else => sample.employees["bob"].qualifications.push(name)
    }
  }

  expect sample.check() fails Mistake.qualification_spelled_twice("van", " Van")
}

test "a kind isn't compared with a qualification, and ids may differ only in capitals or spaces" {
  var sample =
    closure_of(["s1", "s1 "], [("ann", worker("s1", 2001)), ("Ann", worker("s1 ", 2002))])
  sample.depots["South"] = Depot {}
  sample.positions["s1"].kind = "Van"
  sample.positions["s1"].requires = ["van"]
  expect sample.check().size == 2
}

// Returns why a closure is refused when one more depot, position or employee has this id.
fn refusal_with(list: Str, id: Str) -> Text? {
  var sample = closure_of(["s1"], [])
  match list {
    "depots" => sample.depots[DepotId(id)] = Depot {}
    "positions" => sample.positions[PositionId(id)] = job("north")
    else => sample.employees[EmployeeId(id)] = worker("s1", 2001)
  }

  _ = sample.check() catch mistake { return "{mistake}" }
  none
}

test "a blank id is refused, even if nothing refers to it" {
  id = each("", " ", "   ")
  expect refusal_with("depots", id) == "the depot id \"{id}\" is blank"
  expect refusal_with("positions", id) == "the position id \"{id}\" is blank"
  expect refusal_with("employees", id) == "the employee id \"{id}\" is blank"
}

test "an id that has anything but spaces isn't blank" {
  expect refusal_with(each("depots", "positions", "employees"), each(" x ", "0", "\t")) is none
}
