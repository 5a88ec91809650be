import ./samples { closure_of, three_depots }

test "a distance counts both ways, unless the way back has its own" {
  var sample = three_depots()
  expect sample.km_between("south", "north") == 30 and sample.km_between("north", "south") == 30
  expect sample.km_between("east", "east") == 0

  sample.depots["north"].km_to["south"] = 35
  expect sample.km_between("south", "north") == 30 and sample.km_between("north", "south") == 35
}

test "positions are grouped by their depot and their exact kind" {
  var sample = closure_of(["n1", "n2", "n3", "n4", "e1"], [])
  for id in ["n1", "n3", "e1"] { sample.positions[PositionId(id)].kind = "driver" }
  sample.positions["n2"].kind = "drivr"
  expect sample.check() succeeds
  expect sample.kinds().map((wanted, jobs) => "{wanted.kind} at {wanted.depot}: {jobs}")
    == [`driver at north: ["n1", "n3"]`, `drivr at north: ["n2"]`, `driver at east: ["e1"]`]
}
