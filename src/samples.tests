// Short ways to write a closure in a test.
import time
import ./closure {
  Choice, Closure, Depot, DepotId, Employee, EmployeeId, Kind, KindAtDepot, KindChoice, Pay,
  Position, PositionId,
}

// South closes. North is 30 km from it, East is 80 km, and those two are 60 km apart.
pub fn three_depots() -> Closure {
  var depots = Map<DepotId, Depot>()
  depots["south"] = Depot { km_to: Map.of_pairs([(DepotId("north"), 30), (DepotId("east"), 80)]) }
  depots["north"] = Depot { km_to: Map.of_pairs([(DepotId("east"), 60)]) }
  depots["east"] = Depot {}
  Closure { closing_depot: "south", depots, positions: Map(), employees: Map() }
}

pub fn job(depot: Str, pay: Pay = 100, requires: [Str] = []) -> Position {
  Position { depot: DepotId(depot), pay, requires: requires.map(name => Text(name)) }
}

pub fn kind_at(kind: Str, depot: Str) -> KindChoice {
  Frozen.of(KindAtDepot { depot: DepotId(depot), kind: Kind(kind) })
}

// A choice is a position's id, or a kind such as "driver at north".
fn choice_of(words: Str) -> Choice {
  (kind, rest) = words.cut_text(" at ")
  if rest is some(depot) { :kind(kind_at(kind, depot)) } else { :position(PositionId(words)) }
}

pub fn worker(position: Str, since: Int, choices: [Str] = []) -> Employee {
  Employee {
    position: PositionId(position),
    service_date: time.Date.of(since, 1, 1) else panic("a test gives a real year"),
    choices: choices.map(choice_of),
  }
}

// Each position is at the depot that its name begins with: s1 at South, n1 at North, e1 at East.
pub fn closure_of(positions: [Str], employees: [(Str, Employee)]) -> Closure {
  var sample = three_depots()
  for id in positions {
    depot = if id.starts_with("s") {
      "south"
    } else if id.starts_with("n") {
      "north"
    } else {
      "east"
    }

    sample.positions[PositionId(id)] = job(depot)
  }

  for (id, employee) in employees { sample.employees[EmployeeId(id)] = employee }
  sample
}

pub fn reserving(positions: [Str], take sample: Closure) -> Closure {
  for id in positions { sample.positions[PositionId(id)].is_reserved = true }
  sample
}
