// Draws the closures on which the library is compared with the slow model.
import random
import ./closure { Closure, EmployeeId, Kind, KindAtDepot, PositionId }
import ./samples { job, three_depots, worker }

// A small, crowded closure, with few enough values that ties and clashes are common.
pub fn random_closure(seed: u64, max_size: Int = 14) -> Closure {
  var rng = random.new(seed), sample = three_depots()
  depots = ["south", "north", "east"]
  skills: List<List<Text>> = [[], [], ["van"], ["forklift"], ["van", "forklift"]]
  cents = [0, 1, 100, 2550, 5100, 7650]
  size = 1 + rng.below(max_size)
  for n in 0..size {
    var position = job(depots[rng.below(3)], closure.Money.units(cents[rng.below(cents.size)]))
    position.requires = skills[rng.below(5)]
    sample.positions[PositionId("p{n}")] = position
    if rng.below(6) == 0 { continue }

    var employee = worker("p{n}", 2000 + rng.below(8))
    employee.qualifications = skills[1 + rng.below(4)]
    employee.is_protected = rng.below(6) == 0
    if rng.below(3) == 0 { employee.travel_limit_km = [0, 30, 60, 79][rng.below(4)] }
    for _ in 0..rng.below(10) {
      employee.choices.push(:position(PositionId("p{rng.below(size)}")))
    }

    sample.employees[EmployeeId("e{rng.below(10)}-{n}")] = employee
  }

  sample
}

// The same, but most positions have one of two kinds, and about half the choices are of kinds.
pub fn random_closure_with_kinds(seed: u64) -> Closure {
  var sample = random_closure(seed, max_size: 24), rng = random.new(~seed)
  for _, edit position in sample.positions {
    if rng.below(8) > 0 {
      position.kind = Kind(["driver", "driver", "picker"][rng.below(3)])
    }
  }

  for _, edit employee in sample.employees {
    for edit choice in employee.choices {
      :position(id) = choice else continue
      position = sample.positions[id]
      if position.kind is some(kind) and rng.below(2) == 0 {
        choice = :kind(Frozen.of(KindAtDepot { depot: position.depot, kind }))
      }
    }
  }

  sample
}

pub fn either_closure(seed: u64, has_kinds: Bool) -> Closure {
  if has_kinds { random_closure_with_kinds(seed) } else { random_closure(seed) }
}

// The same, but with more vacancies, and about half of all the positions are marked as reserved.
pub fn closure_with_reservations(seed: u64, has_kinds: Bool) -> Closure {
  var sample = either_closure(seed, has_kinds), rng = random.new(seed +% 1)
  sample.employees.retain((_, _) => rng.below(4) > 0)
  for _, edit position in sample.positions { position.is_reserved = rng.below(2) == 0 }
  sample
}
