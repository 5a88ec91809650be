// Draws the closures on which the library is compared with the slow model.
import random
import ./closure { Closure, EmployeeId, Kind, KindAtDepot, PositionId }
import ./samples { job, three_depots, worker }

pub table Shape      | max_size: Int | has_kinds: Bool | has_reservations: Bool {
  plain              | 14            | false           | false
  kinds              | 24            | true            | false
  reserved           | 14            | false           | true
  kinds_and_reserved | 24            | true            | true
}

// Returns the same closure whenever it's given the same shape and seed.
pub fn random_closure(shape: Shape, seed: u64) -> Closure {
  var sample = crowded_closure(shape.max_size, random.new(seed))
  if shape.has_kinds { add_kinds(edit sample, random.new(~seed)) }
  if shape.has_reservations { add_reservations(edit sample, random.new(seed +% 1)) }
  sample
}

// Returns a small closure, with few enough values that ties and clashes are common.
fn crowded_closure(max_size: Int, take rng: random.Rng) -> Closure {
  var sample = three_depots()
  depots = ["south", "north", "east"]
  skills: List<List<Text>> = [[], [], ["van"], ["forklift"], ["van", "forklift"]]
  cents = [0, 1, 100, 2550, 5100, 7650]
  size = 1 + rng.below(max_size)
  for n in 0..size {
    var position = job(depots[rng.below(3)], closure.Money.units(cents[rng.below(cents.size)]))
    position.requires = skills[rng.below(5)]
    sample.positions[PositionId("p{n}")] = position
    if rng.below(6) == 0 { continue }

    var employee = worker("p{n}", 2000 + rng.below(8))
    employee.qualifications = skills[1 + rng.below(4)]
    employee.is_protected = rng.below(6) == 0
    if rng.below(3) == 0 { employee.travel_limit_km = [0, 30, 60, 79][rng.below(4)] }
    for _ in 0..rng.below(10) {
      employee.choices.push(:position(PositionId("p{rng.below(size)}")))
    }

    sample.employees[EmployeeId("e{rng.below(10)}-{n}")] = employee
  }

  sample
}

// Gives most positions one of two kinds, and turns about half of the choices into choices of kinds.
fn add_kinds(edit sample: Closure, take rng: random.Rng) {
  for _, edit position in sample.positions {
    if rng.below(8) > 0 {
      position.kind = Kind(["driver", "driver", "picker"][rng.below(3)])
    }
  }

  for _, edit employee in sample.employees {
    for edit choice in employee.choices {
      :position(id) = choice else continue
      position = sample.positions[id]
      if position.kind is some(kind) and rng.below(2) == 0 {
        choice = :kind(Frozen.of(KindAtDepot { depot: position.depot, kind }))
      }
    }
  }
}

// Makes more vacancies, and marks about half of all the positions as reserved.
fn add_reservations(edit sample: Closure, take rng: random.Rng) {
  sample.employees.retain((_, _) => rng.below(4) > 0)
  for _, edit position in sample.positions { position.is_reserved = rng.below(2) == 0 }
}
