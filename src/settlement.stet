// Settles everyone's claim. This is the library's entry point.
import ./choice { Holders }
import ./closure { Closure, EmployeeId, Pay, PositionId }

pub type Outcome = stays(Stay) | moves(Move) | no_job(NoJob)

pub data Stay { position: PositionId }

pub data Move {
  from: PositionId,
  to: PositionId,
  displaced_by: EmployeeId?,  // This is none if their own depot closed.
  displaces: EmployeeId?,     // This is none if they took a vacancy.
  pay: Pay,                   // This is what the new position pays.
  protected_pay: Pay,         // This is paid on top, so that they earn no less than before.
}

pub data NoJob { from: PositionId, displaced_by: EmployeeId? }

// The outcomes are in order of seniority.
pub type Settlement { pub readonly outcomes: Map<EmployeeId, Outcome> }

// Returns the position that they hold afterwards.
pub fn Outcome.job(self) -> PositionId? {
  match self {
    :stays(stay) => stay.position
    :moves(move) => move.to
    :no_job(_) => none
  }
}

// Fails with a closure.Mistake if the facts don't make sense together.
//
// One pass in order of seniority follows every displacement to its end. Only a junior can be
// displaced, so their turn is still to come, and nobody whose turn is over can be moved again.
pub fn settle(closure: Closure) -> Settlement {
  var holders = closure.check(), outcomes = Map<EmployeeId, Outcome>()
  for id in by_seniority(closure) {
    outcome = take_turn(closure, holders, id)
    if outcome is :moves(move) { holders[move.to] = id }
    outcomes[id] = outcome
  }

  Settlement { outcomes }
}

// Ties go by id, so that the order of the input never matters.
fn by_seniority(closure: Closure) -> List<EmployeeId> {
  closure.employees.keys().sorted_by(id => (closure.employees[id].service_date, id))
}

fn take_turn(closure: Closure, holders: Holders, id: EmployeeId) -> Outcome {
  employee = closure.employees[id]
  from = employee.position
  displaced_by: EmployeeId? = if holders[from] == id { none } else { holders[from] }
  if displaced_by is none and closure.positions[from].depot != closure.closing_depot {
    return :stays(Stay { position: from })
  }

  to = choice.choose(closure, holders, employee) else return :no_job(NoJob { from, displaced_by })
  pay = closure.positions[to].pay
  protected_pay = pay_shortfall(closure.positions[from].pay, pay)
  :moves(Move { from, to, displaced_by, displaces: holders.get(to), pay, protected_pay })
}

fn pay_shortfall(old_pay: Pay, new_pay: Pay) -> Pay {
  if new_pay < old_pay { old_pay - new_pay } else { 0 }
}
