// One person's turn: which of their choices they can have, and which one they get.
import ./closure { Closure, Employee, EmployeeId, Km, PositionId }

// Who holds each filled position, at some point in the settlement.
pub type Holders = Map<PositionId, EmployeeId>

// Why someone can't have a position.
pub type Obstacle =
  | depot_closing
  | lacks_qualification(Text)
  | too_far(Km)
  | holder_protected(EmployeeId)
  | holder_not_junior(EmployeeId)
  | vacancy_first(EmployeeId)  // They could displace this holder, but a vacancy suits them.

pub data PassedOver { position: PositionId, reason: Obstacle }

// Returns the best suitable vacancy, or else the best job that they may take from its holder.
pub fn choose(closure: Closure, holders: Holders, employee: Employee) -> PositionId? {
  available =
    employee.choices.filter(choice => obstacle(closure, holders, employee, choice) is none)
  available.first_where(choice => not holders.has(choice)) else available.first()
}

// Explains each choice that's ranked above the one that `choose` gave, or all of them if it gave
// none.
pub fn passed_over(
  closure: Closure,
  holders: Holders,
  employee: Employee,
  chosen: PositionId?,
) -> List<PassedOver> {
  var passed = List<PassedOver>()
  for position in employee.choices {
    if position == chosen { break }
    reason = obstacle(closure, holders, employee, position) else :vacancy_first(holders[position])
    passed.push(PassedOver { position, reason })
  }

  passed
}

fn obstacle(
  closure: Closure,
  holders: Holders,
  employee: Employee,
  choice: PositionId,
) -> Obstacle? {
  if job_obstacle(closure, employee, choice) is some(reason) { return reason }

  holder_id = try holders.get(choice)
  holder = closure.employees[holder_id]
  if holder.is_protected { return :holder_protected(holder_id) }
  if holder.service_date <= employee.service_date { return :holder_not_junior(holder_id) }
  none
}

// Returns what rules the job out for this person, whoever holds it.
fn job_obstacle(closure: Closure, employee: Employee, choice: PositionId) -> Obstacle? {
  position = closure.positions[choice]
  if position.depot == closure.closing_depot { return :depot_closing }
  if position.requires.first_where(needed => not employee.qualifications.has(needed))
      is some(missing) {
    return :lacks_qualification(missing)
  }

  limit = try employee.travel_limit_km
  km = closure.km_between(closure.positions[employee.position].depot, position.depot)
    else panic("a checked closure has every distance that a travel limit needs")
  if km > limit { :too_far(km) } else { none }
}
