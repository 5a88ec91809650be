// The staff agreement's terms, as the claims use them. None of this runs, and none of it calls the
// code that it's used to judge.
import ./choice { Obstacle, PassedOver }
import ./closure {
  Choice, Closure, DepotId, Employee, EmployeeId, Holders, KindAtDepot, KindChoice, PositionId,
  PositionsByKind,
}

pub spec fn distance(closure: Closure, from: DepotId, to: DepotId) -> Int? {
  if from == to { return 0 }
  if closure.depots.get(from) is some(start) and start.km_to.get(to) is some(km) { return km }
  if closure.depots.get(to) is some(end) and end.km_to.get(from) is some(km) { return km }
  none
}

pub spec fn is_of_kind(closure: Closure, job: PositionId, wanted: KindAtDepot) -> Bool {
  closure.positions.get(job) is some(position)
    and position.depot == wanted.depot
    and position.kind == wanted.kind
}

// The choice names this job, or its kind and depot.
pub spec fn covers(closure: Closure, choice: Choice, job: PositionId) -> Bool {
  match choice {
    :position(id) => id == job
    :kind(wanted) => is_of_kind(closure, job, wanted)
  }
}

pub spec fn chose(closure: Closure, employee: Employee, job: PositionId) -> Bool {
  any choice in employee.choices { covers(closure, choice, job) }
}

// The choice that a move or a reason is for: the kind that it gives, or else its position.
pub spec fn choice_for(job: PositionId, kind: KindChoice?) -> Choice {
  if kind is some(wanted) { :kind(wanted) } else { :position(job) }
}

// Each employee is listed as the holder of the position that they begin in, and nobody else is.
pub spec fn lists_its_holders(closure: Closure, holders: Holders) -> Bool {
  every id, employee in closure.employees { holders.get(employee.position) == id }
    and every position, id in holders {
      closure.employees.has(id) and closure.employees[id].position == position
    }
}

// Each kind that exists at a depot is listed with all of its positions, and nothing else is.
pub spec fn lists_its_kinds(closure: Closure, by_kind: PositionsByKind) -> Bool {
  every wanted, jobs in by_kind {
    jobs.size > 0 and every job in jobs { is_of_kind(closure, job, wanted) }
  }
    and every job, position in closure.positions {
      if position.kind is some(kind) {
        by_kind.get(KindAtDepot { depot: position.depot, kind }) is some(jobs) and jobs.has(job)
      }
    }
}

// The position that they hold exists, each choice matches some position, and their travel limit can
// be applied to each of those that remains.
pub spec fn is_complete(closure: Closure, employee: Employee) -> Bool {
  closure.positions.has(employee.position) and every choice in employee.choices {
    any job, _ in closure.positions { covers(closure, choice, job) }
      and every job, _ in closure.positions {
        if covers(closure, choice, job) { can_judge(closure, employee, job) }
      }
  }
}

// The job exists, and if it remains, their travel limit can be applied to it.
pub spec fn can_judge(closure: Closure, employee: Employee, job: PositionId) -> Bool {
  closure.positions.get(employee.position) is some(held)
    and closure.positions.get(job) is some(wanted)
    and if employee.travel_limit_km is not none and remains(closure, job) {
      distance(closure, held.depot, wanted.depot) is not none
    }
}

pub spec fn lists_its_depots(closure: Closure) -> Bool {
  closure.depots.has(closure.closing_depot)
    and every _, position in closure.positions { closure.depots.has(position.depot) }
    and every _, depot in closure.depots {
      every other, _ in depot.km_to { closure.depots.has(other) }
    }
}

// It has something other than a space.
pub spec fn is_written(id: Str) -> Bool {
  any byte in id.bytes { byte != ' ' }
}

pub spec fn has_no_blank_id(closure: Closure) -> Bool {
  opaque

  every id, _ in closure.depots { is_written(Str(id)) }
    and every id, _ in closure.positions { is_written(Str(id)) }
    and every id, _ in closure.employees { is_written(Str(id)) }
}

// They differ, but only in capitals, spaces at either end, or both.
pub spec fn are_two_spellings(a: Str, b: Str) -> Bool {
  a != b and a.trim_chars(" ").lower_ascii() == b.trim_chars(" ").lower_ascii()
}

pub spec fn is_kind(closure: Closure, name: Str) -> Bool {
  any _, position in closure.positions { position.kind is some(kind) and Str(kind) == name }
}

// Some position requires it, or someone has it.
pub spec fn is_qualification(closure: Closure, name: Text) -> Bool {
  any _, position in closure.positions { position.requires.has(name) }
    or any _, employee in closure.employees { employee.qualifications.has(name) }
}

pub spec fn spells_names_one_way(closure: Closure) -> Bool {
  opaque

  every a: Text, b: Text {
    if are_two_spellings(a, b) {
      not (is_kind(closure, a) and is_kind(closure, b))
        and not (is_qualification(closure, a) and is_qualification(closure, b))
    }
  }
}

// The closure has none of the mistakes that it can be refused for.
pub spec fn is_sound(closure: Closure) -> Bool {
  has_no_blank_id(closure)
    and spells_names_one_way(closure)
    and lists_its_depots(closure)
    and every _, employee in closure.employees { is_complete(closure, employee) }
    and every a, first in closure.employees {
      every b, second in closure.employees { a == b or first.position != second.position }
    }
}

// The position is still there after the closure.
pub spec fn remains(closure: Closure, id: PositionId) -> Bool {
  closure.positions.get(id) is some(position) and position.depot != closure.closing_depot
}

// The position has the mark, which counts only while it's vacant.
pub spec fn is_reserved(closure: Closure, id: PositionId) -> Bool {
  closure.positions.get(id) is some(position) and position.is_reserved
}

// The position remains, they have all that it requires, and it's within their travel limit.
pub spec fn suits(closure: Closure, employee: Employee, id: PositionId) -> Bool {
  wanted = closure.positions.get(id) else return false
  held = closure.positions.get(employee.position) else return false
  remains(closure, id)
    and every needed in wanted.requires { employee.qualifications.has(needed) }
    and if employee.travel_limit_km is some(limit) {
      distance(closure, held.depot, wanted.depot) is some(km) and km <= limit
    }
}

pub spec fn may_displace(closure: Closure, employee: Employee, holder: EmployeeId) -> Bool {
  closure.employees.get(holder) is some(colleague)
    and not colleague.is_protected
    and employee.service_date < colleague.service_date
}

// The first person has their turn before the second: by service date, and between equals by id.
pub spec fn goes_before(closure: Closure, first: EmployeeId, second: EmployeeId) -> Bool {
  closure.employees.get(first) is some(a)
    and closure.employees.get(second) is some(b)
    and (a.service_date < b.service_date or (a.service_date == b.service_date and first < second))
}

// It pays more, or pays the same and its id sorts first.
pub spec fn is_better_vacancy(closure: Closure, job: PositionId, other: PositionId) -> Bool {
  closure.positions.get(job) is some(a)
    and closure.positions.get(other) is some(b)
    and (a.pay > b.pay or (a.pay == b.pay and job < other))
}

// The reason is true, and none applies that comes before it. Who holds the job, if anyone, and
// whether there's another vacancy, depend on the turn and are left to the caller.
pub spec fn is_first_obstacle(
  closure: Closure,
  employee: Employee,
  job: PositionId,
  reason: Obstacle,
) -> Bool {
  wanted = closure.positions.get(job) else return false
  held = closure.positions.get(employee.position) else return false
  first_missing = wanted.requires.find_where(needed => not employee.qualifications.has(needed))
  match reason {
    :depot_closing => wanted.depot == closure.closing_depot
    :lacks_qualification(name) =>
      remains(closure, job) and first_missing is some(at) and wanted.requires[at] == name
    :too_far(km) => remains(closure, job)
      and first_missing is none
      and distance(closure, held.depot, wanted.depot) == km
      and employee.travel_limit_km is some(limit)
      and km > limit
    :holder_protected(holder) => suits(closure, employee, job)
      and closure.employees.get(holder) is some(colleague)
      and colleague.is_protected
    :holder_not_junior(holder) => suits(closure, employee, job)
      and closure.employees.get(holder) is some(colleague)
      and not colleague.is_protected
      and colleague.service_date <= employee.service_date
    :vacancy_first(holder) =>
      suits(closure, employee, job) and may_displace(closure, employee, holder)
    :reserved => suits(closure, employee, job) and wanted.is_reserved
  }
}

pub spec fn named_holder(reason: Obstacle) -> EmployeeId? {
  match reason {
    :depot_closing | :lacks_qualification(_) | :too_far(_) | :reserved => none
    :holder_protected(holder) | :holder_not_junior(holder) | :vacancy_first(holder) => holder
  }
}

// The order in which the reasons apply. Only comparisons between these numbers mean anything.
pub spec fn place_in_order(reason: Obstacle) -> Int {
  match reason {
    :depot_closing => 0
    :lacks_qualification(_) => 1
    :too_far(_) => 2
    :holder_protected(_) => 3
    :holder_not_junior(_) => 4
    :vacancy_first(_) => 5
    :reserved => 6
  }
}

// Its reason comes later in the order. A tie goes to the more junior holder if the reasons name
// holders, to the better pay if they're reserved, and otherwise to the position whose id sorts
// first.
pub spec fn came_closer(closure: Closure, passed: PassedOver, other: PassedOver) -> Bool {
  if place_in_order(passed.reason) != place_in_order(other.reason) {
    return place_in_order(passed.reason) > place_in_order(other.reason)
  }

  if named_holder(passed.reason) is some(junior) and named_holder(other.reason) is some(senior) {
    goes_before(closure, senior, junior)
  } else if passed.reason is :reserved {
    is_better_vacancy(closure, passed.position, other.position)
  } else {
    passed.position < other.position
  }
}
