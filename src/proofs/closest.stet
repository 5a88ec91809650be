// What makes a position the closest of its kind, and why `closest` finds it.
part of choice

// How far someone gets towards a job. `Prospect.tests_passed` counts for itself, so that a slip in
// either count fails a proof.
pub table Stage       | tests_passed: Int {
  depot_closing       | 0
  unqualified         | 1
  too_far             | 2
  holder_protected    | 3
  holder_not_junior   | 4
  holder_displaceable | 5
  reserved_vacancy    | 6
  unreserved_vacancy  | 7
}

pub spec fn stage_reached(
  closure: Closure,
  holders: Holders,
  employee: Employee,
  job: PositionId,
) -> Stage {
  if not terms.remains(closure, job) { return :depot_closing }
  if any needed in closure.positions[job].requires { not employee.qualifications.has(needed) } {
    return :unqualified
  }

  if not suits(closure, employee, job) { return :too_far }
  if holders.get(job) is some(holder) {
    if closure.employees.get(holder) is some(colleague) and colleague.is_protected {
      return :holder_protected
    }

    if not may_displace(closure, employee, holder) { return :holder_not_junior }
    return :holder_displaceable
  }

  if terms.is_reserved(closure, job) { :reserved_vacancy } else { :unreserved_vacancy }
}

// They get farther towards the job than the other. A tie goes to the more junior holder if the
// holder matters, to the better pay between vacancies, and otherwise to the first id.
pub spec fn is_closer(
  closure: Closure,
  holders: Holders,
  employee: Employee,
  job: PositionId,
  other: PositionId,
) -> Bool {
  stage = stage_reached(closure, holders, employee, job)
  other_stage = stage_reached(closure, holders, employee, other)
  if stage != other_stage { return stage.tests_passed > other_stage.tests_passed }
  match stage {
    :depot_closing | :unqualified | :too_far => job < other
    :holder_protected | :holder_not_junior | :holder_displaceable =>
      terms.goes_before(closure, holders[other], holders[job])
    :reserved_vacancy | :unreserved_vacancy => terms.is_better_vacancy(closure, job, other)
  }
}

// The choice covers the job, and none that's closer.
pub spec fn is_closest(
  closure: Closure,
  holders: Holders,
  employee: Employee,
  choice: Choice,
  job: PositionId,
) -> Bool {
  opaque

  terms.covers(closure, choice, job) and every other, _ in closure.positions {
    if terms.covers(closure, choice, other) {
      not is_closer(closure, holders, employee, other, job)
    }
  }
}

// These are the closest jobs of their first choices.
pub spec fn are_closest(
  closure: Closure,
  holders: Holders,
  employee: Employee,
  jobs: [read PositionId],
) -> Bool {
  every rank, job in jobs {
    employee.choices.get(rank) is some(choice)
      and is_closest(closure, holders, employee, choice, job)
  }
}

// What `prospect` gives.
spec fn is_prospect(
  closure: Closure,
  holders: Holders,
  employee: Employee,
  found: Prospect,
) -> Bool {
  closure.positions.has(found.position)
    and found.tests_passed()
      == stage_reached(closure, holders, employee, found.position).tests_passed
    and if found.holder() is some(holder) {
      holders.get(found.position) == holder and closure.employees.has(holder)
    }
}

proof fn prospects_compare(
  closure: Closure,
  holders: Holders,
  employee: Employee,
  first: Prospect,
  second: Prospect,
) {
  require is_prospect(closure, holders, employee, first),
    is_prospect(closure, holders, employee, second)
  claim first.is_closer_than(second, closure)
    == is_closer(closure, holders, employee, first.position, second.position)
}

// The reasons against two jobs say which is the closer.
pub proof fn reasons_compare(
  closure: Closure,
  holders: Holders,
  employee: Employee,
  first: PassedOver,
  second: PassedOver,
) {
  require is_reason(closure, holders, employee, first.position, first.reason)
  require is_reason(closure, holders, employee, second.position, second.reason)
  claim terms.came_closer(closure, first, second)
    == is_closer(closure, holders, employee, first.position, second.position)
}
