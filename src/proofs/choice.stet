// Why a kind can be judged by its closest position alone.
part of choice

// What `prospect` gives.
spec fn is_prospect(
  closure: Closure,
  holders: Holders,
  employee: Employee,
  found: Prospect,
) -> Bool {
  closure.positions.has(found.position)
    and found.stage() == stage_reached(closure, holders, employee, found.position)
    and if found.holder() is some(holder) {
      holders.get(found.position) == holder and closure.employees.has(holder)
    }
}

proof fn prospects_compare(
  closure: Closure,
  holders: Holders,
  employee: Employee,
  first: Prospect,
  second: Prospect,
) {
  require is_prospect(closure, holders, employee, first),
    is_prospect(closure, holders, employee, second)
  claim first.is_closer_than(second, closure)
    == is_closer(closure, holders, employee, first.position, second.position)
}

// What's best on the shortlist is best among all the jobs that they chose.
pub proof fn shortlist_is_enough(
  closure: Closure,
  holders: Holders,
  employee: Employee,
  jobs: [read PositionId],
  chosen: PositionId?,
) {
  require jobs.size == employee.choices.size, are_closest(closure, holders, employee, jobs)
  require is_entitlement(closure, holders, employee, jobs, chosen)
  claim match chosen {
    some(job) => jobs.find(job) is some(rank)
      and employee.choices.find(employee.choices[rank]) == rank
      and is_best_job(closure, holders, employee, employee.choices[rank], job)
    none => every job, _ in closure.positions {
      if terms.chose(closure, employee, job) { not is_available(closure, holders, employee, job) }
    }
  }

  // If any job of a choice is available, so is its closest, and that's in no later tier.
  prove every rank, choice in employee.choices {
    every other, _ in closure.positions {
      if terms.covers(closure, choice, other) and is_available(closure, holders, employee, other) {
        is_available(closure, holders, employee, jobs[rank])
          and tier(closure, holders, jobs[rank]) <= tier(closure, holders, other)
      }
    }
  }
}

// The reasons against two jobs say which is the closer.
pub proof fn reasons_compare(
  closure: Closure,
  holders: Holders,
  employee: Employee,
  first: PassedOver,
  second: PassedOver,
) {
  require is_reason(closure, holders, employee, first.position, first.reason)
  require is_reason(closure, holders, employee, second.position, second.reason)
  claim terms.came_closer(closure, first, second)
    == is_closer(closure, holders, employee, first.position, second.position)
}
