// What a turn's functions promise, and why it's enough to choose from the shortlist.
part of choice

// What a checked closure gives each turn.
pub spec fn is_ready(closure: Closure, holders: Holders, employee: Employee) -> Bool {
  terms.is_complete(closure, employee) and are_employees(closure, holders)
}

spec fn are_employees(closure: Closure, holders: Holders) -> Bool {
  every _, holder in holders { closure.employees.has(holder) }
}

// There's one job for each of their choices, in order.
spec fn is_shortlist(closure: Closure, employee: Employee, jobs: [read PositionId]) -> Bool {
  jobs.size == employee.choices.size and every rank, job in jobs {
    terms.covers(closure, employee.choices[rank], job) and terms.can_judge(closure, employee, job)
  }
}

// The job suits them, and it's either vacant or held by someone whom they may displace.
pub spec fn is_available(
  closure: Closure,
  holders: Holders,
  employee: Employee,
  job: PositionId,
) -> Bool {
  suits(closure, employee, job)
    and if holders.get(job) is some(holder) { may_displace(closure, employee, holder) }
}

// Jobs are given from the earliest tier that has one.
pub table Tier       | order: Int {
  unreserved_vacancy | 1
  reserved_vacancy   | 2
  filled_job         | 3
}

pub spec fn tier(closure: Closure, holders: Holders, job: PositionId) -> Tier {
  if holders.has(job) { return :filled_job }
  if terms.is_reserved(closure, job) { :reserved_vacancy } else { :unreserved_vacancy }
}

// They get the job through this choice. No available job that any of their choices covers beats it,
// even one that isn't on the shortlist. The earlier tier wins, and otherwise rank decides.
pub spec fn is_best_of_all_choices(
  closure: Closure,
  holders: Holders,
  employee: Employee,
  choice: Choice,
  job: PositionId,
) -> Bool {
  terms.covers(closure, choice, job)
    and is_closest(closure, holders, employee, choice, job)
    and is_available(closure, holders, employee, job)
    and employee.choices.find(choice) is some(rank)
    and every other_rank, other_choice in employee.choices {
      every other, _ in closure.positions {
        if terms.covers(closure, other_choice, other)
            and is_available(closure, holders, employee, other) {
          (tier(closure, holders, job).order, rank)
            <= (tier(closure, holders, other).order, other_rank)
        }
      }
    }
}

// No other available job on the shortlist beats this one. The earlier tier wins, and otherwise rank
// decides.
spec fn is_best_on_shortlist(
  closure: Closure,
  holders: Holders,
  employee: Employee,
  jobs: [read PositionId],
  job: PositionId,
) -> Bool {
  is_available(closure, holders, employee, job) and any rank, listed in jobs {
    listed == job and every other_rank, other in jobs {
      if is_available(closure, holders, employee, other) {
        (tier(closure, holders, job).order, rank)
          <= (tier(closure, holders, other).order, other_rank)
      }
    }
  }
}

// It's the best job on the shortlist, or it's none and no job there is available.
spec fn is_best_on_shortlist_or_none(
  closure: Closure,
  holders: Holders,
  employee: Employee,
  jobs: [read PositionId],
  chosen: PositionId?,
) -> Bool {
  match chosen {
    some(job) => is_best_on_shortlist(closure, holders, employee, jobs, job)
    none => every job in jobs { not is_available(closure, holders, employee, job) }
  }
}

// It's the first reason that applies, anyone whom it names holds the job, and a reserved one is
// vacant.
pub spec fn is_reason(
  closure: Closure,
  holders: Holders,
  employee: Employee,
  job: PositionId,
  reason: Obstacle,
) -> Bool {
  opaque

  terms.is_first_obstacle(closure, employee, job, reason)
    and if terms.named_holder(reason) is some(holder) { holders.get(job) == holder }
    and if reason is :reserved { not holders.has(job) }
}

// These are their first choices, each with its reason. Only a vacancy that they got comes first,
// and only an unreserved one comes before a reserved one.
pub spec fn explains(
  closure: Closure,
  holders: Holders,
  employee: Employee,
  chosen: PositionId?,
  passed_over: [PassedOver],
) -> Bool {
  every rank, passed in passed_over {
    employee.choices.get(rank) == terms.choice_for(passed.position, passed.choice)
      and is_reason(closure, holders, employee, passed.position, passed.reason)
      and is_closest(
        closure,
        holders,
        employee,
        terms.choice_for(passed.position, passed.choice),
        passed.position,
      )
      and if passed.reason is :vacancy_first(_) { chosen is some(job) and not holders.has(job) }
      and if passed.reason is :reserved {
        chosen is some(job) and tier(closure, holders, job) is :unreserved_vacancy
      }
  }
}

// What's best on the shortlist is best among all the jobs that they chose.
pub proof fn shortlist_is_enough(
  closure: Closure,
  holders: Holders,
  employee: Employee,
  jobs: [read PositionId],
  chosen: PositionId?,
) {
  require jobs.size == employee.choices.size, are_closest(closure, holders, employee, jobs)
  require is_best_on_shortlist_or_none(closure, holders, employee, jobs, chosen)
  claim match chosen {
    some(job) => jobs.find(job) is some(rank)
      and employee.choices.find(employee.choices[rank]) == rank
      and is_best_of_all_choices(closure, holders, employee, employee.choices[rank], job)
    none => every job, _ in closure.positions {
      if terms.chose(closure, employee, job) { not is_available(closure, holders, employee, job) }
    }
  }

  // If any job of a choice is available, so is its closest, and that's in no later tier.
  prove every rank, choice in employee.choices {
    every other, _ in closure.positions {
      if terms.covers(closure, choice, other) and is_available(closure, holders, employee, other) {
        is_available(closure, holders, employee, jobs[rank])
          and tier(closure, holders, jobs[rank]).order <= tier(closure, holders, other).order
      }
    }
  }
}
