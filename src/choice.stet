// One person's turn: which of their choices they can have, and which one they get.
//
// A turn has three steps. `shortlist` brings each choice down to one position, `choose` picks from
// those, and `passed_over` says why they didn't get one that they ranked higher. The spec functions
// that the claims use are in proofs/.
part proofs/choice, proofs/closest

import ./closure {
  Choice, Closure, Employee, EmployeeId, Holders, KindChoice, Km, PositionId, PositionsByKind,
}
import ./terms { may_displace, suits }

// Why someone can't have a position.
pub type Obstacle =
  | depot_closing
  | lacks_qualification(Text)
  | too_far(Km)
  | holder_protected(EmployeeId)
  | holder_not_junior(EmployeeId)
  | vacancy_first(EmployeeId)  // They could displace this holder, but a vacancy suits them.
  | reserved                   // It's a reserved vacancy, and one that isn't reserved suits them.

pub data PassedOver {
  position: PositionId,  // For a kind, this is its closest position.
  reason: Obstacle,
  choice: KindChoice? = none,  // This is none if they chose the position by its id.
}

// Returns the position that each of their choices comes down to on this turn.
pub fn shortlist(
  closure: Closure,
  by_kind: PositionsByKind,
  holders: Holders,
  employee: Employee,
) -> List<read PositionId> {
  from by_kind, employee
  proved require is_ready(closure, holders, employee) and terms.lists_its_kinds(closure, by_kind)
  claim is_shortlist(closure, employee, result) and are_closest(closure, holders, employee, result)

  var jobs = List<read PositionId>()
  for rank, choice in employee.choices {
    invariant jobs.size == rank and are_closest(closure, holders, employee, jobs)

    jobs.push(match choice {
      :position(job) => job
      :kind(wanted) => closest(closure, holders, employee, by_kind[wanted])
    })
  }

  jobs
}

// Returns the shortlist's best suitable vacancy that isn't reserved, or else its best one that is,
// or else its best job that they may take from the holder. So no suitable vacancy stays open
// while they displace someone or go without a job.
pub fn choose(
  closure: Closure,
  holders: Holders,
  employee: Employee,
  jobs: [read PositionId],
) -> PositionId? {
  proved require are_employees(closure, holders) and is_shortlist(closure, employee, jobs)
  claim is_best_on_shortlist_or_none(closure, holders, employee, jobs, result)

  var reserved: PositionId? = none, to_take: PositionId? = none
  spec var reserved_rank = 0, take_rank = 0
  for rank, job in jobs {
    invariant every earlier in 0..rank {
      if is_available(closure, holders, employee, jobs[earlier]) {
        if holders.has(jobs[earlier]) {
          to_take is not none and take_rank <= earlier
        } else {
          terms.is_reserved(closure, jobs[earlier])
            and reserved is not none
            and reserved_rank <= earlier
        }
      }
    }

    invariant if reserved is some(vacancy) {
      0 <= reserved_rank < rank
        and jobs[reserved_rank] == vacancy
        and is_available(closure, holders, employee, vacancy)
        and tier(closure, holders, vacancy) is :reserved_vacancy
    }

    invariant if to_take is some(filled) {
      0 <= take_rank < rank
        and jobs[take_rank] == filled
        and is_available(closure, holders, employee, filled)
    }

    if obstacle(closure, holders, employee, job) is not none { continue }
    if not holders.has(job) {
      if not closure.positions[job].is_reserved { return job }
      if reserved is none {
        reserved = job
        spec reserved_rank = rank
      }
    } else if to_take is none {
      to_take = job
      spec take_rank = rank
    }
  }

  reserved else to_take
}

// Explains each choice that's ranked above the one that `choose` gave, or all of them if it gave
// none.
pub fn passed_over(
  closure: Closure,
  holders: Holders,
  employee: Employee,
  jobs: [read PositionId],
  chosen: PositionId?,
) -> List<PassedOver> {
  proved require are_employees(closure, holders) and is_shortlist(closure, employee, jobs)
  proved require are_closest(closure, holders, employee, jobs)
  proved require is_best_on_shortlist_or_none(closure, holders, employee, jobs, chosen)
  claim explains(closure, holders, employee, chosen, result)
  claim if chosen is some(job) { jobs.find(job) == result.size } else { jobs.size == result.size }

  var passed = List<PassedOver>()
  for rank, position in jobs {
    invariant every earlier in 0..rank { jobs[earlier] != chosen }

    if position == chosen { break }
    reason = obstacle(closure, holders, employee, position)
      else drawback(closure, holders, position)
      else panic("they'd have taken a suitable vacancy that isn't reserved")
    passed.push(PassedOver { position, reason, choice: employee.choices[rank].as_kind() })
  }

  passed
}

// A position, and why they'd pass it over. Only an unreserved vacancy that suits them has no
// reason.
data Prospect { position: read PositionId, reason: Obstacle? }

// Returns the one position that stands for a kind on this turn. If they can have any of its jobs,
// it's the one that they'd take, and otherwise it's the one whose reason they're given.
fn closest(
  closure: Closure,
  holders: Holders,
  employee: Employee,
  jobs: [PositionId],
) -> read PositionId {
  from jobs
  proved require are_employees(closure, holders) and jobs.size > 0
  proved require every job in jobs { terms.can_judge(closure, employee, job) }
  claim jobs.has(result)
  claim every job in jobs { not is_closer(closure, holders, employee, job, result) }

  var best = prospect(closure, holders, employee, jobs[0])
  for at in 1..jobs.size {
    invariant jobs.has(best.position) and is_prospect(closure, holders, employee, best)
    invariant every earlier in 0..at {
      not is_closer(closure, holders, employee, jobs[earlier], best.position)
    }

    next = prospect(closure, holders, employee, jobs[at])
    proof prospects_compare(closure, holders, employee, next, best)
    if next.is_closer_than(best, closure) { best = next }
  }

  best.position
}

fn prospect(closure: Closure, holders: Holders, employee: Employee, job: PositionId) -> Prospect {
  from job
  proved require are_employees(closure, holders) and terms.can_judge(closure, employee, job)
  claim result.position == job and is_prospect(closure, holders, employee, result)

  reason = obstacle(closure, holders, employee, job) else drawback(closure, holders, job)
  Prospect { position: job, reason }
}

fn Prospect.is_closer_than(self, other: Prospect, closure: Closure) -> Bool {
  if @tests_passed() != other.tests_passed() { return @tests_passed() > other.tests_passed() }
  if @holder() is some(ours) and other.holder() is some(theirs) {
    return (closure.employees[ours].service_date, ours)
      > (closure.employees[theirs].service_date, theirs)
  }

  if @reason is none | some(:reserved) {
    (pay, other_pay) = (closure.positions[@position].pay, closure.positions[other.position].pay)
    if pay != other_pay { return pay > other_pay }
  }

  @position < other.position
}

// Returns how many of the tests for a job it passes, in the order that they're made.
fn Prospect.tests_passed(self) -> Int {
  match @reason {
    some(:depot_closing) => 0
    some(:lacks_qualification(_)) => 1
    some(:too_far(_)) => 2
    some(:holder_protected(_)) => 3
    some(:holder_not_junior(_)) => 4
    some(:vacancy_first(_)) => 5
    some(:reserved) => 6
    none => 7
  }
}

// Returns the holder that its reason names.
fn Prospect.holder(self) -> read EmployeeId? {
  match try @reason {
    :depot_closing | :lacks_qualification(_) | :too_far(_) | :reserved => none
    :holder_protected(holder) | :holder_not_junior(holder) | :vacancy_first(holder) => holder
  }
}

// Returns why they'd pass over a job that they could have, if they're given a better one.
fn drawback(closure: Closure, holders: Holders, job: PositionId) -> Obstacle? {
  if holders.get(job) is some(holder) { return :vacancy_first(holder) }
  if closure.positions[job].is_reserved { :reserved } else { none }
}

// Returns why they can't have the job on this turn, or none if they can.
fn obstacle(closure: Closure, holders: Holders, employee: Employee, job: PositionId) -> Obstacle? {
  proved require are_employees(closure, holders) and terms.can_judge(closure, employee, job)
  claim (result is none) == is_available(closure, holders, employee, job)
  claim if result is some(reason) {
    is_reason(closure, holders, employee, job, reason)
      and reason is not :vacancy_first(_) | :reserved
  }

  if job_obstacle(closure, employee, job) is some(reason) { return reason }

  holder_id = try holders.get(job)
  holder = closure.employees[holder_id]
  if holder.is_protected { return :holder_protected(holder_id) }
  if holder.service_date <= employee.service_date { return :holder_not_junior(holder_id) }
  none
}

// Returns what rules the job out for this person, whoever holds it.
fn job_obstacle(closure: Closure, employee: Employee, job: PositionId) -> Obstacle? {
  proved require terms.can_judge(closure, employee, job)
  claim (result is none) == suits(closure, employee, job)
  claim if result is some(reason) {
    terms.is_first_obstacle(closure, employee, job, reason)
      and reason is :depot_closing | :lacks_qualification(_) | :too_far(_)
  }

  position = closure.positions[job]
  if position.depot == closure.closing_depot { return :depot_closing }
  if position.requires.first_where(needed => not employee.qualifications.has(needed))
      is some(missing) {
    return :lacks_qualification(missing)
  }

  limit = try employee.travel_limit_km
  km = closure.km_between(closure.positions[employee.position].depot, position.depot)
    else panic("a checked closure has every distance that a travel limit needs")
  if km > limit { :too_far(km) } else { none }
}
