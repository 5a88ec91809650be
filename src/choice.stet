// One person's turn: which of their choices they can have, and which one they get.
part proofs/choice

import ./closure { Choice, Closure, Employee, EmployeeId, KindChoice, Kinds, Km, PositionId }
import ./terms { may_displace, suits }

// Who holds each filled position, at some point in the settlement.
pub type Holders = Map<PositionId, EmployeeId>

// Why someone can't have a position.
pub type Obstacle =
  | depot_closing
  | lacks_qualification(Text)
  | too_far(Km)
  | holder_protected(EmployeeId)
  | holder_not_junior(EmployeeId)
  | vacancy_first(EmployeeId)  // They could displace this holder, but a vacancy suits them.
  | reserved                   // It's a reserved vacancy, and one that isn't reserved suits them.

pub data PassedOver {
  position: PositionId,  // For a kind, this is its closest position.
  reason: Obstacle,
  choice: KindChoice? = none,  // This is none if they chose the position by its id.
}

// What a checked closure gives each turn.
pub spec fn is_ready(closure: Closure, holders: Holders, employee: Employee) -> Bool {
  terms.is_complete(closure, employee) and are_employees(closure, holders)
}

spec fn are_employees(closure: Closure, holders: Holders) -> Bool {
  every _, holder in holders { closure.employees.has(holder) }
}

// There's one job for each of their choices, in order.
spec fn is_shortlist(closure: Closure, employee: Employee, jobs: [read PositionId]) -> Bool {
  jobs.size == employee.choices.size and every rank, job in jobs {
    terms.covers(closure, employee.choices[rank], job) and terms.can_judge(closure, employee, job)
  }
}

// Jobs are given from the lowest tier: unreserved vacancies, then reserved ones, then filled jobs.
pub spec fn tier(closure: Closure, holders: Holders, job: PositionId) -> Int {
  if holders.has(job) { 2 } else if terms.is_reserved(closure, job) { 1 } else { 0 }
}

// No available job among their choices beats this one, which they get through this choice. The
// lower tier wins, and otherwise rank decides.
pub spec fn is_best_job(
  closure: Closure,
  holders: Holders,
  employee: Employee,
  choice: Choice,
  job: PositionId,
) -> Bool {
  terms.covers(closure, choice, job)
    and is_closest(closure, holders, employee, choice, job)
    and is_available(closure, holders, employee, job)
    and employee.choices.find(choice) is some(rank)
    and every other_rank, other_choice in employee.choices {
      every other, _ in closure.positions {
        if terms.covers(closure, other_choice, other)
            and is_available(closure, holders, employee, other) {
          (tier(closure, holders, job), rank) <= (tier(closure, holders, other), other_rank)
        }
      }
    }
}

// The job suits them, and it's either vacant or held by someone whom they may displace.
pub spec fn is_available(
  closure: Closure,
  holders: Holders,
  employee: Employee,
  job: PositionId,
) -> Bool {
  suits(closure, employee, job)
    and if holders.get(job) is some(holder) { may_displace(closure, employee, holder) }
}

// No other available job on the shortlist beats this one. The lower tier wins, and
// otherwise rank decides.
spec fn is_best_choice(
  closure: Closure,
  holders: Holders,
  employee: Employee,
  jobs: [read PositionId],
  job: PositionId,
) -> Bool {
  is_available(closure, holders, employee, job) and any rank, listed in jobs {
    listed == job and every other_rank, other in jobs {
      if is_available(closure, holders, employee, other) {
        (tier(closure, holders, job), rank) <= (tier(closure, holders, other), other_rank)
      }
    }
  }
}

// It's their best choice, or it's none and no choice is available.
spec fn is_entitlement(
  closure: Closure,
  holders: Holders,
  employee: Employee,
  jobs: [read PositionId],
  chosen: PositionId?,
) -> Bool {
  match chosen {
    some(job) => is_best_choice(closure, holders, employee, jobs, job)
    none => every job in jobs { not is_available(closure, holders, employee, job) }
  }
}

// It's the first reason that applies, anyone whom it names holds the job, and a reserved one is
// vacant.
pub spec fn is_reason(
  closure: Closure,
  holders: Holders,
  employee: Employee,
  job: PositionId,
  reason: Obstacle,
) -> Bool {
  opaque

  terms.is_first_obstacle(closure, employee, job, reason)
    and if terms.named_holder(reason) is some(holder) { holders.get(job) == holder }
    and if reason is :reserved { not holders.has(job) }
}

// How far they get towards the job, numbered as its reason is. They get farthest with a vacancy
// that isn't reserved.
pub spec fn stage_reached(
  closure: Closure,
  holders: Holders,
  employee: Employee,
  job: PositionId,
) -> Int {
  if not terms.remains(closure, job) { return 0 }
  if any needed in closure.positions[job].requires { not employee.qualifications.has(needed) } {
    return 1
  }

  if not suits(closure, employee, job) { return 2 }
  holder = holders.get(job) else return if terms.is_reserved(closure, job) { 6 } else { 7 }
  if closure.employees.get(holder) is some(colleague) and colleague.is_protected { return 3 }
  if may_displace(closure, employee, holder) { 5 } else { 4 }
}

// They get farther towards the job than the other. A tie goes to the more junior holder if the
// holder matters, to the better pay between vacancies, and otherwise to the first id.
pub spec fn is_closer(
  closure: Closure,
  holders: Holders,
  employee: Employee,
  job: PositionId,
  other: PositionId,
) -> Bool {
  stage = stage_reached(closure, holders, employee, job)
  other_stage = stage_reached(closure, holders, employee, other)
  if stage != other_stage { return stage > other_stage }
  if 3 <= stage <= 5 {
    return terms.goes_before(closure, holders[other], holders[job])
  }

  if stage >= 6 { terms.is_better_vacancy(closure, job, other) } else { job < other }
}

// The choice covers the job, and none that's closer.
pub spec fn is_closest(
  closure: Closure,
  holders: Holders,
  employee: Employee,
  choice: Choice,
  job: PositionId,
) -> Bool {
  opaque

  terms.covers(closure, choice, job) and every other, _ in closure.positions {
    if terms.covers(closure, choice, other) {
      not is_closer(closure, holders, employee, other, job)
    }
  }
}

// These are the closest jobs of their first choices.
pub spec fn are_closest(
  closure: Closure,
  holders: Holders,
  employee: Employee,
  jobs: [read PositionId],
) -> Bool {
  every rank, job in jobs {
    employee.choices.get(rank) is some(choice)
      and is_closest(closure, holders, employee, choice, job)
  }
}

// These are their first choices, each with its reason. Only a vacancy that they got comes first,
// and only an unreserved one comes before a reserved one.
pub spec fn explains(
  closure: Closure,
  holders: Holders,
  employee: Employee,
  chosen: PositionId?,
  passed_over: [PassedOver],
) -> Bool {
  every rank, passed in passed_over {
    employee.choices.get(rank) == terms.choice_for(passed.position, passed.choice)
      and is_reason(closure, holders, employee, passed.position, passed.reason)
      and is_closest(
        closure,
        holders,
        employee,
        terms.choice_for(passed.position, passed.choice),
        passed.position,
      )
      and if passed.reason is :vacancy_first(_) { chosen is some(job) and not holders.has(job) }
      and if passed.reason is :reserved { chosen is some(job) and tier(closure, holders, job) == 0 }
  }
}

// Returns the position that each of their choices comes down to on this turn.
pub fn shortlist(
  closure: Closure,
  kinds: Kinds,
  holders: Holders,
  employee: Employee,
) -> List<read PositionId> {
  from kinds, employee
  proved require is_ready(closure, holders, employee) and terms.lists_its_kinds(closure, kinds)
  claim is_shortlist(closure, employee, result) and are_closest(closure, holders, employee, result)

  var jobs = List<read PositionId>()
  for rank, choice in employee.choices {
    invariant jobs.size == rank and are_closest(closure, holders, employee, jobs)

    jobs.push(match choice {
      :position(job) => job
      :kind(wanted) => closest(closure, holders, employee, kinds[wanted])
    })
  }

  jobs
}

// Returns the shortlist's best suitable vacancy that isn't reserved, or else its best one that is,
// or else its best job that they may take from the holder. So no suitable vacancy stays open
// while they displace someone or go without a job.
pub fn choose(
  closure: Closure,
  holders: Holders,
  employee: Employee,
  jobs: [read PositionId],
) -> PositionId? {
  proved require are_employees(closure, holders) and is_shortlist(closure, employee, jobs)
  claim is_entitlement(closure, holders, employee, jobs, result)

  var reserved: PositionId? = none, to_take: PositionId? = none
  spec var reserved_rank = 0, take_rank = 0
  for rank, choice in jobs {
    invariant every earlier in 0..rank {
      if is_available(closure, holders, employee, jobs[earlier]) {
        if holders.has(jobs[earlier]) {
          to_take is not none and take_rank <= earlier
        } else {
          terms.is_reserved(closure, jobs[earlier])
            and reserved is not none
            and reserved_rank <= earlier
        }
      }
    }

    invariant if reserved is some(job) {
      0 <= reserved_rank < rank
        and jobs[reserved_rank] == job
        and is_available(closure, holders, employee, job)
        and tier(closure, holders, job) == 1
    }

    invariant if to_take is some(job) {
      0 <= take_rank < rank
        and jobs[take_rank] == job
        and is_available(closure, holders, employee, job)
    }

    if obstacle(closure, holders, employee, choice) is not none { continue }
    if not holders.has(choice) {
      if not closure.positions[choice].is_reserved { return choice }
      if reserved is none {
        reserved = choice
        spec reserved_rank = rank
      }
    } else if to_take is none {
      to_take = choice
      spec take_rank = rank
    }
  }

  reserved else to_take
}

// Explains each choice that's ranked above the one that `choose` gave, or all of them if it gave
// none.
pub fn passed_over(
  closure: Closure,
  holders: Holders,
  employee: Employee,
  jobs: [read PositionId],
  chosen: PositionId?,
) -> List<PassedOver> {
  proved require are_employees(closure, holders) and is_shortlist(closure, employee, jobs)
  proved require are_closest(closure, holders, employee, jobs)
  proved require is_entitlement(closure, holders, employee, jobs, chosen)
  claim explains(closure, holders, employee, chosen, result)
  claim if chosen is some(job) { jobs.find(job) == result.size } else { jobs.size == result.size }

  var passed = List<PassedOver>()
  for rank, position in jobs {
    invariant every earlier in 0..rank { jobs[earlier] != chosen }

    if position == chosen { break }
    reason = obstacle(closure, holders, employee, position)
      else drawback(closure, holders, position)
      else panic("they'd have taken a suitable vacancy that isn't reserved")
    passed.push(PassedOver { position, reason, choice: employee.choices[rank].as_kind() })
  }

  passed
}

// A position, and why they'd pass it over. Only an unreserved vacancy that suits them has no
// reason.
data Prospect { position: read PositionId, reason: Obstacle? }

// Returns the one position that stands for a kind on this turn. If they can have any of its jobs,
// it's the one that they'd take, and otherwise it's the one whose reason they're given.
fn closest(
  closure: Closure,
  holders: Holders,
  employee: Employee,
  jobs: [PositionId],
) -> read PositionId {
  from jobs
  proved require are_employees(closure, holders) and jobs.size > 0
  proved require every job in jobs { terms.can_judge(closure, employee, job) }
  claim jobs.has(result)
  claim every job in jobs { not is_closer(closure, holders, employee, job, result) }

  var best = prospect(closure, holders, employee, jobs[0])
  for at in 1..jobs.size {
    invariant jobs.has(best.position) and is_prospect(closure, holders, employee, best)
    invariant every earlier in 0..at {
      not is_closer(closure, holders, employee, jobs[earlier], best.position)
    }

    next = prospect(closure, holders, employee, jobs[at])
    proof prospects_compare(closure, holders, employee, next, best)
    if next.is_closer_than(best, closure) { best = next }
  }

  best.position
}

fn prospect(closure: Closure, holders: Holders, employee: Employee, job: PositionId) -> Prospect {
  from job
  proved require are_employees(closure, holders) and terms.can_judge(closure, employee, job)
  claim result.position == job and is_prospect(closure, holders, employee, result)

  reason = obstacle(closure, holders, employee, job) else drawback(closure, holders, job)
  Prospect { position: job, reason }
}

fn Prospect.is_closer_than(self, other: Prospect, closure: Closure) -> Bool {
  if @stage() != other.stage() { return @stage() > other.stage() }
  if @holder() is some(ours) and other.holder() is some(theirs) {
    return (closure.employees[ours].service_date, ours)
      > (closure.employees[theirs].service_date, theirs)
  }

  if @reason is none | some(:reserved) {
    (pay, other_pay) = (closure.positions[@position].pay, closure.positions[other.position].pay)
    if pay != other_pay { return pay > other_pay }
  }

  @position < other.position
}

// Returns how many of the tests for a job it passes, in the order that they're made.
fn Prospect.stage(self) -> Int {
  match @reason {
    some(:depot_closing) => 0
    some(:lacks_qualification(_)) => 1
    some(:too_far(_)) => 2
    some(:holder_protected(_)) => 3
    some(:holder_not_junior(_)) => 4
    some(:vacancy_first(_)) => 5
    some(:reserved) => 6
    none => 7
  }
}

// Returns the holder that its reason names.
fn Prospect.holder(self) -> read EmployeeId? {
  match try @reason {
    :depot_closing | :lacks_qualification(_) | :too_far(_) | :reserved => none
    :holder_protected(holder) | :holder_not_junior(holder) | :vacancy_first(holder) => holder
  }
}

// Returns why they'd pass over a job that they could have, if they're given a better one.
fn drawback(closure: Closure, holders: Holders, job: PositionId) -> Obstacle? {
  if holders.get(job) is some(holder) { return :vacancy_first(holder) }
  if closure.positions[job].is_reserved { :reserved } else { none }
}

fn obstacle(
  closure: Closure,
  holders: Holders,
  employee: Employee,
  choice: PositionId,
) -> Obstacle? {
  proved require are_employees(closure, holders) and terms.can_judge(closure, employee, choice)
  claim (result is none) == is_available(closure, holders, employee, choice)
  claim if result is some(reason) {
    is_reason(closure, holders, employee, choice, reason)
      and reason is not :vacancy_first(_) | :reserved
  }

  if job_obstacle(closure, employee, choice) is some(reason) { return reason }

  holder_id = try holders.get(choice)
  holder = closure.employees[holder_id]
  if holder.is_protected { return :holder_protected(holder_id) }
  if holder.service_date <= employee.service_date { return :holder_not_junior(holder_id) }
  none
}

// Returns what rules the job out for this person, whoever holds it.
fn job_obstacle(closure: Closure, employee: Employee, choice: PositionId) -> Obstacle? {
  proved require terms.can_judge(closure, employee, choice)
  claim (result is none) == suits(closure, employee, choice)
  claim if result is some(reason) {
    terms.is_first_obstacle(closure, employee, choice, reason)
      and reason is :depot_closing | :lacks_qualification(_) | :too_far(_)
  }

  position = closure.positions[choice]
  if position.depot == closure.closing_depot { return :depot_closing }
  if position.requires.first_where(needed => not employee.qualifications.has(needed))
      is some(missing) {
    return :lacks_qualification(missing)
  }

  limit = try employee.travel_limit_km
  km = closure.km_between(closure.positions[employee.position].depot, position.depot)
    else panic("a checked closure has every distance that a travel limit needs")
  if km > limit { :too_far(km) } else { none }
}
