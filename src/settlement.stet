// Settles everyone's claim, one turn at a time, and follows the chains through the outcomes.
part proofs/settlement, proofs/turns, proofs/chains

import json { Json }
import ./choice { PassedOver }
import ./closure { Closure, EmployeeId, Holders, KindChoice, Pay, PositionId, PositionsByKind }
import ./guarantees { Outcomes, found_no_vacancy, holds, is_fair_loss, no_junior_took_vacancy }
import ./links
import ./terms { choice_for, chose, goes_before, may_displace, remains, suits }

pub type Outcome = stays(Stay) | moves(Move) | no_job(NoJob)

pub data Stay { position: PositionId }

pub data Move {
  from: PositionId,
  to: PositionId,
  displaced_by: EmployeeId?,  // This is none if their own depot closed.
  displaces: EmployeeId?,     // This is none if they took a vacancy.
  pay: Pay,                   // This is what the new position pays.
  protected_pay: Pay,         // This is paid on top, so that they earn no less than before.
  passed_over: List<PassedOver>,
  choice: KindChoice? = none,  // This is none if they chose the position by its id.
  was_reserved: Bool = false,  // They took a vacancy that was reserved.
}

pub Move is Json { omits_defaults = true }

pub data NoJob { from: PositionId, displaced_by: EmployeeId?, passed_over: List<PassedOver> }

pub Outcome is Json { tag = :member("outcome") }

// The outcomes are in order of seniority.
pub type Settlement { pub readonly outcomes: Map<EmployeeId, Outcome> }
  claim links.are_sound(@outcomes)

// Returns the position that they hold afterwards.
pub fn Outcome.job(self) -> PositionId? {
  claim if result is some(position) { holds(self, position) } else { self is :no_job(_) }

  match self {
    :stays(stay) => stay.position
    :moves(move) => move.to
    :no_job(_) => none
  }
}

pub fn Outcome.displaced_by(self) -> EmployeeId? {
  match self {
    :stays(_) => none
    :moves(move) => move.displaced_by
    :no_job(no_job) => no_job.displaced_by
  }
}

pub fn Outcome.displaces(self) -> EmployeeId? {
  if self is :moves(move) { move.displaces } else { none }
}

// Returns a chain for each person at the closing depot, in order of seniority. It begins with them,
// and each person in it displaced the next. Everyone who lost their job is in exactly one.
pub fn Settlement.chains(self) -> List<List<EmployeeId>> {
  claim never panics
  claim terminates
  claim every chain in result { links.is_full_chain(@outcomes, chain) }
  claim links.cover_every_loss(@outcomes, result)
  claim links.repeat_nobody(result)
  claim links.are_in_order(@outcomes, result)

  var chains = List<List<EmployeeId>>()
  for id, outcome in @outcomes {
    invariant every chain in chains {
      links.is_full_chain(@outcomes, chain) and not _rest.has(chain[0])
    }

    invariant every other, _ in @outcomes {
      if starts_chain(@outcomes, other) and not _rest.has(other) {
        any chain in chains { chain[0] == other }
      }
    }

    if outcome is :stays(_) or outcome.displaced_by() is not none { continue }
    chains.push(@chain_from(id))
  }

  proof losses_are_covered(@outcomes, chains)
  proof nobody_is_repeated(@outcomes, chains)
  chains
}

fn Settlement.chain_from(self, first: EmployeeId) -> List<EmployeeId> {
  proved require starts_chain(@outcomes, first)
  claim links.is_full_chain(@outcomes, result) and result[0] == first

  var chain: List<EmployeeId> = [first]
  while @outcomes[chain[chain.size - 1]].displaces() is some(junior) {
    invariant links.is_chain(@outcomes, chain) and chain[0] == first
    invariant chain.size <= links.turn_of(@outcomes, chain[chain.size - 1]) + 1
    decreases @outcomes.size - chain.size

    chain.push(junior)
  }

  chain
}

// Returns the start of a chain, as far as this employee. For one who stays, that's only themselves.
// Returns none if there's no such employee.
pub fn Settlement.chain_behind(self, id: EmployeeId) -> List<EmployeeId>? {
  claim never panics
  claim terminates
  claim (result is not none) == @outcomes.has(id)
  claim if result is some(chain) {
    links.is_chain(@outcomes, chain) and chain[chain.size - 1] == id
  }

  if not @outcomes.has(id) { return none }

  var trail: List<EmployeeId> = [id]
  while @outcomes[trail[trail.size - 1]].displaced_by() is some(senior) {
    invariant trail.size > 0 and trail[0] == id and every link in trail { @outcomes.has(link) }
    invariant every at in 1..trail.size { links.displacer(@outcomes, trail[at - 1]) == trail[at] }
    invariant trail.size + links.turn_of(@outcomes, trail[trail.size - 1]) <= @outcomes.size
    decreases @outcomes.size - trail.size

    trail.push(senior)
  }

  trail.reversed()
}

// Fails with a closure.Mistake if the facts don't make sense together.
//
// One pass in order of seniority follows every displacement to its end. Only a junior can be
// displaced, so their turn is still to come, and nobody whose turn is over can be moved again.
pub fn settle(closure: Closure) -> Settlement {
  claim never panics
  claim terminates
  claim succeeds == terms.is_sound(closure)
  claim if succeeds { guarantees.everyone_appears(closure, result.outcomes) }
  claim if succeeds { guarantees.no_job_is_shared(closure, result.outcomes) }
  claim if succeeds { guarantees.losses_are_fair(closure, result.outcomes) }
  claim if succeeds { guarantees.moves_are_proper(closure, result.outcomes) }
  claim if succeeds {
    guarantees.the_jobless_had_no_option(closure, result.outcomes)
  }

  claim if succeeds { guarantees.vacancies_come_first(closure, result.outcomes) }
  claim if succeeds {
    guarantees.seniors_are_listed_first(closure, result.outcomes)
  }

  claim if succeeds {
    guarantees.everyone_gets_their_best_choice(closure, result.outcomes)
  }

  claim if succeeds { guarantees.reasons_are_right(closure, result.outcomes) }
  claim if succeeds { guarantees.no_junior_is_spared(closure, result.outcomes) }
  claim if succeeds {
    guarantees.reserved_vacancies_come_last(closure, result.outcomes)
  }

  claim if succeeds {
    guarantees.reserved_moves_are_marked(closure, result.outcomes)
  }

  roster = closure.checked_roster()
  var holders = take roster.holders, outcomes = Outcomes()
  order = by_seniority(closure)
  for turn, id in order {
    invariant every at, other in order { outcomes.has(other) == (at < turn) }
    invariant seniors_went_first(closure, outcomes)
    invariant holders_agree(closure, holders, outcomes)
    invariant guarantees.losses_are_fair(closure, outcomes)
    invariant guarantees.moves_are_proper(closure, outcomes)
    invariant guarantees.reserved_moves_are_marked(closure, outcomes)
    invariant obstacles_last(closure, holders, outcomes)
    invariant guarantees.seniors_are_listed_first(closure, outcomes)
    invariant guarantees.everyone_gets_their_best_choice(closure, outcomes)
    invariant guarantees.reasons_are_right(closure, outcomes)

    outcome = take_turn(closure, roster.by_kind, holders, id)
    proof turn_met_obstacles(closure, holders, id, outcome)  // This keeps the search short.
    proof turn_gives_best_left(closure, holders, outcomes, id, outcome)
    proof turn_is_explained(closure, holders, outcomes, id, outcome)
    spec earlier = outcomes

    if outcome is :moves(move) { holders[move.to] = id }
    outcomes[id] = outcome
    proof best_choices_last(closure, earlier, outcomes, id)
    proof reasons_last(closure, earlier, outcomes, id)
  }

  proof vacancies_came_first(closure, holders, outcomes)  // This keeps the search short.
  proof juniors_are_not_spared(closure, holders, outcomes)
  proof reservations_are_kept(closure, outcomes)
  proof links_are_sound(closure, holders, outcomes)
  Settlement { outcomes }
}

// Ties go by id, so that the order of the input never matters.
fn by_seniority(closure: Closure) -> List<EmployeeId> {
  claim every id, _ in closure.employees { result.has(id) }
  claim every id in result { closure.employees.has(id) }
  claim every later, junior in result {
    every senior in result[..later] { goes_before(closure, senior, junior) }
  }

  closure.employees.keys().sorted_by(id => (closure.employees[id].service_date, id))
}

fn take_turn(
  closure: Closure,
  by_kind: PositionsByKind,
  holders: Holders,
  id: EmployeeId,
) -> Outcome {
  proved require closure.employees.has(id)
    and choice.is_ready(closure, holders, closure.employees[id])
  proved require holders.has(closure.employees[id].position)
  proved require terms.lists_its_kinds(closure, by_kind)
  claim is_turn(closure, holders, id, result)
  claim explains_turn(closure, holders, id, result)

  employee = closure.employees[id]
  from = employee.position
  displaced_by: EmployeeId? = if holders[from] == id { none } else { holders[from] }
  if displaced_by is none and closure.positions[from].depot != closure.closing_depot {
    return :stays(Stay { position: from })
  }

  jobs = choice.shortlist(closure, by_kind, holders, employee)
  chosen = choice.choose(closure, holders, employee, jobs)
  passed_over = choice.passed_over(closure, holders, employee, jobs, chosen)
  proof choice.shortlist_is_enough(closure, holders, employee, jobs, chosen)
  to = chosen else return :no_job(NoJob { from, displaced_by, passed_over })
  pay = closure.positions[to].pay
  protected_pay = pay_shortfall(closure.positions[from].pay, pay)
  kind = employee.choices[passed_over.size].as_kind()  // It's the first that wasn't passed over.
  :moves(Move {
    from,
    to,
    displaced_by,
    displaces: holders.get(to),
    pay,
    protected_pay,
    passed_over,
    choice: kind,
    was_reserved: not holders.has(to) and closure.positions[to].is_reserved,
  })
}

fn pay_shortfall(old_pay: Pay, new_pay: Pay) -> Pay {
  if new_pay < old_pay { old_pay - new_pay } else { 0 }
}
