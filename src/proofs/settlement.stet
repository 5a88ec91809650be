// Why the guarantees hold: what's true between turns, and that each turn keeps it true.
part of settlement

// Everyone who has had their turn goes before everyone who's still waiting.
spec fn seniors_went_first(closure: Closure, outcomes: Outcomes) -> Bool {
  every id, _ in outcomes { closure.employees.has(id) } and every a, _ in closure.employees {
    every b, _ in closure.employees {
      if outcomes.has(a) and not outcomes.has(b) { goes_before(closure, a, b) }
    }
  }
}

// The holders agree with the outcomes so far, and with the input for those still waiting.
spec fn holders_agree(closure: Closure, holders: Holders, outcomes: Outcomes) -> Bool {
  every position, holder in holders {
    closure.employees.get(holder) is some(employee) and match outcomes.get(holder) {
      some(outcome) => holds(outcome, position) or not remains(closure, position)
      none => employee.position == position
    }
  }
    and every id, outcome in outcomes {
      match outcome {
        :stays(stay) => holders.get(stay.position) == id
        :moves(move) => holders.get(move.to) == id
        :no_job(_) => true
      }
    }
    and every id, employee in closure.employees {
      holders.get(employee.position) is some(holder)
        and (holder == id
          or (remains(closure, employee.position)
            and is_fair_loss(closure, outcomes, id, employee.position, holder)))
    }
}

// What stood in someone's way on their turn still does.
spec fn obstacles_last(closure: Closure, holders: Holders, outcomes: Outcomes) -> Bool {
  every id, employee in closure.employees {
    if outcomes.get(id) is some(outcome) and found_no_vacancy(outcome) {
      every job, _ in closure.positions {
        if chose(closure, employee, job) and suits(closure, employee, job) {
          holders.get(job) is some(holder)
            and (outcome is :moves(_) or not may_displace(closure, employee, holder))
            and no_junior_took_vacancy(closure, outcomes, employee, job)
        }
      }
    }
  }
}

// Whoever finds no vacancy found a holder in each job that suits them.
proof fn turn_met_obstacles(closure: Closure, holders: Holders, id: EmployeeId, outcome: Outcome) {
  require closure.employees.has(id), is_turn(closure, holders, id, outcome)
  claim every job, _ in closure.positions {
    if found_no_vacancy(outcome)
        and chose(closure, closure.employees[id], job)
        and suits(closure, closure.employees[id], job) {
      holders.get(job) is some(holder)
        and (outcome is :moves(_) or not may_displace(closure, closure.employees[id], holder))
    }
  }
}

// What `take_turn` gives.
spec fn is_turn(closure: Closure, holders: Holders, id: EmployeeId, outcome: Outcome) -> Bool {
  employee = closure.employees.get(id) else return false
  holder = holders.get(employee.position) else return false
  keeps_job = holder == id and remains(closure, employee.position)
  match outcome {
    :stays(stay) => keeps_job and stay.position == employee.position
    :moves(move) => not keeps_job
      and move.from == employee.position
      and (if holder == id { move.displaced_by is none } else { move.displaced_by == holder })
      and move.displaces == holders.get(move.to)
      and choice.is_best_of_all_choices(
        closure,
        holders,
        employee,
        choice_for(move.to, move.choice),
        move.to,
      )
      and closure.positions.get(move.from) is some(before)
      and closure.positions.get(move.to) is some(after)
      and move.pay == after.pay
      and move.pay + move.protected_pay == max(before.pay, after.pay)
      and move.was_reserved == (not holders.has(move.to) and after.is_reserved)
    :no_job(no_job) => not keeps_job
      and no_job.from == employee.position
      and (if holder == id { no_job.displaced_by is none } else { no_job.displaced_by == holder })
      and every job, _ in closure.positions {
        if chose(closure, employee, job) {
          not choice.is_available(closure, holders, employee, job)
        }
      }
  }
}

// The reasons that `take_turn` gives.
spec fn explains_turn(
  closure: Closure,
  holders: Holders,
  id: EmployeeId,
  outcome: Outcome,
) -> Bool {
  opaque

  employee = closure.employees.get(id) else return false
  match outcome {
    :stays(_) => true
    :moves(move) => employee.choices.find(choice_for(move.to, move.choice)) == move.passed_over.size
      and choice.explains(closure, holders, employee, move.to, move.passed_over)
    :no_job(no_job) => employee.choices.size == no_job.passed_over.size
      and choice.explains(closure, holders, employee, none, no_job.passed_over)
  }
}

// Once everyone has had their turn, each holder who stood in someone's way ends up with that job.
proof fn vacancies_came_first(closure: Closure, holders: Holders, outcomes: Outcomes) {
  require guarantees.everyone_appears(closure, outcomes)
  require holders_agree(closure, holders, outcomes), obstacles_last(closure, holders, outcomes)
  claim guarantees.vacancies_come_first(closure, outcomes)
}

// A junior who keeps their job had it on every turn, so it was open to the claimant.
proof fn juniors_are_not_spared(closure: Closure, holders: Holders, outcomes: Outcomes) {
  require holders_agree(closure, holders, outcomes), guarantees.losses_are_fair(closure, outcomes)
  require guarantees.moves_are_proper(closure, outcomes),
    guarantees.everyone_gets_their_best_choice(closure, outcomes)
  claim guarantees.no_junior_is_spared(closure, outcomes)

  prove every id, outcome in outcomes {
    if outcome is :moves(move) { guarantees.is_best_of_kind(closure, outcomes, id, move) }
  }

  prove every id, claimant in closure.employees {
    every other, colleague in closure.employees {
      if outcomes.get(other) is some(:stays(_))
          and suits(closure, claimant, colleague.position)
          and may_displace(closure, claimant, other) {
        guarantees.was_open(closure, outcomes, id, colleague.position)
      }
    }
  }
}

// An unreserved vacancy that was still open would have been a better choice.
proof fn reservations_are_kept(closure: Closure, outcomes: Outcomes) {
  require guarantees.everyone_gets_their_best_choice(closure, outcomes)
  claim guarantees.reserved_vacancies_come_last(closure, outcomes)
}
