// What a settlement promises, in terms of the facts that came in and the outcomes that go out.
// `settlement.settle` claims each of these. None of them runs.
import ./choice { PassedOver }
import ./closure { Closure, Employee, EmployeeId, PositionId }
import ./settlement { Move, Outcome }
import ./terms { choice_for, chose, covers, goes_before, is_of_kind, may_displace, remains, suits }

pub type Outcomes = Map<EmployeeId, Outcome>

pub spec fn holds(outcome: Outcome, position: PositionId) -> Bool {
  match outcome {
    :stays(stay) => stay.position == position
    :moves(move) => move.to == position
    :no_job(_) => false
  }
}

// A Map has each key only once, so this says that everyone appears exactly once.
pub spec fn everyone_appears(closure: Closure, outcomes: Outcomes) -> Bool {
  every id, _ in closure.employees { outcomes.has(id) }
    and every id, _ in outcomes { closure.employees.has(id) }
}

pub spec fn seniors_are_listed_first(closure: Closure, outcomes: Outcomes) -> Bool {
  every later in 0..outcomes.size {
    every earlier in 0..later {
      goes_before(closure, outcomes.key_at(earlier), outcomes.key_at(later))
    }
  }
}

pub spec fn no_job_is_shared(closure: Closure, outcomes: Outcomes) -> Bool {
  every position, _ in closure.positions {
    every a, first in outcomes {
      every b, second in outcomes {
        if holds(first, position) and holds(second, position) { a == b }
      }
    }
  }
}

// Someone either keeps a job that remains, or loses theirs to the closure or to a colleague who may
// displace them and who ends up holding it. The outcome says which, and names the colleague.
pub spec fn losses_are_fair(closure: Closure, outcomes: Outcomes) -> Bool {
  every id, outcome in outcomes {
    closure.employees.get(id) is some(employee) and match outcome {
      :stays(stay) => stay.position == employee.position and remains(closure, stay.position)
      :moves(move) => move.from == employee.position
        and is_fair_loss(closure, outcomes, id, move.from, move.displaced_by)
      :no_job(no_job) => no_job.from == employee.position
        and is_fair_loss(closure, outcomes, id, no_job.from, no_job.displaced_by)
    }
  }
}

pub spec fn is_fair_loss(
  closure: Closure,
  outcomes: Outcomes,
  id: EmployeeId,
  from: PositionId,
  displaced_by: EmployeeId?,
) -> Bool {
  displacer = displaced_by else return not remains(closure, from)
  closure.employees.get(displacer) is some(senior)
    and may_displace(closure, senior, id)
    and outcomes.get(displacer) is some(:moves(move))
    and move.to == from
    and move.displaces == id
}

// A move is to a job that they chose and that suits them, and it names whoever held that job. They
// earn the higher of the two positions' pay.
pub spec fn moves_are_proper(closure: Closure, outcomes: Outcomes) -> Bool {
  every id, outcome in outcomes {
    if outcome is :moves(move) {
      closure.employees.get(id) is some(employee) and is_proper_move(closure, employee, move)
    }
  }
}

pub spec fn is_proper_move(closure: Closure, employee: Employee, move: Move) -> Bool {
  before = closure.positions.get(employee.position) else return false
  after = closure.positions.get(move.to) else return false
  chose(closure, employee, move.to)
    and suits(closure, employee, move.to)
    and move.pay == after.pay
    and move.pay + move.protected_pay == max(before.pay, after.pay)
    and match move.displaces {
      some(holder) =>
        may_displace(closure, employee, holder) and closure.employees[holder].position == move.to
      none => every _, colleague in closure.employees { colleague.position != move.to }
    }
}

// Each job that would suit someone without one ends up with a holder whom they couldn't displace.
pub spec fn the_jobless_had_no_option(closure: Closure, outcomes: Outcomes) -> Bool {
  every id, employee in closure.employees {
    if outcomes.get(id) is some(:no_job(_)) {
      every job, _ in closure.positions {
        if chose(closure, employee, job) and suits(closure, employee, job) {
          any holder, outcome in outcomes {
            holds(outcome, job) and not may_displace(closure, employee, holder)
          }
        }
      }
    }
  }
}

// If someone displaces a colleague or has no job, each job that would have suited them ends up
// filled, and no vacancy among those goes to a junior.
pub spec fn vacancies_come_first(closure: Closure, outcomes: Outcomes) -> Bool {
  every id, employee in closure.employees {
    if outcomes.get(id) is some(outcome) and found_no_vacancy(outcome) {
      every job, _ in closure.positions {
        if chose(closure, employee, job) and suits(closure, employee, job) {
          any _, other in outcomes { holds(other, job) }
            and no_junior_took_vacancy(closure, outcomes, employee, job)
        }
      }
    }
  }
}

pub spec fn found_no_vacancy(outcome: Outcome) -> Bool {
  outcome is :no_job(_) or (outcome is :moves(move) and move.displaces is not none)
}

pub spec fn no_junior_took_vacancy(
  closure: Closure,
  outcomes: Outcomes,
  employee: Employee,
  job: PositionId,
) -> Bool {
  every id, colleague in closure.employees {
    if outcomes.get(id) is some(:moves(move)) and move.to == job and move.displaces is none {
      colleague.service_date <= employee.service_date
    }
  }
}

// Nobody is displaced through a kind while a more junior, unprotected colleague keeps a job of that
// kind, at that depot, which suited the claimant.
pub spec fn no_junior_is_spared(closure: Closure, outcomes: Outcomes) -> Bool {
  every id, claimant in closure.employees {
    if outcomes.get(id) is some(:moves(move))
        and move.choice is some(wanted)
        and move.displaces is some(displaced) {
      every other, colleague in closure.employees {
        if outcomes.get(other) is some(:stays(_))
            and is_of_kind(closure, colleague.position, wanted)
            and suits(closure, claimant, colleague.position) {
          colleague.is_protected or not goes_before(closure, displaced, other)
        }
      }
    }
  }
}

// If someone is given a reserved vacancy, each unreserved one that they chose and that suits them
// had gone to an earlier turn.
pub spec fn reserved_vacancies_come_last(closure: Closure, outcomes: Outcomes) -> Bool {
  every id, employee in closure.employees {
    if outcomes.get(id) is some(:moves(move)) and was_reserved(closure, move.to) {
      every job, position in closure.positions {
        if chose(closure, employee, job)
            and suits(closure, employee, job)
            and was_vacant(closure, job)
            and not position.is_reserved {
          taken_earlier(closure, outcomes, id, job)
        }
      }
    }
  }
}

// A move is marked exactly when it's to a reserved position that nobody held at the start.
pub spec fn reserved_moves_are_marked(closure: Closure, outcomes: Outcomes) -> Bool {
  every _, outcome in outcomes {
    if outcome is :moves(move) { move.was_reserved == was_reserved(closure, move.to) }
  }
}

// Whoever loses their job gets the best one that's left by those who go before them. So a choice
// that's better for them never stays open, or goes to someone whose turn is later.
pub spec fn everyone_gets_their_best_choice(closure: Closure, outcomes: Outcomes) -> Bool {
  every id, outcome in outcomes { is_best_left(closure, outcomes, id, outcome) }
}

// An unreserved vacancy beats a reserved one, which beats a filled job, and otherwise rank decides.
// Any job beats having none.
pub spec fn is_best_left(
  closure: Closure,
  outcomes: Outcomes,
  id: EmployeeId,
  outcome: Outcome,
) -> Bool {
  opaque

  employee = closure.employees.get(id) else return false
  match outcome {
    :stays(_) => true
    :moves(move) => employee.choices.find(choice_for(move.to, move.choice)) is some(rank)
      and covers(closure, employee.choices[rank], move.to)
      and was_open(closure, outcomes, id, move.to)
      and is_best_of_kind(closure, outcomes, id, move)
      and every other_rank, choice in employee.choices {
        every other, _ in closure.positions {
          if covers(closure, choice, other) and was_open(closure, outcomes, id, other) {
            if was_vacant(closure, move.to) != was_vacant(closure, other) {
              was_vacant(closure, move.to)
            } else if was_reserved(closure, move.to) != was_reserved(closure, other) {
              was_reserved(closure, other)
            } else {
              rank <= other_rank
            }
          }
        }
      }
    :no_job(_) => every job, _ in closure.positions {
      if chose(closure, employee, job) { not was_open(closure, outcomes, id, job) }
    }
  }
}

// Of the chosen kind's open jobs, they got the best vacancy, or else the most junior holder's job.
// A reserved vacancy counts only if they got one.
pub spec fn is_best_of_kind(
  closure: Closure,
  outcomes: Outcomes,
  id: EmployeeId,
  move: Move,
) -> Bool {
  opaque

  wanted = move.choice else return true
  every job, _ in closure.positions {
    if is_of_kind(closure, job, wanted) and was_open(closure, outcomes, id, job) {
      match move.displaces {
        none => if was_vacant(closure, job) and terms.is_better_vacancy(closure, job, move.to) {
          was_reserved(closure, job) and not was_reserved(closure, move.to)
        }
        some(displaced) => every holder, colleague in closure.employees {
          if colleague.position == job { not goes_before(closure, displaced, holder) }
        }
      }
    }
  }
}

// They could have had the job on their turn. It suits them, nobody who goes before them has moved
// to it, and it began vacant or with a holder whom they may displace.
pub spec fn was_open(
  closure: Closure,
  outcomes: Outcomes,
  id: EmployeeId,
  job: PositionId,
) -> Bool {
  opaque

  employee = closure.employees.get(id) else return false
  suits(closure, employee, job)
    and not taken_earlier(closure, outcomes, id, job)
    and every holder, colleague in closure.employees {
      if colleague.position == job { may_displace(closure, employee, holder) }
    }
}

pub spec fn was_vacant(closure: Closure, job: PositionId) -> Bool {
  every _, employee in closure.employees { employee.position != job }
}

pub spec fn was_reserved(closure: Closure, job: PositionId) -> Bool {
  was_vacant(closure, job) and terms.is_reserved(closure, job)
}

// Someone who goes before this person has moved to the job.
pub spec fn taken_earlier(
  closure: Closure,
  outcomes: Outcomes,
  id: EmployeeId,
  job: PositionId,
) -> Bool {
  any other, outcome in outcomes {
    goes_before(closure, other, id) and outcome is :moves(move) and move.to == job
  }
}

// Each choice that's ranked above the job that someone got is listed, in order, with the right
// reason. For someone without a job, that's all of their choices.
pub spec fn reasons_are_right(closure: Closure, outcomes: Outcomes) -> Bool {
  every id, outcome in outcomes { is_explained(closure, outcomes, id, outcome) }
}

pub spec fn is_explained(
  closure: Closure,
  outcomes: Outcomes,
  id: EmployeeId,
  outcome: Outcome,
) -> Bool {
  opaque

  employee = closure.employees.get(id) else return false
  match outcome {
    :stays(_) => true
    :moves(move) => employee.choices.find(choice_for(move.to, move.choice)) == move.passed_over.size
      and every rank, passed in move.passed_over {
        choice_for(passed.position, passed.choice) == employee.choices[rank]
          and is_first_reason(closure, outcomes, id, passed)
          and names_the_closest(closure, outcomes, id, passed)
          and if passed.reason is :vacancy_first(_) { move.displaces is none }
          and if passed.reason is :reserved {
            move.displaces is none and not terms.is_reserved(closure, move.to)
          }
      }
    :no_job(no_job) => employee.choices.size == no_job.passed_over.size
      and every rank, passed in no_job.passed_over {
        choice_for(passed.position, passed.choice) == employee.choices[rank]
          and is_first_reason(closure, outcomes, id, passed)
          and names_the_closest(closure, outcomes, id, passed)
          and passed.reason is not :vacancy_first(_) | :reserved
      }
  }
}

// The reason is the first that applied on their turn, and anyone whom it names held the job then. A
// reserved job was still vacant.
pub spec fn is_first_reason(
  closure: Closure,
  outcomes: Outcomes,
  id: EmployeeId,
  passed: PassedOver,
) -> Bool {
  opaque

  closure.employees.get(id) is some(employee)
    and terms.is_first_obstacle(closure, employee, passed.position, passed.reason)
    and if terms.named_holder(passed.reason) is some(holder) {
      held_on_turn(closure, outcomes, id, passed.position, holder)
    }
    and if passed.reason is :reserved {
      was_vacant(closure, passed.position)
        and not taken_earlier(closure, outcomes, id, passed.position)
    }
}

// The position is one that the choice covers, and no other came closer on their turn.
pub spec fn names_the_closest(
  closure: Closure,
  outcomes: Outcomes,
  id: EmployeeId,
  passed: PassedOver,
) -> Bool {
  opaque

  choice = choice_for(passed.position, passed.choice)
  covers(closure, choice, passed.position) and every other: PassedOver {
    if covers(closure, choice, other.position) and is_first_reason(closure, outcomes, id, other) {
      not terms.came_closer(closure, other, passed)
    }
  }
}

// When this person's turn came, the holder had moved to the job, or had it from the start and still
// did.
pub spec fn held_on_turn(
  closure: Closure,
  outcomes: Outcomes,
  id: EmployeeId,
  job: PositionId,
  holder: EmployeeId,
) -> Bool {
  if taken_earlier(closure, outcomes, id, job) {
    goes_before(closure, holder, id)
      and outcomes.get(holder) is some(:moves(move))
      and move.to == job
  } else {
    closure.employees.get(holder) is some(colleague) and colleague.position == job
  }
}
