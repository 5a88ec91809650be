// Why each turn can be judged from the final outcomes alone. The holders that it saw follow from
// the turns before it, and the turns after it change nothing about those.
part of settlement

// This person is still waiting, and everyone who has had their turn goes before them.
spec fn is_next(closure: Closure, outcomes: Outcomes, id: EmployeeId) -> Bool {
  closure.employees.has(id) and every other, _ in outcomes { goes_before(closure, other, id) }
}

// `after` is `before` with this person's outcome added.
spec fn adds_outcome(before: Outcomes, after: Outcomes, id: EmployeeId) -> Bool {
  after.has(id)
    and every other, earlier in before {
      after.get(other) is some(kept) and identical(kept, earlier)
    }
    and every other, _ in after { other == id or before.has(other) }
}

proof fn turn_gives_best_left(
  closure: Closure,
  holders: Holders,
  outcomes: Outcomes,
  id: EmployeeId,
  outcome: Outcome,
) {
  require is_next(closure, outcomes, id), holders_agree(closure, holders, outcomes)
  require guarantees.losses_are_fair(closure, outcomes), is_turn(closure, holders, id, outcome)
  claim guarantees.is_best_left(closure, outcomes, id, outcome)

  // The holders and the earlier outcomes agree on what's open, and on what's vacant.
  prove every job, _ in closure.positions {
    guarantees.was_open(closure, outcomes, id, job)
        == choice.is_available(closure, holders, closure.employees[id], job)
      and if guarantees.was_open(closure, outcomes, id, job) {
        guarantees.was_vacant(closure, job) == not holders.has(job)
      }
  }

  if outcome is :moves(move) {
    closest_is_best_of_kind(closure, holders, outcomes, id, move)
  }
}

proof fn closest_is_best_of_kind(
  closure: Closure,
  holders: Holders,
  outcomes: Outcomes,
  id: EmployeeId,
  move: Move,
) {
  require is_next(closure, outcomes, id), holders_agree(closure, holders, outcomes)
  require move.displaces == holders.get(move.to)
  require every job, _ in closure.positions {
    if guarantees.was_open(closure, outcomes, id, job) {
      choice.is_available(closure, holders, closure.employees[id], job)
        and guarantees.was_vacant(closure, job) == not holders.has(job)
    }
  }

  require choice.is_available(closure, holders, closure.employees[id], move.to)
  require choice.is_closest(
    closure,
    holders,
    closure.employees[id],
    choice_for(move.to, move.choice),
    move.to,
  )
  claim guarantees.is_best_of_kind(closure, outcomes, id, move)

  // An open job is still with whoever began in it.
  prove every job, _ in closure.positions {
    if guarantees.was_open(closure, outcomes, id, job) {
      every holder, colleague in closure.employees {
        if colleague.position == job { holders.get(job) == holder }
      }
    }
  }
}

// A turn takes nothing from `other` unless it goes before theirs.
proof fn best_choice_lasts(
  closure: Closure,
  before: Outcomes,
  after: Outcomes,
  id: EmployeeId,
  other: EmployeeId,
  theirs: Outcome,
) {
  require is_next(closure, before, id),
    adds_outcome(before, after, id),
    not goes_before(closure, id, other)
  require guarantees.is_best_left(closure, before, other, theirs)
  claim guarantees.is_best_left(closure, after, other, theirs)

  prove every job, _ in closure.positions {
    guarantees.was_open(closure, before, other, job)
      == guarantees.was_open(closure, after, other, job)
  }
}

proof fn best_choices_last(closure: Closure, before: Outcomes, after: Outcomes, id: EmployeeId) {
  require is_next(closure, before, id), adds_outcome(before, after, id)
  require guarantees.everyone_gets_their_best_choice(closure, before),
    guarantees.is_best_left(closure, before, id, after[id])
  claim guarantees.everyone_gets_their_best_choice(closure, after)

  prove every other, theirs in after { guarantees.is_best_left(closure, after, other, theirs) } by {
    best_choice_lasts(closure, before, after, id, other, theirs)
  }
}

proof fn turn_is_explained(
  closure: Closure,
  holders: Holders,
  outcomes: Outcomes,
  id: EmployeeId,
  outcome: Outcome,
) {
  require is_next(closure, outcomes, id), holders_agree(closure, holders, outcomes)
  require guarantees.losses_are_fair(closure, outcomes), is_turn(closure, holders, id, outcome)
  require explains_turn(closure, holders, id, outcome)
  claim guarantees.is_explained(closure, outcomes, id, outcome)

  prove every passed: PassedOver {
    if choice.is_reason(closure, holders, closure.employees[id], passed.position, passed.reason) {
      guarantees.is_first_reason(closure, outcomes, id, passed)
    }
  }

  prove every passed: PassedOver {
    if choice.is_reason(closure, holders, closure.employees[id], passed.position, passed.reason)
        and choice.is_closest(
          closure,
          holders,
          closure.employees[id],
          choice_for(passed.position, passed.choice),
          passed.position,
        ) {
      guarantees.names_the_closest(closure, outcomes, id, passed)
    }
  } by {
    closest_is_named(closure, holders, outcomes, id, passed)
  }
}

proof fn closest_is_named(
  closure: Closure,
  holders: Holders,
  outcomes: Outcomes,
  id: EmployeeId,
  passed: PassedOver,
) {
  require is_next(closure, outcomes, id), holders_agree(closure, holders, outcomes)
  require guarantees.losses_are_fair(closure, outcomes)
  require choice.is_reason(closure, holders, closure.employees[id], passed.position, passed.reason)
  require choice.is_closest(
    closure,
    holders,
    closure.employees[id],
    choice_for(passed.position, passed.choice),
    passed.position,
  )
  claim guarantees.names_the_closest(closure, outcomes, id, passed)

  prove every other: PassedOver {
    if guarantees.is_first_reason(closure, outcomes, id, other) {
      terms.came_closer(closure, other, passed) == choice.is_closer(
        closure,
        holders,
        closure.employees[id],
        other.position,
        passed.position,
      )
    }
  } by {
    choice.reasons_compare(closure, holders, closure.employees[id], other, passed)
  }
}

proof fn explanation_lasts(
  closure: Closure,
  before: Outcomes,
  after: Outcomes,
  id: EmployeeId,
  other: EmployeeId,
  theirs: Outcome,
) {
  require is_next(closure, before, id),
    adds_outcome(before, after, id),
    not goes_before(closure, id, other)
  require guarantees.is_explained(closure, before, other, theirs)
  claim guarantees.is_explained(closure, after, other, theirs)

  prove every passed: PassedOver {
    guarantees.is_first_reason(closure, before, other, passed)
      == guarantees.is_first_reason(closure, after, other, passed)
  }
}

proof fn reasons_last(closure: Closure, before: Outcomes, after: Outcomes, id: EmployeeId) {
  require is_next(closure, before, id), adds_outcome(before, after, id)
  require guarantees.reasons_are_right(closure, before),
    guarantees.is_explained(closure, before, id, after[id])
  claim guarantees.reasons_are_right(closure, after)

  prove every other, theirs in after { guarantees.is_explained(closure, after, other, theirs) } by {
    explanation_lasts(closure, before, after, id, other, theirs)
  }
}
