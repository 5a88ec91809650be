// The links between outcomes, and what the chains promise in terms of them. None of this runs.
import ./closure { EmployeeId }
import ./guarantees { Outcomes }

pub spec fn displacer(outcomes: Outcomes, id: EmployeeId) -> EmployeeId? {
  match outcomes.get(id) {
    some(:moves(move)) => move.displaced_by
    some(:no_job(no_job)) => no_job.displaced_by
    some(:stays(_)) | none => none
  }
}

pub spec fn displaced(outcomes: Outcomes, id: EmployeeId) -> EmployeeId? {
  if outcomes.get(id) is some(:moves(move)) { move.displaces } else { none }
}

pub spec fn lost_job(outcomes: Outcomes, id: EmployeeId) -> Bool {
  outcomes.get(id) is some(:moves(_)) or outcomes.get(id) is some(:no_job(_))
}

// Their place in the outcomes, which are in order of seniority. It's -1 if they aren't there.
pub spec fn turn_of(outcomes: Outcomes, id: EmployeeId) -> Int { outcomes.position(id) else -1 }

// Each displacement is recorded at both ends, and leads to a later turn. So no chain can loop.
pub spec fn are_sound(outcomes: Outcomes) -> Bool {
  every id, _ in outcomes {
    (if displaced(outcomes, id) is some(junior) {
      displacer(outcomes, junior) == id and turn_of(outcomes, id) < turn_of(outcomes, junior)
    }) and (if displacer(outcomes, id) is some(senior) { displaced(outcomes, senior) == id })
  }
}

// Nobody displaced the first person, and each person displaced the next.
pub spec fn is_chain(outcomes: Outcomes, chain: [EmployeeId]) -> Bool {
  chain.size > 0
    and displacer(outcomes, chain[0]) is none
    and every id in chain { outcomes.has(id) }
    and every at in 1..chain.size {
      displaced(outcomes, chain[at - 1]) == chain[at]
        and displacer(outcomes, chain[at]) == chain[at - 1]
    }
}

// It runs from someone who lost their job to the closure, to someone who displaced nobody.
pub spec fn is_full_chain(outcomes: Outcomes, chain: [EmployeeId]) -> Bool {
  is_chain(outcomes, chain)
    and lost_job(outcomes, chain[0])
    and displaced(outcomes, chain[chain.size - 1]) is none
}

pub spec fn cover_every_loss(outcomes: Outcomes, chains: [List<EmployeeId>]) -> Bool {
  every id, _ in outcomes {
    lost_job(outcomes, id) == any chain in chains { chain.has(id) }
  }
}

pub spec fn repeat_nobody(chains: [List<EmployeeId>]) -> Bool {
  every a, first in chains {
    every b, second in chains {
      every i, one in first {
        every j, other in second {
          if one == other { a == b and i == j }
        }
      }
    }
  }
}

pub spec fn are_in_order(outcomes: Outcomes, chains: [List<EmployeeId>]) -> Bool {
  every later, chain in chains {
    every earlier in 0..later {
      chains[earlier].first() is some(senior)
        and chain.first() is some(junior)
        and turn_of(outcomes, senior) < turn_of(outcomes, junior)
    }
  }
}
