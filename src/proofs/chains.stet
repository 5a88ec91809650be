// Why the chains can be followed.
part of settlement

proof fn links_are_sound(closure: Closure, holders: Holders, outcomes: Outcomes) {
  require guarantees.everyone_appears(closure, outcomes),
    guarantees.seniors_are_listed_first(closure, outcomes)
  require guarantees.losses_are_fair(closure, outcomes),
    guarantees.moves_are_proper(closure, outcomes)
  require holders_agree(closure, holders, outcomes)
  claim links.are_sound(outcomes)

  prove every id, _ in outcomes {
    if links.displacer(outcomes, id) is some(senior) { links.displaced(outcomes, senior) == id }
  }

  prove every id, _ in outcomes {
    if links.displaced(outcomes, id) is some(junior) { links.displacer(outcomes, junior) == id }
  }
}

spec fn starts_chain(outcomes: Outcomes, id: EmployeeId) -> Bool {
  links.lost_job(outcomes, id) and links.displacer(outcomes, id) is none
}

// Each of the chains is full, and there's one for everyone who starts a chain.
spec fn are_all_chains(outcomes: Outcomes, chains: [List<EmployeeId>]) -> Bool {
  every chain in chains { links.is_full_chain(outcomes, chain) } and every id, _ in outcomes {
    if starts_chain(outcomes, id) {
      any chain in chains { chain[0] == id }
    }
  }
}

// Whoever displaced them had an earlier turn and so is in a chain, which goes on to them.
proof fn loss_is_covered(outcomes: Outcomes, chains: [List<EmployeeId>], id: EmployeeId) {
  require links.are_sound(outcomes), are_all_chains(outcomes, chains), links.lost_job(outcomes, id)
  claim any chain in chains { chain.has(id) }
  decreases links.turn_of(outcomes, id)

  if links.displacer(outcomes, id) is some(senior) { loss_is_covered(outcomes, chains, senior) }
}

proof fn losses_are_covered(outcomes: Outcomes, chains: [List<EmployeeId>]) {
  require links.are_sound(outcomes), are_all_chains(outcomes, chains)
  claim links.cover_every_loss(outcomes, chains)

  prove every id, _ in outcomes {
    if links.lost_job(outcomes, id) {
      any chain in chains { chain.has(id) }
    }
  } by {
    loss_is_covered(outcomes, chains, id)
  }
}

// Each person has at most one displacer, so two chains that meet agree all the way back.
proof fn meeting_chains_agree(
  outcomes: Outcomes,
  first: [EmployeeId],
  second: [EmployeeId],
  i: Int,
  j: Int,
) {
  require links.is_chain(outcomes, first), links.is_chain(outcomes, second)
  require 0 <= i < first.size, 0 <= j < second.size
  claim if first[i] == second[j] { i == j and first[0] == second[0] }
  decreases i

  if i > 0 and j > 0 { meeting_chains_agree(outcomes, first, second, i - 1, j - 1) }
}

proof fn nobody_is_repeated(outcomes: Outcomes, chains: [List<EmployeeId>]) {
  require every chain in chains { links.is_chain(outcomes, chain) },
    links.are_in_order(outcomes, chains)
  claim links.repeat_nobody(chains)

  prove every first in chains {
    every second in chains {
      every i in 0..first.size {
        every j in 0..second.size {
          if first[i] == second[j] { i == j and first[0] == second[0] }
        }
      }
    }
  } by {
    meeting_chains_agree(outcomes, first, second, i, j)
  }
}
