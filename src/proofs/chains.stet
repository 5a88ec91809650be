// Why the chains can be followed.
part of settlement

proof fn links_are_sound(closure: Closure, holders: Holders, outcomes: Outcomes) {
  require guarantees.everyone_appears(closure, outcomes),
    guarantees.seniors_are_listed_first(closure, outcomes)
  require guarantees.losses_are_fair(closure, outcomes),
    guarantees.moves_are_proper(closure, outcomes)
  require holders_agree(closure, holders, outcomes)
  claim links.are_sound(outcomes)

  prove every id, _ in outcomes {
    if links.displacer(outcomes, id) is some(senior) { links.displaced(outcomes, senior) == id }
  }

  prove every id, _ in outcomes {
    if links.displaced(outcomes, id) is some(junior) { links.displacer(outcomes, junior) == id }
  }

  prove every id, _ in outcomes {
    if links.displaced(outcomes, id) is some(junior) {
      links.turn_of(outcomes, id) < links.turn_of(outcomes, junior)
    }
  }
}
