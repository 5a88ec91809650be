// The facts of a depot's closure. refusals.stet checks that they make sense together.
part refusals

import json { Json }
import time
import ./terms

pub type DepotId = distinct Text
pub type PositionId = distinct Text
pub type EmployeeId = distinct Text
pub type Kind = distinct Text

pub type Km = Int where it >= 0
pub type Money = Decimal(2)

// Any currency and period will do, if all positions use the same ones.
pub type Pay = Money where it >= 0

pub data Depot { km_to: Map<DepotId, Km> = Map() }

// One job for one person. It's a vacancy if no employee holds it.
pub data Position {
  depot: DepotId,
  pay: Pay,
  requires: List<Text> = [],
  kind: Kind? = none,
  is_reserved: Bool = false,  // While it's vacant, any other suitable vacancy is given first.
}

// Stands for every position of one kind at one depot.
pub data KindAtDepot { depot: DepotId, kind: Kind }

// Behind a pointer, a kind doesn't make every choice by id, and every reason for one, twice the
// size.
pub type KindChoice = Frozen<KindAtDepot>

// One position, or all those of a kind at one rank.
pub type Choice = position(PositionId) | kind(KindChoice)

pub Choice is Json { tag = :untagged }

pub fn Choice.as_kind(self) -> KindChoice? {
  if self is :kind(wanted) { wanted } else { none }
}

pub data Employee {
  position: PositionId,
  service_date: time.Date,  // The earlier date is the more senior.
  qualifications: List<Text> = [],
  travel_limit_km: Km? = none,  // With none, any distance will do.
  is_protected: Bool = false,
  choices: List<Choice>,  // Best first. It has no default, since an empty list can cost a job.
}

pub data Closure {
  closing_depot: DepotId,
  depots: Map<DepotId, Depot>,
  positions: Map<PositionId, Position>,
  employees: Map<EmployeeId, Employee>,
}

pub Closure is Json

// Who holds each filled position, at some point in the settlement.
pub type Holders = Map<PositionId, EmployeeId>

// The positions that each kind has at each depot.
pub type PositionsByKind = Map<KindAtDepot, List<PositionId>>

// The two lookups that the turns use. The checks need them too, so `checked_roster` builds them.
pub data Roster { holders: Holders, by_kind: PositionsByKind }

// A distance that's only given one way is the same on the way back.
pub fn Closure.km_between(self, from: DepotId, to: DepotId) -> Km? {
  claim result == terms.distance(self, from, to)

  if from == to { return 0 }
  @km_one_way(from, to) else @km_one_way(to, from)
}

fn Closure.km_one_way(self, from: DepotId, to: DepotId) -> Km? {
  depot = try @depots.get(from)
  depot.km_to.get(to)
}

// Groups the positions that have a kind.
pub fn Closure.kinds(self) -> PositionsByKind {
  claim terms.lists_its_kinds(self, result)

  var kinds = PositionsByKind()
  for id, position in @positions {
    kind = position.kind else continue
    kinds.get_or_insert(KindAtDepot { depot: position.depot, kind }, []).push(id)
  }

  kinds
}
