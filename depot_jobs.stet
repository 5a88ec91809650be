// Settles employees' claims to the remaining jobs when a depot closes. This is what callers import.
pub module

import json
import ./src/choice
import ./src/closure
import ./src/input
import ./src/report
import ./src/settlement
import ./src/terms

// What goes in.
pub type Closure = closure.Closure
pub type Depot = closure.Depot
pub type Position = closure.Position
pub type Employee = closure.Employee
pub type Choice = closure.Choice
pub type KindAtDepot = closure.KindAtDepot
pub type KindChoice = closure.KindChoice
pub type DepotId = closure.DepotId
pub type PositionId = closure.PositionId
pub type EmployeeId = closure.EmployeeId
pub type Kind = closure.Kind
pub type Km = closure.Km
pub type Money = closure.Money
pub type Pay = closure.Pay

// What comes out.
pub type Settlement = settlement.Settlement
pub type Outcome = settlement.Outcome
pub type Stay = settlement.Stay
pub type Move = settlement.Move
pub type NoJob = settlement.NoJob
pub type PassedOver = choice.PassedOver
pub type Obstacle = choice.Obstacle
pub type Mistake = closure.Mistake

// Reads a closure in the form that README.md gives. Use this and not `json.decode`, which would
// skip a misspelled "is_protected" and so let that person be displaced, and would read a pay of
// "1.200" as 1.20.
pub fn read_json(source: [u8]) -> Closure fails json.Error { input.read_closure(source) }

// Settles everyone's claim, or fails if the facts don't make sense together.
pub fn settle(facts: Closure) -> Settlement fails Mistake {
  claim never panics
  claim terminates
  claim succeeds == terms.is_sound(facts)

  // The result is passed on unchanged, so it has all of that function's guarantees.
  claim if succeeds { settlement.settle(facts) returned result }

  settlement.settle(facts)
}

// Returns a report for people, which tells each chain from its start and then lists those who stay.
pub fn text_report(settled: Settlement) -> Text { report.text(settled) }

// Returns a report for other programs.
pub fn json_report(settled: Settlement) -> Text { report.as_json(settled) }

// Returns the chain behind one employee's outcome, or none if there's no such employee.
pub fn explain(settled: Settlement, employee: EmployeeId) -> Text? {
  report.explain(settled, employee)
}
