// Writes a settlement out.
import json { Json }
import printf
import ./choice { Obstacle, PassedOver }
import ./closure { EmployeeId, KindAtDepot, PositionId }
import ./settlement { Move, Outcome, Settlement }

// Returns a report for people, which tells each chain from its start and then lists those who stay.
pub fn text(settled: Settlement) -> Text {
  moved = settled.outcomes.count((_, outcome) => outcome is :moves(_))
  jobless = settled.outcomes.count((_, outcome) => outcome is :no_job(_))
  staying = settled.outcomes.filter((_, outcome) => outcome is :stays(_))
  var output = "Moving: {moved}. Without a job: {jobless}. Staying: {staying.size}.\n"

  for index, chain in settled.chains() {
    output.add("\nChain {index + 1}\n")
    for id in chain { add_outcome(edit output, id, settled.outcomes[id]) }
  }

  if not staying.is_empty() { output.add("\nStaying\n") }
  for id, outcome in staying { add_outcome(edit output, id, outcome) }
  output
}

data JsonReport is Json { outcomes: Map<EmployeeId, Outcome>, chains: List<List<EmployeeId>> }

// Returns a report for other programs.
pub fn as_json(settled: Settlement) -> Text {
  json.pretty(json.encode(JsonReport { outcomes: settled.outcomes, chains: settled.chains() }))
    + "\n"
}

// Returns the chain behind one employee's outcome, or none if there's no such employee.
pub fn explain(settled: Settlement, employee: EmployeeId) -> Text? {
  var output = ""
  for id in try settled.chain_behind(employee) {
    add_outcome(edit output, id, settled.outcomes[id])
  }

  output
}

fn add_outcome(edit output: Text, id: EmployeeId, outcome: Outcome) {
  match outcome {
    :stays(stay) => add_line(edit output, "  {id} keeps {stay.position}.")
    :moves(move) => {
      add_loss(edit output, id, move.from, move.displaced_by, move.passed_over)
      if move.choice is some(wanted) {
        add_line(edit output, "    Chooses {describe_kind(wanted)}.")
      }

      add_line(edit output, "    {describe_move(move)}.")
    }
    :no_job(no_job) => {
      add_loss(edit output, id, no_job.from, no_job.displaced_by, no_job.passed_over)
      add_line(edit output, "    Has no option left.")
    }
  }
}

fn add_loss(
  edit output: Text,
  id: EmployeeId,
  from: PositionId,
  displaced_by: EmployeeId?,
  passed_over: [PassedOver],
) {
  cause = if displaced_by is some(displacer) { "to {displacer}" } else { "as the depot closes" }
  add_line(edit output, "  {id} loses {from} {cause}.")
  for passed in passed_over {
    add_line(
      edit output,
      "    Can't have {describe_choice(passed)}: {describe_obstacle(passed.reason)}.",
    )
  }
}

fn describe_kind(wanted: KindAtDepot) -> Text { "{wanted.kind} at {wanted.depot}" }

fn describe_choice(passed: PassedOver) -> Text {
  wanted = passed.choice else return "{passed.position}"
  "{describe_kind(wanted)} (closest: {passed.position})"
}

fn describe_move(move: Move) -> Text {
  job = if move.displaces is some(holder) {
    "{move.to} from {holder}"
  } else if move.was_reserved {
    "the reserved vacancy {move.to}"
  } else {
    "the vacancy {move.to}"
  }

  top_up = if move.protected_pay > 0 { " plus protected pay of {move.protected_pay}" } else { "" }
  "Takes {job}, at {move.pay}{top_up}"
}

fn describe_obstacle(obstacle: Obstacle) -> Text {
  match obstacle {
    :depot_closing => "it's at the closing depot"
    :lacks_qualification(name) => "it needs the qualification {name}"
    :too_far(km) => "at {km} km, it's beyond their travel limit"
    :holder_protected(holder) => "{holder} holds it and is protected"
    :holder_not_junior(holder) => "{holder} holds it and isn't junior"
    :vacancy_first(holder) => "{holder} holds it, and a suitable vacancy comes first"
    :reserved => "it's reserved"
  }
}

// Names come from the input, so one with a line break in it mustn't be able to forge a line.
fn add_line(edit output: Text, line: Str) {
  output.add(printf.replace_control_chars(line))
  output.add("\n")
}
