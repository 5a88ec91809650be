// A slow model of the text reports, which shares none of the library's code.
import ./choice { Obstacle }
import ./closure { Closure, EmployeeId }
import ./model { Model, is_reserved_vacancy, seniors_first }

// Returns the lines that tell one person's outcome.
fn story(model: Model, sample: Closure, id: EmployeeId) -> Text {
  from = sample.employees[id].position
  if model.jobs.get(id) == from { return "  {id} keeps {from}.\n" }

  var lines = match model.displaced_by.get(id) {
    some(senior) => "  {id} loses {from} to {senior}.\n"
    none => "  {id} loses {from} as the depot closes.\n"
  }

  for passed in model.passed_over[id] {
    lines += match passed.choice {
      some(wanted) => "    Can't have {wanted.kind} at {wanted.depot} (closest: {passed.position})"
      none => "    Can't have {passed.position}"
    }

    lines += ": {wording(passed.reason)}.\n"
  }

  to = model.jobs.get(id) else return lines + "    Has no option left.\n"
  if model.won_through.get(id) is some(wanted) {
    lines += "    Chooses {wanted.kind} at {wanted.depot}.\n"
  }

  lines += match model.displaces(id) {
    some(junior) => "    Takes {to} from {junior}"
    none if is_reserved_vacancy(sample, to) => "    Takes the reserved vacancy {to}"
    none => "    Takes the vacancy {to}"
  }

  (before, after) = (sample.positions[from].pay, sample.positions[to].pay)
  if after >= before { return lines + ", at {after}.\n" }
  lines + ", at {after} plus protected pay of {before - after}.\n"
}

fn wording(reason: Obstacle) -> Text {
  match reason {
    :depot_closing => "it's at the closing depot"
    :lacks_qualification(name) => "it needs the qualification {name}"
    :too_far(km) => "at {km} km, it's beyond their travel limit"
    :holder_protected(id) => "{id} holds it and is protected"
    :holder_not_junior(id) => "{id} holds it and isn't junior"
    :vacancy_first(id) => "{id} holds it, and a suitable vacancy comes first"
    :reserved => "it's reserved"
  }
}

pub fn stories(model: Model, sample: Closure, ids: [EmployeeId]) -> Text {
  ids.map(id => story(model, sample, id)).join("")
}

pub fn text_report(model: Model, sample: Closure) -> Text {
  staying = seniors_first(sample).filter(id => model.jobs.get(id) == sample.employees[id].position)
  jobless = sample.employees.size - model.jobs.size
  var text = "Moving: {model.jobs.size - staying.size}. Without a job: {jobless}. "
    + "Staying: {staying.size}.\n"
  for at, chain in model.chains(sample) {
    text += "\nChain {at + 1}\n" + stories(model, sample, chain)
  }

  if staying.is_empty() { text } else { text + "\nStaying\n" + stories(model, sample, staying) }
}
