// A slow model of the settlement, which shares none of the library's code.
import ./choice { Obstacle, PassedOver }
import ./closure { Choice, Closure, Employee, EmployeeId, KindChoice, PositionId }

table model_km(from: Str, to: Str) -> Int {
  "south" | "north" => 30
  "north" | "south" => 30
  "south" | "east"  => 80
  "east"  | "south" => 80
  "north" | "east"  => 60
  "east"  | "north" => 60
  _       | _       => 0
}

fn model_accepts(sample: Closure, employee: Employee, wanted: PositionId) -> Bool {
  position = sample.positions[wanted]
  km = model_km(Str(sample.positions[employee.position].depot), Str(position.depot))
  position.depot != "south"
    and Set.of(employee.qualifications).has_all(Set.of(position.requires))
    and km <= (employee.travel_limit_km else 1000)
}

// Returns every position that a choice accepts, in order of id.
pub fn model_jobs(sample: Closure, choice: Choice) -> List<PositionId> {
  match choice {
    :position(id) => [id]
    :kind(wanted) => sample.positions.keys()
      .sorted()
      .filter(
        id => sample.positions[id].depot == wanted.depot
          and sample.positions[id].kind == wanted.kind
      )
  }
}

fn model_all_jobs(sample: Closure, employee: Employee) -> List<PositionId> {
  employee.choices.flat_map(choice => model_jobs(sample, choice))
}

pub fn is_reserved_vacancy(sample: Closure, id: PositionId) -> Bool {
  sample.positions[id].is_reserved
    and sample.employees.all((_, employee) => employee.position != id)
}

fn model_kind(choice: Choice) -> KindChoice? {
  match choice {
    :position(_) => none
    :kind(wanted) => wanted
  }
}

table model_order(reason: Obstacle) -> Int {
  :depot_closing          => 1
  :lacks_qualification(_) => 2
  :too_far(_)             => 3
  :holder_protected(_)    => 4
  :holder_not_junior(_)   => 5
  :vacancy_first(_)       => 6
  :reserved               => 7
}

pub data Model {
  jobs: Map<EmployeeId, PositionId> = Map(),
  displaced_by: Map<EmployeeId, EmployeeId> = Map(),
  passed_over: Map<EmployeeId, List<PassedOver>> = Map(),
  won_through: Map<EmployeeId, KindChoice> = Map(),
}

fn Model.holder(self, position: PositionId) -> EmployeeId? {
  @jobs.keys().first_where(id => @jobs[id] == position)
}

// Returns those of these jobs that are vacant and suit them.
fn Model.vacancies(
  self,
  sample: Closure,
  employee: Employee,
  jobs: [PositionId],
) -> List<PositionId> {
  jobs.filter(job => model_accepts(sample, employee, job) and @holder(job) is none)
}

// Returns every reason that applies to this choice right now, in the order that NOTES.md gives.
fn Model.reasons(self, sample: Closure, employee: Employee, wanted: PositionId) -> List<Obstacle> {
  var reasons = List<Obstacle>()
  position = sample.positions[wanted]
  if position.depot == "south" { reasons.push(:depot_closing) }
  for needed in position.requires {
    if not employee.qualifications.has(needed) { reasons.push(:lacks_qualification(needed)) }
  }

  km = model_km(Str(sample.positions[employee.position].depot), Str(position.depot))
  if km > (employee.travel_limit_km else 1000) { reasons.push(:too_far(km)) }

  if @holder(wanted) is none
      and position.is_reserved
      and @vacancies(sample, employee, model_all_jobs(sample, employee))
        .any(job => not sample.positions[job].is_reserved) {
    reasons.push(:reserved)
  }

  other = @holder(wanted) else return reasons
  holder = sample.employees[other]
  if holder.is_protected { reasons.push(:holder_protected(other)) }
  if holder.service_date.year <= employee.service_date.year {
    reasons.push(:holder_not_junior(other))
  }

  if not @vacancies(sample, employee, model_all_jobs(sample, employee)).is_empty() {
    reasons.push(:vacancy_first(other))
  }

  reasons
}

// Returns the one of these filled jobs whose holder is the most junior.
fn Model.most_junior(self, sample: Closure, jobs: [PositionId]) -> PositionId? {
  junior = try seniors_first(sample).last_where(id => @jobs.get(id) is some(job) and jobs.has(job))
  @jobs[junior]
}

// Returns the reason against each choice, as far as the first choice with a job that has none.
fn Model.explain(self, sample: Closure, employee: Employee) -> List<PassedOver> {
  var passed = List<PassedOver>()
  for choice in employee.choices {
    var reasons = Map<PositionId, Obstacle>()
    for job in model_jobs(sample, choice) {
      reasons[job] = @reasons(sample, employee, job).first() else return passed
    }

    latest = reasons.values().map(model_order).max() else panic("a choice matches a position")
    tied = reasons.keys().filter(job => model_order(reasons[job]) == latest)
    position = match latest {
      1..=3 => tied[0]
      4..=6 => @most_junior(sample, tied) else panic("it's held")
      else => tied.max_by(job => sample.positions[job].pay) else panic("one has that reason")
    }

    passed.push(PassedOver { position, reason: reasons[position], choice: model_kind(choice) })
  }

  passed
}

// Returns the job that they get, and the choice that gives it.
fn Model.pick(self, sample: Closure, employee: Employee) -> (PositionId, Choice)? {
  for is_reserved in [false, true] {
    for choice in employee.choices {
      vacancies = @vacancies(sample, employee, model_jobs(sample, choice))
        .filter(job => sample.positions[job].is_reserved == is_reserved)
      if vacancies.max_by(job => sample.positions[job].pay) is some(job) { return (job, choice) }
    }
  }

  for choice in employee.choices {
    takeable = model_jobs(sample, choice).filter(job => {
      if not model_accepts(sample, employee, job) { return false }
      holder = sample.employees[@holder(job) else panic("there's no vacancy")]
      holder.service_date.year > employee.service_date.year and not holder.is_protected
    })

    if @most_junior(sample, takeable) is some(job) { return (job, choice) }
  }

  none
}

// Keeps a list of the people who have lost their jobs, and serves its most senior until it's empty.
pub fn model(sample: Closure) -> Model {
  var state = Model {}, waiting = List<EmployeeId>()
  for id, employee in sample.employees {
    if sample.positions[employee.position].depot == "south" {
      waiting.push(id)
    } else {
      state.jobs[id] = employee.position
    }
  }

  while waiting.find_min_by(id => (sample.employees[id].service_date.year, Str(id))) is some(at) {
    id = waiting.remove(at)
    employee = sample.employees[id]
    state.passed_over[id] = state.explain(sample, employee)
    (job, choice) = state.pick(sample, employee) else continue
    if state.holder(job) is some(other) {
      state.jobs.swap_remove(other)
      state.displaced_by[other] = id
      waiting.push(other)
    }

    state.jobs[id] = job
    if model_kind(choice) is some(wanted) { state.won_through[id] = wanted }
  }

  state
}

pub fn Model.chain_behind(self, id: EmployeeId) -> List<EmployeeId> {
  displacer = @displaced_by.get(id) else return [id]
  @chain_behind(displacer) + [id]
}

pub fn Model.displaces(self, id: EmployeeId) -> EmployeeId? {
  @displaced_by.keys().first_where(other => @displaced_by[other] == id)
}

fn Model.chain_from(self, id: EmployeeId) -> List<EmployeeId> {
  junior = @displaces(id) else return [id]
  [id] + @chain_from(junior)
}

pub fn seniors_first(sample: Closure) -> List<EmployeeId> {
  sample.employees.keys().sorted_by(id => (sample.employees[id].service_date.year, Str(id)))
}

pub fn Model.chains(self, sample: Closure) -> List<List<EmployeeId>> {
  seniors_first(sample)
    .filter(id => sample.positions[sample.employees[id].position].depot == "south")
    .map(id => @chain_from(id))
}
