// Compares the library with a slow model of the spec, which shares none of its code.
import json { Json }
import random
import ./choice { Obstacle, PassedOver }
import ./closure {
  Choice, Closure, Employee, EmployeeId, Kind, KindAtDepot, KindChoice, PositionId,
}
import ./report
import ./samples { job, three_depots, worker }
import ./settlement { Outcome, settle }

// A small, crowded closure, with few enough values that ties and clashes are common.
fn random_closure(seed: u64, max_size: Int = 14) -> Closure {
  var rng = random.new(seed), sample = three_depots()
  depots = ["south", "north", "east"]
  skills: List<List<Text>> = [[], [], ["van"], ["forklift"], ["van", "forklift"]]
  cents = [0, 1, 100, 2550, 5100, 7650]
  size = 1 + rng.below(max_size)
  for n in 0..size {
    var position = job(depots[rng.below(3)], closure.Money.units(cents[rng.below(cents.size)]))
    position.requires = skills[rng.below(5)]
    sample.positions[PositionId("p{n}")] = position
    if rng.below(6) == 0 { continue }

    var employee = worker("p{n}", 2000 + rng.below(8))
    employee.qualifications = skills[1 + rng.below(4)]
    employee.is_protected = rng.below(6) == 0
    if rng.below(3) == 0 { employee.travel_limit_km = [0, 30, 60, 79][rng.below(4)] }
    for _ in 0..rng.below(10) {
      employee.choices.push(:position(PositionId("p{rng.below(size)}")))
    }

    sample.employees[EmployeeId("e{rng.below(10)}-{n}")] = employee
  }

  sample
}

// The same, but most positions have one of two kinds, and about half the choices are of kinds.
fn random_closure_with_kinds(seed: u64) -> Closure {
  var sample = random_closure(seed, max_size: 24), rng = random.new(~seed)
  for _, edit position in sample.positions {
    if rng.below(8) > 0 {
      position.kind = Kind(["driver", "driver", "picker"][rng.below(3)])
    }
  }

  for _, edit employee in sample.employees {
    for edit choice in employee.choices {
      :position(id) = choice else continue
      position = sample.positions[id]
      if position.kind is some(kind) and rng.below(2) == 0 {
        choice = :kind(Frozen.of(KindAtDepot { depot: position.depot, kind }))
      }
    }
  }

  sample
}

fn either_closure(seed: u64, has_kinds: Bool) -> Closure {
  if has_kinds { random_closure_with_kinds(seed) } else { random_closure(seed) }
}

// The same, but with more vacancies, and about half of all the positions are marked as reserved.
fn closure_with_reservations(seed: u64, has_kinds: Bool) -> Closure {
  var sample = either_closure(seed, has_kinds), rng = random.new(seed +% 1)
  sample.employees.retain((_, _) => rng.below(4) > 0)
  for _, edit position in sample.positions { position.is_reserved = rng.below(2) == 0 }
  sample
}

table model_km(from: Str, to: Str) -> Int {
  "south" | "north" => 30
  "north" | "south" => 30
  "south" | "east"  => 80
  "east"  | "south" => 80
  "north" | "east"  => 60
  "east"  | "north" => 60
  _       | _       => 0
}

fn model_accepts(sample: Closure, employee: Employee, wanted: PositionId) -> Bool {
  position = sample.positions[wanted]
  km = model_km(Str(sample.positions[employee.position].depot), Str(position.depot))
  position.depot != "south"
    and Set.of(employee.qualifications).has_all(Set.of(position.requires))
    and km <= (employee.travel_limit_km else 1000)
}

// Returns every position that a choice accepts, in order of id.
fn model_jobs(sample: Closure, choice: Choice) -> List<PositionId> {
  match choice {
    :position(id) => [id]
    :kind(wanted) => sample.positions.keys()
      .sorted()
      .filter(
        id => sample.positions[id].depot == wanted.depot
          and sample.positions[id].kind == wanted.kind
      )
  }
}

fn model_all_jobs(sample: Closure, employee: Employee) -> List<PositionId> {
  employee.choices.flat_map(choice => model_jobs(sample, choice))
}

fn is_reserved_vacancy(sample: Closure, id: PositionId) -> Bool {
  sample.positions[id].is_reserved
    and sample.employees.all((_, employee) => employee.position != id)
}

fn model_kind(choice: Choice) -> KindChoice? {
  match choice {
    :position(_) => none
    :kind(wanted) => wanted
  }
}

table model_order(reason: Obstacle) -> Int {
  :depot_closing          => 1
  :lacks_qualification(_) => 2
  :too_far(_)             => 3
  :holder_protected(_)    => 4
  :holder_not_junior(_)   => 5
  :vacancy_first(_)       => 6
  :reserved               => 7
}

data Model {
  jobs: Map<EmployeeId, PositionId> = Map(),
  displaced_by: Map<EmployeeId, EmployeeId> = Map(),
  passed_over: Map<EmployeeId, List<PassedOver>> = Map(),
  won_through: Map<EmployeeId, KindChoice> = Map(),
}

fn Model.holder(self, position: PositionId) -> EmployeeId? {
  @jobs.keys().first_where(id => @jobs[id] == position)
}

// Returns those of these jobs that are vacant and suit them.
fn Model.vacancies(
  self,
  sample: Closure,
  employee: Employee,
  jobs: [PositionId],
) -> List<PositionId> {
  jobs.filter(job => model_accepts(sample, employee, job) and @holder(job) is none)
}

// Returns every reason that applies to this choice right now, in the order that NOTES.md gives.
fn Model.reasons(self, sample: Closure, employee: Employee, wanted: PositionId) -> List<Obstacle> {
  var reasons = List<Obstacle>()
  position = sample.positions[wanted]
  if position.depot == "south" { reasons.push(:depot_closing) }
  for needed in position.requires {
    if not employee.qualifications.has(needed) { reasons.push(:lacks_qualification(needed)) }
  }

  km = model_km(Str(sample.positions[employee.position].depot), Str(position.depot))
  if km > (employee.travel_limit_km else 1000) { reasons.push(:too_far(km)) }

  if @holder(wanted) is none
      and position.is_reserved
      and @vacancies(sample, employee, model_all_jobs(sample, employee))
        .any(job => not sample.positions[job].is_reserved) {
    reasons.push(:reserved)
  }

  other = @holder(wanted) else return reasons
  holder = sample.employees[other]
  if holder.is_protected { reasons.push(:holder_protected(other)) }
  if holder.service_date.year <= employee.service_date.year {
    reasons.push(:holder_not_junior(other))
  }

  if not @vacancies(sample, employee, model_all_jobs(sample, employee)).is_empty() {
    reasons.push(:vacancy_first(other))
  }

  reasons
}

// Returns the one of these filled jobs whose holder is the most junior.
fn Model.most_junior(self, sample: Closure, jobs: [PositionId]) -> PositionId? {
  junior = try seniors_first(sample).last_where(id => @jobs.get(id) is some(job) and jobs.has(job))
  @jobs[junior]
}

// Returns the reason against each choice, as far as the first choice with a job that has none.
fn Model.explain(self, sample: Closure, employee: Employee) -> List<PassedOver> {
  var passed = List<PassedOver>()
  for choice in employee.choices {
    var reasons = Map<PositionId, Obstacle>()
    for job in model_jobs(sample, choice) {
      reasons[job] = @reasons(sample, employee, job).first() else return passed
    }

    latest = reasons.values().map(model_order).max() else panic("a choice matches a position")
    tied = reasons.keys().filter(job => model_order(reasons[job]) == latest)
    position = match latest {
      1..=3 => tied[0]
      4..=6 => @most_junior(sample, tied) else panic("it's held")
      else => tied.max_by(job => sample.positions[job].pay) else panic("one has that reason")
    }

    passed.push(PassedOver { position, reason: reasons[position], choice: model_kind(choice) })
  }

  passed
}

// Returns the job that they get, and the choice that gives it.
fn Model.pick(self, sample: Closure, employee: Employee) -> (PositionId, Choice)? {
  for is_reserved in [false, true] {
    for choice in employee.choices {
      vacancies = @vacancies(sample, employee, model_jobs(sample, choice))
        .filter(job => sample.positions[job].is_reserved == is_reserved)
      if vacancies.max_by(job => sample.positions[job].pay) is some(job) { return (job, choice) }
    }
  }

  for choice in employee.choices {
    takeable = model_jobs(sample, choice).filter(job => {
      if not model_accepts(sample, employee, job) { return false }
      holder = sample.employees[@holder(job) else panic("there's no vacancy")]
      holder.service_date.year > employee.service_date.year and not holder.is_protected
    })

    if @most_junior(sample, takeable) is some(job) { return (job, choice) }
  }

  none
}

// Keeps a list of the people who have lost their jobs, and serves its most senior until it's empty.
fn model(sample: Closure) -> Model {
  var state = Model {}, waiting = List<EmployeeId>()
  for id, employee in sample.employees {
    if sample.positions[employee.position].depot == "south" {
      waiting.push(id)
    } else {
      state.jobs[id] = employee.position
    }
  }

  while waiting.find_min_by(id => (sample.employees[id].service_date.year, Str(id))) is some(at) {
    id = waiting.remove(at)
    employee = sample.employees[id]
    state.passed_over[id] = state.explain(sample, employee)
    (job, choice) = state.pick(sample, employee) else continue
    if state.holder(job) is some(other) {
      state.jobs.swap_remove(other)
      state.displaced_by[other] = id
      waiting.push(other)
    }

    state.jobs[id] = job
    if model_kind(choice) is some(wanted) { state.won_through[id] = wanted }
  }

  state
}

fn Model.chain_behind(self, id: EmployeeId) -> List<EmployeeId> {
  displacer = @displaced_by.get(id) else return [id]
  @chain_behind(displacer) + [id]
}

fn Model.displaces(self, id: EmployeeId) -> EmployeeId? {
  @displaced_by.keys().first_where(other => @displaced_by[other] == id)
}

fn Model.chain_from(self, id: EmployeeId) -> List<EmployeeId> {
  junior = @displaces(id) else return [id]
  [id] + @chain_from(junior)
}

fn seniors_first(sample: Closure) -> List<EmployeeId> {
  sample.employees.keys().sorted_by(id => (sample.employees[id].service_date.year, Str(id)))
}

fn Model.chains(self, sample: Closure) -> List<List<EmployeeId>> {
  seniors_first(sample)
    .filter(id => sample.positions[sample.employees[id].position].depot == "south")
    .map(id => @chain_from(id))
}

// Returns the lines that tell one person's outcome.
fn Model.story(self, sample: Closure, id: EmployeeId) -> Text {
  from = sample.employees[id].position
  if @jobs.get(id) == from { return "  {id} keeps {from}.\n" }

  var story = match @displaced_by.get(id) {
    some(senior) => "  {id} loses {from} to {senior}.\n"
    none => "  {id} loses {from} as the depot closes.\n"
  }

  for passed in @passed_over[id] {
    story += match passed.choice {
      some(wanted) => "    Can't have {wanted.kind} at {wanted.depot} (closest: {passed.position})"
      none => "    Can't have {passed.position}"
    }

    story += ": {model_wording(passed.reason)}.\n"
  }

  to = @jobs.get(id) else return story + "    Has no option left.\n"
  if @won_through.get(id) is some(wanted) {
    story += "    Chooses {wanted.kind} at {wanted.depot}.\n"
  }

  story += match @displaces(id) {
    some(junior) => "    Takes {to} from {junior}"
    none if is_reserved_vacancy(sample, to) => "    Takes the reserved vacancy {to}"
    none => "    Takes the vacancy {to}"
  }

  (before, after) = (sample.positions[from].pay, sample.positions[to].pay)
  if after >= before { return story + ", at {after}.\n" }
  story + ", at {after} plus protected pay of {before - after}.\n"
}

fn model_wording(reason: Obstacle) -> Text {
  match reason {
    :depot_closing => "it's at the closing depot"
    :lacks_qualification(name) => "it needs the qualification {name}"
    :too_far(km) => "at {km} km, it's beyond their travel limit"
    :holder_protected(id) => "{id} holds it and is protected"
    :holder_not_junior(id) => "{id} holds it and isn't junior"
    :vacancy_first(id) => "{id} holds it, and a suitable vacancy comes first"
    :reserved => "it's reserved"
  }
}

fn Model.stories(self, sample: Closure, ids: [EmployeeId]) -> Text {
  ids.map(id => @story(sample, id)).join("")
}

fn Model.text_report(self, sample: Closure) -> Text {
  staying = seniors_first(sample).filter(id => @jobs.get(id) == sample.employees[id].position)
  jobless = sample.employees.size - @jobs.size
  var text =
    "Moving: {@jobs.size - staying.size}. Without a job: {jobless}. " + "Staying: {staying.size}.\n"
  for at, chain in @chains(sample) { text += "\nChain {at + 1}\n" + @stories(sample, chain) }
  if staying.is_empty() { text } else { text + "\nStaying\n" + @stories(sample, staying) }
}

data PrintedJson is Json { outcomes: Map<EmployeeId, Outcome>, chains: List<List<EmployeeId>> }

fn expect_same_reports(sample: Closure) {
  expected = model(sample)
  settled = settle(sample)
  expect report.text(settled) == expected.text_report(sample)
  for id, _ in sample.employees {
    expect report.explain(settled, id) == expected.stories(sample, expected.chain_behind(id))
  }

  printed = json.decode_strict<PrintedJson>(report.as_json(settled))
  expect printed.outcomes == settled.outcomes and printed.outcomes.keys() == seniors_first(sample)
  expect printed.chains == expected.chains(sample)
}

fn expect_same_as_model(sample: Closure) {
  expected = model(sample)
  settled = settle(sample)
  expect settled.outcomes.keys().sorted() == sample.employees.keys().sorted()
  for id, outcome in settled.outcomes {
    from = sample.employees[id].position
    displaced_by: EmployeeId? = expected.displaced_by.get(id)
    displaces = expected.displaces(id)
    expect outcome.job() == expected.jobs.get(id)
    expect settled.chain_behind(id) == expected.chain_behind(id)
    has_lost_job = expected.jobs.get(id) != from
    expect settled.chains().count(chain => chain.has(id)) == if has_lost_job { 1 } else { 0 }
    match outcome {
      :stays(stay) => expect stay.position == from and displaced_by is none and displaces is none
      :moves(move) => {
        expect move.from == from and move.to != from
        expect move.displaced_by == displaced_by and move.displaces == displaces
        expect move.pay == sample.positions[move.to].pay
        expect move.pay + move.protected_pay == max(move.pay, sample.positions[from].pay)
        expect move.passed_over == expected.passed_over[id]
        expect move.choice == expected.won_through.get(id)
        expect move.was_reserved == is_reserved_vacancy(sample, move.to)
      }
      :no_job(no_job) => {
        expect no_job.from == from and no_job.displaced_by == displaced_by
        expect no_job.passed_over == expected.passed_over[id]
      }
    }
  }

  for chain in settled.chains() { expect chain == expected.chain_behind(chain[chain.size - 1]) }
}

test "it agrees with the model" (seed: u64) {
  expect_same_as_model(either_closure(seed, each(false, true)))
}

test "it agrees with the model on fixed closures, many of which have long chains" {
  var long_chains = 0
  for seed in 0..3000 {
    sample = random_closure(u64(seed))
    expect_same_as_model(sample)
    displaced_by = model(sample).displaced_by
    long_chains += displaced_by.count((_, displacer) => displaced_by.has(displacer))
  }

  expect long_chains > 100
}

test "it agrees with the model on fixed closures, many of which displace through a kind" {
  var displacements = 0
  for seed in 0..2000 {
    sample = random_closure_with_kinds(u64(seed))
    expect_same_as_model(sample)
    expected = model(sample)
    displacements += expected.displaced_by.count((_, senior) => expected.won_through.has(senior))
  }

  expect displacements > 500
}

test "each report is the model's, in full" (seed: u64) {
  expect_same_reports(either_closure(seed, each(false, true)))
}

test "each report is the model's on fixed closures" {
  has_kinds = each(false, true)
  for seed in 0..500 { expect_same_reports(either_closure(u64(seed), has_kinds)) }
}

test "outcomes and reports are the model's when vacancies are reserved" (seed: u64) {
  sample = closure_with_reservations(seed, each(false, true))
  expect_same_as_model(sample)
  expect_same_reports(sample)
}

test "it agrees with the model on fixed closures, many of which pass over or give a reserved vacancy" {
  has_kinds = each(false, true)
  var passed_over = 0, given = 0
  for seed in 0..4000 {
    sample = closure_with_reservations(u64(seed), has_kinds)
    expect_same_as_model(sample)
    if seed < 300 { expect_same_reports(sample) }

    expected = model(sample)
    passed_over += expected.passed_over.count((_, all) => all.any(one => one.reason is :reserved))
    given += expected.jobs.count((_, job) => is_reserved_vacancy(sample, job))
  }

  expect passed_over > 100 and given > 100
}

test "marking every filled position as reserved changes no outcome" (seed: u64) {
  sample = either_closure(seed, each(false, true))
  var marked = copy sample
  for _, employee in sample.employees { marked.positions[employee.position].is_reserved = true }
  expect settle(marked).outcomes == settle(sample).outcomes
}

// Returns each person's job afterwards, or none if the closure is refused.
fn jobs_unless_refused(sample: Closure) -> List<(EmployeeId, PositionId?)>? {
  settled = settle(sample) catch _ { return none }
  settled.outcomes.map((id, outcome) => (id, outcome.job()))
}

// Takes out each choice that's repeated or at the closing depot.
fn without_idle_choices(sample: Closure) -> Closure {
  var tidied = sample
  for _, edit employee in tidied.employees {
    employee.choices = Set.of(employee.choices)
      .keys()
      .filter(choice => sample.positions[model_jobs(sample, choice)[0]].depot != "south")
  }

  tidied
}

test "a choice that can't count changes no job and causes no refusal, whatever distances are missing" {
  has_kinds = each(false, true)
  var settled = 0, refused = 0
  for seed in 0..2000 {
    var sample = either_closure(u64(seed), has_kinds), rng = random.new(u64(seed))
    for _, edit depot in sample.depots { depot.km_to.retain((_, _) => rng.below(2) == 0) }

    jobs = jobs_unless_refused(sample)
    expect jobs == jobs_unless_refused(without_idle_choices(sample))
    if jobs is none { refused += 1 } else { settled += 1 }
  }

  expect settled > 200 and refused > 200
}
