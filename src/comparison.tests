// Compares the library with the slow model, and with itself, on drawn closures.
import json { Json }
import random
import ./closure { Closure, EmployeeId, PositionId }
import ./model { Model, is_reserved_vacancy, model, model_jobs, seniors_first }
import ./model_reports
import ./random_closures { Shape, random_closure }
import ./report
import ./settlement { Outcome, settle }

data PrintedJson is Json { outcomes: Map<EmployeeId, Outcome>, chains: List<List<EmployeeId>> }

fn expect_same_reports(sample: Closure) {
  expected = model(sample)
  settled = settle(sample)
  expect report.text(settled) == model_reports.text_report(expected, sample)
  for id, _ in sample.employees {
    expect report.explain(settled, id)
      == model_reports.stories(expected, sample, expected.chain_behind(id))
  }

  printed = json.decode_strict<PrintedJson>(report.as_json(settled))
  expect printed.outcomes == settled.outcomes and printed.outcomes.keys() == seniors_first(sample)
  expect printed.chains == expected.chains(sample)
}

fn expect_same_outcomes(sample: Closure) {
  expected = model(sample)
  settled = settle(sample)
  expect settled.outcomes.keys().sorted() == sample.employees.keys().sorted()
  for id, outcome in settled.outcomes {
    from = sample.employees[id].position
    displaced_by: EmployeeId? = expected.displaced_by.get(id)
    displaces = expected.displaces(id)
    expect outcome.job() == expected.jobs.get(id)
    expect settled.chain_behind(id) == expected.chain_behind(id)
    has_lost_job = expected.jobs.get(id) != from
    expect settled.chains().count(chain => chain.has(id)) == if has_lost_job { 1 } else { 0 }
    match outcome {
      :stays(stay) => expect stay.position == from and displaced_by is none and displaces is none
      :moves(move) => {
        expect move.from == from and move.to != from
        expect move.displaced_by == displaced_by and move.displaces == displaces
        expect move.pay == sample.positions[move.to].pay
        expect move.pay + move.protected_pay == max(move.pay, sample.positions[from].pay)
        expect move.passed_over == expected.passed_over[id]
        expect move.choice == expected.won_through.get(id)
        expect move.was_reserved == is_reserved_vacancy(sample, move.to)
      }
      :no_job(no_job) => {
        expect no_job.from == from and no_job.displaced_by == displaced_by
        expect no_job.passed_over == expected.passed_over[id]
      }
    }
  }

  for chain in settled.chains() { expect chain == expected.chain_behind(chain[chain.size - 1]) }
}

test "the outcomes are the model's, for any seed" (seed: u64) {
  expect_same_outcomes(random_closure(each(Shape.all), seed))
}

test "the reports are the model's, for any seed" (seed: u64) {
  set_time_limit(120s)  // Without this, a thorough run stops short of its last seeds.
  expect_same_reports(random_closure(each(Shape.all), seed))
}

// The fixed closures of a shape are those whose seeds count up from 0. These tables say how many of
// them each comparison covers.
table outcome_seeds(shape: Shape) -> Int {
  :plain                           => 3000
  :kinds                           => 2000
  :reserved or :kinds_and_reserved => 4000
}

table report_seeds(shape: Shape) -> Int {
  :plain or :kinds                 => 500
  :reserved or :kinds_and_reserved => 300
}

test "the outcomes are the model's on the fixed closures" {
  shape = each(Shape.all)
  for seed in 0..outcome_seeds(shape) { expect_same_outcomes(random_closure(shape, u64(seed))) }
}

test "the reports are the model's on the fixed closures" {
  shape = each(Shape.all)
  for seed in 0..report_seeds(shape) { expect_same_reports(random_closure(shape, u64(seed))) }
}

// How many people met each hard case.
data HardCases {
  in_long_chain: Int = 0,  // Whoever displaced them had been displaced too.
  displaced_through_kind: Int = 0,
  passed_over_reserved: Int = 0,
  given_reserved: Int = 0,
}

// Counts over the fixed closures whose outcomes are compared.
fn count_hard_cases(shape: Shape) -> HardCases {
  var cases = HardCases {}
  for seed in 0..outcome_seeds(shape) {
    sample = random_closure(shape, u64(seed))
    Model { jobs, displaced_by, passed_over, won_through } = model(sample)
    cases.in_long_chain += displaced_by.count((_, senior) => displaced_by.has(senior))
    cases.displaced_through_kind += displaced_by.count((_, senior) => won_through.has(senior))
    cases.passed_over_reserved += passed_over.count(
      (_, all) => all.any(one => one.reason is :reserved)
    )
    cases.given_reserved += jobs.count((_, job) => is_reserved_vacancy(sample, job))
  }

  cases
}

test "the fixed closures of each shape reach its hard cases" {
  shape = each(Shape.all)
  cases = count_hard_cases(shape)
  match shape {
    :plain => expect cases.in_long_chain > 100
    :kinds => expect cases.displaced_through_kind > 500
    :reserved | :kinds_and_reserved =>
      expect cases.passed_over_reserved > 100 and cases.given_reserved > 100
  }
}

test "marking every filled position as reserved changes no outcome" (seed: u64) {
  sample = random_closure(each(Shape.plain, Shape.kinds), seed)
  var marked = copy sample
  for _, employee in sample.employees { marked.positions[employee.position].is_reserved = true }
  expect settle(marked).outcomes == settle(sample).outcomes
}

// Returns each person's job afterwards, or none if the closure is refused.
fn jobs_unless_refused(sample: Closure) -> List<(EmployeeId, PositionId?)>? {
  settled = settle(sample) catch _ { return none }
  settled.outcomes.map((id, outcome) => (id, outcome.job()))
}

// Takes out each choice that's repeated or at the closing depot.
fn without_idle_choices(sample: Closure) -> Closure {
  var tidied = sample
  for _, edit employee in tidied.employees {
    employee.choices = Set.of(employee.choices)
      .keys()
      .filter(choice => sample.positions[model_jobs(sample, choice)[0]].depot != "south")
  }

  tidied
}

test "a choice that can't count changes no job and causes no refusal, whatever distances are missing" {
  shape = each(Shape.plain, Shape.kinds)
  var settled = 0, refused = 0
  for seed in 0..2000 {
    var sample = random_closure(shape, u64(seed)), rng = random.new(u64(seed))
    for _, edit depot in sample.depots { depot.km_to.retain((_, _) => rng.below(2) == 0) }

    jobs = jobs_unless_refused(sample)
    expect jobs == jobs_unless_refused(without_idle_choices(sample))
    if jobs is none { refused += 1 } else { settled += 1 }
  }

  expect settled > 200 and refused > 200
}
