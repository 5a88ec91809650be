// Compares the library with the slow model, and with itself, on drawn closures.
import json { Json }
import random
import ./closure { Closure, EmployeeId, PositionId }
import ./model { is_reserved_vacancy, model, model_jobs, seniors_first }
import ./model_reports
import ./random_closures {
  closure_with_reservations, either_closure, random_closure, random_closure_with_kinds,
}
import ./report
import ./settlement { Outcome, settle }

data PrintedJson is Json { outcomes: Map<EmployeeId, Outcome>, chains: List<List<EmployeeId>> }

fn expect_same_reports(sample: Closure) {
  expected = model(sample)
  settled = settle(sample)
  expect report.text(settled) == model_reports.text_report(expected, sample)
  for id, _ in sample.employees {
    expect report.explain(settled, id)
      == model_reports.stories(expected, sample, expected.chain_behind(id))
  }

  printed = json.decode_strict<PrintedJson>(report.as_json(settled))
  expect printed.outcomes == settled.outcomes and printed.outcomes.keys() == seniors_first(sample)
  expect printed.chains == expected.chains(sample)
}

fn expect_same_as_model(sample: Closure) {
  expected = model(sample)
  settled = settle(sample)
  expect settled.outcomes.keys().sorted() == sample.employees.keys().sorted()
  for id, outcome in settled.outcomes {
    from = sample.employees[id].position
    displaced_by: EmployeeId? = expected.displaced_by.get(id)
    displaces = expected.displaces(id)
    expect outcome.job() == expected.jobs.get(id)
    expect settled.chain_behind(id) == expected.chain_behind(id)
    has_lost_job = expected.jobs.get(id) != from
    expect settled.chains().count(chain => chain.has(id)) == if has_lost_job { 1 } else { 0 }
    match outcome {
      :stays(stay) => expect stay.position == from and displaced_by is none and displaces is none
      :moves(move) => {
        expect move.from == from and move.to != from
        expect move.displaced_by == displaced_by and move.displaces == displaces
        expect move.pay == sample.positions[move.to].pay
        expect move.pay + move.protected_pay == max(move.pay, sample.positions[from].pay)
        expect move.passed_over == expected.passed_over[id]
        expect move.choice == expected.won_through.get(id)
        expect move.was_reserved == is_reserved_vacancy(sample, move.to)
      }
      :no_job(no_job) => {
        expect no_job.from == from and no_job.displaced_by == displaced_by
        expect no_job.passed_over == expected.passed_over[id]
      }
    }
  }

  for chain in settled.chains() { expect chain == expected.chain_behind(chain[chain.size - 1]) }
}

test "it agrees with the model" (seed: u64) {
  expect_same_as_model(either_closure(seed, each(false, true)))
}

test "it agrees with the model on fixed closures, many of which have long chains" {
  var long_chains = 0
  for seed in 0..3000 {
    sample = random_closure(u64(seed))
    expect_same_as_model(sample)
    displaced_by = model(sample).displaced_by
    long_chains += displaced_by.count((_, displacer) => displaced_by.has(displacer))
  }

  expect long_chains > 100
}

test "it agrees with the model on fixed closures, many of which displace through a kind" {
  var displacements = 0
  for seed in 0..2000 {
    sample = random_closure_with_kinds(u64(seed))
    expect_same_as_model(sample)
    expected = model(sample)
    displacements += expected.displaced_by.count((_, senior) => expected.won_through.has(senior))
  }

  expect displacements > 500
}

test "each report is the model's, in full" (seed: u64) {
  expect_same_reports(either_closure(seed, each(false, true)))
}

test "each report is the model's on fixed closures" {
  has_kinds = each(false, true)
  for seed in 0..500 { expect_same_reports(either_closure(u64(seed), has_kinds)) }
}

test "outcomes and reports are the model's when vacancies are reserved" (seed: u64) {
  sample = closure_with_reservations(seed, each(false, true))
  expect_same_as_model(sample)
  expect_same_reports(sample)
}

test "it agrees with the model on fixed closures, many of which pass over or give a reserved vacancy" {
  has_kinds = each(false, true)
  var passed_over = 0, given = 0
  for seed in 0..4000 {
    sample = closure_with_reservations(u64(seed), has_kinds)
    expect_same_as_model(sample)
    if seed < 300 { expect_same_reports(sample) }

    expected = model(sample)
    passed_over += expected.passed_over.count((_, all) => all.any(one => one.reason is :reserved))
    given += expected.jobs.count((_, job) => is_reserved_vacancy(sample, job))
  }

  expect passed_over > 100 and given > 100
}

test "marking every filled position as reserved changes no outcome" (seed: u64) {
  sample = either_closure(seed, each(false, true))
  var marked = copy sample
  for _, employee in sample.employees { marked.positions[employee.position].is_reserved = true }
  expect settle(marked).outcomes == settle(sample).outcomes
}

// Returns each person's job afterwards, or none if the closure is refused.
fn jobs_unless_refused(sample: Closure) -> List<(EmployeeId, PositionId?)>? {
  settled = settle(sample) catch _ { return none }
  settled.outcomes.map((id, outcome) => (id, outcome.job()))
}

// Takes out each choice that's repeated or at the closing depot.
fn without_idle_choices(sample: Closure) -> Closure {
  var tidied = sample
  for _, edit employee in tidied.employees {
    employee.choices = Set.of(employee.choices)
      .keys()
      .filter(choice => sample.positions[model_jobs(sample, choice)[0]].depot != "south")
  }

  tidied
}

test "a choice that can't count changes no job and causes no refusal, whatever distances are missing" {
  has_kinds = each(false, true)
  var settled = 0, refused = 0
  for seed in 0..2000 {
    var sample = either_closure(u64(seed), has_kinds), rng = random.new(u64(seed))
    for _, edit depot in sample.depots { depot.km_to.retain((_, _) => rng.below(2) == 0) }

    jobs = jobs_unless_refused(sample)
    expect jobs == jobs_unless_refused(without_idle_choices(sample))
    if jobs is none { refused += 1 } else { settled += 1 }
  }

  expect settled > 200 and refused > 200
}
