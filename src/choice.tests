import ./samples { closure_of, reserving, worker }

// Ann, who started in 2005, loses s1. Old is senior to her, Tie started with her, and Kid and Pup
// are junior. n5, n6 and e1 are vacant.
fn anns_turn(choices: [Str]) -> Closure {
  closure_of(
    ["s1", "s2", "n1", "n2", "n3", "n4", "n5", "n6", "e1"],
    [
      ("ann", worker("s1", 2005, choices)),
      ("old", worker("n1", 2000)),
      ("tie", worker("n2", 2005)),
      ("kid", worker("n3", 2010)),
      ("pup", worker("n4", 2020)),
    ],
  )
}

fn holders_of(sample: Closure) -> Holders { sample.checked_roster().holders }

// Ann chooses only by id in these tests.
const no_kinds = PositionsByKind()

fn anns_shortlist(sample: Closure) -> List<read PositionId> {
  shortlist(sample, no_kinds, holders_of(sample), sample.employees["ann"])
}

fn anns_job(sample: Closure) -> PositionId? {
  choose(sample, holders_of(sample), sample.employees["ann"], anns_shortlist(sample))
}

fn anns_obstacle(sample: Closure, job: PositionId) -> Obstacle? {
  obstacle(sample, holders_of(sample), sample.employees["ann"], job)
}

test "the best vacancy comes before a junior's job that's ranked higher" {
  expect anns_job(anns_turn(["n3", "n6", "n5"])) == "n6"
}

test "without a vacancy, the ranking decides who is displaced, and not who is most junior" {
  expect anns_job(anns_turn(["n1", "n3", "n4"])) == "n3"
}

test "a vacancy that wasn't chosen isn't given" { expect anns_job(anns_turn([])) is none }

test "a senior, an equal and a protected holder all keep their jobs" {
  var sample = anns_turn(["n1", "n2", "n3"])
  sample.employees["kid"].is_protected = true
  expect anns_job(sample) is none
  expect anns_obstacle(sample, "n1") == :holder_not_junior("old")
  expect anns_obstacle(sample, "n2") == :holder_not_junior("tie")
  expect anns_obstacle(sample, "n3") == :holder_protected("kid")
}

test "a vacancy at the closing depot is no job" {
  expect anns_obstacle(anns_turn(["s2"]), "s2") == :depot_closing
}

test "every qualification is needed" {
  var sample = anns_turn(["n5"])
  sample.positions["n5"].requires = ["van", "forklift"]
  sample.employees["ann"].qualifications = ["van"]
  expect anns_obstacle(sample, "n5") == :lacks_qualification("forklift")

  sample.employees["ann"].qualifications.push("forklift")
  expect anns_job(sample) == "n5"
}

test "a job exactly at the travel limit is within it" {
  var sample = anns_turn(["e1", "n3"])
  sample.employees["ann"].travel_limit_km = 80
  expect anns_job(sample) == "e1"

  sample.employees["ann"].travel_limit_km = 79
  expect anns_obstacle(sample, "e1") == :too_far(80) and anns_job(sample) == "n3"
}

fn anns_reasons(sample: Closure) -> List<PassedOver> {
  passed_over(
    sample,
    holders_of(sample),
    sample.employees["ann"],
    anns_shortlist(sample),
    anns_job(sample),
  )
}

test "each choice above the one given has a reason, and none below it" {
  expect anns_reasons(anns_turn(["n1", "n3", "n5", "n2"])) == [
    PassedOver { position: "n1", reason: :holder_not_junior("old") },
    PassedOver { position: "n3", reason: :vacancy_first("kid") },
  ]
  expect anns_reasons(anns_turn(["n5", "n1"])).is_empty()
}

test "someone without a job has a reason for every choice" {
  expect anns_reasons(anns_turn(["s2", "n2"])) == [
    PassedOver { position: "s2", reason: :depot_closing },
    PassedOver { position: "n2", reason: :holder_not_junior("tie") },
  ]
}

// At first every reason applies to e1. They're then lifted one at a time.
test "the reason given is the first that applies" {
  var sample = closure_of(
    ["s1", "e1", "n1"],
    [("ann", worker("s1", 2005, ["e1", "n1"])), ("old", worker("e1", 2000))],
  )
  sample.closing_depot = "east"
  sample.positions["e1"].requires = ["van", "forklift", "first aid"]
  sample.employees["ann"].qualifications = ["van"]
  sample.employees["ann"].travel_limit_km = 79
  sample.employees["old"].is_protected = true
  expect anns_reasons(sample)[0].reason == :depot_closing

  sample.closing_depot = "south"
  expect anns_reasons(sample)[0].reason == :lacks_qualification("forklift")

  sample.employees["ann"].qualifications.push("forklift")
  expect anns_reasons(sample)[0].reason == :lacks_qualification("first aid")

  sample.employees["ann"].qualifications.push("first aid")
  expect anns_reasons(sample)[0].reason == :too_far(80)

  sample.employees["ann"].travel_limit_km = 80
  expect anns_reasons(sample)[0].reason == :holder_protected("old")

  sample.employees["old"].is_protected = false
  expect anns_reasons(sample)[0].reason == :holder_not_junior("old")

  sample.employees["old"] = worker("e1", 2010)
  expect anns_reasons(sample)[0].reason == :vacancy_first("old")
}

test "a qualification is matched exactly" {
  var sample = anns_turn(["n5"])
  sample.positions["n5"].requires = ["van"]
  sample.employees["ann"].qualifications = ["va", "van\t", "vans"]
  expect anns_obstacle(sample, "n5") == :lacks_qualification("van")
}

test "a repeated choice is explained each time, until the one that's given" {
  expect anns_reasons(anns_turn(["n1", "n1", "n3", "n1", "n3"])).map(passed => passed.position)
    == [PositionId("n1"), PositionId("n1")]
}

// Returns the closest of these positions, which can't depend on their order.
fn anns_closest(sample: Closure, jobs: [Str]) -> PositionId {
  ids = jobs.map(job => PositionId(job))
  ann = sample.employees["ann"]
  found = closest(sample, holders_of(sample), ann, ids)
  expect closest(sample, holders_of(sample), ann, ids.reversed()) == found
  found
}

test "the closest position is the one whose reason comes latest, and a vacancy beats them all" {
  var sample = anns_turn([])
  sample.positions["n6"].requires = ["van"]
  sample.employees["ann"].travel_limit_km = 79
  sample.employees["pup"].is_protected = true
  farthest_first = ["s2", "n6", "e1", "n4", "n1", "n3", "n5"]
  last = each(0..7)
  expect anns_closest(sample, farthest_first[..last + 1]) == PositionId(farthest_first[last])
}

test "the closest vacancy is the best paid, and then the first by id as text" {
  var sample = closure_of(["s1", "n9", "n10", "n8"], [("ann", worker("s1", 2005))])
  expect anns_closest(sample, ["n9", "n10", "n8"]) == "n10"

  sample.positions["n9"].pay = 100.01
  expect anns_closest(sample, ["n9", "n10", "n8"]) == "n9"
}

test "the closest holder is the most junior, and then the last by id, whatever the job pays" {
  // Ann may displace them all, or isn't senior to any, or they're all protected.
  (since, is_protected) = each((2000, false), (2020, false), (2000, true))
  var sample = closure_of(
    ["s1", "n1", "n2", "n3"],
    [
      ("ann", worker("s1", since)),
      ("E10", worker("n1", 2011)),
      ("E9", worker("n2", 2011)),
      ("zed", worker("n3", 2010)),
    ],
  )
  sample.positions["n2"].pay = 1
  for _, edit employee in sample.employees { employee.is_protected = is_protected }
  expect anns_closest(sample, ["n1", "n2", "n3"]) == "n2"
}

test "between jobs that don't suit them, neither pay nor the holder counts" {
  var sample = anns_turn([])
  for _, edit position in sample.positions { position.requires = ["van"] }
  sample.positions["n5"].pay = 900
  expect anns_closest(sample, ["n4", "n3", "n5"]) == "n3"
}

test "a reserved vacancy is passed over for one that isn't, however highly it's ranked" {
  sample = reserving(["n5"], anns_turn(["n5", "n3", "n6"]))
  expect anns_job(sample) == "n6"
  expect anns_reasons(sample) == [
    PassedOver { position: "n5", reason: :reserved },
    PassedOver { position: "n3", reason: :vacancy_first("kid") },
  ]
}

test "the highest-ranked reserved vacancy comes before displacing anyone, or having no job" {
  (holders_job, reason) =
    each(("n3", Obstacle.vacancy_first("kid")), ("n1", Obstacle.holder_not_junior("old")))
  var sample = reserving(["n5", "n6"], anns_turn([holders_job, "n6", "n5", "e1"]))
  sample.positions["n5"].pay = 900
  sample.positions["e1"].requires = ["van"]  // It isn't reserved, but doesn't suit her.
  expect anns_job(sample) == "n6"
  expect anns_reasons(sample) == [PassedOver { position: PositionId(holders_job), reason }]
}

test "a reserved vacancy that doesn't suit them gets that reason, and is never given" {
  var sample = reserving(["s2", "n5", "e1"], anns_turn(["s2", "n5", "e1"]))
  sample.positions["n5"].requires = ["van"]
  sample.employees["ann"].travel_limit_km = 79
  expect anns_job(sample) is none
  expect anns_reasons(sample).map(passed => passed.reason)
    == [Obstacle.depot_closing, Obstacle.lacks_qualification("van"), Obstacle.too_far(80)]
}

test "the mark changes nothing on a filled position" {
  expect anns_job(reserving(["n3"], anns_turn(["n3", "n4"]))) == "n3"
  expect anns_reasons(reserving(["n3"], anns_turn(["n3", "n5"])))
    == [PassedOver { position: "n3", reason: :vacancy_first("kid") }]
}

test "a reserved vacancy is closer than any filled job, and less close than an unreserved one" {
  var sample = reserving(["n5"], anns_turn([]))
  sample.positions["n5"].pay = 900
  sample.positions["n3"].pay = 999
  expect anns_closest(sample, ["n1", "n3", "n5"]) == "n5"
  expect anns_closest(sample, ["n1", "n3", "n5", "n6"]) == "n6"
}

test "the closest reserved vacancy is the best paid, and then the first by id as text" {
  jobs = ["n9", "n10", "n8"]
  var sample = reserving(jobs, closure_of(["s1", "n9", "n10", "n8"], [("ann", worker("s1", 2005))]))
  expect anns_closest(sample, jobs) == "n10"

  sample.positions["n9"].pay = 100.01
  expect anns_closest(sample, jobs) == "n9"
}
