import time
import ./samples { closure_of, kind_at, reserving, worker }

// Returns who holds what afterwards, as in "ann:n1 bob:-".
fn jobs(sample: Closure) -> Text {
  settle(sample).outcomes.map((id, outcome) => "{id}:{outcome.job() else "-"}").join(" ")
}

test "a closure with no employees settles nothing" { expect jobs(closure_of(["s1"], [])) == "" }

test "a displacement is followed until it reaches a vacancy" {
  sample = closure_of(
    ["s1", "n1", "n2", "n3"],
    [
      ("cho", worker("n2", 2003, ["n3"])),
      ("bob", worker("n1", 2002, ["n1", "n2"])),
      ("ann", worker("s1", 2001, ["n1"])),
    ],
  )
  expect jobs(sample) == "ann:n1 bob:n2 cho:n3"
}

test "the last in a chain may have no option left" {
  sample = closure_of(
    ["s1", "n1"],
    [("ann", worker("s1", 2001, ["n1"])), ("bob", worker("n1", 2002, ["s1", "n1"]))],
  )
  passed_over = [
    PassedOver { position: "s1", reason: :depot_closing },
    PassedOver { position: "n1", reason: :holder_not_junior("ann") },
  ]
  expect settle(sample).outcomes["bob"]
    == :no_job(NoJob { from: "n1", displaced_by: "ann", passed_over })
}

test "someone who keeps their job doesn't move to one that they prefer" {
  expect jobs(closure_of(["n1", "n2"], [("ann", worker("n1", 2001, ["n2"]))])) == "ann:n1"
}

test "a choice at the closing depot is passed over, even with no distance to it" {
  var sample = closure_of(
    ["s1", "n1", "n2"],
    [("ann", worker("s1", 2001, ["n1"])), ("bob", worker("n1", 2002, ["s1", "n2"]))],
  )
  sample.depots["south"] = closure.Depot {}
  sample.employees["bob"].travel_limit_km = 10
  expect jobs(sample) == "ann:n1 bob:n2"
  :moves(move) = settle(sample).outcomes["bob"] else panic("n2 is vacant")
  expect move.passed_over == [PassedOver { position: "s1", reason: :depot_closing }]
}

test "a displaced senior gets a vacancy before a junior from the closing depot" {
  sample = closure_of(
    ["s1", "s2", "n1", "n2"],
    [
      ("kid", worker("s2", 2020, ["n2"])),
      ("ann", worker("s1", 2001, ["n1"])),
      ("bob", worker("n1", 2002, ["n2"])),
    ],
  )
  expect jobs(sample) == "ann:n1 bob:n2 kid:-"
}

test "between equals, the first id chooses first, however they're listed" {
  ann = ("ann", worker("s1", 2001, ["n1"]))
  bob = ("bob", worker("s2", 2001, ["n1"]))
  expect jobs(closure_of(["s1", "s2", "n1"], each([ann, bob], [bob, ann]))) == "ann:n1 bob:-"
}

test "ids are ordered as text, so E10 chooses before E9" {
  sample = closure_of(
    ["s1", "s2", "n1"],
    [("E9", worker("s1", 2001, ["n1"])), ("E10", worker("s2", 2001, ["n1"]))],
  )
  expect jobs(sample) == "E10:n1 E9:-"
}

test "one day's seniority is enough to choose first, and to displace" {
  var sample = closure_of(
    ["s1", "s2", "n1"],
    [
      ("ann", worker("s1", 2001, ["n1"])),
      ("bob", worker("s2", 2001, ["n1"])),
      ("cho", worker("n1", 2001)),
    ],
  )
  day = each("2001-03-01", "2001-03-31", "2001-12-31")
  sample.employees["bob"].service_date = time.Date.parse(day) else panic("it's a real date")
  next_day = sample.employees["bob"].service_date.plus_days(1) else panic("it's in range")
  sample.employees["ann"].service_date = next_day
  sample.employees["cho"].service_date = next_day
  expect jobs(sample) == "bob:n1 ann:- cho:-"
}

test "protection at the closing depot doesn't beat seniority" {
  sample = closure_of(
    ["s1", "n1"],
    [
      ("kid", closure.Employee { ..worker("s1", 2020, ["n1"]), is_protected: true }),
      ("ann", worker("n1", 2001)),
    ],
  )
  expect jobs(sample) == "ann:n1 kid:-"
}

test "the earliest and latest dates are ordered like any others" {
  sample = closure_of(["s1", "n1"], [("ann", worker("n1", 9999)), ("bob", worker("s1", 1, ["n1"]))])
  expect jobs(sample) == "bob:n1 ann:-"
}

fn protected_pay_for(old_pay: Pay, new_pay: Pay) -> Pay {
  var sample = closure_of(["s1", "n1"], [("ann", worker("s1", 2001, ["n1"]))])
  sample.positions["s1"].pay = old_pay
  sample.positions["n1"].pay = new_pay
  :moves(move) = settle(sample).outcomes["ann"] else panic("n1 is vacant")
  move.protected_pay
}

test "protected pay makes up a cut, and never takes a raise back" {
  expect protected_pay_for(720, 655.50) == 64.50
  expect protected_pay_for(720, 720) == 0 and protected_pay_for(640, 660) == 0

  largest = closure.Money.units(Int.max_value())
  expect protected_pay_for(largest, 0) == largest
}

test "chains that take turns with each other are kept apart" {
  settled = settle(
    closure_of(
      ["s1", "s2", "n1", "n2", "n3", "n4"],
      [
        ("ann", worker("s1", 2001, ["n1"])),
        ("bob", worker("s2", 2002, ["n2"])),
        ("cho", worker("n1", 2003, ["n2", "n3"])),
        ("dev", worker("n2", 2004)),
        ("eva", worker("n3", 2005)),
        ("fay", worker("n4", 2006)),
      ],
    )
  )
  expect "{settled.chains()}" == `[["ann", "cho", "eva"], ["bob", "dev"]]`
  expect settled.chain_behind("cho") == [EmployeeId("ann"), EmployeeId("cho")]
  expect settled.chain_behind("fay") == [EmployeeId("fay")]
  expect settled.chain_behind("nobody") is none
}

test "a kind gives its vacancy, then its most junior holder's job, and then a reason" {
  var sample = closure_of(
    ["s1", "s2", "n1", "n2", "n3"],
    [
      ("ann", worker("s1", 2001, ["driver at north"])),
      ("bob", worker("s2", 2002, ["driver at north"])),
      ("cho", worker("n1", 2003)),
      ("dev", worker("n2", 2004, ["driver at north"])),
    ],
  )
  for _, edit position in sample.positions { position.kind = "driver" }
  expect jobs(sample) == "ann:n3 bob:n2 cho:n1 dev:-"

  outcomes = settle(sample).outcomes
  drivers = kind_at("driver", "north")
  expect outcomes["bob"] is :moves(move) and move.choice == drivers
  expect outcomes["dev"] is :no_job(no_job)
    and no_job.passed_over
      == [PassedOver { position: "n1", reason: :holder_not_junior("cho"), choice: drivers }]
}

test "a job that's chosen both ways is won by the higher choice" {
  by_id_first = each(true, false)
  choices = if by_id_first { ["n1", "driver at north"] } else { ["driver at north", "n1"] }
  var sample = closure_of(["s1", "n1"], [("ann", worker("s1", 2001, choices))])
  sample.positions["n1"].kind = "driver"
  :moves(move) = settle(sample).outcomes["ann"] else panic("n1 is vacant")
  expect move.passed_over.is_empty() and (move.choice is none) == by_id_first
}

test "a reserved vacancy that a senior passed over goes to a junior who has no other, and is then held" {
  sample = reserving(
    ["n1"],
    closure_of(
      ["s1", "s2", "s3", "n1", "n2"],
      [
        ("ann", worker("s1", 2001, ["n1", "n2"])),
        ("bob", worker("s2", 2002, ["n1", "n2"])),
        ("cho", worker("s3", 2003, ["n1"])),
      ],
    ),
  )
  expect jobs(sample) == "ann:n2 bob:n1 cho:-"
  expect settle(sample).outcomes["cho"] is :no_job(no_job)
    and no_job.passed_over == [PassedOver { position: "n1", reason: :holder_not_junior("bob") }]
}

test "a senior passes over a reserved vacancy even for the only one that a junior chose" {
  sample = closure_of(
    ["s1", "s2", "n1", "n2"],
    [("ann", worker("s1", 2001, ["n1", "n2"])), ("bob", worker("s2", 2002, ["n2"]))],
  )
  expect jobs(sample) == "ann:n1 bob:n2"
  expect jobs(reserving(["n1"], sample)) == "ann:n2 bob:-"
}

test "a position whose holder is left out is a vacancy" {
  bob = closure.Employee { ..worker("n1", 2020), is_protected: true }
  var sample = closure_of(["s1", "n1"], [("ann", worker("s1", 2001, ["n1"])), ("bob", bob)])
  expect jobs(sample) == "ann:- bob:n1"

  sample.employees.swap_remove("bob")
  expect jobs(sample) == "ann:n1"
}
