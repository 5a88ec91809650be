import ./samples { closure_of, worker }

test "an empty settlement has only its totals" {
  expect text(settlement.settle(closure_of([], []))) == "Moving: 0. Without a job: 0. Staying: 0.\n"
}

test "a name can't add a line to the report" {
  settled = settlement.settle(closure_of(["s1"], [("a\nb", worker("s1", 2001, ["s1"]))]))
  expect explain(settled, "a\nb")
    == "  a\u{FFFD}b loses s1 as the depot closes.\n"
      + "    Can't have s1: it's at the closing depot.\n"
      + "    Has no option left.\n"
}

test "it says when a vacancy came before a higher choice" {
  settled = settlement.settle(
    closure_of(
      ["s1", "n1", "n2"],
      [("ann", worker("s1", 2001, ["n1", "n2"])), ("bob", worker("n1", 2002))],
    )
  )
  expect text(settled)
    .contains("Can't have n1: bob holds it, and a suitable vacancy comes first.\n")
}

test "the JSON has each kind of outcome, and the chains" {
  var sample = closure_of(
    ["s1", "n1", "n2"],
    [
      ("ann", worker("s1", 2001, ["n1"])),
      ("bob", worker("n1", 2003, ["s1", "n2"])),
      ("cho", worker("n2", 2002)),
    ],
  )
  sample.positions["n1"].pay = 90.25
  expected = `{"outcomes":{`
    + `"ann":{"outcome":"moves","from":"s1","to":"n1","displaces":"bob",`
    + `"pay":90.25,"protected_pay":9.75,"passed_over":[]},`
    + `"cho":{"outcome":"stays","position":"n2"},`
    + `"bob":{"outcome":"no_job","from":"n1","displaced_by":"ann","passed_over":[`
    + `{"position":"s1","reason":"depot_closing"},`
    + `{"position":"n2","reason":{"holder_not_junior":"cho"}}]}`
    + `},"chains":[["ann","bob"]]}`
  expect as_json(settlement.settle(sample)) == json.pretty(expected) + "\n"
}
