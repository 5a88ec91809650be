import ./samples { closure_of, worker }

test "an empty settlement has only its totals" {
  expect text(settlement.settle(closure_of([], []))) == "Moving: 0. Without a job: 0. Staying: 0.\n"
}

test "a name can't add a line to the report" {
  settled = settlement.settle(closure_of(["s1"], [("a\nb", worker("s1", 2001, ["s1"]))]))
  expect explain(settled, "a\nb")
    == "  a\u{FFFD}b loses s1 as the depot closes.\n"
      + "    Can't have s1: it's at the closing depot.\n"
      + "    Has no option left.\n"
}

test "it says when a vacancy came before a higher choice" {
  settled = settlement.settle(
    closure_of(
      ["s1", "n1", "n2"],
      [("ann", worker("s1", 2001, ["n1", "n2"])), ("bob", worker("n1", 2002))],
    )
  )
  expect text(settled)
    .contains("Can't have n1: bob holds it, and a suitable vacancy comes first.\n")
}
