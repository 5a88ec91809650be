import ./closure { Money, Pay }
import ./samples { closure_of, worker }

test "an empty settlement has only its totals" {
  expect text(settlement.settle(closure_of([], []))) == "Moving: 0. Without a job: 0. Staying: 0.\n"
}

test "a name can't add a line to the report" {
  settled = settlement.settle(closure_of(["s1"], [("a\nb", worker("s1", 2001, ["s1"]))]))
  expect explain(settled, "a\nb")
    == "  a\u{FFFD}b loses s1 as the depot closes.\n"
      + "    Can't have s1: it's at the closing depot.\n"
      + "    Has no option left.\n"
}

test "a kind can't add a line to the report" {
  var sample =
    closure_of(["s1", "n1"], [("ann", worker("s1", 2001, ["a\nb at south", "a\nb at north"]))])
  for _, edit position in sample.positions { position.kind = "a\nb" }
  expect explain(settlement.settle(sample), "ann")
    == "  ann loses s1 as the depot closes.\n"
      + "    Can't have a\u{FFFD}b at south (closest: s1): it's at the closing depot.\n"
      + "    Chooses a\u{FFFD}b at north.\n"
      + "    Takes the vacancy n1, at 100.00.\n"
}

test "it says when a vacancy came before a higher choice" {
  settled = settlement.settle(
    closure_of(
      ["s1", "n1", "n2"],
      [("ann", worker("s1", 2001, ["n1", "n2"])), ("bob", worker("n1", 2002))],
    )
  )
  expect text(settled)
    .contains("Can't have n1: bob holds it, and a suitable vacancy comes first.\n")
}

// Returns the report's last line, when Ann moves from one rate of pay to another.
fn pay_line(old_pay: Pay, new_pay: Pay) -> Text {
  var sample = closure_of(["s1", "n1"], [("ann", worker("s1", 2001, ["n1"]))])
  sample.positions["s1"].pay = old_pay
  sample.positions["n1"].pay = new_pay
  lines = text(settlement.settle(sample)).lines().map(line => Text(line))
  lines[lines.size - 1].trim()
}

test pay_line {
  100, 100.01 => "Takes the vacancy n1, at 100.01."
  100, 100    => "Takes the vacancy n1, at 100.00."
  100, 99.99  => "Takes the vacancy n1, at 99.99 plus protected pay of 0.01."
  100, 99     => "Takes the vacancy n1, at 99.00 plus protected pay of 1.00."
  100, 0      => "Takes the vacancy n1, at 0.00 plus protected pay of 100.00."
}

test "protected pay of any size is reported to the cent" (cut: u32) {
  cents = Int(cut) + 1
  amount = "{cents / 100}.{(cents % 100).zero_pad(2)}"
  expect pay_line(Money.units(cents + 500), 5)
    == "Takes the vacancy n1, at 5.00 plus protected pay of {amount}."
}

test "the JSON has each kind of outcome, and the chains" {
  var sample = closure_of(
    ["s1", "n1", "n2"],
    [
      ("ann", worker("s1", 2001, ["n1"])),
      ("bob", worker("n1", 2003, ["s1", "n2"])),
      ("cho", worker("n2", 2002)),
    ],
  )
  sample.positions["n1"].pay = 90.25
  expected = `{"outcomes":{`
    + `"ann":{"outcome":"moves","from":"s1","to":"n1","displaces":"bob",`
    + `"pay":90.25,"protected_pay":9.75,"passed_over":[]},`
    + `"cho":{"outcome":"stays","position":"n2"},`
    + `"bob":{"outcome":"no_job","from":"n1","displaced_by":"ann","passed_over":[`
    + `{"position":"s1","reason":"depot_closing"},`
    + `{"position":"n2","reason":{"holder_not_junior":"cho"}}]}`
    + `},"chains":[["ann","bob"]]}`
  expect as_json(settlement.settle(sample)) == json.pretty(expected) + "\n"
}

data Reason is Json { reason: Obstacle }

fn reason_json(reason: Obstacle) -> Text {
  json.encode(Reason { reason }).trim_prefix(`{"reason":`).trim_suffix("}")
}

test reason_json {
  :depot_closing              => `"depot_closing"`
  :lacks_qualification("van") => `{"lacks_qualification":"van"}`
  :too_far(80)                => `{"too_far":80}`
  :holder_protected("bob")    => `{"holder_protected":"bob"}`
  :holder_not_junior("bob")   => `{"holder_not_junior":"bob"}`
  :vacancy_first("bob")       => `{"vacancy_first":"bob"}`
  :reserved                   => `"reserved"`
}
