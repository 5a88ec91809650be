// Reads closures as a caller would.

// Returns a closure in JSON, with each of its numbers written as it's given.
fn closure_json(pay: Str = "650", km: Str = "30", travel_limit: Str = "40") -> Text {
  template =
    `{"closing_depot": "south", "depots": {"south": {"km_to": {"north": KM}}, "north": {}},`
      + `"positions": {"n1": {"depot": "north", "pay": PAY}}, "employees": {"ann": {"position": "n1",`
      + `"service_date": "2001-01-01", "choices": [], "travel_limit_km": LIMIT}}}`
  template.replace("PAY", pay).replace("KM", km).replace("LIMIT", travel_limit)
}

// Returns none if it's refused.
fn cents_in(pay: Str) -> Int? {
  facts = read_json(closure_json(pay)) catch json.Error { path: "positions.n1.pay", .. } {
    return none
  }

  facts.positions["n1"].pay.units
}

// A number, then in quotes, and then in quotes with escapes for its point and its zeros.
fn ways_to_write(number: Str) -> List<Text> {
  [number, "\"{number}\"", "\"{number.replace("0", `\u0030`).replace(".", `\u002e`)}\""]
}

type Digit = Int where 0 <= it <= 9

test "a pay is read to the cent if it has up to two decimals, and is otherwise refused" (
  whole: u32,
  digits: List<Digit>,
) {
  decimals =
    digits.first_items(each(0..5)).map(digit => "{digit}").join("") + "0".repeat(each(0..4))
  number = if decimals.is_empty() { "{whole}" } else { "{whole}.{decimals}" }
  cents = if decimals.size <= 2 { "{whole}{decimals.pad_end(2, '0')}".to_int() } else { none }
  for pay in ways_to_write(number) { expect cents_in(pay) == cents }
}

type Thousands = Int where 1 <= it <= 999
type Remainder = Int where 0 <= it <= 999

test "no number with a point between its thousands is accepted" (high: Thousands, low: Remainder) {
  for number in ways_to_write("{high}.{each(low, low / 10 * 10, 0).zero_pad(3)}") {
    expect read_json(closure_json(km: number)) fails json.Error {
      path: "depots.south.km_to.north",
      ..,
    }

    expect read_json(closure_json(travel_limit: number)) fails json.Error {
      path: "employees.ann.travel_limit_km",
      ..,
    }

    expect cents_in(number) is none
  }
}

// An exponent lets a pay have more decimals, if it comes to a whole number of cents.
test cents_in {
  `1.200e3`   => 120_000
  `1.2000E0`  => 120
  `1200e-3`   => 120
  `1.205e0`   => none
  `"1.200e3"` => none
}
