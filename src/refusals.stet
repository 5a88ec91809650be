// The mistakes that a closure is refused for, and the checks that find them.
part of closure

// Each of these is refused because a guess could cost somebody their job.
pub type Mistake =
  | unknown_depot(DepotId)
  | unknown_position(employee: EmployeeId, position: PositionId)
  | unknown_kind(employee: EmployeeId, wanted: KindChoice)
  | two_holders(position: PositionId, first: EmployeeId, second: EmployeeId)
  | unknown_distance(employee: EmployeeId, from: DepotId, to: DepotId)
  | kind_spelled_twice(first: Kind, second: Kind)
  | qualification_spelled_twice(first: Text, second: Text)
  | blank_depot(DepotId)
  | blank_position(PositionId)
  | blank_employee(EmployeeId)

pub Mistake is Shown {
  fn text(self) -> Text {
    match self {
      :unknown_depot(depot) => "the depot {depot} isn't listed"
      :unknown_position(employee, position) =>
        "{employee} names the position {position}, which isn't listed"
      :unknown_kind(employee, wanted) =>
        "{employee} chooses {wanted.kind} at {wanted.depot}, but there's no such position"
      :two_holders(position, first, second) => "{first} and {second} both hold {position}"
      :unknown_distance(employee, from, to) =>
        "{employee} has a travel limit, but there's no distance from {from} to {to}"
      :kind_spelled_twice(first, second) =>
        "the kinds {describe_spellings(Str(first), Str(second))}"
      :qualification_spelled_twice(first, second) =>
        "the qualifications {describe_spellings(first, second)}"
      :blank_depot(id) => "the depot id \"{id}\" is blank"
      :blank_position(id) => "the position id \"{id}\" is blank"
      :blank_employee(id) => "the employee id \"{id}\" is blank"
    }
  }
}

fn describe_spellings(first: Str, second: Str) -> Text {
  "{json.quote(first)} and {json.quote(second)} differ only in capitals or spaces"
}

// Fails with the first Mistake that it finds. Otherwise returns who holds each filled position.
// This is for the library's callers, and `settle` uses `checked_roster`.
pub fn Closure.check(self) -> Holders fails Mistake {
  claim succeeds == terms.is_sound(self)
  claim if succeeds { terms.lists_its_holders(self, result) }

  @checked_roster().holders
}

// Builds the roster, or fails with the first Mistake that it finds.
internal fn Closure.checked_roster(self) -> Roster fails Mistake {
  claim succeeds == terms.is_sound(self)
  claim if succeeds {
    terms.lists_its_holders(self, result.holders) and terms.lists_its_kinds(self, result.by_kind)
  }

  @check_ids()
  @check_spellings()
  @check_depots()

  by_kind = @kinds()
  var holders = Holders()
  for id, employee in @employees {
    invariant every position, holder in holders {
      @employees.has(holder) and not _rest.has(holder) and @employees[holder].position == position
    }

    invariant every other, colleague in @employees {
      _rest.has(other)
        or (holders.get(colleague.position) == other and terms.is_complete(self, colleague))
    }

    @check_employee(by_kind, id, employee)
    if holders.get(employee.position) is some(first) {
      fail Mistake.two_holders(employee.position, first, id)
    }

    holders[employee.position] = id
  }

  Roster { holders, by_kind }
}

fn Closure.check_ids(self) {
  claim succeeds == terms.has_no_blank_id(self)

  for id, _ in @depots {
    if is_blank(Str(id)) { fail Mistake.blank_depot(id) }
  }

  for id, _ in @positions {
    if is_blank(Str(id)) { fail Mistake.blank_position(id) }
  }

  for id, _ in @employees {
    if is_blank(Str(id)) { fail Mistake.blank_employee(id) }
  }
}

// `Str.is_blank` would also count tabs and other whitespace, which the rule doesn't name.
fn is_blank(id: Str) -> Bool { id.bytes.all(byte => byte == ' ') }

fn Closure.check_spellings(self) {
  claim succeeds == terms.spells_names_one_way(self)

  if find_two_spellings(@kind_spellings()) is some((first, second)) {
    fail Mistake.kind_spelled_twice(Kind(first), Kind(second))
  }

  if find_two_spellings(@qualification_spellings()) is some((first, second)) {
    fail Mistake.qualification_spelled_twice(first, second)
  }
}

// Returns each kind that a position has, as it's written.
fn Closure.kind_spellings(self) -> Set<Text> {
  claim every name: Text { result.has(name) == terms.is_kind(self, name) }

  var names = Set<Text>()
  for _, position in @positions {
    if position.kind is some(kind) { names.add(Str(kind)) }
  }

  names
}

// Returns each qualification that's required or held, as it's written.
fn Closure.qualification_spellings(self) -> Set<Text> {
  claim every name: Text { result.has(name) == terms.is_qualification(self, name) }

  var names = Set<Text>()
  for _, position in @positions { names.extend(position.requires) }
  for _, employee in @employees { names.extend(employee.qualifications) }
  names
}

// Returns two of the names that have the same plain spelling.
fn find_two_spellings(names: Set<Text>) -> (Text, Text)? {
  claim if result is some((first, second)) {
    names.has(first) and names.has(second) and terms.are_two_spellings(first, second)
  } else {
    every a in names {
      every b in names { not terms.are_two_spellings(a, b) }
    }
  }

  var spellings = Map<Text, Text>()
  for name in names {
    invariant every plain, seen in spellings { names.has(seen) and plain_spelling(seen) == plain }

    invariant every other in names {
      _rest.has(other) or spellings.get(plain_spelling(other)) == other
    }

    first = spellings.get_or_insert(plain_spelling(name), name)
    if first != name { return (first, name) }
  }

  none
}

// Returns the name without capitals (A to Z), and without spaces at either end.
fn plain_spelling(name: Str) -> Text { name.trim_chars(" ").lower_ascii() }

fn Closure.check_depots(self) {
  claim succeeds == terms.lists_its_depots(self)

  @check_depot(@closing_depot)
  for _, position in @positions { @check_depot(position.depot) }
  for _, depot in @depots {
    for other, _ in depot.km_to { @check_depot(other) }
  }
}

fn Closure.check_depot(self, depot: DepotId) {
  if not @depots.has(depot) { fail Mistake.unknown_depot(depot) }
}

fn Closure.check_employee(self, by_kind: PositionsByKind, id: EmployeeId, employee: Employee) {
  proved require terms.lists_its_kinds(self, by_kind)
  claim succeeds == terms.is_complete(self, employee)

  held = @positions.get(employee.position) else fail Mistake.unknown_position(id, employee.position)
  for choice in employee.choices {
    depot = @depot_of(by_kind, id, choice)
    if depot == @closing_depot { continue }  // Nobody can go there, however near it is.
    if employee.travel_limit_km is not none and @km_between(held.depot, depot) is none {
      fail Mistake.unknown_distance(id, held.depot, depot)
    }
  }
}

// Fails if the choice matches no position.
fn Closure.depot_of(
  self,
  by_kind: PositionsByKind,
  id: EmployeeId,
  choice: Choice,
) -> read DepotId {
  match choice {
    :position(job) => (@positions.get(job) else fail Mistake.unknown_position(id, job)).depot
    :kind(wanted) => {
      if not by_kind.has(wanted) { fail Mistake.unknown_kind(id, wanted) }
      wanted.depot
    }
  }
}
