#!/bin/sh
# Adds the library to a new project, as a user would, and runs two callers there: README.md's
# example, and one that edits a closure by hand.
set -eu

project=$(cd "$(dirname "$0")/.." && pwd)
stet new caller tool empty > /dev/null
cd caller
stet add "$project" grocer/depot_jobs
cp "$project/examples/south.json" src/

# Runs src/main.stet, and expects it to print what's on standard input.
expect_output() {
  stet run src/main.stet < /dev/null > out
  diff - out
}

sed -n '/^```stet$/,/^```$/p' "$project/README.md" | grep -v '^```' > src/main.stet
expect_output <<'END'
ann: north-driver, plus 64.50
bob: north-picker, plus 135.50
cho: east-driver, plus 0.00
eva: east-loader, plus 0.00
["ann", "bob", "eva"]
END

# To try more of the library, add a function here, and what it prints below.
cat > src/main.stet <<'END'
import grocer/depot_jobs { Closure, KindAtDepot, Move, Position }

const input: [u8] = embed "south.json"

fn chos_move(facts: Closure) -> Move {
  :moves(move) = depot_jobs.settle(facts).outcomes["cho"] else panic("east-driver suits cho")
  move
}

fn win_a_kind(take facts: Closure) {
  facts.positions["east-driver"].kind = "driver"
  facts.employees["cho"].choices = [
    :position("north-lead"),
    :kind(Frozen.of(KindAtDepot { depot: "east", kind: "driver" })),
  ]
  move = chos_move(facts)
  if move.choice is some(won) { Console.print("{move.to} as {won.kind} at {won.depot}") }
}

fn pass_over_a_reserved_vacancy(take facts: Closure) {
  facts.positions["north-trainee"] = Position { depot: "north", pay: 700, is_reserved: true }
  facts.employees["cho"].choices = [:position("north-trainee"), :position("east-driver")]
  move = chos_move(facts)
  Console.print("{move.to}, past a reserved vacancy: {move.passed_over[0].reason is :reserved}")
}

fn fill_a_reserved_vacancy(take facts: Closure) {
  for is_reserved in [false, true] {
    facts.positions["east-driver"].is_reserved = is_reserved
    move = chos_move(facts)
    Console.print("{move.to}, which was reserved: {move.was_reserved}")
  }
}

fn make_slips(take facts: Closure) {
  facts.employees["cho"].qualifications.push("Forklift")
  _ = depot_jobs.settle(facts) catch mistake { Console.print("{mistake}") }
  facts.positions[""] = Position { depot: "north", pay: 700 }
  _ = depot_jobs.settle(facts) catch mistake { Console.print("{mistake}") }
}

// These methods come with the type, so they're public too.
fn ask_the_closure(take facts: Closure) {
  facts.positions["east-driver"].kind = "driver"
  holder = facts.check()["north-lead"]
  drivers = facts.kinds()[KindAtDepot { depot: "east", kind: "driver" }]
  km = facts.km_between("east", "south") else panic("it's given the other way")
  Console.print("{holder} holds north-lead, and {drivers} are {km} km away")
}

fn main() {
  // Each function edits its own copy.
  facts = depot_jobs.read_json(input)
  win_a_kind(facts)
  pass_over_a_reserved_vacancy(facts)
  fill_a_reserved_vacancy(facts)
  make_slips(facts)
  ask_the_closure(facts)
}
END
expect_output <<'END'
east-driver as driver at east
east-driver, past a reserved vacancy: true
east-driver, which was reserved: false
east-driver, which was reserved: true
the qualifications "forklift" and "Forklift" differ only in capitals or spaces
the position id "" is blank
dev holds north-lead, and ["east-driver"] are 80 km away
END
