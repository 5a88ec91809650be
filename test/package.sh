#!/bin/sh
# Adds the library to a new project, as a user would, and runs README.md's example there.
set -eu

project=$(cd "$(dirname "$0")/.." && pwd)
stet new caller tool empty > /dev/null
cd caller
stet add "$project" grocer/depot_jobs

cp "$project/examples/south.json" src/
sed -n '/^```stet$/,/^```$/p' "$project/README.md" | grep -v '^```' > src/main.stet
stet run src/main.stet > out
diff - out <<'END'
ann: north-driver, plus 64.50
bob: north-picker, plus 135.50
cho: east-driver, plus 0.00
eva: east-loader, plus 0.00
["ann", "bob", "eva"]
END

# A caller can also give a position a kind, choose it, and see that it was won.
cat > src/main.stet <<'END'
import grocer/depot_jobs { KindAtDepot }

const input: [u8] = embed "south.json"

fn main() {
  var facts = depot_jobs.read_json(input)
  facts.positions["east-driver"].kind = "driver"
  facts.employees["cho"].choices = [
    :position("north-lead"),
    :kind(Frozen.of(KindAtDepot { depot: "east", kind: "driver" })),
  ]
  if depot_jobs.settle(facts).outcomes["cho"] is :moves(move) and move.choice is some(won) {
    Console.print("{move.to} as {won.kind} at {won.depot}")
  }
}
END
stet run src/main.stet > out
echo 'east-driver as driver at east' | diff - out

# A caller can reserve a vacancy, and see that it was passed over.
cat > src/main.stet <<'END'
import grocer/depot_jobs { Position }

const input: [u8] = embed "south.json"

fn main() {
  var facts = depot_jobs.read_json(input)
  facts.positions["north-trainee"] = Position { depot: "north", pay: 700, is_reserved: true }
  facts.employees["cho"].choices = [:position("north-trainee"), :position("east-driver")]
  if depot_jobs.settle(facts).outcomes["cho"] is :moves(move) {
    Console.print("{move.to} {move.passed_over[0].reason is :reserved}")
  }
}
END
stet run src/main.stet > out
echo 'east-driver true' | diff - out

# A caller sees when a reserved vacancy is filled, and can't settle a slip that it built by hand.
cat > src/main.stet <<'END'
import grocer/depot_jobs { Closure, Position }

const input: [u8] = embed "south.json"

fn print_chos_move(facts: Closure) {
  settled = depot_jobs.settle(facts) catch mistake { return Console.print("{mistake}") }
  if settled.outcomes["cho"] is :moves(move) { Console.print("{move.to} {move.was_reserved}") }
}

fn main() {
  var facts = depot_jobs.read_json(input)
  print_chos_move(facts)
  facts.positions["east-driver"].is_reserved = true
  print_chos_move(facts)
  facts.employees["cho"].qualifications.push("Forklift")
  print_chos_move(facts)
  facts.positions[""] = Position { depot: "north", pay: 700 }
  print_chos_move(facts)
}
END
stet run src/main.stet > out
diff - out <<'END'
east-driver false
east-driver true
the qualifications "forklift" and "Forklift" differ only in capitals or spaces
the position id "" is blank
END
