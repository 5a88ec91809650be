# Reviews

## 2027-01-09, at 2cf7b71
No bug was found.

### What was tried
- 5,000 generated closures with kinds, reservations, tied dates and odd ids. The text report, `--json` and `--explain` all matched a separate model.
- About 150 odd inputs: the edges of pay, dates and distances, nulls, repeated and misspelled fields, malformed choices, other encodings and wrong options. Each was read rightly or refused with the right exit code. 3,000 closures with quotes, escapes and control characters in their names came back unchanged in `--json`.
- A file cut short at every byte, and 20,000 damaged copies. None panicked, and none that wasn't JSON was accepted. Also a link, a pipe, a full disk and the program's own output as input.
- A library caller that builds a closure by hand, saves it and reads it back.
- Size: 10,000 staff who each choose ten kinds of 100 positions take 1 s, or 5 s if every job requires 30 qualifications. 300,000 staff with one choice take 0.7 s. The slowest was 9 s, for 10,000 staff who all choose one kind of 10,000 positions.

### For the owner to decide
README.md or NOTES.md allows each of these, but each could hurt someone. All were seen, and none gives a warning. In the examples, ann (2001) works at the closing depot, and bob (2020) is her junior.

1. **A reserved vacancy is filled, and no report says that it was reserved.** ann chooses only n1, which is reserved. The report says "Takes the vacancy n1", and `--json` has no mark either, so the depot may not notice that its recruit's place has gone. She also gets n1 if she ranked bob's job above it and could have displaced him. The ticket says that she passes it over, but SPEC.md leaves nobody jobless beside a vacancy that suits them. This is NOTES.md's open question. If it may be filled, should the reports say so?
2. **A junior gets the vacancy that a senior was refused as reserved.** ann, on 650, chooses n1 (reserved, 900) and then n2 (400). bob, also at the closing depot, chooses only n1. ann is told "Can't have n1: it's reserved" and is sent to n2, and then bob is given n1. So the vacancy isn't kept, ann loses her first choice to a junior, and the company owes 250 of protected pay. Listing fewer choices would have got her n1.
3. **A reservation can cost a job.** As in 2, but bob chooses only n2. ann takes it, bob has no job, and n1 stays open. Without the mark, both would be placed.
4. **A slip in a kind can cost a job.** bob holds n1, a `driver`, and n2 is a vacant `Driver` at the same depot. ann chooses `driver` there and displaces bob, while n2 stays open. Likewise, someone with `Van` doesn't qualify for a job that requires `van`, though that report at least names what they lack.
5. **Two distances that disagree are both believed.** With 300 km from the closing depot to north and 30 km back, ann, whose limit is 40, is left without a job.
6. **A library caller who uses `json.decode` can lose someone's protection.** With `is_protectd` on bob, ann displaces him. README.md warns of it, and `read_json` and the command refuse that input.

These were seen too, but the owner settled them in the ticket for kinds: a service date of 2091, typed for 1991, can cost its holder their job; a protected person at the closing depot can end up without one; and a choice by id can displace someone while a more junior colleague keeps a job of the same kind.
