# Reviews

Each review describes the program as it was then. The owner has since decided cases 1 to 11: a filled reserved vacancy is reported (1), the inputs in 4 and 9 are refused, README.md warns of 11, and the rest stay as they are.

## 2027-01-09, at 2cf7b71
No bug was found.

### What was tried
- 5,000 generated closures with kinds, reservations, tied dates and odd ids. The text report, `--json` and `--explain` all matched a separate model.
- About 150 odd inputs: the edges of pay, dates and distances, nulls, repeated and misspelled fields, malformed choices, other encodings and wrong options. Each was read rightly or refused with the right exit code. 3,000 closures with quotes, escapes and control characters in their names came back unchanged in `--json`.
- A file cut short at every byte, and 20,000 damaged copies. None panicked, and none that wasn't JSON was accepted. Also a link, a pipe, a full disk and the program's own output as input.
- A library caller that builds a closure by hand, saves it and reads it back.
- Size: 10,000 staff who each choose ten kinds of 100 positions take 1 s, or 5 s if every job requires 30 qualifications. 300,000 staff with one choice take 0.7 s. The slowest was 9 s, for 10,000 staff who all choose one kind of 10,000 positions.

### For the owner to decide
README.md or NOTES.md allows each of these, but each could hurt someone. All were seen, and none gives a warning. In the examples, ann (2001) works at the closing depot, and bob (2020) is her junior.

1. **A reserved vacancy is filled, and no report says that it was reserved.** ann chooses only n1, which is reserved. The report says "Takes the vacancy n1", and `--json` has no mark either, so the depot may not notice that its recruit's place has gone. She also gets n1 if she ranked bob's job above it and could have displaced him. The ticket says that she passes it over, but SPEC.md leaves nobody jobless beside a vacancy that suits them. This is NOTES.md's open question. If it may be filled, should the reports say so?
2. **A junior gets the vacancy that a senior was refused as reserved.** ann, on 650, chooses n1 (reserved, 900) and then n2 (400). bob, also at the closing depot, chooses only n1. ann is told "Can't have n1: it's reserved" and is sent to n2, and then bob is given n1. So the vacancy isn't kept, ann loses her first choice to a junior, and the company owes 250 of protected pay. Listing fewer choices would have got her n1.
3. **A reservation can cost a job.** As in 2, but bob chooses only n2. ann takes it, bob has no job, and n1 stays open. Without the mark, both would be placed.
4. **A slip in a kind can cost a job.** bob holds n1, a `driver`, and n2 is a vacant `Driver` at the same depot. ann chooses `driver` there and displaces bob, while n2 stays open. Likewise, someone with `Van` doesn't qualify for a job that requires `van`, though that report at least names what they lack.
5. **Two distances that disagree are both believed.** With 300 km from the closing depot to north and 30 km back, ann, whose limit is 40, is left without a job.
6. **A library caller who uses `json.decode` can lose someone's protection.** With `is_protectd` on bob, ann displaces him. README.md warns of it, and `read_json` and the command refuse that input.

These were seen too, but the owner settled them in the ticket for kinds: a service date of 2091, typed for 1991, can cost its holder their job; a protected person at the closing depot can end up without one; and a choice by id can displace someone while a more junior colleague keeps a job of the same kind.

## 2027-01-09, second review, at df4b37d
No bug was found. This review looked where the one above didn't.

### What was tried
- 3,000 generated closures of up to 200 positions, each run again with one change. Shuffling the input's keys, adding a vacancy that nobody chose, or emptying the choices of those who stay left the report the same. Repeating everyone's choices left the jobs the same, and reserving every vacancy gave the same jobs as reserving none.
- The ticket's "exactly today's output": with only filled positions reserved, those closures gave the same text, `--json` and `--explain` as a build of 9b06ce0, from before the ticket. The 15 given cases match too.
- About 120 other spellings in the input, such as exponents and overflowing numbers, a repeat hidden by a `\u` escape, and lists nested a million deep. Also names in other scripts, with direction marks or Unicode line breaks. None panicked or forged a line of a report.
- The command: ids that look like options, odd file names, closed and non-blocking streams, a limit on file size, and signals during output. Lost output never exited with 0.
- A library caller that removes a person or a position and settles again, and reads the outcomes back from JSON. It can't build, edit or decode a `Settlement`, and a negative pay, distance or travel limit or a 30 February stops it. `stet prove deps` passes in its project.
- Size: 1,000 depots with every distance and 50,000 staff, 200,000 kinds, and 100,000 staff with 200-character ids each take about 1 s. A mistake at the end of a 16 MB file is reported in 0.2 s. The slowest was 4,000 staff who each list 4,000 ids, with `--json`: 10 s and 2.8 GB of memory, for 1 GB of output.

### For the owner to decide
These go on from the six above, which are still open. All were seen, and none gives a warning. ann (2001) works at the closing depot, and pay is 650 unless it's given.

7. **A reservation can cost the job of someone at another depot.** n1 is reserved, n2 is vacant and cho (2023) holds n3. ann chooses n1 and then n2. bob (2020), at the closing depot, chooses n2 and then n3. ann is sent to n2, bob displaces cho, and cho, with no choices, has no job while n1 stays open. Without the mark, nobody is displaced. cho's chain begins with bob, and doesn't mention the reservation. This is 3, with the harm passed on.
8. **A tie within a kind can cost a job, where nobody would have had to take a lower choice.** n1 and n2 are vacant `driver` jobs at north, and only n2 requires `hazmat`. ann has it, and bob (2020), also at the closing depot, doesn't. Both choose `driver` at north. ann gets n1 because its id sorts first, bob has no job, and n2 stays open. n2 has the same rank and pay for ann, so both could have been placed. The ticket for kinds asks for this tie-break. Should it favor the job that fewer people can do?
9. **A pay with a point between its thousands can be read as a thousandth of itself.** ann's pay is `"1.200"`, meaning 1,200, and she moves to a vacancy at 950. It's read as 1.20, so she gets no protected pay where she's owed 250, and no report shows her old pay. README.md says "up to two decimals", and `655.505` and `"1,200"` are refused, but a third decimal of 0 is accepted. Should it be refused too?
10. **Someone can be called unqualified for the work that they already do.** bob holds n1, and n2 is vacant. Both are `driver` jobs at north that require `van`, and his `qualifications` were left out. ann takes n1. bob, who chose `driver` at north, has no job while n2 stays open, and is told that n1, his own job, "needs the qualification van". NOTES.md checks qualifications only for a move. Should a holder who lacks what their own job requires be pointed out?
11. **Leaving someone out of `employees` gives their job away.** Without bob's entry, his n1 is a vacancy, and ann "takes the vacancy n1", whatever his seniority or protection. So the input has to list the staff who stay, too. README.md says only that a position "is vacant if nobody holds it".
