# Jobs After a Depot Closes

When a depot closes, the staff agreement lets senior employees take the jobs of junior ones elsewhere. This program works out who ends up in which job, what they're paid, and why. It's a library, with a small command that drives it.

## A first run

The input is called a *closure*. It lists the depots, the positions, and the employees with the jobs that each would accept. This one is in examples/small.json:

```json
{
  "closing_depot": "south",
  "depots": { "south": {}, "north": {} },
  "positions": {
    "south-driver": { "depot": "south", "pay": 700 },
    "north-lead": { "depot": "north", "pay": 750 },
    "north-driver": { "depot": "north", "pay": 650 },
    "north-picker": { "depot": "north", "pay": 520 }
  },
  "employees": {
    "ann": { "position": "south-driver", "service_date": "2004-03-01", "choices": ["north-lead", "north-driver"] },
    "bob": { "position": "north-driver", "service_date": "2011-06-13", "choices": ["north-picker"] },
    "cho": { "position": "north-lead", "service_date": "1999-09-22", "choices": [] }
  }
}
```

From this folder, build the command and run it on that file:

```sh
stet build
tmp/main examples/small.json
```

It prints this report:

```text
Moving: 2. Without a job: 0. Staying: 1.

Chain 1
  ann loses south-driver as the depot closes.
    Can't have north-lead: cho holds it and isn't junior.
    Takes north-driver from bob, at 650.00 plus protected pay of 50.00.
  bob loses north-driver to ann.
    Takes the vacancy north-picker, at 520.00 plus protected pay of 130.00.

Staying
  cho keeps north-lead.
```

## How jobs are given

People who lose their job choose in order of seniority, whether they lost it to the closure or to a colleague. A job suits them if they chose it, are qualified for it and can travel to it. Each takes their highest-ranked suitable vacancy, and a reserved one only if no other suits them. If there's none, they take their highest-ranked suitable job from a junior who isn't protected, and that junior chooses in their own turn. A run of such displacements is a *chain*. Anyone who moves to a lower-paid job gets the difference as *protected pay*.

NOTES.md lists the rules that must always hold, and the finer points that this page leaves out.

## The command

The command reads the file that it's given, or standard input if there's none. It has two options, which can't be used together.

`--explain` prints only the chain behind one employee's outcome. For example, `tmp/main examples/south.json --explain bob` prints:

      ann loses south-lead as the depot closes.
        Can't have north-lead: dev holds it and is protected.
        Can't have east-driver: at 80 km, it's beyond their travel limit.
        Takes north-driver from bob, at 655.50 plus protected pay of 64.50.
      bob loses north-driver to ann.
        Can't have east-loader: it needs the qualification forklift.
        Takes north-picker from eva, at 520.00 plus protected pay of 135.50.

`--json` prints the whole settlement for other programs. It has `outcomes`, keyed by employee, and `chains`, in which each person displaced the next. An `outcome` is `stays`, `moves` or `no_job`, with the fields of `Stay`, `Move` or `NoJob` in src/settlement.stet. A field that's none is left out.

| Exit code | Meaning |
|-|-|
| 0 | The closure was settled, even if someone has no job. |
| 1 | The input has a mistake, or `--explain` names someone who isn't listed. |
| 2 | An option is wrong, or the file can't be read. |
| 3 | Some of the output was lost. |
| 141 | The reader of a pipe went away. |

## The input

A closure is one JSON object. It has the id of the `closing_depot`, and three objects that are keyed by id. examples/south.json is a larger one, with distances, qualifications and a protected employee.

| In | Field | Meaning | If left out |
|-|-|-|-|
| `depots` | `km_to` | It gives the whole kilometers to other depots. One direction will do for both. | none given |
| `positions` | `depot` | The job is at this depot. It's for one person, and is vacant if nobody holds it. | required |
| | `pay` | It has up to two decimals, and the same currency and period for all jobs. | required |
| | `requires` | Someone needs all of these qualifications to move to the job. | none |
| | `kind` | It's a name such as `"driver"`. Positions of one kind may differ in pay and requirements. | none |
| | `is_reserved` | While it's vacant, it's given only to someone whom no unreserved vacancy suits. | `false` |
| `employees` | `position` | They hold this job now. | required |
| | `service_date` | It's written as `2004-03-01`. The earlier date is the more senior. | required |
| | `choices` | They'd accept these, best first. Each is a position's id, or a `depot` and a `kind`. | required |
| | `qualifications` | They have these qualifications. | none |
| | `travel_limit_km` | They'll go no farther than this from their present depot. | no limit |
| | `is_protected` | If it's true, nobody may displace them. | `false` |

**The holder of every listed position has to be in `employees` too, even if they stay.** Otherwise their job counts as a vacancy, and can be given away whatever their seniority or protection. The program can't tell that someone was left out, so it gives no warning, and they don't appear in the report.

### Choosing a kind of job

A choice is one position, or a kind of job at a depot. A choice of a kind accepts every position of that kind at that depot, all at one rank. Kinds mix freely with ids, as in examples/kinds.json:

    "n3": { "depot": "north", "pay": 650, "kind": "driver" }
    …
    "choices": [{ "depot": "north", "kind": "driver" }, "n4"]

Within a kind, a person takes the best-paid vacancy that suits them, leaving reserved ones until last. To displace, they take the suitable job of the most junior holder whom they may displace, whatever it pays. A kind that's passed over gets one reason, that of the position that they came closest to having:

      ann loses s1 as the depot closes.
        Can't have lead at north (closest: n-lead2): bob holds it and isn't junior.
        Chooses driver at north.
        Takes n3 from eva, at 650.00.

In `--json`, such a move and such an entry in `passed_over` end with a `choice`, which has the `depot` and the `kind`. The entry's `position` is the closest one.

### Keeping a vacancy back

    "n1": { "depot": "north", "pay": 650, "is_reserved": true }

A person passes over a reserved vacancy, however highly they ranked it, for any unreserved vacancy among their choices that suits them. The mark changes nothing on a filled position.

      ann loses s1 as the depot closes.
        Can't have n1: it's reserved.
        Takes the vacancy n2, at 600.00 plus protected pay of 50.00.

In `--json`, the `reason` is `"reserved"`. Someone who isn't qualified for the vacancy, or can't travel to it, is told that instead.

**A reserved vacancy can still be filled.** Nobody goes without a job, or displaces a colleague, while a vacancy that suits them stays open. So someone whose only suitable vacancies are reserved gets the highest-ranked of those, and within a kind the best paid. The report says so:

      ann loses s1 as the depot closes.
        Takes the reserved vacancy n1, at 650.00.

That `Move` has `was_reserved` set. In `--json`, it ends with `"was_reserved": true`, which is left out of every other move.

### What's refused

The program settles nothing if the input has one of these mistakes, even where it can't change the result. It names the first one that it finds.

- A field is unknown, a required one is missing, or a value isn't of the right form.
- An id is repeated.
- An id is blank, which means that it's empty or only spaces.
- A pay has more than two digits after its point and no exponent. Even `"1.200"` is refused.
- A depot or a position is named but isn't listed. Ids are compared exactly, so `N1` isn't `n1`.
- A position has two holders.
- A chosen kind matches no position at its depot, even if that's the closing depot or the person keeps their job. The match is exact, so `Driver` matches nothing if the positions all say `driver`.
- Someone has a travel limit, and there's no distance from their depot to one of their choices. A choice at the closing depot needs none.
- Two positions' kinds, or two qualifications, differ only in capitals (A to Z), spaces at either end, or both, such as `"driver"` and `"Driver "`. That applies across all depots and staff, and a qualification counts whether it's required or held. A kind is never compared with a qualification.

**The program can't recognize any other slip in a name.** A vacancy typed as `drivr` has a kind of its own, and can stay open while someone who chose `driver` goes without a job. Only the ordinary space counts as a space, and a tab or a no-break space doesn't. So `van` with one of those at its end is a different qualification, and an id that's only a tab isn't blank.

## The library

Add it to a project with `stet add DIR grocer/depot_jobs`, where DIR is this folder. depot_jobs.stet has all that it offers.

Build a `Closure`, or read one with `read_json`, and call `settle`. It does no input or output, and fails with a `Mistake` if the facts don't fit together. `text_report`, `json_report` and `explain` give what the command prints. A `Choice` is `:position("n4")` or `:kind(Frozen.of(KindAtDepot { depot: "north", kind: "driver" }))`. Don't read a closure with `json.decode`, which skips a misspelled field such as `is_protectd`, and reads a pay of `"1.200"` as 1.20.

```stet
import grocer/depot_jobs

const input: [u8] = embed "south.json"

fn main() {
  settled = depot_jobs.settle(depot_jobs.read_json(input))
  for id, outcome in settled.outcomes {
    if outcome is :moves(move) { Console.print("{id}: {move.to}, plus {move.protected_pay}") }
  }

  Console.print("{settled.chain_behind("eva") else []}")  // ["ann", "bob", "eva"]
}
```

## What's proved, and what's tested

Who gets which job, their pay, the reasons and the chains are proved. Reading the input and printing the reports are only tested. `stet prove` checks the proofs, and `stet test --scripts` runs the tests.

### Proved

These are proved of `settle`, for every closure. A job *suits* someone if they chose it, by its id or by its kind and depot, are qualified for it and can travel to it, and it isn't at the closing depot. They *may displace* a colleague who isn't protected and has a later service date. The claims are worded in src/guarantees.stet and src/terms.stet.

The result keeps these rules:

- `settle` always ends without a panic, given enough memory.
- It refuses a closure exactly when it has a blank id, a depot or position that isn't listed, a chosen kind that matches no position, a position with two holders, or, as described above, a missing distance or two spellings of a kind or qualification.
- Every employee appears exactly once, no position has two holders, and nobody is left at the closed depot.
- A job is lost only to the closure, or to a colleague who may displace its holder and ends up holding it. So nobody protected is displaced.
- Every move is to a job that suits the person.
- For someone who moves, pay plus protected pay is exactly the higher of their old and new positions' pay.

These say who gets which job:

- Turns go by service date, and between equal dates by id. The outcomes are listed in that order.
- Whoever loses their job gets the best suitable one that earlier turns have left. Unreserved vacancies come first, then reserved ones, then jobs whose holders they may displace. Within each of those groups, their own ranking decides.
- Within a kind, the best vacancy is the best paid, and between equals the first by id. A reserved one is picked in the same way. The best job to take from a colleague is the most junior holder's, and between equal dates that of the holder whose id sorts last.
- If someone has no job, every job that suits them ends up with a holder whom they may not displace. So none of those stays vacant, even if it's reserved.
- If someone displaces a colleague, no vacancy that would have suited them, reserved or not, stays open or goes to a junior.
- Nobody is given a reserved vacancy while an unreserved one suits them on their turn. A reserved vacancy can still be filled, even by the junior of someone who had to pass it over.
- A move has `was_reserved` set exactly when it's to a reserved position that nobody held at the start.
- Nobody is displaced through a kind while a more junior, unprotected colleague keeps a job of that kind at that depot which suited the person who displaced them.

These cover the reasons that are given:

- Each choice that a person ranked above the one that they got is listed in order, with a reason. If they're left without a job, all of their choices are.
- The reason was true on their turn, as was any qualification, distance or holder that it names. If several reasons applied, it's the first in NOTES.md's order. If they lack several qualifications, it names the first that the position lists.
- "Reserved" is given only for a job that suited them and was still vacant, and only if they got an unreserved vacancy.
- For a kind, the reason is that of its closest position, by NOTES.md's rule.

These are proved of `chains` and `chain_behind`, for every settlement. The claims are worded in src/links.stet.

- Both always end without a panic, given enough memory.
- `chain_behind` answers for every employee, and for nobody else. Its chain runs from someone whom nobody displaced to that employee, and each person in it displaced the next.
- `chains` has one chain for each person at the closing depot, in order of seniority, and each goes on until someone displaces nobody. Everyone who lost their job appears exactly once, and nobody else does.

The proofs cover the work from a `Closure` to a `Settlement` and its chains, and not reading or printing. They rely on Stet's standard library, such as its maps and sorting, not all of which is proved. They show that the code follows the rules above, and not that those rules match the staff agreement.

### Checked as it runs

The program checks that no pay, distance or travel limit is negative, and that every date is real.

### Only tested

Reading the JSON is only tested, and that's what refuses an unknown field, a repeated id or a pay's third decimal. No proof says which mistake a refusal names. The text and JSON reports, `--explain`, and the command with its exit codes are only tested too.

The tests compare jobs, pay, reasons and chains with a separate, slow model on thousands of generated closures, with and without kinds and reserved vacancies, and the reports on hundreds. They also run the built program on a chain of 100,000 people, and on 10,000 who each choose ten kinds of 100 positions, with and without reservations. They check the first run on this page, and run the library's example in a project of its own.
