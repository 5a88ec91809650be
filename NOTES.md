# Notes

## Rules that must always hold
1. No position has two holders, and nobody is left at the closed depot.
2. Every employee appears exactly once in the result.
3. Nobody is displaced if they're protected, or by someone who isn't senior to them.
4. Nobody is left without a job while a vacancy that they qualify for and accept stays open, and nobody displaces a colleague when a vacancy would have suited them. That covers a vacancy in a kind that they chose, and one that's reserved.
5. Nobody is moved to a job that they didn't choose, by its id or its kind, or that they aren't qualified for or can't travel to.
6. Nobody who moves is paid less than before.
7. Turns go by seniority, and each gives the best choice that's left: the highest-ranked suitable vacancy that isn't reserved, or else the highest-ranked one that is, or else the highest-ranked suitable job whose holder may be displaced. All the positions of a chosen kind share one rank.
8. Each choice above the one that someone got has a reason, which was true on their turn. For a kind, it's that of the closest position.
9. The chain behind an outcome has every displacement that led to it, and everyone who lost their job is in exactly one chain.
10. Nobody is displaced through a kind while a more junior, unprotected colleague keeps a job of that kind at that depot which suited the claimant.
11. A move is marked as reserved exactly when it fills a reserved vacancy.
12. No closure is settled in which two positions' kinds, or two qualifications, differ only in capitals (A to Z), spaces at either end, or both.
13. No closure is settled in which the id of an employee, position or depot is empty or only spaces.

## Other rules

### Who gets which job
- Only someone who has lost their job moves. The choices of everyone else are ignored, though they're still checked for mistakes.
- A suitable vacancy comes first whatever it pays. Someone on 900 is sent to a vacancy at 400 that they listed last, with 500 of protected pay, and not to a junior's job at 900.
- Nobody is steered to a lower choice to save a junior colleague's job. Seniority decides, even where another arrangement would place more people.
- A reservation can cost a job. A senior person is sent past a reserved vacancy even to the only one that a junior chose, who is then left without a job while the reserved one stays open.
- A choice by id can displace someone while a more junior colleague keeps a job of the same kind.
- Where ids break a tie, they're sorted as text, so `E10` comes before `E9`.
- Being protected means only that nobody can take your job. A protected person at the closing depot chooses in their ordinary turn, and can end up without a job.
- Protected pay has no end date, and isn't only for protected employees. Someone without a job gets none.
- Qualifications are checked only for a move. Nobody loses the job that they hold for lack of one.

### The reasons
- The order of the reasons for passing over a choice is: the closing depot, a qualification, distance, a protected holder, a holder who isn't junior, a vacancy coming first, and being reserved.
- A kind's closest position is the one whose reason comes latest in that order. If several tie on a reason that names a holder, it's the most junior holder's. If several are reserved, it's the best paid. For other ties, it's the id that sorts first.
- Once someone is given a reserved vacancy, later turns are told of its holder.

### The input and the command
- Any real service date is believed, even one in the future.
- If a distance is given in both directions, the one from the person's present depot counts.
- The distance within a depot is 0, whatever its `km_to` says.
- A `travel_limit_km` of `null` means no limit, and a position's `kind` of `null` means that it has none.
- A pay may be in quotes. One without quotes may have an exponent, and then any number of decimals if it comes to whole cents, as `1.200e3` does.
- A choice that's repeated, or that's at the closing depot, isn't a mistake. It's passed over like any other.
- A closing depot with no staff isn't a mistake. Everyone stays.
- If `--explain` is given twice, the last one counts.
