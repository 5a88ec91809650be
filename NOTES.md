# Notes

## Rules that must always hold
1. No position has two holders, and nobody is left at the closed depot.
2. Every employee appears exactly once in the result.
3. Nobody is displaced if they're protected, or by someone who isn't senior to them.
4. Nobody is left without a job while a vacancy that they qualify for and accept stays open.
5. Nobody is moved to a job that they didn't choose, by its id or its kind, or that they aren't qualified for or can't travel to.
6. Nobody displaces a colleague when a vacancy would have suited them.
7. Nobody who moves is paid less than before.
8. Turns go by seniority, and each gives the best choice that's left: the highest-ranked suitable vacancy that isn't reserved, or else the highest-ranked one that is, or else the highest-ranked suitable job whose holder may be displaced. All the positions of a chosen kind share one rank.
9. Each choice above the one that someone got has a reason, which was true on their turn. For a kind, it's that of the closest position.
10. The chain behind an outcome has every displacement that led to it, and everyone who lost their job is in exactly one chain.
11. Nobody is displaced through a kind while a more junior, unprotected colleague keeps a job of that kind at that depot which suited the claimant.
12. Nobody is left without a job, or displaces anyone, while a vacancy that suits them stays open in a kind that they chose.
13. Nobody is given a reserved vacancy while an unreserved one among their choices suits them on their turn. But a reservation gives way to someone whom no unreserved vacancy suits, so rules 4, 6 and 12 cover reserved vacancies too.
14. No closure is settled in which two positions' kinds, or two qualifications, differ only in capitals (A to Z), spaces at either end, or both.
15. A move is marked as reserved exactly when it fills a reserved vacancy.
16. No closure is settled in which the id of an employee, position or depot is empty or only spaces.

## Other rules
- "Vacancies first" applies to each person on their own turn. So a senior person who was displaced chooses before a junior person from the closing depot.
- A suitable vacancy comes first whatever it pays. Someone on 900 is sent to a vacancy at 400 that they listed last, with 500 of protected pay, and not to a junior's job at 900.
- If two service dates are the same, neither person can displace the other. The id that sorts first as text chooses first (`E10` before `E9`).
- Being protected means only that nobody can take your job. A protected person at the closing depot chooses in their ordinary turn, and can end up without a job.
- Everyone who moves to a lower-paid job gets protected pay, whether or not they're a protected employee. It's the whole difference between the two positions' pay, with no end date. Someone without a job gets none.
- A travel limit measures the distance from the depot where the person works now to the new one, and not from their home.
- Any real service date is believed, even one in the future.
- Someone with a travel limit needs a distance for each choice that isn't at the closing depot. A missing one is refused even where it can't change the result, as when they aren't qualified for the job or keep their own.
- A person accepts a job only if it's among their choices and within their travel limit. A vacancy that they didn't list is never given to them.
- Only someone who has lost their job moves. The choices of everyone else are ignored, though they're still checked for mistakes.
- Nobody is steered to a lower choice to save a junior colleague's job. Seniority decides, even where another arrangement would place more people.
- Ids are compared exactly, so `N1` isn't `n1`. So is the kind in a choice: `Driver` matches no position if they all say `driver`.
- If a distance is given in both directions, the one from the person's present depot counts.
- The distance within a depot is 0, whatever its `km_to` says.
- A `travel_limit_km` of `null` means no limit, and a position's `kind` of `null` means that it has none.
- A pay may be in quotes. One without quotes may have an exponent, and then any number of decimals if it comes to whole cents, as `1.200e3` does.
- A closing depot with no staff isn't a mistake. Everyone stays.
- If `--explain` is given twice, the last one counts.
- Qualifications are checked only for a move. Nobody loses the job that they hold for lack of one.
- A choice that's repeated, or that's at the closing depot, isn't a mistake. It's passed over like any other.
- A reason for passing over a choice describes that person's turn, and is the first that applies of: the closing depot, a qualification, distance, a protected holder, a holder who isn't junior, a vacancy coming first, and being reserved.
- If someone lacks several qualifications, the reason names the one that the position lists first.
- Among the positions of a chosen kind that suit them, a person takes the best-paid vacancy that isn't reserved, and between equals the id that sorts first as text. If they're given a reserved one, it's picked in the same way.
- To displace through a kind, they take the job of the most junior holder whom they may displace, whatever it pays. Between equal service dates, that's the holder whose id sorts last.
- A choice by id is for that position alone, even if it has a kind. So it can displace someone while a more junior colleague keeps a job of the same kind.
- A kind's closest position is the one whose reason comes latest in the order above. If several tie on a reason that names a holder, it's the most junior holder's. If several are reserved, it's the best paid. For other ties, it's the id that sorts first.
- A choice of a kind that matches no position is refused, even at the closing depot or from someone who keeps their job.
- `is_reserved` counts only while a position is vacant. On a filled position it changes nothing, and isn't a mistake. Once someone is given a reserved vacancy, later turns are told of its holder.
- A reservation is judged on each person's own turn. So a senior person can be sent past a reserved vacancy to an unreserved one, and a junior with no other vacancy then be given it. A junior who chose only the unreserved one is left without a job, while the reserved one stays open.
