# Notes

## Open questions about the spec
The spec is a short brief, so each of these was decided here. Check them against the staff agreement.

1. **What does "vacancies first" order?** It's applied to each person, in order of seniority: take your best suitable vacancy, and displace someone only if there's none, even if you ranked their job higher. So a senior person who was displaced chooses before a junior person from the closing depot. The other reading, in which the closing depot's staff get every vacancy before anyone is displaced, would let juniors choose ahead of seniors. A vacancy comes first whatever it pays, so someone on 900 is sent to a vacancy at 400 that they listed last, with 500 of protected pay, when they could have taken a junior's job at 900.
2. **What if two service dates are the same?** Neither person is senior, so neither can displace the other. For the order of choosing, the id that sorts first as text goes first (`E10` before `E9`).
3. **What does being protected give?** Only that nobody can take your job. A protected person at the closing depot chooses in their ordinary turn, and can end up without a job, even when a senior takes their only choice and could have had another vacancy.
4. **Who gets protected pay, and for how long?** Everyone who moves to a lower-paid job, whether or not they're a protected employee. It's the whole difference between the two positions' pay. No end date is worked out, and someone without a job gets none.
5. **What does a travel limit measure?** The distance from the depot where the person works now to the new one, and not from their home.
6. **Should an impossible service date be refused?** Any real date is believed, since the input has no date for the closure to compare it with. So 2091 typed for 1991 makes a senior person the most junior, and can cost them their job with no warning. The alternative is to ask for the closure's date, and refuse a later one.
7. **Should a missing distance be refused where it can't change the result?** Someone with a travel limit needs a distance for each choice that isn't at the closing depot, even if they aren't qualified for it or keep their job. The alternative is to refuse only when a turn needs it, so that a gap in the data would show only in some closures.

## Rules that must always hold
1. No position has two holders, and nobody is left at the closed depot.
2. Every employee appears exactly once in the result.
3. Nobody is displaced if they're protected, or by someone who isn't senior to them.
4. Nobody is left without a job while a vacancy that they qualify for and accept stays open.
5. Nobody is moved to a job that they didn't choose, aren't qualified for or can't travel to.
6. Nobody displaces a colleague when a vacancy would have suited them.
7. Nobody who moves is paid less than before.
8. Turns go by seniority, and each gives the best choice that's left: the highest-ranked suitable vacancy, or else the highest-ranked suitable job whose holder may be displaced.
9. Each choice above the one that someone got has a reason, which was true on their turn.
10. The chain behind an outcome has every displacement that led to it, and everyone who lost their job is in exactly one chain.

## Other rules
- A person accepts a job only if it's among their choices and within their travel limit. A vacancy that they didn't list is never given to them.
- Only someone who has lost their job moves. The choices of everyone else are ignored, though they're still checked for mistakes.
- Nobody is steered to a lower choice to save a junior colleague's job. Seniority decides, even where another arrangement would place more people.
- Ids and qualifications are compared exactly, so `Van` isn't `van`.
- If a distance is given in both directions, the one from the person's present depot counts.
- The distance within a depot is 0, whatever its `km_to` says.
- A `travel_limit_km` of `null` means no limit. A pay may be in quotes.
- A closing depot with no staff isn't a mistake. Everyone stays.
- If `--explain` is given twice, the last one counts.
- Qualifications are checked only for a move. Nobody loses the job that they hold for lack of one.
- A choice that's repeated, or that's at the closing depot, isn't a mistake. It's passed over like any other.
- A reason for passing over a choice describes that person's turn, and is the first that applies of: the closing depot, a qualification, distance, a protected holder, a holder who isn't junior, and a vacancy coming first.
- If someone lacks several qualifications, the reason names the one that the position lists first.
