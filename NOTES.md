# Notes

## Open questions about the spec
The spec is a short brief, so each of these was decided here. Check them against the staff agreement.

1. **What does "vacancies first" order?** It's applied to each person, in order of seniority: take your best suitable vacancy, and displace someone only if there's none, even if you ranked their job higher. So a senior person who was displaced chooses before a junior person from the closing depot. The other reading, in which the closing depot's staff get every vacancy before anyone is displaced, would let juniors choose ahead of seniors.
2. **What if two service dates are the same?** Neither person is senior, so neither can displace the other. For the order of choosing, the id that sorts first as text goes first (`E10` before `E9`).
3. **What does being protected give?** Only that nobody can take your job. A protected person at the closing depot chooses in their ordinary turn, and can end up without a job.
4. **Who gets protected pay, and for how long?** Everyone who moves to a lower-paid job, whether or not they're a protected employee. It's the whole difference between the two positions' pay. No end date is worked out, and someone without a job gets none.
5. **What does a travel limit measure?** The distance from the depot where the person works now to the new one, and not from their home.

## Rules that must always hold
1. No position has two holders, and nobody is left at the closed depot.
2. Every employee appears exactly once in the result.
3. Nobody is displaced if they're protected, or by someone who isn't senior to them.
4. Nobody is left without a job while a vacancy that they qualify for and accept stays open.
5. Nobody is moved to a job that they didn't choose, aren't qualified for or can't travel to.
6. Nobody displaces a colleague when a vacancy would have suited them.
7. Nobody who moves is paid less than before.
8. Turns go by seniority, and each gives the best choice that's left: the highest-ranked suitable vacancy, or else the highest-ranked suitable job whose holder may be displaced.
9. Each choice above the one that someone got has a reason, which was true on their turn.
10. The chain behind an outcome has every displacement that led to it, and everyone who lost their job is in exactly one chain.

## Other rules
- A person accepts a job only if it's among their choices and within their travel limit. A vacancy that they didn't list is never given to them.
- Only someone who has lost their job moves. The choices of everyone else are ignored, though they're still checked for mistakes.
- Nobody is steered to a lower choice to save a junior colleague's job. Seniority decides, even where another arrangement would place more people.
- Ids and qualifications are compared exactly, so `Van` isn't `van`.
- If a distance is given in both directions, the one from the person's present depot counts.
- Qualifications are checked only for a move. Nobody loses the job that they hold for lack of one.
- A choice that's repeated, or that's at the closing depot, isn't a mistake. It's passed over like any other.
- Someone with a travel limit needs a distance for each choice that isn't at the closing depot, even one that they aren't qualified for.
- A reason for passing over a choice describes that person's turn, and is the first that applies of: the closing depot, a qualification, distance, a protected holder, a holder who isn't junior, and a vacancy coming first.
- If someone lacks several qualifications, the reason names the one that the position lists first.
