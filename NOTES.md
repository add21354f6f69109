# Notes

## Open questions about the spec
- **Which vessel, formula and limits?** The spec gives none, and a query doesn't describe the vessel. The service assumes one vessel, one design roll and the usual limits of an ISO container, with no wind, heave, pitch or lashing rods. A naval architect has to confirm or replace these before anyone loads a ship by them.
- **Does "the weight above it" include the tier itself?** Here it does: it's all the weight above the tier's bottom corners. Otherwise nothing would hold the top tier down, and it would always be lifting. A tier that's reported as lifting meets the spec's rule on either reading.
- **Are the same weights in another order "equal"?** Here they aren't. Weights are compared tier by tier, since a heavy box on top pulls much harder than one at the bottom.
- **Is a row's position a row number or a distance?** Here it's metres from the centreline, since a row number doesn't give a distance without the bay's layout.
- **Are verdicts drawn from the reported figures, or from the unrounded ones?** Here it's the reported ones, so rules 5 and 6 can be out by half a newton against the others. Tiers of 27.19 and 18 t, 5.2 m tall and 5 m out with a GM of 2.68 m, are reported as lifting, though the uplift is 443,313.7 N and the weight is 443,313.9 N. Rounding the uplift down would end that, but would understate it, and would make a new model version.
- **Who may ask, and how much may they store?** Here it's anyone who can reach the server, with no limit, and nothing is removed. A 300-byte query can add nearly 4 KB, so one client can fill the disk, and then every planner's new queries get 507. Accounts or a quota would need the size of the largest real caller.
- **Should a length that's finer than a millimetre be rounded?** Here it's refused, as is a weight that's finer than a kilogram. So a client that works out 3 × 2.6 in floats, and sends 7.800000000000001, gets a 400. Rounding would let stacks that differ slightly share an answer.

## Rules that must always hold
1. A row and its mirror across the centreline get identical forces, and share one answer.
2. Putting a key in canonical form a second time leaves it unchanged.
3. Two queries whose metacentric heights differ never share an answer, however small the difference.
4. Stacks with equal tier weights share an answer if the rest is the same, and nobody gets the answer for a different stack. An answer holds the forces and verdicts of the key that it shows.
5. A tier is reported as lifting only when its uplift exceeds the weight above it.
6. A stack is never passed as within limits while one of its tiers is over a limit.
7. An answer that has been given is never lost or changed.
8. Once the formula, a constant or a limit changes, no query gets an answer from before the change.

## Other rules
- A tier that's lifting doesn't by itself exceed a limit, since its twistlocks may hold it. Nor does a force that just equals its limit.
- Forces are given to the newton, and verdicts are drawn from those figures. Racking and uplift are rounded to the nearest, the weight above is rounded down, and the corner pull is rounded up.
- A number may also be sent in quotes, as in `"1.5"`, and it has the same key either way.
- Two very close metacentric heights may show the same figures, but they're still separate answers with their own ids.
- A metacentric height of zero or less is refused, since such a vessel has no steady roll about upright.
- Answers never expire. One from an older version of the model can still be fetched by its id. Going back to an older model brings back its version number and its answers.
- If the model changes and keeps its version, a query whose filed answer no longer matches gets a 500 until the version is raised. That answer can still be fetched by its id.
- An answer is given only once it's on file. While the disk is full, new queries get 507, and those on file are still answered.
- An `idempotency-key` header is ignored, since repeating a query already gives the same answer.
