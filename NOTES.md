# Notes

## Open questions about the spec
None.

## Rules that must always hold
Rules 6, 7 and 8 don't reach across a restore from a backup, which loses what was saved since (see README.md).

1. Two queries share an answer just when their tier weights, stack heights, metacentric heights and particulars are equal, and their rows are the same or mirrored. So mirrored rows get identical forces, and no difference in metacentric height is too small to count. A query that names a vessel never shares with one that doesn't.
2. Putting a key in canonical form a second time leaves it unchanged.
3. A query's answer shows that query's own key, and has the forces and verdicts that the present model gives for it. So once the formula, a constant or a limit changes, no query gets an answer from before the change.
4. A tier is reported as lifting only when its uplift exceeds the weight above it.
5. A stack is never passed as within limits while one of its tiers is over a limit, either by `limit_exceeded` or by its `grade`. If the query names a bay, the limits are that bay's own.
6. An answer that has been given is never lost or changed, and can be fetched by its id. Its `usage` comes from its own forces and the limits that it was judged by, so neither a vessel's revision nor a change to the assumed limits alters it.
7. Once a revision is acknowledged, no later query on that vessel is answered by an earlier one. A query that races a revision is answered wholly by the old or wholly by the new.
8. A vessel is never removed or lost. Its first revision is 1, and each change adds one. Of two differing changes to one revision, just one wins.
9. A query gets no answer and files nothing, even if its answer is on file, when it has anything after a `?` in its URL, when its stack is less than 1.2 m tall for each tier, when its vessel doesn't now have its bay, or when its row is more than half that vessel's present breadth from the centreline.
10. Any figure that's accepted bare is accepted in quotes, and gets the same reply, in a query and in a vessel.

## Other rules
- A query with several faults is refused for the first of these: its URL, a field that can't be read or is out of range, its stack's height, its vessel, its bay and its row.
- A tier that's lifting doesn't by itself exceed a limit, since its twistlocks may hold it. Nor does a force that just equals its limit.
- Forces are given to the newton, and verdicts are drawn from those figures. Racking and uplift are rounded to the nearest, the weight above is rounded down, and the corner pull is rounded up. So rules 4 and 5 are about the reported figures, which can be half a newton from the unrounded ones.
- Tier weights are compared in order, so the same weights in another order get another answer.
- A body of over 64 KiB gets a 413, and any quotes around its figures count towards that.
- Going back to an older model brings back its version number and its answers.
- While the disk is full, new queries and changes to vessels get a 507, and what's on file is still given.
- An `idempotency-key` header is ignored, since repeating a query or a PUT is already safe.
- A `vessel` or a `bay` that's null gets a 400, so a client that has lost them isn't answered for the assumed vessel.
- A PUT to a name that isn't allowed gets a 400 that names `name`, and a GET of one gets a 404.
- A repeated bay gets a 400 that names `bays`. Any other fault in a bay is named by its place in the list that was sent, as in `bays[0].deck_height_m`.
- A negative `replaces` gets a 400, even if the figures equal those on file.
