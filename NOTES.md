# Notes

## Open questions about the spec
None.

## Rules that must always hold
Rules 7, 9 and 10 don't reach across a restore from a backup, which loses what was saved since (see README.md).

1. A row and its mirror across the centreline get identical forces, and share one answer.
2. Putting a key in canonical form a second time leaves it unchanged.
3. Two queries whose metacentric heights differ never share an answer, however small the difference.
4. Stacks with equal tier weights share an answer if the rest is the same, and nobody gets the answer for a different stack, or one worked out for other particulars. An answer holds the forces and verdicts of the key that it shows.
5. A tier is reported as lifting only when its uplift exceeds the weight above it.
6. A stack is never passed as within limits while one of its tiers is over a limit, either by `limit_exceeded` or by its `grade`. If the query names a bay, the limits are that bay's own.
7. An answer that has been given is never lost or changed, even when its vessel is revised. One from before `usage` only gains that, and keeps its id, model version, key and assessment.
8. Once the formula, a constant or a limit changes, no query gets an answer from before the change, whether or not it names a vessel.
9. Once a revision is acknowledged, no later query on that vessel is answered by an earlier one. A query that races a revision is answered wholly by the old or wholly by the new.
10. A vessel is never removed or lost. Its first revision is 1, and each change adds one. Of two differing changes to one revision, just one wins.
11. A query that names a vessel never shares an answer with one that doesn't.
12. A query is refused if its vessel doesn't now have its bay, or its row is more than half the present breadth from the centreline, even if an answer is on file.
13. An answer's `usage` comes from its own forces, and the limits that it was judged by. So revising a vessel never alters it, and nor does changing the assumed limits.
14. A query whose stack is less than 1.2 m tall for each tier gets no answer and files nothing, with or without a vessel, even if an answer is on file. That answer can still be fetched by its id.
15. A `POST /answers` with anything after a `?` in its URL gets no answer, and files nothing.
16. Quoting a figure never changes the reply to a request that's accepted. Any figure that's accepted bare is accepted in quotes, with the same exact value, in a query and in a vessel.

## Other rules
- A query's URL is judged before its body, and its stack's height before its vessel, bay and row.
- A tier that's lifting doesn't by itself exceed a limit, since its twistlocks may hold it. Nor does a force that just equals its limit.
- Forces are given to the newton, and verdicts are drawn from those figures. Racking and uplift are rounded to the nearest, the weight above is rounded down, and the corner pull is rounded up. So rules 5 and 6 are about the reported figures, which can be half a newton from the unrounded ones.
- Tier weights are compared in order, so the same weights in another order get another answer.
- A body of over 64 KiB gets a 413, and any quotes around its figures count towards that.
- Two very close metacentric heights may show the same figures, but they're still separate answers with their own ids.
- A metacentric height of zero or less is refused, since such a vessel has no steady roll about upright.
- Answers never expire. One from an older version of the model can still be fetched by its id. Going back to an older model brings back its version number and its answers.
- If an older build fetches an answer from a model version that it doesn't know, and that answer names no vessel, it's shown without `usage`, since its limits aren't known.
- If the model changes and keeps its version, a query whose filed answer no longer matches gets a 500 until the version is raised. That answer can still be fetched by its id.
- An answer is given only once it's on file. While the disk is full, new queries and changes to vessels get 507, and what's on file is still given.
- There are no quotas, so one client can fill the disk.
- An `idempotency-key` header is ignored, since repeating a query or a PUT is already safe.
- A `vessel` or a `bay` that's null gets a 400, so a client that has lost them isn't answered for the assumed vessel.
- A PUT to a name that isn't allowed gets a 400 that names `name`, and a GET of one gets a 404.
- A repeated bay gets a 400 that names `bays`. Any other fault in a bay is named by its place in the list that was sent, as in `bays[0].deck_height_m`.
- A negative `replaces` gets a 400, even if the figures equal those on file.
