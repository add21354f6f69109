# Reviews

## 2027-01-07, at 7dc4394
**No bug was found.** All of this ran against the built server. S is the stack in TICKET.md.

### What was tried
- **Figures.** 340,000 random queries, with and without a vessel, and up to 100 tiers. Every key, force, verdict and `usage` agreed with a separate model that was written from README.md. Also the ticket's eight bays, limits a newton below a force, and the largest stack on the largest vessel.
- **Odd input.** Exponents, quoted numbers, negative zero, numbers of 60,000 digits, and ones that would wrap at 64 or 128 bits. Fields that were repeated, null or misspelt, and odd names and ids. Each was read exactly, or refused with a 4xx.
- **Callers at once.** Bursts of 3,000 equal, mirrored or distinct queries got one answer for each key, in under a second. Six changes raced for each of 1,000 revisions, and just one won each time. None of the 15,600 queries beside them was stale, or part old and part new.
- **Restarts.** After ten kills under load, every answer came back byte for byte, and no acknowledged revision was lost. An upgrade from the build before vessels, and a new model version and its rollback, kept their answers. Going back to the build before vessels was refused, as README.md says.
- **Files.** Data that was cut short, altered, removed, replaced while in use, reached through a link or opened by a second server, and writes that failed at a limit on file size. Each worked, or gave an error or a refusal to start, except for gap 1. A real full disk and a power failure weren't tried.

### Gaps for the owner to decide
The first four can show `pass` for a stack that shouldn't be loaded.

1. **A journal that's cut short can bring back an earlier revision.** File a vessel whose bay allows 200 kN of racking, revise that to 150, and kill the server. Then cut the last 60 bytes from what's written in data/state.1, as a copy that didn't finish might. The server starts at revision 1, with a line in its log, and S has 83, `pass`, where it had 110, `fail`. Cutting half of the file also lost 159 of 300 answers. This looks to the store like a crash in the middle of a write, so it isn't counted as a bug, and after a clean stop it refuses such a file. README.md says to back up data/, but not how. Should it say to stop the server first?
2. **Anyone who can reach the server can raise a vessel's limits,** and the next query is judged by them. Earlier revisions can't be listed, and the vessel doesn't show who changed it. With no quotas, one client can also fill the disk: these 340,000 answers took about 380 MB, in under three minutes. An earlier ticket chose no accounts and no quotas.
3. **A vessel that's named in the URL is ignored.** `POST /answers?vessel=fulmar&bay=1` with S gets the assumed vessel's 81, `pass`, where that bay gives 110, `fail`. The only sign is that the key has no `particulars`. A null or misspelt `vessel` in the body is refused. Should this be too?
4. **Rolling back a build brings back its limits.** With the assumed racking limit lowered to 120 kN in a scratch build, S had 101, `fail`. After a rollback it had its first answer again, 81, `pass`, and the newer answer was shown without `usage`. NOTES.md says both.
5. **A `percent` of 100 can be `narrow_pass` or `fail`.** S against a racking limit of 165 kN has 100, `fail`, where the ticket says `narrow_pass`. That's the safe side, and it's the open question in NOTES.md.
6. **Changing the model takes care.** In a scratch build, a change that the samples missed made S get a 500, as README.md says. In another, a new version whose assumed limits weren't listed passed `stet build`, and answered S without `usage`. src/model.tests checks that list, so run the tests before such a build is used.
7. **Rounding.** Tiers of 27.19 and 18 t, 5.2 m tall and 5 m out with a GM of 2.68 m, are reported as lifting, though the unrounded uplift is 0.2 N short of the weight. And a client that works out a height of 3 × 2.6 in floats gets a 400. An earlier ticket chose both.

## 2027-01-07, second review, at b747df4
**One small bug was found. It's a wrong refusal, and gives no wrong figure.** This looked where the review above didn't, again on the built server.

### Bug
1. **A number with an exponent is refused if it's in quotes.**
   - **Input:** S with `"row_offset_m": "1E+1"`. A client that sends exact decimals as text can send that, since it's how Python writes `Decimal("10.0").normalize()`.
   - **Right answer:** S's own, with a 200. NOTES.md says that a number may be sent in quotes, and has the same key either way, except for `bay` and `replaces`. Both `1E+1` and `"10"` get that answer.
   - **What it did:** a 400, `row_offset_m: isn't valid`. The same goes for a weight of `"2e1"` or `"200e-1"`, and for a PUT with a corner pull limit of `"2.5E+2"`. Each is accepted without its quotes.

### What was tried
- **The physics.** Forces were worked out afresh from the ship's motion, through the whole roll and not by README.md's formula. On 2,000 ship-like vessels, racking and corner pull agreed to 0.01%. On 1,000 drawn from wider ranges, 15 differed by over 0.1% (gap 8).
- **HTTP.** Chunked, compressed, cut-off and deeply nested bodies, other encodings, escaped field names, odd paths and methods, idempotency keys, and an indented vessel of 100 bays. Each was read rightly or refused. So were 300 revisions and queries in one pipeline. A foreign page's form got a 403, and a name outside `HOSTS` a 421.
- **Callers that misbehave.** 3,000 times, three callers hung up beside three that were waiting for the same key, and those got one answer. 2,000 stalled uploads didn't hold up a query.
- **Size.** Up to 90,000 answers of 100 tiers, and 300,000 ordinary ones, with memory limits down to 64 MB. No query took much over 0.1 s, and every answer came back byte for byte after a kill.
- **Stopping while busy.** Twelve stops by SIGTERM, SIGINT or SIGHUP under queries and revisions, and a pause of 35 s. No acknowledged revision was lost, nor any of the 69,509 answers that were asked for again.
- **The files in data/store/.** With bits flipped, blocks zeroed, or files swapped, removed or cut short, the server gave the right answer, gave an error or refused to start. It never gave another id or an earlier revision.
- **Not tried:** a real full disk, a power failure, and a clock that's set back.

### More gaps for the owner to decide
These are numbered on from those above. The first three can pass a stack that shouldn't be loaded.

8. **Racking isn't always greatest at the end of the roll,** which is the only moment that the model takes, as README.md says. On a very stiff vessel, a low outer row racks harder partway through. Take a roll of 35, a roll radius of 7.5, a breadth of 25, a deck height of 2, and limits of 150 and 250. Tiers of 26 and 19 t, 5.2 m tall and 12 m out with a GM of 7 m, get 147.824 kN, `narrow_pass`, but reach 151.4 kN in that same roll. The shortfall grows towards the ends of the allowed ranges. Should the naval architect look at this, or the ranges be narrower?
9. **`pass` says nothing of crushing, or of whether the stack could exist.** One tier of 100 t on the centreline, 2.6 m tall with a GM of 1.5 m, has 66, `pass`. S with six tiers of 10 t has 121, `fail`, at 15.6 m tall. With one box's height of 2.6 m sent by mistake, it has 73, `pass`. The spec asks only for racking and uplift. Should README.md say so, or should such tiers be refused?
10. **After a backup is restored, revision numbers are given out again,** so `replaces` can miss a stale change. Back up at revision 1, file a racking limit of 190 as revision 2, restore, and file 150, which is also revision 2. A planner who still holds the first of those can then change its breadth with `replaces` 2. That gets a 200 and brings back 190, and S goes from 110, `fail`, to 87, `pass`.
11. **A copy of data/ that's made while the server is busy may not open.** Of 36 copies made under heavy load with a 64 MB memory limit, 8 were refused for a missing file, and the copying had reported no error for 7 of those. The rest had every revision that was acknowledged before the copy, and every answer that was sampled. This is another reason for gap 1's question.
12. **`GET /healthz` says `ok` while nothing can be saved.** With the tables in data/store/ removed, every new query got a 503, and with them cut short nearly every query got a 500. README.md promises only that it says whether the server is up, so a monitor would need a real query.
