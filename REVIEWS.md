# Reviews

## 2027-01-07, at 7dc4394
**No bug was found.** All of this ran against the built server. S is the stack in TICKET.md.

### What was tried
- **Figures.** 340,000 random queries, with and without a vessel, and up to 100 tiers. Every key, force, verdict and `usage` agreed with a separate model that was written from README.md. Also the ticket's eight bays, limits a newton below a force, and the largest stack on the largest vessel.
- **Odd input.** Exponents, quoted numbers, negative zero, numbers of 60,000 digits, and ones that would wrap at 64 or 128 bits. Fields that were repeated, null or misspelt, and odd names and ids. Each was read exactly, or refused with a 4xx.
- **Callers at once.** Bursts of 3,000 equal, mirrored or distinct queries got one answer for each key, in under a second. Six changes raced for each of 1,000 revisions, and just one won each time. None of the 15,600 queries beside them was stale, or part old and part new.
- **Restarts.** After ten kills under load, every answer came back byte for byte, and no acknowledged revision was lost. An upgrade from the build before vessels, and a new model version and its rollback, kept their answers. Going back to the build before vessels was refused, as README.md says.
- **Files.** Data that was cut short, altered, removed, replaced while in use, reached through a link or opened by a second server, and writes that failed at a limit on file size. Each worked, or gave an error or a refusal to start, except for gap 1. A real full disk and a power failure weren't tried.

### Gaps for the owner to decide
The first four can show `pass` for a stack that shouldn't be loaded.

1. **A journal that's cut short can bring back an earlier revision.** File a vessel whose bay allows 200 kN of racking, revise that to 150, and kill the server. Then cut the last 60 bytes from what's written in data/state.1, as a copy that didn't finish might. The server starts at revision 1, with a line in its log, and S has 83, `pass`, where it had 110, `fail`. Cutting half of the file also lost 159 of 300 answers. This looks to the store like a crash in the middle of a write, so it isn't counted as a bug, and after a clean stop it refuses such a file. README.md says to back up data/, but not how. Should it say to stop the server first?
2. **Anyone who can reach the server can raise a vessel's limits,** and the next query is judged by them. Earlier revisions can't be listed, and the vessel doesn't show who changed it. With no quotas, one client can also fill the disk: these 340,000 answers took about 380 MB, in under three minutes. An earlier ticket chose no accounts and no quotas.
3. **A vessel that's named in the URL is ignored.** `POST /answers?vessel=fulmar&bay=1` with S gets the assumed vessel's 81, `pass`, where that bay gives 110, `fail`. The only sign is that the key has no `particulars`. A null or misspelt `vessel` in the body is refused. Should this be too?
4. **Rolling back a build brings back its limits.** With the assumed racking limit lowered to 120 kN in a scratch build, S had 101, `fail`. After a rollback it had its first answer again, 81, `pass`, and the newer answer was shown without `usage`. NOTES.md says both.
5. **A `percent` of 100 can be `narrow_pass` or `fail`.** S against a racking limit of 165 kN has 100, `fail`, where the ticket says `narrow_pass`. That's the safe side, and it's the open question in NOTES.md.
6. **Changing the model takes care.** In a scratch build, a change that the samples missed made S get a 500, as README.md says. In another, a new version whose assumed limits weren't listed passed `stet build`, and answered S without `usage`. src/model.tests checks that list, so run the tests before such a build is used.
7. **Rounding.** Tiers of 27.19 and 18 t, 5.2 m tall and 5 m out with a GM of 2.68 m, are reported as lifting, though the unrounded uplift is 0.2 N short of the weight. And a client that works out a height of 3 × 2.6 in floats gets a 400. An earlier ticket chose both.
