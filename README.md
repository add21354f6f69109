# Stack Force Answers

An HTTP service that tells a cargo planner whether a stack of containers on deck will rack or lift as the vessel rolls. Each answer is filed under a canonical key, so mirrored rows and equal tier weights share one, and different metacentric heights never do.

Planners can file their own vessels, and ask about a bay on one. **If a query names no vessel, the vessel, the roll and the limits are assumed** (see The model), and a smaller ship can have much greater forces. Have a naval architect confirm the formula and the figures before you load a ship by these answers.

## Running it

    stet build
    tmp/main

It listens on 127.0.0.1:8080 and saves its answers and vessels in data/, where it reserves up to 350 MB. Set `HOST`, `PORT` or `DATA` to change those, and `HOSTS` to the names that it's called by. Nobody signs in, so anyone who can reach it can add and read answers, and read or revise any vessel. There are no quotas, so one client can fill the disk. Keep it on a private network. Back up data/, as below, before you upgrade from a build without vessels, since that build refuses data that has them.

### Backing up
**Never copy data/ while the server runs, or after a crash.** Such a copy may not open. Worse, if it's cut short, it can open at an earlier revision of a vessel, and pass stacks by limits that were replaced. A clean stop records where the data ends, in data/state.end, and a copy that has that file is refused if it's cut short.

1. Stop the server cleanly, with SIGTERM or Ctrl-C, and wait until it has exited with status 0. If it crashed, was killed or gave another status, start it, wait until `GET /healthz` answers, and stop it again.
2. Set `BACKUP` to a folder that doesn't exist yet, on another disk, with no slash at its end. Then run this, with your own folder in place of data if you set `DATA`:
   ```sh
   test ! -e "$BACKUP" && mkdir "$BACKUP.part" && cp -Rp data/. "$BACKUP.part" &&
     diff -r data "$BACKUP.part" && sync && mv "$BACKUP.part" "$BACKUP" && echo "Backed up"
   ```
   Unless it prints "Backed up", you have no new backup. A folder whose name ends in .part is unfinished, so remove it, and never restore it.
3. Start the server again.

### Restoring
**A restore loses every answer and revision that was saved since the backup.** So a vessel may be back at limits that were replaced. Its revision numbers are also given out again, so a change that a planner prepared before the restore can be accepted, and put back a higher limit.

1. Stop the server, if it's running, and wait until it has exited. Tell the planners to stop asking and revising.
2. Set `BACKUP` to the backup's folder, and run this. It keeps any present data in a folder named data.replaced.*, since a backup mustn't be mixed with other files.
   ```sh
   ls "$BACKUP/state.end" && mkdir data.part && cp -Rp "$BACKUP/." data.part &&
     diff -r "$BACKUP" data.part && sync &&
     { test ! -e data || mv data "$(mktemp -d data.replaced.XXXXXX)"; } &&
     mv data.part data && echo "Restored"
   ```
   Unless it prints "Restored", remove any data.part, and try again. A backup that has no state.end is incomplete, so use another.
3. Start the server with `DATA_THERE=1`, so that it won't start empty. If it exits with status 4, the backup is damaged, so restore another.
4. **Planners must fetch each vessel with `GET /vessels/NAME`, and check its figures, before they ask about it or revise it.** They should file again any change that was lost, with `replaces` from that fetch, and drop any change that they had prepared before.

## Asking

    curl 127.0.0.1:8080/answers --json '{"tier_weights_t": [24, 20], "row_offset_m": -5, "stack_height_m": 5.2, "metacentric_height_m": 1.5}'

| Field | Meaning | Range | Decimal places |
|-|-|-|-|
| `tier_weights_t` | 1 to 100 weights in tonnes, from the bottom tier up | over 0, to 1,000 | 3 |
| `row_offset_m` | The row's distance from the centreline, negative to port | -100 to 100 | 3 |
| `stack_height_m` | The height of the whole stack | 1.2 for each tier, to 1,000 | 3 |
| `metacentric_height_m` | The vessel's GM | over 0, to 90 | 17 |
| `vessel`, `bay` | A filed vessel's name, and one of its bays. Send both or neither | | |

A number that's out of range, or needs more places, gets a 400 that names its field. It's never rounded. Any figure, here or in a vessel, may be sent in quotes, as in `"1.5"` or `"1E+1"`, and has the same exact value. The whole numbers `bay` and `replaces` may not. Every field goes in the body, so a query with anything after a `?` in its URL gets a 400 that says so.

**Send the whole stack's height, and not one box's.** A stack that's less than 1.2 m tall for each tier can't exist, so it gets a 400 that names `stack_height_m`. Exactly 1.2 m is allowed, so half-height boxes are answered. That means that **the rule misses this mistake with two tiers,** since one box of 2.6 m is as tall as two half-height ones. If an earlier build answered a stack that's too short, the query is now refused, but that answer can still be fetched by its id, and shouldn't be relied on.

Any other query gets a 200, with its tiers from the bottom up:

```json
{
  "id": "066477f5f3a458e0a5f297341b03ac81",
  "model_version": 1,
  "key": {"tier_weights_t": [24.000, 20.000], "row_offset_m": 5.000, "stack_height_m": 5.200,
          "metacentric_height_m": 1.50000000000000000},
  "assessment": {
    "limit_exceeded": false,
    "tiers": [
      {"racking_kn": 64.343, "uplift_kn": 425.849, "weight_above_kn": 431.640, "corner_pull_kn": 0.000,
       "lifting": false, "racking_limit_exceeded": false, "corner_pull_limit_exceeded": false},
      {"racking_kn": 20.220, "uplift_kn": 109.698, "weight_above_kn": 196.200, "corner_pull_kn": 0.000,
       "lifting": false, "racking_limit_exceeded": false, "corner_pull_limit_exceeded": false}
    ]
  },
  "usage": {"percent": 43, "force": "racking", "grade": "pass"}
}
```

Queries share an answer when they get the same `id`. `GET /answers/ID` returns that answer again, and `GET /healthz` says whether the server is up.

## How near a stack is to its limits
Each tier has two shares: its reported racking and its reported corner pull, each over the limit that the answer was judged by. `usage` sums them up, for new answers and those that were already on file.

| In `usage` | Is |
|-|-|
| `percent` | The greatest share in the stack, to the nearest whole percent, with a half going up. It has no ceiling |
| `force` | That share's kind, `racking` or `corner_pull`. Shares are compared exactly, and a tie goes to `racking` |
| `grade` | `fail` if any force is over its limit. Otherwise it's `pass` for a percent below 90, and `narrow_pass` from 90 to 100 |

**Colour a plan by `grade`, and not by `percent`.** A stack that's over a limit by less than half a percent shows 100, and its grade is `fail`.

**`pass` and `narrow_pass` don't say that a stack is safe to load.** They leave out two things:
- **Racking can be greater before the end of the roll,** which is the only moment that the model takes. That happens in a low outer row, far from the centreline and close above the roll axis, on a very stiff vessel, whose GM is large for its roll radius. For example, take a roll of 35, a roll radius of 7.5 m, a GM of 7 m and a deck height of 2 m. Tiers of 26 and 19 t, 5.2 m tall and 12 m out, get 147.824 kN and `narrow_pass` against a limit of 150, but rack at 151.4 kN partway through the roll.
- **Crushing, box ratings and deck strength aren't checked.** One tier of 100 t on the centreline gets `pass`.

## Your own vessel

    curl -X PUT 127.0.0.1:8080/vessels/skua --json '{"replaces": 0, "roll_degrees": 28, "roll_radius_m": 9.75, "breadth_m": 25,
      "bays": [{"bay": 2, "deck_height_m": 7.5, "racking_limit_kn": 150, "corner_pull_limit_kn": 250}]}'

A name is 1 to 40 lower-case letters, digits and hyphens. Every field is required, and figures have up to three places. Anything else gets a 400 that names its field.

| Field | Range |
|-|-|
| `replaces`, the revision that you last saw | 0 for a new vessel |
| `roll_degrees` | 5 to 45 |
| `roll_radius_m` | 4 to 40 |
| `breadth_m` | 5 to 100 |
| `bays` | 1 to 100 of them, each with the four below |
| `bay` | a whole number, 1 to 999, not repeated |
| `deck_height_m`, above the roll axis | 0 to 50 |
| `racking_limit_kn`, `corner_pull_limit_kn` | 1 to 5,000 |

The reply has the `name`, the `revision` and the figures, with the bays in rising order. `GET /vessels/NAME` gives the same, or a 404. The first revision is 1, and each change replaces the whole vessel and adds one. A PUT that equals what's on file, with its bays in any order, changes nothing and gets the 200, so a retry is safe. Any other gets a 409 unless `replaces` is the present revision. Vessels are never removed.

Add `"vessel": "skua", "bay": 2` to a query to have it answered by the vessel's present revision. It gets a 400 if the vessel or the bay isn't on file, or the row is more than half the breadth from the centreline. Its answer's `key` has `particulars`, which are the five figures under The model, and no name, bay, breadth or revision. So like bays and sister ships share answers, and going back to earlier figures brings back the earlier ids. A query without a vessel has no `particulars`, and never shares with one that has.

## The model
| Particular | Is taken from | Without a vessel |
|-|-|-|
| `roll_degrees` | the vessel | 22 |
| `roll_radius_m` | the vessel | 15.6 |
| `deck_height_m` | the bay | 12 |
| `racking_limit_kn` | the bay | 150 |
| `corner_pull_limit_kn` | the bay | 250 |

The forces are those at the end of a harmonic roll that raises the stack's row. A greater GM makes the roll quicker, and the forces greater. The tiers are equally tall, with their weight at their centres, and are held by twistlocks alone.

| At each tier | Is |
|-|-|
| `racking_kn` | The sideways force on each of its two end frames, from the tiers above and half of its own weight |
| `uplift_kn` | The upward force that would unseat it just as the roll does. That's the tipping moment over half of the 2.259 m between corners, plus the weight that the roll takes off |
| `weight_above_kn` | The weight above its bottom corners, which includes its own |
| `lifting` | True if the uplift exceeds that weight |
| `corner_pull_kn` | The pull on each twistlock on the raised side, which is a quarter of that excess |

`limit_exceeded` is true if any tier is over either limit. The constants are in src/forces.stet, and the assumed particulars in src/stack.stet. If you change one, or a formula, the build stops and gives you an entry to add to the list in src/model.stet. That raises `model_version`, so that older answers aren't reused. The fingerprint comes from 124 sample stacks, each on the assumed vessel and on another, and from tiers at each limit, so if your change affects none of those, add a sample that it does affect. Keep a fingerprint on the list even if you revert its change. If two models do get one version, a query whose filed answer is stale gets a 500, until a new sample raises the version.

## What's proved
The proofs start once a request has been read from its JSON, and stop before the reply is written as JSON. They say what holds when a request succeeds, and don't promise that it will. They trust Stet's libraries, including the store, and assume that memory and time don't run out.

Keys, which decide what's shared:
- A row and its mirror have the same key, and identical forces.
- Putting a key in canonical form again leaves it unchanged.
- Two queries have the same key just when their tier weights, stack heights, metacentric heights and particulars are equal, and their rows are the same or mirrored. So different metacentric heights never have the same key, and nor do a query with a vessel and one without.

Verdicts. **That the racking and uplift figures are right is only tested.** These rules take them as they're reported, rounded to the newton:
- Each tier reports the racking and uplift that were worked out for it.
- A tier is lifting just when its uplift exceeds the weight of that tier and those above it.
- A tier's corner pull is a quarter of the amount by which its uplift exceeds its `weight_above_kn`, rounded up to the newton. Otherwise it's zero.
- A tier is marked as over a limit just when its racking or its corner pull is over that limit. The limits are the bay's own, or 150 and 250 kN without a vessel.
- `limit_exceeded` is true just when some tier is over a limit.
- Working out the forces, the verdicts and `usage` always ends, and never panics.

Usage:
- Its percent, force and grade are as described above, from the answer's own tiers and limits. So revising a vessel never alters it. For an answer without a vessel, this is proved for model version 1, which is the only one so far.
- Showing `usage` changes nothing else in an answer.
- An answer from `POST /answers` always has a `usage`, and its grade is `fail` just when `limit_exceeded` is true.

Queries that are refused:
- A query whose stack is less than 1.2 m tall for each tier gets no answer and files nothing, with or without a vessel, and whatever is on file. No other stack is refused a key for its height.
- A query with anything after a `?` in its URL gets no answer, and files nothing.

Queries on a vessel. **That a query sees the latest revision is only tested.** These rules are about the revision that it sees:
- A query is answered only if it names both a vessel and a bay, or neither. The vessel has to be on file and have that bay, and the row has to be within half its breadth of the centreline.
- The answer's particulars are those of that vessel and bay, all from one revision. A query without a vessel has none.

What's on file:
- The answer that a query gets was already on file, or has just been saved.
- No request changes or removes a filed answer, or files one under a key other than the one that it shows.
- A PUT that equals the vessel on file, with its bays in any order, changes nothing. Any other becomes the next revision, with the figures that were sent, just when `replaces` is the present revision.
- A PUT changes no other vessel and no answer, and the vessel in its reply has been saved.
- No request removes a vessel, files one under another's name, or changes one without adding one to its revision.

## What's checked as it runs
A proof can't see into the cache or the disk, so two things are checked on every `POST /answers`. It's proved that no answer that fails them is returned or filed. The query gets a 500 instead.
- **The answer has the query's own key,** and the present model's version.
- **The answer has the forces and verdicts that the running model gives for that key.** They're worked out again each time, even if the answer is on file.

`GET /answers/ID` isn't checked in this way, since it shows an answer as it was given.

The two rules above that begin "No request" are proved, and are also checked at every write. It's also checked at every write that a new answer's stack has 1.2 m for each tier.

## What's checked at each build
- The model's version changes when its results do, as far as the samples in src/model.stet show (see The model). A change that affects only other stacks would be missed, and then the check above refuses the stale answers.

## What's only tested
- The racking and uplift figures themselves, and their rounding. They're compared with a hand-worked case, and with a plain model that rolls both ways, on generated queries and at the ends of every range. That model makes the same assumptions, and nothing has been compared with a real ship's lashing manual.
- That a valid query is answered, including one at either end of each range, and that a number just outside its range, or too fine, is refused.
- That a figure has the same value and reply in quotes as bare, in a query and in a vessel, and that `bay` and `replaces` are refused in quotes.
- That a stack that's too short, or a URL with anything after its `?`, gets a 400 that says so, and that an earlier build's answer for such a stack can still be fetched unchanged.
- That the reply's JSON shows the answer faithfully, and that `GET /answers/ID` finds the answer with that id.
- That a query with a wrong vessel, bay or row gets a 400 that names the field, and files nothing.
- That queries get the same id just when they have the same key, even when planners ask at the same time.
- That answers and vessels outlast a crash, a power failure and a full disk. The last two are simulated.
- That a vessel's name and figures are accepted or refused as above, that a stale change gets a 409, and that `GET /vessels/NAME` shows what's on file.
- That a query sees every revision that was acknowledged before it, and that just one of two racing changes wins. Both rest on the store, and are tried under simulated races.
- That data from the build before vessels still opens, and its answer is given byte for byte, with `usage` added.
- That the commands above back up and restore a vessel and its answer, and that such a backup is refused if its last write is cut short.
- That a fetched answer goes without `usage` only if it names no vessel and this build doesn't know its version.
