# Stack Force Answers

This HTTP service tells a cargo planner whether a stack of containers on deck will rack sideways or lift off its lashings as the vessel rolls. You send the tier weights, the row, the stack's height and the vessel's metacentric height (GM). It answers with the forces at each tier, and grades the stack against the lashing limits. It keeps every answer. Mirrored rows and equal tier weights share one, but different metacentric heights never do.

**Have a naval architect confirm the formula and the figures before you load a ship by these answers.**

## Try it
Build the server and start it. It listens on 127.0.0.1:8080, and saves to data/.

    stet build
    tmp/main

In another terminal, file a vessel named skua, which has one bay.

```sh
curl -X PUT 127.0.0.1:8080/vessels/skua --json '{"replaces": 0,
  "roll_degrees": 28, "roll_radius_m": 9.75, "breadth_m": 25,
  "bays": [{"bay": 2, "deck_height_m": 7.5, "racking_limit_kn": 150, "corner_pull_limit_kn": 250}]}'
```

Then ask about a stack in that bay, with a 20 t box on a 24 t one, 5 m to port of the centreline.

```sh
curl 127.0.0.1:8080/answers --json '{"vessel": "skua", "bay": 2,
  "tier_weights_t": [24, 20], "row_offset_m": -5, "stack_height_m": 5.2, "metacentric_height_m": 1.5}'
```

You get this reply on one line, and your `id` will differ. The tiers are listed from the bottom up.

```json
{
  "id": "06647e56d0b800b5136c8db07cfec142",
  "model_version": 1,
  "key": {
    "tier_weights_t": [24.000, 20.000], "row_offset_m": 5.000, "stack_height_m": 5.200,
    "metacentric_height_m": 1.50000000000000000,
    "particulars": {"roll_degrees": 28.000, "roll_radius_m": 9.750, "deck_height_m": 7.500,
                    "racking_limit_kn": 150.000, "corner_pull_limit_kn": 250.000}
  },
  "assessment": {
    "limit_exceeded": false,
    "tiers": [
      {"racking_kn": 86.306, "uplift_kn": 590.368, "weight_above_kn": 431.640, "corner_pull_kn": 39.682,
       "lifting": true, "racking_limit_exceeded": false, "corner_pull_limit_exceeded": false},
      {"racking_kn": 27.339, "uplift_kn": 156.396, "weight_above_kn": 196.200, "corner_pull_kn": 0.000,
       "lifting": false, "racking_limit_exceeded": false, "corner_pull_limit_exceeded": false}
    ]
  },
  "usage": {"percent": 58, "force": "racking", "grade": "pass"}
}
```

The stack's grade is in `usage`, at the end. It's `pass`, and the force that's nearest to its limit is racking, at 58%. The bottom tier is lifting, but its twistlocks hold it.

The grade is `fail` if any force is over its limit. Otherwise it's `pass` below 90%, and `narrow_pass` from 90% to 100%.

## Before you rely on an answer
**Name your vessel.** A query may leave out `vessel` and `bay`, but then the vessel, the roll and the limits are assumed, and a smaller ship can have much greater forces.

**Send the whole stack's height, and not one box's.** A stack that's less than 1.2 m tall for each tier is refused. That rule misses the mistake with two tiers, since one box of 2.6 m is as tall as two half-height ones. An earlier build's answer for a stack that's too short can still be fetched, and shouldn't be relied on.

**Colour a plan by `grade`, and not by `percent`.** A stack that's over a limit by less than half a percent shows 100, and its grade is `fail`.

**`pass` and `narrow_pass` don't say that a stack is safe to load.** They leave out two things:
- **Racking can be greater before the end of the roll,** which is the only moment that the model takes. That happens in a low outer row, far from the centreline and close above the roll axis, on a very stiff vessel, whose GM is large for its roll radius. For example, take a roll of 35, a roll radius of 7.5 m, a GM of 7 m and a deck height of 2 m. Tiers of 26 and 19 t, 5.2 m tall and 12 m out, get 147.824 kN and `narrow_pass` against a limit of 150, but rack at 151.4 kN partway through the roll.
- **Crushing, box ratings and deck strength aren't checked.** One tier of 100 t on the centreline gets `pass`.

## What's proved and what's only tested
**The racking and uplift figures themselves are only tested.** They're compared with a hand-worked case, and with a plain model that makes the same assumptions. Nothing has been compared with a real ship's lashing manual.

### Proved
The proofs start once a request has been read from its JSON, and stop before the reply is written. They take the forces as they're reported, to the newton. They don't promise that a request will succeed, and they trust Stet's libraries and assume that memory and time don't run out.

- Two queries have the same key just when their weights, heights, GMs and particulars are equal, and their rows are the same or mirrored. Mirrored rows have identical forces, and putting a key in canonical form again leaves it unchanged.
- Each tier reports the forces that were worked out for it. It's lifting just when its uplift exceeds the weight above it, and its corner pull is a quarter of that excess, rounded up.
- A tier is marked as over a limit just when its force is over its bay's limit, or the assumed one without a vessel. In the reply to a query, `limit_exceeded` is true, and the grade is `fail`, just when some tier is over.
- `usage` is as this page describes it, from the answer's own forces and limits, and showing it changes nothing else. Without a vessel, that's proved for model version 1, the only one so far.
- Working out the forces, the verdicts and `usage` always ends, and never panics.
- A query gets no answer and files nothing if its stack is too short, or it has anything after a `?` in its URL. No other stack is refused a key for its height.
- A query that names a vessel or a bay is answered only if it names both, and that vessel is on file, has that bay and is broad enough for the row. Its particulars are that bay's, all from one revision.
- An answer is given only once it's on file. No request changes or removes one, or files one under another key.
- A PUT that equals what's on file changes nothing. Any other is saved as the next revision, with the figures that were sent, just when `replaces` is the present one, and changes nothing else. No request removes a vessel, files one under another's name, or changes one without adding one to its revision.

### Checked on every query
A proof can't see into the cache or the disk. So every `POST /answers` checks that its answer has the query's own key and the present model's version, and works out its forces and verdicts again. It's proved that an answer that fails those checks is neither given nor filed, and the query gets a 500. `GET /answers/ID` isn't checked, since it shows an answer as it was given.

### Only tested
- Valid requests are accepted, and others get the refusals that this page gives. A figure means the same in quotes as bare.
- Replies show what's on file, and `GET` finds the right answer or vessel. A fetched answer lacks `usage` only if it names no vessel and comes from a model that this build doesn't know.
- Queries get the same id just when they have the same key, even when they're asked at the same time.
- A query sees every revision that was acknowledged before it, and just one of two racing changes wins.
- Answers and vessels outlast a crash, and a simulated power failure or full disk. Data from earlier builds still opens, with its answers unchanged.
- The example above runs as shown. So do the commands below to back up and restore, and such a backup is refused if its last write is cut short.

## Reference
A number that's out of range, or has too many decimal places, gets a 400 that names its field, and is never rounded. Figures have up to three places, except that GM may have 17. Any figure may be sent in quotes, as in `"1.5"` or `"1E+1"`, but the whole numbers `bay` and `replaces` may not.

### Queries
`POST /answers` takes every field in its body, and anything after a `?` in its URL gets a 400. Queries that share an answer get the same `id`, and `GET /answers/ID` returns that answer again.

| Field | Meaning | Range |
|-|-|-|
| `tier_weights_t` | 1 to 100 weights in tonnes, from the bottom tier up | over 0, to 1,000 |
| `row_offset_m` | The row's distance from the centreline, negative to port | -100 to 100, and within half of a named vessel's breadth |
| `stack_height_m` | The height of the whole stack | 1.2 for each tier, to 1,000 |
| `metacentric_height_m` | The vessel's GM | over 0, to 90 |
| `vessel`, `bay` | A filed vessel's name, and one of its present bays | both or neither |

### Vessels
`PUT /vessels/NAME` files a vessel, and needs every field below. A name is 1 to 40 lower-case letters, digits and hyphens.

| Field | Range | Assumed without a vessel |
|-|-|-|
| `replaces`, the revision that you last saw | 0 for a new vessel | |
| `roll_degrees` | 5 to 45 | 22 |
| `roll_radius_m` | 4 to 40 | 15.6 |
| `breadth_m` | 5 to 100 | |
| `bays` | 1 to 100 of them, each with the four below | |
| `bay` | a whole number, 1 to 999, not repeated | |
| `deck_height_m`, above the roll axis | 0 to 50 | 12 |
| `racking_limit_kn` | 1 to 5,000 | 150 |
| `corner_pull_limit_kn` | 1 to 5,000 | 250 |

The reply has the `name`, the `revision` and the figures, with the bays in rising order. `GET /vessels/NAME` gives the same, or a 404. The first revision is 1, and each change replaces the whole vessel and adds one. A PUT that equals what's on file, with its bays in any order, gets a 200, so a retry is safe. Any other gets a 409 unless `replaces` is the present revision.

The five figures that have an assumed value are a bay's *particulars*. A key holds those, and no name, bay, breadth or revision. So like bays and sister ships share answers, and going back to earlier figures brings back the earlier ids. A key without a vessel has no `particulars`.

### Answers
The forces are those at the end of a harmonic roll that raises the stack's row. A greater GM makes the roll quicker, and the forces greater. The tiers are equally tall, with their weight at their centres, and are held by twistlocks alone.

| Field | Meaning |
|-|-|
| `racking_kn` | The sideways force on each of a tier's two end frames, from the tiers above and half of its own weight |
| `uplift_kn` | The upward force that would unseat the tier just as the roll does. That's the tipping moment over half of the 2.259 m between corners, plus the weight that the roll takes off |
| `weight_above_kn` | The weight above the tier's bottom corners, which includes its own |
| `lifting` | True if the uplift exceeds that weight |
| `corner_pull_kn` | The pull on each twistlock on the raised side, which is a quarter of that excess |
| `limit_exceeded` | True if any tier's racking or corner pull is over its limit |
| `usage.percent` | The greatest share of a limit that any tier's racking or corner pull takes, to the nearest percent, with a half going up. It has no ceiling, and it's this rounded figure that tells `pass` from `narrow_pass` |
| `usage.force` | That share's kind, `racking` or `corner_pull`. Shares are compared exactly, and a tie goes to `racking` |

## Operating it
**Keep the server on a private network.** Nobody signs in, so anyone who can reach it can add and read answers, and read or revise any vessel. There are no quotas, so one client can fill the disk.

Set `HOST`, `PORT` or `DATA` to change its address or its folder, where it reserves up to 350 MB. Set `HOSTS` to the names that it's called by. Back up before you upgrade from a build without vessels, since that build refuses data that has them.

`GET /healthz` says only that the server is up. **It can answer `ok` while nothing can be saved.**

### Backing up
**Never copy data/ while the server runs, or after a crash.** Such a copy may not open. Worse, if it's cut short, it can open at an earlier revision of a vessel, and pass stacks by limits that were replaced. Only a copy that's made by the steps below is refused if it's cut short. Having the file data/state.end isn't enough, since that stays from an earlier clean stop.

1. Stop the server cleanly, with SIGTERM or Ctrl-C, and wait until it has exited with status 0. If it crashed, was killed or gave another status, start it, wait until `GET /healthz` answers, and stop it again.
2. Set `BACKUP` to a folder that doesn't exist yet, on another disk, with no slash at its end. Then run this, with your own folder in place of data if you set `DATA`:
   ```sh
   test ! -e "$BACKUP" && mkdir "$BACKUP.part" && cp -Rp data/. "$BACKUP.part" &&
     diff -r data "$BACKUP.part" && sync && mv "$BACKUP.part" "$BACKUP" && echo "Backed up"
   ```
   Unless it prints "Backed up", you have no new backup. A folder whose name ends in .part is unfinished, so remove it, and never restore it.
3. Start the server again.

### Restoring
**A restore loses every answer and revision that was saved since the backup.** So a vessel may be back at limits that were replaced. Its revision numbers are also given out again, so a change that a planner prepared before the restore can be accepted, and put back a higher limit.

1. Stop the server, if it's running, and wait until it has exited. Tell the planners to stop asking and revising.
2. Set `BACKUP` to the backup's folder, and run this. It keeps any present data in a folder named data.replaced.*, since a backup mustn't be mixed with other files.
   ```sh
   ls "$BACKUP/state.end" && mkdir data.part && cp -Rp "$BACKUP/." data.part &&
     diff -r "$BACKUP" data.part && sync &&
     { test ! -e data || mv data "$(mktemp -d data.replaced.XXXXXX)"; } &&
     mv data.part data && echo "Restored"
   ```
   Unless it prints "Restored", remove any data.part, and try again. A backup that has no state.end is incomplete, so use another.
3. Start the server with `DATA_THERE=1`, so that it won't start empty. If it exits with status 4, the backup is damaged, so restore another.
4. **Planners must fetch each vessel with `GET /vessels/NAME`, and check its figures, before they ask about it or revise it.** They should file again any change that was lost, with `replaces` from that fetch, and drop any change that they had prepared before.

## Changing it
NOTES.md lists the rules that must always hold. The formula is in src/forces.stet, and the assumed particulars are in src/stack.stet. The tests of the whole server are in src/scenes/, and the scripts in test/ run the built program. Run `stet prove --thorough` and `stet test --thorough --scripts` before a change lands.

If you change the formula, a constant or an assumed particular, the build stops and prints an entry to add to `versions` in src/model.stet. That raises `model_version`, so that older answers aren't reused. Keep the entry even if you revert the change.

The build notices a change only if it affects the sample stacks in that file. If it misses one, a query whose filed answer is stale gets a 500, until you add a sample that raises the version.
