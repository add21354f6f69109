// These break each rule in `State.rules` on purpose, so that it's noticed if one is weakened.
import sim
import tasks
import ./lashing
import ./stack { MetacentricHeight, Key, RollAngle }
import ./vessel { Bay, Revision, RevisionSeen }

fn sample_answer(id: Str, metacentric_height_m: MetacentricHeight = 1.5) -> Answer {
  key = Key { tier_weights_t: [20], row_offset_m: 5, stack_height_m: 2.6, metacentric_height_m }
  Answer { id, model_version, key: key.canonical(), assessment: lashing.assess(key.canonical()) }
}

// Returns whether the rules allow `change` to a state that has the answer "first", and
// revision 1 of the vessel "skua".
fn is_allowed(change: fn(edit State)) -> Bool {
  var before = State {}
  _ = before.file(sample_answer("first"))
  _ = before.file_vessel("skua", sample_filing(0))
  var after = copy before, tx = saved_state.fake_tx("", Moment.epoch())
  change(edit after)
  saved_state.run_rules(before, after, edit tx)
  tx.broken_rule is none
}

test "a filed answer is never changed or removed" {
  slot = sample_answer("first").slot()
  expect not is_allowed(state => state.answers.put(slot, sample_answer("second")))
  expect not is_allowed(state => state.answers.remove(slot))
}

test "an answer is filed under its own key" {
  answer = sample_answer("second", 2)
  other_slot = sample_answer("third", 3).slot()
  expect is_allowed(state => state.answers.put(answer.slot(), answer))
  expect not is_allowed(state => state.answers.put(other_slot, answer))
}

test "a new answer has the assessment of its own key" {
  answer = sample_answer("second", 2)
  borrowed = Answer { ..answer, assessment: sample_answer("third", 2.001).assessment }
  expect not is_allowed(state => state.answers.put(borrowed.slot(), borrowed))
}

test "a new answer has this model's version" {
  answer = Answer { ..sample_answer("second", 2), model_version: model_version + each(-1, 1) }
  expect not is_allowed(state => state.answers.put(answer.slot(), answer))
}

test "a new answer's stack is tall enough for its tiers" {
  sample = sample_answer("second")
  key = Key { ..sample.key, tier_weights_t: [20, 20], stack_height_m: each(2.399, 2.4) }
  answer = Answer { ..sample, key, assessment: lashing.assess(key) }
  expect is_allowed(state => state.answers.put(answer.slot(), answer))
    == (key.stack_height_m == 2.4)
}

test "another stack's assessment isn't filed, even if the cache gives it" {
  sim.allow_panics(1)
  borrowed = Answer { ..sample_answer("first"), assessment: sample_answer("other", 2).assessment }
  expect tasks.isolated(() => {
    var state = State {}
    state.file(borrowed)
  }) fails tasks.StopReport { .. }
}

test "an answer that's in another key's slot is never given" {
  sim.allow_panics(1)
  var state = State {}
  asked = sample_answer("asked")
  state.answers.insert(asked.slot(), sample_answer("misfiled", 1.50000000000000001))
  expect tasks.isolated(() => state.answer_for(asked.key)) fails tasks.StopReport { .. }
}

test "the first answer for a key is the one that stays" {
  var state = State {}
  expect state.file(sample_answer("first")).id == "first"
  expect state.file(sample_answer("second")).id == "first"
  expect state.file(sample_answer("third", 2)).id == "third"
}

test "an answer from an older model is kept, but isn't given for a new query" {
  var state = State {}
  outdated = Answer { ..sample_answer("outdated"), model_version: model_version - 1 }
  state.answers.insert(outdated.slot(), outdated)
  expect state.answer_for(outdated.key) is none

  current = state.file(sample_answer("current"))
  expect current.id == "current" and state.answer_for(outdated.key) == current
  expect state.answer_with_id("outdated") == outdated
}

// An earlier build may have had another model under this version, if the samples didn't tell the
// two apart, or if its fingerprint was taken off the list.
test "an answer that another model filed under this version isn't given for a new query" {
  sim.allow_panics(1)
  var state = State {}
  stale = Answer { ..sample_answer("stale"), assessment: sample_answer("other", 2).assessment }
  state.answers.insert(stale.slot(), stale)
  expect tasks.isolated(() => state.answer_for(stale.key)) fails tasks.StopReport { .. }
  expect state.answer_with_id("stale") == stale
}

fn sample_filing(replaces: RevisionSeen, roll_degrees: RollAngle = 28) -> Filing {
  bay = Bay { bay: 2, deck_height_m: 7.5, racking_limit_kn: 150, corner_pull_limit_kn: 250 }
  Filing { replaces, roll_degrees, roll_radius_m: 9.75, breadth_m: 25, bays: [bay] }
}

fn sample_vessel(name: VesselName, revision: Revision) -> Vessel {
  sample_filing(0, roll_degrees: 20).as_vessel(name, revision)
}

test "a vessel is never removed" { expect not is_allowed(state => state.vessels.remove("skua")) }

test "a vessel is filed under its own name" {
  expect is_allowed(state => state.vessels.put("tern", sample_vessel("tern", 1)))
  expect not is_allowed(state => state.vessels.put("tern", sample_vessel("petrel", 1)))
}

test "a vessel starts at revision 1, and each change adds one" {
  expect not is_allowed(state => state.vessels.put("tern", sample_vessel("tern", 2)))
  for revision in 1..=3 {
    expect is_allowed(state => state.vessels.put("skua", sample_vessel("skua", revision)))
      == (revision == 2)
  }
}
