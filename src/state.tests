// These break each rule in `State.rules` on purpose, so that it's noticed if one is weakened.
import ./lashing
import ./stack { MetacentricHeight, Query }

fn sample_answer(id: Str, metacentric_height_m: MetacentricHeight = 1.5) -> Answer {
  query = Query { tier_weights_t: [20], row_offset_m: 5, stack_height_m: 2.6, metacentric_height_m }
  Answer { id, key: query.canonical(), assessment: lashing.assess(query.canonical()) }
}

// Returns whether the rules allow `change` to a state that has the answer "first".
fn is_allowed(change: fn(edit State)) -> Bool {
  var before = State {}
  _ = before.file(sample_answer("first"))
  var after = copy before, tx = saved_state.fake_tx("", Moment.epoch())
  change(edit after)
  saved_state.run_rules(before, after, edit tx)
  tx.broken_rule is none
}

test "a filed answer is never changed or removed" {
  key_text = sample_answer("first").key.key_text()
  expect not is_allowed(state => state.answers.put(key_text, sample_answer("second")))
  expect not is_allowed(state => state.answers.remove(key_text))
}

test "an answer is filed under its own key" {
  answer = sample_answer("second", 2)
  other_key_text = sample_answer("third", 3).key.key_text()
  expect is_allowed(state => state.answers.put(answer.key.key_text(), answer))
  expect not is_allowed(state => state.answers.put(other_key_text, answer))
}

test "the first answer for a key is the one that stays" {
  var state = State {}
  expect state.file(sample_answer("first")).id == "first"
  expect state.file(sample_answer("second")).id == "first"
  expect state.file(sample_answer("third", 2)).id == "third"
}
