// The filed answers and vessels, and the rules that every change to them follows.
import json { Json }
import server/saved_state { Tx }
import server/store
import ./lashing { Assessment, assess }
import ./model { model_version }
import ./query { Query }
import ./stack { CanonicalKey, is_tall_enough }
import ./vessel { Filing, Vessel, VesselName }

pub data Answer is Json { id: Text, model_version: Int, key: CanonicalKey, assessment: Assessment }

// Where an answer is filed, which is under its model's version and its key's text.
type Slot = (Int, Text)

fn Answer.slot(self) -> Slot { (@model_version, @key.key_text()) }

// Whether this is what the present model makes of its key. It works the assessment out again, and
// is asked in three places, each of which stops a wrong answer from a different source:
// - `State.answer_for` checks one from the disk, which another model may have filed.
// - `State.file` checks one from the cache, which a proof can't see into.
// - `State.rules` checks every write, so it also covers code that doesn't go through `State.file`.
fn Answer.is_current(self) -> Bool {
  @model_version == model.model_version and @assessment == assess(@key)
}

// Anyone can add answers and vessels, and none is removed, so the tables are on disk.
pub type State {
  // by key text
  pub answers: store.Table<Slot, Answer, store.OnDisk, AnswerIndexes> = store.Table(),
  // by name
  pub vessels: store.Table<Text, Vessel, store.OnDisk> = store.Table(),
}

pub State is store.Tables

pub data AnswerIndexes { id: store.Index<Text> }

AnswerIndexes is store.Indexes<Slot, Answer> {
  fn add_keys(edit self, _slot: Slot, answer: Answer) { @id.add_unique(answer.id) }
}

pub const database = saved_state.Database<State>.new()

pub fn State.key_for(self, query: Query) -> CanonicalKey {
  spec filed = if query.vessel is some(name) { @vessels.row(name) } else { none }
  claim succeeds == (query.could_exist() and query.has_a_place(filed))
  claim if succeeds { query.is_keyed_by(result, filed) }
  claim if succeeds { result == query.key_with(result.particulars) }

  query.key(if query.vessel is some(name) { @vessels.get(name) } else { none })
}

// An answer from another version of the model is never reused, though its id still finds it.
pub fn State.answer_for(self, key: CanonicalKey) -> Answer? {
  claim result == @answers.row((model_version, key.key_text()))
  claim if result is some(filed) { filed.key == key and filed.model_version == model_version }
  claim if result is some(filed) { filed.assessment == assess(key) }

  filed = try @answers.get((model_version, key.key_text()))

  // No two keys have the same text, but a proof can't carry that fact from stack.stet to here.
  if filed.key != key { panic("an answer is filed under its own key") }

  // Another build may have filed it, and two builds can have one version for different models.
  if not filed.is_current() {
    panic("the model has changed and its version hasn't, so add a sample to src/model.stet")
  }

  filed
}

pub fn State.answer_with_id(self, id: Str) -> Answer? {
  (_, answer) = try @answers.find(it => it.id, id)
  answer
}

// Files `answer` unless its slot is taken, and returns the one that's on file.
pub fn State.file(edit self, take answer: Answer) -> Answer {
  // The assessment has come through the cache. The claims below and the rules' proof rest on this.
  require answer.is_current()

  // The rules' proof can't carry this from where the key was made, so it's checked too.
  require is_tall_enough(answer.key.stack_height_m, answer.key.tier_weights_t)

  claim @answers.row(answer.slot()) == result
  claim result.key == answer.key and result.model_version == model_version
  claim result.assessment == assess(answer.key)

  if @answer_for(answer.key) is some(earlier) { return earlier }
  @answers.insert(answer.slot(), answer)
  answer
}

// Returns the vessel that's now on file, or none if the filing is a change to some other revision.
pub fn State.file_vessel(edit self, name: VesselName, filing: Filing) -> Vessel? {
  spec earlier = (old @vessels).row(name)
  spec is_repeat = earlier is some(same) and same == filing.as_vessel(name, same.revision)

  claim if is_repeat {
    result == earlier and @vessels.row(name) == earlier
  } else if filing.replaces == (earlier?.revision else 0) {
    result is some(next)
      and next.revision == filing.replaces + 1
      and next == filing.as_vessel(name, next.revision)
      and @vessels.row(name) == next
  } else {
    result is none and @vessels.row(name) == earlier
  }

  claim @vessels.differs_only_at(old @vessels, name) and identical(@answers, old @answers)

  filed = @vessels.get(name)
  if filed is some(present) and present == filing.as_vessel(name, present.revision) {
    return present
  }

  if filing.replaces != (filed?.revision else 0) { return none }
  revised = filing.as_vessel(name, filing.replaces + 1)
  @vessels.put(name, revised)
  revised
}

pub State is saved_state.Stored {
  fn rules(before: State, after: State, edit tx: Tx) {
    // A new table won't compile until it's listed here.
    State { answers, vessels } = after

    none_changed = answers.all_old_rows(before.answers, _ => false)
    kept_answers = tx.keeps_rule("a filed answer is never changed or removed", none_changed)
    proved require kept_answers

    under_own_key = answers.all_changes(before.answers, (slot, _, filed) => {
      answer = filed else return true
      slot == answer.slot()
    })

    kept_keys = tx.keeps_rule("an answer is filed under its own key", under_own_key)
    proved require kept_keys

    is_assessed = answers.all_changes(before.answers, (_, _, filed) => {
      answer = filed else return true
      answer.is_current()
    })

    kept_assessments = tx.keeps_rule("a new answer is this model's for its key", is_assessed)
    proved require kept_assessments

    // This can't be part of the key's type, since earlier builds filed answers that break it.
    none_short = answers.all_changes(before.answers, (_, _, filed) => {
      answer = filed else return true
      is_tall_enough(answer.key.stack_height_m, answer.key.tier_weights_t)
    })

    kept_heights = tx.keeps_rule("a new answer's stack is tall enough for its tiers", none_short)
    proved require kept_heights

    none_removed = vessels.all_changes(before.vessels, (_, _, filed) => filed is not none)
    kept_vessels = tx.keeps_rule("a vessel is never removed", none_removed)
    proved require kept_vessels

    under_own_name = vessels.all_changes(before.vessels, (name, _, filed) => {
      revised = filed else return true
      name == revised.name
    })

    kept_names = tx.keeps_rule("a vessel is filed under its own name", under_own_name)
    proved require kept_names

    counts_up = vessels.all_changes(before.vessels, (_, earlier, filed) => {
      revised = filed else return true
      revised.revision - 1 == (earlier?.revision else 0)
    })

    kept_revisions = tx.keeps_rule("each change to a vessel adds one to its revision", counts_up)
    proved require kept_revisions
  }
}
