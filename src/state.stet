// The filed answers, and the rules that every change to them follows.
import json { Json }
import server/saved_state { Tx }
import server/store
import ./lashing { Assessment }
import ./model { model_version }
import ./stack { Key }

pub data Answer is Json { id: Text, model_version: Int, key: Key, assessment: Assessment }

// Where an answer is filed, which is under its model's version and its key's text.
type Slot = (Int, Text)

fn Answer.slot(self) -> Slot { (@model_version, @key.key_text()) }

// Each new metacentric height adds answers and none is removed, so the table is on disk.
pub type State {
  // by key text
  pub answers: store.Table<Slot, Answer, store.OnDisk, AnswerIndexes> = store.Table(),
}

pub State is store.Tables

pub data AnswerIndexes { id: store.Index<Text> }

AnswerIndexes is store.Indexes<Slot, Answer> {
  fn add_keys(edit self, _slot: Slot, answer: Answer) { @id.add_unique(answer.id) }
}

pub const database = saved_state.Database<State>.new()

// An answer from another version of the model is never reused, though its id still finds it.
pub fn State.answer_for(self, key: Key) -> Answer? { @answers.get((model_version, key.key_text())) }

pub fn State.answer_with_id(self, id: Str) -> Answer? {
  (_, answer) = try @answers.find(it => it.id, id)
  answer
}

// Files `answer` unless its slot is taken, and returns the one that's on file.
pub fn State.file(edit self, take answer: Answer) -> Answer {
  if @answers.get(answer.slot()) is some(earlier) { return earlier }
  @answers.insert(answer.slot(), answer)
  answer
}

pub State is saved_state.Stored {
  fn rules(before: State, after: State, edit tx: Tx) {
    // A new table won't compile until it's listed here.
    State { answers } = after

    none_changed = answers.all_old_rows(before.answers, _ => false)
    kept_answers = tx.keeps_rule("a filed answer is never changed or removed", none_changed)
    proved require kept_answers

    under_own_key = answers.all_changes(before.answers, (slot, _, filed) => {
      answer = filed else return true
      slot == answer.slot()
    })

    kept_keys = tx.keeps_rule("an answer is filed under its own key", under_own_key)
    proved require kept_keys
  }
}
