// The filed answers, and the rules that every change to them follows.
import json { Json }
import server/saved_state { Tx }
import server/store
import ./lashing { Assessment }
import ./stack { Key }

pub data Answer is Json { id: Text, key: Key, assessment: Assessment }

// Each new metacentric height adds answers and none is removed, so the table is on disk.
pub type State {
  // by key text
  pub answers: store.Table<Text, Answer, store.OnDisk, AnswerIndexes> = store.Table(),
}

pub State is store.Tables

pub data AnswerIndexes { id: store.Index<Text> }

AnswerIndexes is store.Indexes<Text, Answer> {
  fn add_keys(edit self, _key_text: Text, answer: Answer) { @id.add_unique(answer.id) }
}

pub const database = saved_state.Database<State>.new()

pub fn State.answer_for(self, key: Key) -> Answer? { @answers.get(key.key_text()) }

pub fn State.answer_with_id(self, id: Str) -> Answer? {
  (_, answer) = try @answers.find(it => it.id, id)
  answer
}

// Files `answer` unless its key already has one, and returns the one that's on file.
pub fn State.file(edit self, take answer: Answer) -> Answer {
  if @answer_for(answer.key) is some(earlier) { return earlier }
  @answers.insert(answer.key.key_text(), answer)
  answer
}

pub State is saved_state.Stored {
  fn rules(before: State, after: State, edit tx: Tx) {
    // A new table won't compile until it's listed here.
    State { answers } = after

    none_changed = answers.all_old_rows(before.answers, _ => false)
    kept_answers = tx.keeps_rule("a filed answer is never changed or removed", none_changed)
    proved require kept_answers

    under_own_key = answers.all_changes(before.answers, (key_text, _, filed) => {
      answer = filed else return true
      key_text == answer.key.key_text()
    })

    kept_keys = tx.keeps_rule("an answer is filed under its own key", under_own_key)
    proved require kept_keys
  }
}
