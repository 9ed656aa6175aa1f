// All that's saved, and the one way to change it.
import error
import server/rules
import server/saved_state
import server/store
import ./book { Book }
import ./refusal { Refusal }

pub data State { book: Book = Book() }

pub State is store.Tables

pub const database = saved_state.Database<State>.new()

pub State is saved_state.Stored {
  fn rules(_before: State, _after: State, edit _tx: saved_state.Tx) {}
}

// Runs `apply` on a draft of the State, and waits until its edits are on disk. If it's refused,
// they're discarded.
pub fn save<T: Copy + Owned>(apply: pure fn(edit State) -> T fails Refusal uses nothing) -> T
    fails Refusal {
  database.change(rules.no_caller(), (state, _) => apply(edit state)) catch error.Error(failure) {
    Log.line("can't save a change: {failure}")
    fail Refusal.down
  }
}
