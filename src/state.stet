// What's saved on disk.
import server/rules
import server/saved_state
import server/store
import ./classroom { Classroom }

pub type State {
  pub classroom: Classroom = Classroom.new(),
  // How often each reader has signed in, which tells their latest connection from older ones.
  pub sign_ins: Map<Text, Int> = Map(),
  // Counts changes, so that a connection can wait for the next one.
  pub readonly revision: Int = 0,
}

pub State is store.Tables

pub State is saved_state.Stored {
  fn rules(_before: State, _after: State, edit _tx: saved_state.Tx) {}
}

pub const database = saved_state.Database<State>.new()

// Runs `apply` on a draft of the State, and waits until that's on disk. A failure discards it.
pub fn change<T: Copy + Owned, E: Copy + Owned>(
  apply: pure fn(edit State) -> T fails E uses nothing,
) -> T {
  database.change(rules.no_caller(), (state, _) => {
    state.revision += 1
    apply(edit state)
  })
}
