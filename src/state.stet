// What's saved on disk.
import server/saved_state
import server/store
import ./page { Page }

pub type State { pub page: Page = Page.new() }

pub State is store.Tables

pub State is saved_state.Stored {
  fn rules(_before: State, _after: State, edit _tx: saved_state.Tx) {}
}

pub const database = saved_state.Database<State>.new()
