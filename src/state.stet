// The saved data.
import server/saved_state
import server/store
import ./kit { Kit }
import ./protocol { KitName }
import ./rejection { Rejection }

const max_kits = 10_000

pub type State { kits: store.Table<KitName, Kit> = store.Table(max_rows: max_kits) }

pub State is store.Tables

pub State is saved_state.Stored {
  fn rules(_before: State, _after: State, edit _tx: saved_state.Tx) {}
}

pub const database = saved_state.Database<State>.new()

pub fn State.create_kit(edit self, name: KitName) {
  if @kits.has(name) { fail Rejection.exists }
  if @kits.size() >= max_kits { fail Rejection.full }
  @kits.insert(name, Kit())
}
