// The saved data.
import server/saved_state
import server/store
import ./kit { Kit }
import ./pieces { UploadId }
import ./progress { Progress }
import ./protocol { KitName }
import ./rejection { Rejection }

const max_kits = 10_000

data KitIndexes { next_release: store.Index<Moment> }

KitIndexes is store.Indexes<KitName, Kit> {
  fn add_keys(edit self, _name: KitName, kit: Kit) {
    if kit.next_release() is some(time) { @next_release.add(time) }
  }
}

pub type State {
  kits: store.Table<KitName, Kit, store.InMemory, KitIndexes> = store.Table(max_rows: max_kits),
  progress: store.Table<(KitName, Text), Progress> = store.Table(),  // By kit and office.
}

pub State is store.Tables

pub State is saved_state.Stored {
  fn rules(_before: State, _after: State, edit _tx: saved_state.Tx) {}
}

pub const database = saved_state.Database<State>.new()

// ## Kits

pub fn State.create_kit(edit self, name: KitName) {
  if @kits.has(name) { fail Rejection.exists }
  if @kits.size() >= max_kits { fail Rejection.full }
  @kits.insert(name, Kit())
}

pub fn State.kit(self, name: KitName) -> Kit { @kits.get(name) else fail Rejection.missing }

// Unlike `kit`, this doesn't copy it.
pub fn State.read_kit<T: Owned>(self, name: KitName, look: fn(Kit) -> T fails Rejection) -> T {
  @kits.read(name, look) else fail Rejection.missing
}

pub fn State.revision(self, name: KitName) -> Int? { @kits.read(name, kit => kit.revision) }

pub fn State.change_kit(edit self, name: KitName, change: fn(edit Kit) fails Rejection) {
  if not @kits.update(name, change) { fail Rejection.missing }
}

pub fn State.uploads(self) -> Set<UploadId> {
  var used = Set<UploadId>()
  for row in @kits.all() { used.add_all(row.value().uploads()) }
  used
}

// ## Releases

fn State.first_to_release(self) -> KitName? {
  @kits.all_by(it => it.next_release).limit(1).keys().first()
}

pub fn State.next_release(self) -> Moment? {
  try @kits.read(try @first_to_release(), kit => kit.next_release())
}

// Releases what's due in one kit, so that a change stays small however many share a release time.
pub fn State.release_next(edit self, now: Moment) {
  name = @first_to_release() else return
  _ = @kits.update(name, kit => kit.release(now))
}

// ## Offices

pub fn State.progress_of(self, name: KitName, office: Str) -> Progress {
  @progress.get((name, office)) else Progress()
}

pub fn State.change_progress(
  edit self,
  name: KitName,
  office: Str,
  change: fn(edit Progress, Kit) fails Rejection,
) {
  var changed = @progress_of(name, office)
  @read_kit(name, kit => change(edit changed, kit))
  @progress.put((name, office), changed)
}
