// The saved data.
import server/saved_state
import server/store
import ./kit { Kit }
import ./pieces { UploadId }
import ./progress { Progress }
import ./protocol { KitName }
import ./rejection { Rejection }

const max_kits = 10_000

data KitIndexes { next_release: store.Index<Moment> }

KitIndexes is store.Indexes<KitName, Kit> {
  fn add_keys(edit self, _name: KitName, kit: Kit) {
    if kit.next_release() is some(time) { @next_release.add(time) }
  }
}

pub type State {
  kits: store.Table<KitName, Kit, store.InMemory, KitIndexes> = store.Table(max_rows: max_kits),
  progress: store.Table<(KitName, Text), Progress> = store.Table(),  // By kit and office.
  padding: store.Table<Int, List<u8>> = store.Table(),  // One row, which is never read.
}

pub State is store.Tables

pub State is saved_state.Stored {
  fn rules(before: State, after: State, edit tx: saved_state.Tx) {
    // A kit that was removed and made again would give old addresses and revisions a new meaning.
    kits_move_on = after.kits.all_changes(before.kits, (_, earlier, later) => {
      old_kit = earlier else return true
      later is some(kit)
        and kit.version >= old_kit.version
        and kit.revision >= old_kit.revision
        and kit.published_size >= old_kit.published_size
    })

    kept_kits_move_on = tx.keeps_rule("a kit's counters never go back", kits_move_on)
    proved require kept_kits_move_on

    only_whole_editions = after.progress.all_changes(before.progress, (key, earlier, later) => {
      revision = later?.assembled_revision else return true
      earlier?.assembled_revision == revision
        or after.kits.read(
          key.0,
          kit => kit.revision == revision and kit.public_digest() is not none,
        ) == true
    })

    kept_only_whole_editions = tx.keeps_rule(
      "an office only completes the current edition, once it has no holes",
      only_whole_editions,
    )
    proved require kept_only_whole_editions

    // These are about each byte, so they're proved and never run.
    if not tx.skips_proof {
      proved require if before.is_valid() { after.is_valid() }
      proved require every name: KitName {
        is_fair_change(before.kits.row(name), after.kits.row(name), tx.now)
      }
    }
  }
}

spec fn State.is_valid(self) -> Bool {
  every name: KitName {
    if @kits.row(name) is some(kit) { kit.is_valid() }
  }
}

pub proof fn new_state_is_valid() { claim State {}.is_valid() }

spec fn is_fair_change(before: Kit?, after: Kit?, now: Moment) -> Bool {
  kit = after else return before is none
  earlier = before
    else return kit.edition() == []
      and (not kit.is_folder or kit.entries() == [])
      and kit.revision == 0
  kit.keeps_embargoes(earlier, now)
    and kit.keeps_addresses(earlier)
    and kit.announces_changes(earlier)
}

pub const database = saved_state.Database<State>.new()

// ## Kits

pub fn State.create_kit(edit self, name: KitName, is_folder: Bool = false) {
  if @kits.has(name) { fail Rejection.exists }
  if @kits.size() >= max_kits { fail Rejection.full }
  @kits.insert(name, Kit(is_folder))
}

pub fn State.has_kits(self) -> Bool { @kits.size() > 0 }

pub fn State.kit(self, name: KitName) -> Kit { @kits.get(name) else fail Rejection.missing }

// Unlike `kit`, this doesn't copy it.
pub fn State.read_kit<T: Owned>(self, name: KitName, look: fn(Kit) -> T fails Rejection) -> T {
  @kits.read(name, look) else fail Rejection.missing
}

pub spec fn State.has_kit(self, name: KitName, kit: Kit) -> Bool {
  @kits.row(name) is some(saved) and identical(saved, kit)
}

pub fn State.revision(self, name: KitName) -> Int? { @kits.read(name, kit => kit.revision) }

pub fn State.change_kit(edit self, name: KitName, change: fn(edit Kit) fails Rejection) {
  if not @kits.update(name, change) { fail Rejection.missing }
}

pub fn State.uploads(self) -> Set<UploadId> {
  var used = Set<UploadId>()
  for row in @kits.all() { used.add_all(row.value().uploads()) }
  used
}

// ## Releases

fn State.first_to_release(self) -> KitName? {
  @kits.all_by(it => it.next_release).limit(1).keys().first()
}

pub fn State.next_release(self) -> Moment? {
  try @kits.read(try @first_to_release(), kit => kit.next_release())
}

// Releases what's due in one kit, so that a change stays small however many share a release time.
pub fn State.release_next(edit self, now: Moment) {
  name = @first_to_release() else return

  // A released kit takes less room than a postponed one. Without this, the last of the disk's space
  // could be too little for a postponement, and still let the release through.
  if @kits.read(name, padding_for) is some(padding) { @padding.put(0, padding) }
  _ = @kits.update(name, kit => kit.release(now))
}

fn padding_for(kit: Kit) -> List<u8> { List.filled(kit.room_to_postpone(), u8(0)) }

// ## Offices

pub fn State.progress_of(self, name: KitName, office: Str) -> Progress {
  @progress.get((name, office)) else Progress()
}

pub fn State.change_progress(
  edit self,
  name: KitName,
  office: Str,
  change: fn(edit Progress, Kit) fails Rejection,
) {
  var changed = @progress_of(name, office)
  @read_kit(name, kit => change(edit changed, kit))
  @progress.put((name, office), changed)
}
