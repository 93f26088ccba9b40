// One press kit, and the rules for changing it.
part kit_storage, publishing

import ./digests { Digest }
import ./documents { Document, Entry, is_release, ListedFile, only_delays_files }
import ./layouts
import ./names
import ./paths { FilePath }
import ./pieces { DraftByte, edition_bytes, EditionByte, Extent, has_unique_addresses, Piece }
import ./rejection { Rejection }
import ./shipping

// Both limits count deleted pieces.
pub const max_kit_bytes = 1 << 40
const max_pieces = 10_000

const max_files = 1000  // This doesn't count removed ones.

// A folder kit has a document for each file, in byte order of their paths. A plain kit has just
// one, whose path is empty.
pub type Kit {
  pub readonly is_folder: Bool = false,
  pub readonly version: Int = 0,          // This counts the editors' changes.
  pub readonly revision: Int = 0,         // This counts the changes that offices can see.
  pub readonly published_size: Size = 0,  // The address that the next published byte gets.
  documents: List<Document>,
  digest: Digest? = none,          // The approved edition's. Read it only through `public_digest`.
  latest_marking: Moment? = none,  // The latest time of any marking made since the last approval.
}
  claim @is_folder or is_plain(@documents)
  claim every pub method { @is_folder == old @is_folder }
  // A deleted secret may have been moved anywhere, so any marking may be meant for it.
  claim every document in @documents { document.has_postponed_deleted(@latest_marking) }
  claim every pub method except [mark, hide, approve] { @latest_marking == old @latest_marking }
  // A rejected request changes nothing.
  claim every pub method except [release] {
    if fails { identical(self, old self) }
  }
  // No address is used twice, either in one edition or from one to the next.
  claim every pub method {
    if (old self).is_valid() { @is_valid() }
  }
  claim every pub method { @keeps_addresses(old self) }
  claim every pub method { @announces_changes(old self) }
  // Apart from approvals and releases, all that can happen to the edition is a postponement.
  claim every pub method except [approve, release] {
    pieces.only_delays((old self).edition(), @edition())
      and only_delays_files((old self).entries(), @entries())
  }
  // A deleted secret stays marked, for the sake of whatever is typed in its place.
  claim every pub method except [approve, release] {
    every time: Moment {
      deleted_secret_size(@documents, time) >= deleted_secret_size(old @documents, time)
    }
  }

fn is_plain(list: [Document]) -> Bool { list.size == 1 and list[0].name == names.plain }

pub fn Kit.new(is_folder: Bool = false) -> Kit {
  claim result.is_valid()
    and result.edition() == []
    and (not is_folder or result.entries() == [])
    and result.revision == 0
  claim result.latest_marking is none

  Kit { is_folder, documents: if is_folder { [] } else { [Document.plain([])] } }
}

// ## The draft

// The bytes of a document's draft from `from` up to but not including `to`. Offsets only mean
// something in the version that the editor was looking at.
pub data Span { version: Int, path: Text = "", from: Size, to: Size }

pub fn Kit.add(edit self, version: Int, path: FilePath) {
  spec others = in_draft(old @documents)
  spec is_valid = (old @is_folder)
    and version == old @version
    and others.size < 1000
    and every other in others { not paths.clash(other.name.path, path) }
  claim if succeeds { is_valid and @version == old @version + 1 }
  claim if succeeds {
    any document in @documents { document.name.path == path and not document.name.is_removed }
  }

  claim if is_valid and (old self).has_room(0, 0) { succeeds }

  @check_request(version, path)
  draft = @draft_documents()
  if draft.any(document => paths.clash(document.name.path, path)) { fail Rejection.exists }
  if draft.size >= max_files { fail Rejection.full }

  if @documents.find_where(document => document.name.path == path) is some(at) {
    return @set_draft(@with_document(at, @documents[at].add_again()))
  }

  place = @documents.find_where(document => document.name.path > path) else @documents.size
  var changed = copy @documents
  changed.insert(place, Document(path))
  @set_draft(changed)
}

pub fn Kit.remove(edit self, version: Int, path: FilePath) {
  claim if succeeds {
    (old self).find(version, path) returns at
      and @documents == (old @documents).with_item_at(
        at,
        (old @documents)[at].remove().postpone_deleted(@latest_marking),
      )
  }

  claim if (old self).find(version, path) returns _ and (old self).has_room(0, 0) { succeeds }

  at = @find(version, path)
  @set_draft(@with_document(at, @documents[at].remove().postpone_deleted(@latest_marking)))
}

pub fn Kit.replace(edit self, span: Span, added: Extent) {
  // Offices see nothing of an edit, and without a marking it delays nothing.
  claim if @latest_marking is none { @edition() == (old self).edition() }
  claim if succeeds {
    (old self).find(span.version, span.path) returns at
      and (old @documents)[at].replace(span, added, @latest_marking) returns edited
      and @documents == (old @documents).with_item_at(at, edited)
  }

  claim if succeeds { (old self).has_span(span) and @version == old @version + 1 }
  claim if (old self).has_span(span) and (old self).has_room(3, added.size) { succeeds }

  at = @find(span.version, span.path)
  @set_draft(@with_document(at, @documents[at].replace(span, added, @latest_marking)))
}

pub fn Kit.mark(edit self, span: Span, release: Moment, now: Moment) {
  claim @keeps_embargoes(old self, now)
  claim if succeeds { @counts_marking(old self, release) }
  claim if succeeds {
    (old self).find(span.version, span.path) returns at
      and (old @documents)[at].mark(span, release, now) returns marked
      and only_postpones_deleted((old @documents).with_item_at(at, marked), @documents, release)
  }

  spec is_valid = (old self).find(span.version, span.path) returns at
    and (old @documents)[at].can_mark(span, release, now)
  claim if succeeds { is_valid and @version == old @version + 1 }
  claim if is_valid and (old self).has_room(2, 0) { succeeds }

  at = @find(span.version, span.path)
  @set_marked_draft(@with_document(at, @documents[at].mark(span, release, now)), release)
  proof redraft_keeps_embargoes(old @documents, @documents, now)
}

// No secret that the editor can no longer see or mark comes out before this time.
spec fn Kit.counts_marking(self, earlier: Kit, release: Moment) -> Bool {
  @latest_marking == max(earlier.latest_marking else release, release)
    and every document in @documents { document.has_postponed_deleted(release) }
}

// Every document's deleted secrets are postponed, and nothing else changes.
spec fn only_postpones_deleted(before: [Document], after: [Document], release: Moment) -> Bool {
  after.size == before.size and every i in 0..before.size {
    if before[i].postpone_deleted(release) returns postponed { after[i] == postponed }
  }
}

pub fn Kit.unmark(edit self, span: Span) {
  claim @edition() == (old self).edition()
  claim if succeeds {
    (old self).find(span.version, span.path) returns at
      and (old @documents)[at].unmark(span) returns unmarked
      and @documents == (old @documents).with_item_at(at, unmarked)
  }

  claim if succeeds { (old self).has_span(span) and @version == old @version + 1 }
  claim if (old self).has_span(span) and (old self).has_room(2, 0) { succeeds }

  at = @find(span.version, span.path)
  @set_draft(@with_document(at, @documents[at].unmark(span)))
}

pub fn Kit.hide(edit self, version: Int, path: FilePath, release: Moment, now: Moment) {
  claim @keeps_embargoes(old self, now)
  claim if succeeds { @counts_marking(old self, release) }
  claim if succeeds {
    (old self).find(version, path) returns at
      and (old @documents)[at].hide(release, now) returns hidden
      and only_postpones_deleted((old @documents).with_item_at(at, hidden), @documents, release)
  }

  spec is_valid = (old self).find(version, path) returns at
    and now < release
    and (old @documents)[at].name.status is not :published
  claim if is_valid and (old self).has_room(0, 0) { succeeds }

  at = @find(version, path)
  @set_marked_draft(@with_document(at, @documents[at].hide(release, now)), release)
  proof redraft_keeps_embargoes(old @documents, @documents, now)
}

pub fn Kit.unhide(edit self, version: Int, path: FilePath) {
  claim if succeeds {
    (old self).find(version, path) returns at
      and @documents == (old @documents).with_item_at(at, (old @documents)[at].unhide())
  }

  claim if (old self).find(version, path) returns _ and (old self).has_room(0, 0) { succeeds }

  at = @find(version, path)
  @set_draft(@with_document(at, @documents[at].unhide()))
}

spec fn Kit.has_span(self, span: Span) -> Bool {
  @find(span.version, span.path) returns at and @documents[at].has_span(span)
}

// These are the limits that README.md promises, so they don't come from the code's constants.
spec fn Kit.has_room(self, more_pieces: Int, more_bytes: Int) -> Bool {
  piece_total(@documents) + more_pieces <= 10_000 and byte_total(@documents) + more_bytes <= 1 << 40
}

spec fn piece_total(list: [Document]) -> Int { list.sum(document => document.pieces.size) }

spec fn byte_total(list: [Document]) -> Int {
  list.sum(document => pieces.total_size(document.pieces))
}

pub fn Kit.check_version(self, version: Int) {
  if version != @version { fail Rejection.stale }
}

fn Kit.check_request(self, version: Int, path: Str) {
  if path.is_empty() == @is_folder { fail Rejection.missing }
  @check_version(version)
}

// Returns the position of the document that a request is about.
fn Kit.find(self, version: Int, path: Str) -> Size {
  claim if succeeds {
    version == @version and result < @documents.size and @documents[result].name.path == path
  }

  claim if version == @version and not @is_folder { succeeds == path.is_empty() }
  claim if version == @version and @is_folder and not path.is_empty() {
    succeeds
      == any document in @documents { document.name.path == path and not document.name.is_removed }
  }

  @check_request(version, path)
  @documents.find_where(document => document.name.path == path and not document.name.is_removed)
    else fail Rejection.missing
}

fn Kit.with_document(self, at: Size, take changed: Document) -> List<Document> {
  proved require at < @documents.size and changed.is_redraft_of(@documents[at])

  claim result == @documents.with_item_at(at, changed) and is_redraft(@documents, result)
  claim piece_total(result)
    == piece_total(@documents) + changed.pieces.size - @documents[at].pieces.size
  claim byte_total(result)
    == byte_total(@documents)
      + pieces.total_size(changed.pieces)
      - pieces.total_size(@documents[at].pieces)
  claim if changed.edition() == @documents[at].edition() { edition_of(result) == @edition() }

  var list = copy @documents
  list[at] = changed
  proof all_redrafted(@documents, list)
  list
}

fn Kit.set_marked_draft(edit self, changed: [Document], release: Moment) {
  proved require is_redraft(@documents, changed) and (@is_folder or is_plain(changed))
  proved require every document in changed { document.has_postponed_deleted(@latest_marking) }

  claim if succeeds {
    only_postpones_deleted(changed, @documents, release) and @counts_marking(old self, release)
  }

  claim if succeeds { is_redraft(old @documents, @documents) }
  claim if piece_total(changed) <= max_pieces and byte_total(changed) <= max_kit_bytes { succeeds }

  postponed = changed.map(document => document.postpone_deleted(release))
  proof all_redrafted(changed, postponed)
  proof no_growth(changed, postponed)
  @set_draft(postponed)
  @latest_marking = max(@latest_marking else release, release)
}

fn Kit.set_draft(edit self, take changed: List<Document>) {
  proved require is_redraft(@documents, changed) and (@is_folder or is_plain(changed))
  proved require every document in changed { document.has_postponed_deleted(@latest_marking) }

  claim succeeds == (piece_total(changed) <= max_pieces and byte_total(changed) <= max_kit_bytes)
  claim @keeps_addresses(old self)
  claim if (old self).is_valid() { @is_valid() }

  piece_count = changed.sum(document => document.pieces.size)
  size = changed.sum(document => document.pieces.sum(piece => piece.extent.size))
  if piece_count > max_pieces or size > max_kit_bytes { fail Rejection.full }

  proof pieces_make_edition(changed)
  proof documents.delays_keep_addresses(@edition(), pieces_of(changed))
  @documents = changed
  @version += 1
}

pub fn Kit.outline(self) -> List<documents.FileOutline> {
  claim result.size == @drafted().size
    and every i, document in @drafted() { document.has_outline(result[i]) }

  @draft_documents().map(document => document.outline())
}

pub fn Kit.listed_files(self, now: Moment) -> List<ListedFile> {
  claim result.size == @drafted().size
    and every i, document in @drafted() { document.is_listed_as(result[i], now) }

  @draft_documents().map(document => document.listed(now))
}

// Brings the listing of an earlier version up to date with the markings and hidings made since. A
// file that has changed may have had its listed bytes marked and then deleted.
pub fn Kit.withhold_new_secrets(self, listed: [ListedFile], now: Moment) -> List<ListedFile> {
  claim result.size == listed.size and every i, file in result {
    file.path == listed[i].path and (file.extents is none or file.extents == listed[i].extents)
  }

  // No file is given a size and a checksum if its listed bytes may have become a secret.
  claim every file in result {
    if @has_draft_or_deleted_secret_at(file.path, now) and file.extents is not none {
      any document in @documents { document.is_listed_as(file, now) }
    }
  }

  claim every i, file in listed {
    if not @has_draft_or_deleted_secret_at(file.path, now) { result[i] == file }
  }

  guarded = @documents.filter(document => document.has_draft_or_deleted_secret(now))
  guarded_paths = Set.of(guarded.map(document => copy document.name.path))
  current = Set.of(guarded.map(document => document.listed(now)))
  listed.map(file => {
    is_safe = current.has(file) or not guarded_paths.has(file.path)
    ListedFile { path: file.path, extents: if is_safe { file.extents } else { none } }
  })
}

spec fn Kit.has_draft_or_deleted_secret_at(self, path: Str, now: Moment) -> Bool {
  any document in @documents {
    document.name.path == path and document.has_draft_or_deleted_secret_spec(now)
  }
}

pub fn Kit.draft_documents(self) -> List<Document> {
  claim result == @drafted()

  @documents.filter(document => not document.name.is_removed)
}

// ## The approved edition

// Makes the draft the approved edition. The checksums have to be those of this version's bytes.
pub fn Kit.approve(
  edit self,
  version: Int,
  digest: Digest,
  now: Moment,
  file_digests: Map<Text, Digest> = Map(),
) {
  claim succeeds == (version == old @version)
  claim if succeeds {
    @digest == digest and @revision == old @revision + 1 and @version == version + 1
  }

  claim if succeeds { is_approval((old self).draft(), @edition(), now) }
  claim if succeeds { @latest_marking is none }

  claim if succeeds { are_approved(in_draft(old @documents), @documents, now) }
  claim if succeeds {
    every document in @documents {
      document.approved_digest() == file_digests.get(document.name.path)
    }
  }

  @check_version(version)
  @documents =
    @draft_documents().map(document => document.approve(file_digests.get(document.name.path), now))
  proof all_staged(old @documents, @documents, now)
  @digest = digest
  @latest_marking = none
  @version += 1
  @publish_due(now)
  @documents = @documents.map(document => document.join_pieces())
}

pub fn Kit.next_release(self) -> Moment? {
  claim every time: Moment {
    if @withholds_until(time) { result is some(next) and next <= time }
  }

  claim if result is some(next) { @withholds_until(next) }

  @documents.filter_map(document => document.next_release()).min()
}

spec fn Kit.withholds_until(self, time: Moment) -> Bool {
  any document in @documents { document.withholds_until(time) }
}

pub fn Kit.release(edit self, now: Moment) {
  claim are_released(old @documents, @documents, now)

  // It never takes the marking off a piece, or publishes it, before the marked time.
  claim every i, document in @documents {
    every j, piece in (old @documents)[i].pieces {
      if piece.marked_until is some(time) and now < time {
        document.pieces[j].marked_until == time and document.pieces[j].status is not :published(_)
      }
    }
  }

  // The revision goes up just when there's something to tell the offices.
  claim if any time: Moment { (old self).withholds_until(time) and time <= now } {
    @revision == old @revision + 1
      and is_release((old self).edition(), @edition(), now, old @published_size)
  } else {
    identical(self, old self)
  }

  // The revision never goes up for something inside a file that stays hidden.
  claim if @revision != old @revision {
    any i in 0..@documents.size {
      @documents[i].name.status is :published and @documents[i] != (old @documents)[i]
    }
  }

  claim @digest == old @digest and @version == old @version
  claim @keeps_embargoes(old self, now)

  if @next_release() is some(time) and time <= now { @publish_due(now) }
}

// This is the only way for bytes to become available to offices.
fn Kit.publish_due(edit self, now: Moment) {
  claim are_released(old @documents, @documents, now)
  claim releases_no_file_early((old self).entries(), @entries(), now)

  // Addresses count only published bytes, so they say nothing of the holes between them.
  claim @published_size
    == old @published_size + (old self).edition().count(byte => documents.is_due(byte, now))
  claim is_release((old self).edition(), @edition(), now, old @published_size)
  claim if has_unique_addresses((old self).edition(), old @published_size) {
    has_unique_addresses(@edition(), @published_size)
  }

  claim @revision == old @revision + 1 and @digest == old @digest and @version == old @version

  spec (before, first) = (@documents, @published_size)
  for index in 0..@documents.size {
    invariant @documents.size == before.size
      and @published_size == first + due_count(before[..index], now)
    invariant every i in index..before.size { @documents[i] == before[i] }

    @documents[index].publish_due(now, edit @published_size)
  }

  proof editions_released(before, @documents, now, first)
  proof files_released(before, @documents, now)
  proof documents.release_gives_new_addresses(
    edition_of(before),
    edition_of(@documents),
    now,
    first,
  )
  @revision += 1
}

// ## What offices see

pub fn Kit.check_approved(self) {
  if @revision == 0 { fail Rejection.missing }
}

pub fn Kit.check_address(self, address: Size) {
  @check_approved()
  if address > @published_size { fail Rejection.ahead }
}

// The edition's checksum is a secret while it has holes or hidden files, since it would confirm a
// guess at them.
pub fn Kit.public_digest(self) -> Digest? {
  claim result == if @is_whole() { @digest } else { none }

  if @documents.all(document => document.is_whole()) { @digest } else { none }
}

spec fn Kit.is_whole(self) -> Bool {
  every document in @documents {
    document.name.status is not :withheld(_)
      and every piece in document.pieces { piece.status is not :withheld(_) }
  }
}

// Accepts the checksum of what an office has assembled, if it's the approved edition's.
pub fn Kit.check_assembled(self, revision: Int, digest: Digest) {
  spec is_whole = @is_whole()
  claim succeeds == (revision == @revision and revision != 0 and is_whole and @digest == digest)

  // While there are holes, the answer says nothing about the checksum.
  claim if not is_whole and revision == @revision and revision != 0 { fails :withheld }

  @check_approved()
  if revision != @revision { fail Rejection.stale }
  expected = @public_digest() else fail Rejection.withheld
  if digest != expected { fail Rejection.mismatch }
}

// Passes `look` the pieces of all the documents. It's called for each chunk, so it avoids a copy if
// it can.
fn Kit.read_pieces<T: Owned>(self, look: fn([Piece]) -> T) -> T {
  proof pieces_make_edition(@documents)
  if @documents is [only] { return look(only.pieces) }
  look(@documents.flat_map(document => document.pieces))
}

pub fn Kit.instructions(self) -> List<shipping.Step> {
  claim result.flat_map(shipping.slots) == layouts.layout(@edition())
    and shipping.is_fully_joined(result)

  @read_pieces(list => shipping.instructions(list))
}

pub fn Kit.file_plans(self) -> List<documents.FilePlan> {
  claim result.size == @public_documents().size
  claim every i, document in @public_documents() { document.has_plan(result[i]) }

  var plans = List<documents.FilePlan>()
  for index, document in @documents {
    invariant plans.size == public_of(@documents[..index]).size
    invariant every i, earlier in public_of(@documents[..index]) { earlier.has_plan(plans[i]) }

    if document.plan() is some(plan) { plans.push(plan) }
  }

  plans
}

pub fn Kit.next_parcels(self, from: Size, max_bytes: Size) -> List<shipping.Parcel> {
  claim every parcel in result {
    parcel.address >= from and shipping.is_in_edition(parcel, @edition())
  }

  claim every byte in @edition() {
    if byte.address is some(address) and address >= from and max_bytes > 0 {
      shipping.never_skips(result, address)
    }
  }

  claim if @is_valid() {
    result.flat_map(shipping.addresses_in)
      == layouts.window(layouts.layout(@edition()), from, max_bytes)
  }

  @read_pieces(list => shipping.next_parcels(list, from, max_bytes))
}

// The bytes that a revision has from the address `from` up to but not including `to`. With none,
// it's whichever revision is current.
pub data Addresses { revision: Int?, from: Size, to: Size }

// Returns the first of those bytes, or nothing if there are none.
pub fn Kit.parcels_in(self, range: Addresses, max_bytes: Size) -> List<shipping.Parcel> {
  // They're all published, and are given their own addresses.
  claim every parcel in result { shipping.is_in_edition(parcel, @edition()) }
  claim if @is_valid() {
    result.flat_map(shipping.addresses_in)
      == layouts.window_below(layouts.layout(@edition()), range.from, range.to, max_bytes)
  }

  first = @next_parcels(range.from, 1).first() else return []

  // The layout's window starts at the same address.
  prove if @is_valid() {
    layouts.window(layouts.layout(@edition()), range.from, 1).first() == first.address
  }

  if first.address >= range.to { return [] }
  @next_parcels(range.from, min(max_bytes, range.to - first.address))
}

pub fn Kit.check_addresses(self, range: Addresses) {
  @check_address(range.to)
  if range.revision is some(revision) and revision != @revision { fail Rejection.stale }
}

pub fn Kit.missing_size(self, from: Size) -> Int {
  claim result == layouts.count_from(layouts.layout(@edition()), from)

  @read_pieces(list => shipping.missing_size(list, from))
}
