// Compares a Kit, and an office that follows its instructions, with a model that tracks each byte.
import ./hours { hour }
import ./kit { Kit, Span }
import ./paths { FilePath }
import ./pieces { Extent, UploadId }
import ./progress { Progress }
import ./rejection { Rejection }
import ./shipping { Step }

// No two bytes are alike here: each is known by where it was uploaded.
type Byte = (Int, Int)

type Model {
  history: List<Byte> = [],  // The draft, and what was deleted from it since the last approval.
  deleted: Set<Byte> = Set(),
  edition: List<Byte> = [],
  marks: Map<Byte, List<Int>> = Map(),      // The hours of every marking in the draft.
  embargoes: Map<Byte, List<Int>> = Map(),  // The same for the edition.
  recent_marks: List<Int> = [],             // The same for those made since the last approval.
  public: Set<Byte> = Set(),
  batches: List<Set<Byte>> = [],  // The bytes that became public together.
  cuts: Set<Byte> = Set(),        // The bytes in front of which an edit has ended.
  hour: Int = 0,
  is_hidden: Bool = false,  // It's the text of a file whose name isn't public.
}

fn Model.draft(self) -> List<Byte> { @history.filter(byte => not @deleted.has(byte)) }

// A span's bytes, and the deleted ones that are in it or touch it.
fn Model.covered(self, from: Int, to: Int) -> List<Byte> {
  var found = List<Byte>(), offset = 0
  for byte in @history {
    if from <= offset < to or (offset == to and @deleted.has(byte)) { found.push(byte) }
    if not @deleted.has(byte) { offset += 1 }
  }

  found
}

fn Model.write(edit self, from: Int, to: Int, added: List<Byte>) {
  draft = @draft()
  nearby = @covered(from, to) + draft[..from].last_items(1) + draft[to..].first_items(1)
  hours = Set.of(nearby.flat_map(byte => @marks.get(byte) else [])).keys()
  for byte in added { @marks[byte] = hours }

  at = if to < draft.size {
    @history.find(draft[to]) else panic("it's there")
  } else {
    @history.size
  }

  @history = copy @history[..at] + added + @history[at..]
  @deleted.extend(draft[from..to])
  @cuts.extend(draft[to..].first_items(1))
}

fn Model.mark(edit self, from: Int, to: Int, until: Int) {
  if from == to { fail Rejection.range }
  if until <= @hour { fail Rejection.past }
  if @public.has_any(Set.of(@draft()[from..to])) { fail Rejection.public }
  for byte in @covered(from, to) {
    if @public.has(byte) { continue }
    @marks.get_or_insert(byte, []).push(until)
    @embargoes.get_or_insert(byte, []).push(until)
  }

  @recent_marks.push(until)
}

fn Model.approve(edit self) {
  @edition = @draft()
  @history = @edition
  @embargoes = @marks
  @recent_marks.clear()
  @release()
}

// A byte is public once every marking on it has run out. A deleted one also waits for every marking
// that was made since the last approval.
fn Model.release(edit self) {
  if @is_hidden { return }
  var batch = Set<Byte>()
  for byte in copy @edition {
    if @deleted.has(byte) and @recent_marks.any(until => until > @hour) { continue }
    if (@embargoes.get(byte) else []).all(until => until <= @hour) {
      if @public.add(byte) { batch.add(byte) }
      @marks[byte] = []
    }
  }

  @batches.push(batch)
}

// The most pieces that the edition may take, just after an approval.
fn Model.stretch_count(self) -> Int {
  @edition.count(byte => {
    before = (byte.0, byte.1 - 1)
    is_alike = if @public.has(byte) or @public.has(before) {
      @batches.any(batch => batch.has(byte) and batch.has(before))
    } else {
      (@marks.get(byte) else []).max() == (@marks.get(before) else []).max()
    }

    byte.1 == 0 or @cuts.has(byte) or not is_alike
  })
}

fn piece_count(kit: Kit) -> Int { kit.draft_documents().sum(document => document.pieces.size) }

// The edition, with one none for each run of withheld bytes.
fn Model.at_office(self) -> List<Byte?> {
  var seen: List<Byte?> = @edition.map(byte => if @public.has(byte) { byte } else { none })
  seen.dedup()
  seen
}

// The bytes that a listing may measure and hash, unless one is marked or yet to be released.
fn Model.listed(self) -> List<Byte>? {
  has_draft_secret = @draft().any(byte => {
    (@marks.get(byte) else []).any(until => until > @hour)
      or (@edition.has(byte) and not @public.has(byte))
  })

  if has_draft_secret { none } else { @draft() }
}

fn listed(kit: Kit, at_hour: Int) -> List<(Text, List<Byte>?)> {
  kit.listed_files(hour(at_hour))
    .map(file => (copy file.path, file.extents.map(extents => extents.flat_map(bytes_of))))
}

type Office { bytes: Map<Int, Byte> = Map(), address: Size = 0, progress: Progress = Progress() }

fn bytes_of(extent: Extent) -> List<Byte> {
  List.filled_by(extent.size, i => (Int(extent.upload), extent.start + i))
}

// Downloads a few bytes, and returns false if there were none to get.
fn Office.download(edit self, kit: Kit, model: Model) -> Bool {
  parcels = kit.next_parcels(@address, 3)
  for parcel in parcels {
    for i, byte in bytes_of(parcel.extent) {
      expect model.public.has(byte) and model.edition.has(byte)
      expect not @bytes.values().has(byte)
      @bytes[parcel.address + i] = byte
    }

    @address = parcel.address + parcel.extent.size
    @progress.report_address(kit, @address)
  }

  not parcels.is_empty()
}

fn Office.assemble(self, steps: [Step]) -> List<Byte?> {
  steps.flat_map(step => match step {
    :bytes(address, size) => List.filled_by(size, i => {
      some(@bytes.get(address + i) else panic("the office was never sent this byte"))
    })
    :hole => [none]
  })
}

type Small = Int where 0 <= it <= 7

type Action =
  | write(at: u8, length: Small, added: Small)
  | mark(at: u8, length: Small, hours: Small)
  | unmark(at: u8, length: Small)
  | approve
  | pass_an_hour
  | download

type Actions = List<Action> where it.size <= 40

fn span_of(kit: Kit, model: Model, at: u8, length: Small) -> Span {
  size = model.draft().size
  from = Int(at) % (size + 1)
  Span { version: kit.version, from, to: min(from + length, size) }
}

fn outcome(action: fn() fails Rejection) -> Rejection? {
  action() catch reason { return reason }
  none
}

fn act(edit kit: Kit, edit model: Model, edit office: Office, action: Action) {
  match action {
    :write(at, length, size) => {
      span = span_of(kit, model, at, length)
      added = Extent { upload: UploadId(kit.version), start: 0, size }
      kit.replace(span, added)
      model.write(span.from, span.to, bytes_of(added))
    }
    :mark(at, length, hours) => {
      span = span_of(kit, model, at, length)
      until = model.hour + hours
      expect outcome(() => kit.mark(span, hour(until), hour(model.hour)))
        == outcome(() => model.mark(span.from, span.to, until))
    }
    :unmark(at, length) => {
      span = span_of(kit, model, at, length)
      kit.unmark(span)
      for byte in model.draft()[span.from..span.to] { model.marks[byte] = [] }
    }
    :approve => {
      kit.approve(kit.version, [0; 32], hour(model.hour))
      model.approve()
      expect piece_count(kit) <= model.stretch_count()
    }
    :pass_an_hour => {
      model.hour += 1
      if kit.next_release() is some(time) and time <= hour(model.hour) {
        kit.release(hour(model.hour))
      }

      model.release()
    }
    :download => _ = office.download(kit, model)
  }
}

fn expect_agreement(kit: Kit, model: Model, office: Office) {
  expect kit.draft_documents()[0].draft_extents().flat_map(bytes_of) == model.draft()
  expect listed(kit, model.hour) == [("", model.listed())]

  held = Set.of(office.bytes.values())
  lacking = model.edition.count(byte => model.public.has(byte) and not held.has(byte))
  expect office.progress.standing(kit) == if lacking > 0 { :behind(lacking) } else { :ready }

  var caught_up = copy office
  while caught_up.download(kit, model) {}
  expect caught_up.assemble(kit.instructions()) == model.at_office()
}

fn run_actions(actions: List<Action>) {
  var kit = Kit(), model = Model {}, office = Office {}
  opening: List<Action> = [:write(0, 0, 7), :write(7, 0, 7), :mark(2, 6, 2), :mark(5, 6, 4)]
  for action in opening + actions + List.filled(8, Action.pass_an_hour) {
    act(edit kit, edit model, edit office, action)
    expect_agreement(kit, model, office)
  }

  while office.download(kit, model) {}
  expect office.assemble(kit.instructions()) == model.edition.map(byte => some(byte))
}

test "an office gets each public byte once, no other, and in the end the approved edition" (
  actions: Actions,
) {
  run_actions(actions)
}

test "that holds however far a draft gets from the edition whose secrets are falling due" (
  actions: Actions,
) {
  run_actions([Action.approve] + actions.filter(action => action is not :approve))
}

// ## Folder kits

type FileModel {
  path: FilePath,
  text: Model = Model { is_hidden: true },
  is_in_draft: Bool = false,
  is_in_edition: Bool = false,
  was_removed: Bool = false,
  hidings: List<Int> = [],    // The hours of every HIDE in the draft.
  embargoes: List<Int> = [],  // The same for the edition.
}

// It has a model for each path that may be used, in order.
type FolderModel {
  files: List<FileModel>,
  recent_marks: List<Int> = [],
  hour: Int = 0,
  revision: Int = 0,
}

fn FolderModel.at_office(self) -> List<(Text, List<Byte?>)> {
  @files.filter(file => not file.text.is_hidden).map(file => ("{file.path}", file.text.at_office()))
}

fn FolderModel.listed(self) -> List<(Text, List<Byte>?)> {
  @files.filter(file => file.is_in_draft).map(file => {
    is_hidden =
      file.hidings.any(until => until > @hour) or (file.is_in_edition and file.text.is_hidden)
    ("{file.path}", if is_hidden { none } else { file.text.listed() })
  })
}

fn FolderModel.approve(edit self) {
  for edit file in @files {
    if not file.is_in_draft {
      file.hidings.clear()
      file.text.is_hidden = true
    }

    (file.is_in_edition, file.was_removed) = (file.is_in_draft, false)
    file.embargoes = file.hidings
    file.text.approve()
  }

  @recent_marks.clear()
  @release()
  @revision += 1
}

fn FolderModel.release(edit self) {
  for edit file in @files {
    waits = if file.was_removed { file.embargoes + @recent_marks } else { copy file.embargoes }
    if file.is_in_edition and waits.all(until => until <= @hour) { file.text.is_hidden = false }
    file.text.hour = @hour
    file.text.recent_marks = @recent_marks
    file.text.release()
  }
}

// Offices are only told of what they can see.
fn FolderModel.pass_an_hour(edit self) {
  before = @at_office()
  @hour += 1
  @release()
  if @at_office() != before { @revision += 1 }
}

type FileRequest =
  | add
  | remove
  | hide(hours: Small)
  | unhide
  | write(at: u8, length: Small, added: Small)
  | mark(at: u8, length: Small, hours: Small)
  | unmark(at: u8, length: Small)

fn FolderModel.request(edit self, index: Size, request: FileRequest, span: Span, added: Extent) {
  is_taken = @files.any(file => {
    file.is_in_draft
      and ("{file.path}/".starts_with("{span.path}/") or span.path.starts_with("{file.path}/"))
  })

  edit file = @files[index]
  if request is not :add and not file.is_in_draft { fail Rejection.missing }
  match request {
    :add => {
      if is_taken { fail Rejection.exists }
      file.is_in_draft = true
    }
    :remove => {
      file.text.write(0, file.text.draft().size, [])
      (file.is_in_draft, file.was_removed) = (false, true)
    }
    :hide(hours) => {
      if hours == 0 { fail Rejection.past }
      if not file.text.is_hidden { fail Rejection.public }
      file.hidings.push(@hour + hours)
      file.embargoes.push(@hour + hours)
      @recent_marks.push(@hour + hours)
    }
    :unhide => file.hidings.clear()
    :write(_, _, _) => file.text.write(span.from, span.to, bytes_of(added))
    :mark(_, _, hours) => {
      file.text.mark(span.from, span.to, @hour + hours)
      @recent_marks.push(@hour + hours)
    }
    :unmark(_, _) => for byte in file.text.draft()[span.from..span.to] {
      file.text.marks[byte] = []
    }
  }
}

fn request_of_both(edit kit: Kit, edit model: FolderModel, index: Size, request: FileRequest) {
  (version, path, now) = (kit.version, copy model.files[index].path, hour(model.hour))
  var span = match request {
    :write(at, length, _) | :mark(at, length, _) | :unmark(at, length) =>
      span_of(kit, model.files[index].text, at, length)
    else => Span { version, from: 0, to: 0 }
  }

  span.path = path
  added = Extent {
    upload: UploadId(version),
    start: 0,
    size: if request is :write(_, _, size) { size } else { 0 },
  }

  actual = outcome(() => match request {
    :add => kit.add(version, path)
    :remove => kit.remove(version, path)
    :hide(hours) => kit.hide(version, path, now + 1h * hours, now)
    :unhide => kit.unhide(version, path)
    :write(_, _, _) => kit.replace(span, added)
    :mark(_, _, hours) => kit.mark(span, now + 1h * hours, now)
    :unmark(_, _) => kit.unmark(span)
  })

  expect actual == outcome(() => model.request(index, request, span, added))
}

fn expect_folders_agree(kit: Kit, model: FolderModel, edit office: Office) {
  everything = Model {
    edition: model.files.flat_map(file => file.text.edition),
    public: Set.of(model.files.flat_map(file => file.text.public.keys())),
  }

  expect kit.revision == model.revision and kit.published_size == everything.public.size
  expect kit.draft_documents().map(document => document.draft_extents().flat_map(bytes_of))
    == model.files.filter(file => file.is_in_draft).map(file => file.text.draft())
  expect listed(kit, model.hour) == model.listed()

  while office.download(kit, everything) {}
  plans = kit.file_plans()
  expect plans.map(plan => (copy plan.path, office.assemble(plan.steps))) == model.at_office()
  for plan in plans { expect (plan.digest is none) == plan.steps.has(:hole) }
  is_complete = model.revision > 0
    and plans.count(plan => plan.digest is not none)
      == model.files.count(file => file.is_in_edition)
  expect (kit.public_digest() is not none) == is_complete
}

type FileIndex = Int where 0 <= it <= 3
type FolderAction = request(FileIndex, FileRequest) | add_again(FileIndex) | approve | pass_an_hour
type FolderActions = List<FolderAction> where it.size <= 40

const model_paths: List<FilePath> = ["a", "a.b", "a/b", "c"]

// There's a file with a hole, a hidden one with a marking, and an empty hidden one.
const folder_opening: List<FolderAction> = [
  :request(3, :add),
  :request(3, :write(0, 0, 7)),
  :request(3, :mark(0, 3, 2)),
  :request(1, :add),
  :request(1, :write(0, 0, 7)),
  :request(1, :mark(4, 3, 1)),
  :request(1, :hide(3)),
  :request(0, :add),
  :request(0, :hide(4)),
]

test "an office sees just a folder's public files and bytes, and hears of nothing else" (
  actions: FolderActions,
  is_approved_once: Bool,
) {
  var kit = Kit(is_folder: true), office = Office {}
  var model = FolderModel { files: model_paths.map(path => FileModel { path }) }
  history = if is_approved_once {
    [FolderAction.approve] + actions.filter(action => action is not :approve)
  } else {
    copy actions
  }

  for action in folder_opening + history + List.filled(8, FolderAction.pass_an_hour) {
    match action {
      :request(index, request) => request_of_both(edit kit, edit model, index, request)
      :add_again(index) => for request in [FileRequest.remove, :add, :write(0, 0, 2)] {
        request_of_both(edit kit, edit model, index, request)
      }
      :approve => {
        kit.approve(
          kit.version,
          [0; 32],
          hour(model.hour),
          Map.of(model_paths, path => ("{path}", [u8(0); 32])),
        )
        model.approve()
        expect piece_count(kit) <= model.files.sum(file => file.text.stretch_count())
      }
      :pass_an_hour => {
        model.pass_an_hour()
        kit.release(hour(model.hour))
      }
    }

    expect_folders_agree(kit, model, edit office)
  }

  expect kit.revision == 0 or kit.public_digest() is not none
}
