// Compares a Kit, and an office that follows its instructions, with a model that tracks each byte.
import ./kit { Kit, Span }
import ./pieces { Extent, UploadId }
import ./progress { Progress }
import ./rejection { Rejection }

// No two bytes are alike here: each is known by where it was uploaded.
type Byte = (Int, Int)

type Model {
  history: List<Byte> = [],  // The draft, and what was deleted from it since the last approval.
  deleted: Set<Byte> = Set(),
  edition: List<Byte> = [],
  marks: Map<Byte, List<Int>> = Map(),      // The hours of every marking in the draft.
  embargoes: Map<Byte, List<Int>> = Map(),  // The same for the edition.
  recent_marks: List<Int> = [],             // The same for those made since the last approval.
  public: Set<Byte> = Set(),
  hour: Int = 0,
}

fn Model.draft(self) -> List<Byte> { @history.filter(byte => not @deleted.has(byte)) }

// A span's bytes, and the deleted ones that are in it or touch it.
fn Model.covered(self, from: Int, to: Int) -> List<Byte> {
  var found = List<Byte>(), offset = 0
  for byte in @history {
    if from <= offset < to or (offset == to and @deleted.has(byte)) { found.push(byte) }
    if not @deleted.has(byte) { offset += 1 }
  }

  found
}

fn Model.write(edit self, from: Int, to: Int, added: List<Byte>) {
  draft = @draft()
  nearby = @covered(from, to) + draft[..from].last_items(1) + draft[to..].first_items(1)
  hours = Set.of(nearby.flat_map(byte => @marks.get(byte) else [])).keys()
  for byte in added { @marks[byte] = hours }

  at = if to < draft.size {
    @history.find(draft[to]) else panic("it's there")
  } else {
    @history.size
  }

  @history = copy @history[..at] + added + @history[at..]
  @deleted.extend(draft[from..to])
}

fn Model.mark(edit self, from: Int, to: Int, until: Int) {
  if from == to { fail Rejection.range }
  if until <= @hour { fail Rejection.past }
  if @public.has_any(Set.of(@draft()[from..to])) { fail Rejection.public }
  for byte in @covered(from, to) {
    if @public.has(byte) { continue }
    @marks.get_or_insert(byte, []).push(until)
    @embargoes.get_or_insert(byte, []).push(until)
  }

  @recent_marks.push(until)
}

fn Model.approve(edit self) {
  @edition = @draft()
  @history = @edition
  @embargoes = @marks
  @recent_marks.clear()
  @release()
}

// A byte is public once every marking on it has run out. A deleted one also waits for every marking
// that was made since the last approval.
fn Model.release(edit self) {
  for byte in copy @edition {
    if @deleted.has(byte) and @recent_marks.any(until => until > @hour) { continue }
    if (@embargoes.get(byte) else []).all(until => until <= @hour) {
      @public.add(byte)
      @marks[byte] = []
    }
  }
}

// The edition, with one none for each run of withheld bytes.
fn Model.at_office(self) -> List<Byte?> {
  var seen: List<Byte?> = @edition.map(byte => if @public.has(byte) { byte } else { none })
  seen.dedup()
  seen
}

type Office { bytes: Map<Int, Byte> = Map(), address: Size = 0, progress: Progress = Progress() }

fn bytes_of(extent: Extent) -> List<Byte> {
  List.filled_by(extent.size, i => (Int(extent.upload), extent.start + i))
}

// Downloads a few bytes, and returns false if there were none to get.
fn Office.download(edit self, kit: Kit, model: Model) -> Bool {
  parcels = kit.next_parcels(@address, 3)
  for parcel in parcels {
    for i, byte in bytes_of(parcel.extent) {
      expect model.public.has(byte) and model.edition.has(byte)
      expect not @bytes.values().has(byte)
      @bytes[parcel.address + i] = byte
    }

    @address = parcel.address + parcel.extent.size
    @progress.report_address(kit, @address)
  }

  not parcels.is_empty()
}

fn Office.assemble(self, kit: Kit) -> List<Byte?> {
  kit.instructions().flat_map(step => match step {
    :bytes(address, size) => List.filled_by(size, i => {
      some(@bytes.get(address + i) else panic("the office was never sent this byte"))
    })
    :hole => [none]
  })
}

type Small = Int where 0 <= it <= 7

type Action =
  | write(at: u8, length: Small, added: Small)
  | mark(at: u8, length: Small, hours: Small)
  | unmark(at: u8, length: Small)
  | approve
  | pass_an_hour
  | download

type Actions = List<Action> where it.size <= 40

fn hour(number: Int) -> Moment { Moment.epoch() + 1h * number }

fn span_of(kit: Kit, model: Model, at: u8, length: Small) -> Span {
  size = model.draft().size
  from = Int(at) % (size + 1)
  Span { version: kit.version, from, to: min(from + length, size) }
}

fn outcome(action: fn() fails Rejection) -> Rejection? {
  action() catch reason { return reason }
  none
}

fn act(edit kit: Kit, edit model: Model, edit office: Office, action: Action) {
  match action {
    :write(at, length, size) => {
      span = span_of(kit, model, at, length)
      added = Extent { upload: UploadId(kit.version), start: 0, size }
      kit.replace(span, added)
      model.write(span.from, span.to, bytes_of(added))
    }
    :mark(at, length, hours) => {
      span = span_of(kit, model, at, length)
      until = model.hour + hours
      expect outcome(() => kit.mark(span, hour(until), hour(model.hour)))
        == outcome(() => model.mark(span.from, span.to, until))
    }
    :unmark(at, length) => {
      span = span_of(kit, model, at, length)
      kit.unmark(span)
      for byte in model.draft()[span.from..span.to] { model.marks[byte] = [] }
    }
    :approve => {
      kit.approve(kit.version, [0; 32], hour(model.hour))
      model.approve()
    }
    :pass_an_hour => {
      model.hour += 1
      if kit.next_release() is some(time) and time <= hour(model.hour) {
        kit.release(hour(model.hour))
      }

      model.release()
    }
    :download => _ = office.download(kit, model)
  }
}

fn expect_agreement(kit: Kit, model: Model, office: Office) {
  expect kit.draft_documents()[0].draft_extents().flat_map(bytes_of) == model.draft()

  held = Set.of(office.bytes.values())
  lacking = model.edition.count(byte => model.public.has(byte) and not held.has(byte))
  expect office.progress.standing(kit) == if lacking > 0 { :behind(lacking) } else { :ready }

  var caught_up = copy office
  while caught_up.download(kit, model) {}
  expect caught_up.assemble(kit) == model.at_office()
}

fn run_actions(actions: List<Action>) {
  var kit = Kit(), model = Model {}, office = Office {}
  opening: List<Action> = [:write(0, 0, 7), :write(7, 0, 7), :mark(2, 6, 2), :mark(5, 6, 4)]
  for action in opening + actions + List.filled(8, Action.pass_an_hour) {
    act(edit kit, edit model, edit office, action)
    expect_agreement(kit, model, office)
  }

  while office.download(kit, model) {}
  expect office.assemble(kit) == model.edition.map(byte => some(byte))
}

test "an office gets each public byte once, no other, and in the end the approved edition" (
  actions: Actions,
) {
  run_actions(actions)
}

test "that holds however far a draft gets from the edition whose secrets are falling due" (
  actions: Actions,
) {
  run_actions([Action.approve] + actions.filter(action => action is not :approve))
}
