// The bytes that an office has preloaded, in one file in which each is at its address.
import error
import io
import sha256
import ./addresses { AddressSet, Run, run_between }
import ./places { Places }

pub const chunk_size = 1 << 20

// After a crash, at most this much is downloaded again.
const save_interval = 64 << 20

pub unique type Cache {
  pub readonly places: Places,
  pub readonly address: Size,  // It has every byte below this that the edition needs,
  pub readonly lacking: AddressSet,  // except for these.
  pub readonly unchecked: AddressSet = AddressSet([]),  // These may be the wrong bytes.
  saved_progress: Text,
  unsaved_size: Int = 0,
  file: io.File,
  lock: io.Lock?,
}

pub fn Cache.open(take places: Places) -> Cache {
  places.make_cache()
  lock = io.lock("{places.cache()}/", 0s)
  text = io.read_text("{places.cache()}/address") catch io.Error { reason: :missing, .. } { "0" }
  (address, lacking) =
    parse_progress(text) else fail error.other("the cache's address file is damaged")
  file = io.open_to_write("{places.cache()}/bytes")
  var opened = Cache { places, address, lacking, saved_progress: text, file, lock }
  opened.distrust()
  opened
}

// The address file has the address, and then a line for each run that's lacking.
fn Cache.progress(self) -> Text {
  "{@address}" + @lacking.runs.map(run => "\n{run.address} {run.size}").join("")
}

fn parse_progress(text: Str) -> (Size, AddressSet)? {
  lines = text.lines()
  address = try parse_size(try lines.first())
  var runs = List<Run>()
  for line in lines[1..] {
    (from, size) = line.cut(' ')
    run = Run { address: try parse_size(from), size: try parse_size(try size) }
    if run.end() > address { return none }
    runs.push(run)
  }

  (address, AddressSet(runs))
}

pub fn Cache.has_moved(self) -> Bool {
  not (io.stat("{@places.cache()}/bytes") is some(named) and named.is_same_file(@file.stat()))
}

// If the cache has been deleted or replaced, this carries on with whatever is there now.
pub fn Cache.reopen_if_moved(edit self) {
  if not @has_moved() { return }
  address = @address
  @lock = none  // Its folder may still be the same one.
  self = Cache.open(@places)
  @skip_to(address)
}

fn Cache.skip_to(edit self, address: Size) {
  if address <= @address { return }
  @forget(run_between(@address, address))
  @address = address
}

pub fn Cache.forget(edit self, run: Run) { @lacking = AddressSet(@lacking.runs + [run]) }

// Works out what it lacks of a new edition. An address that's been dropped never comes back.
pub fn Cache.follow_edition(edit self, edition: AddressSet) {
  if edition.runs.last() is some(last) { @skip_to(last.end()) }
  @lacking = AddressSet(@lacking_of(edition.runs))
}

pub fn Cache.lacking_of(self, runs: [Run]) -> List<Run> {
  runs.flat_map(run => @lacking.within(run))
}

pub fn Cache.has_all(self, runs: [Run]) -> Bool { not runs.any(run => @lacking.overlaps(run)) }

pub fn parse_size(text: Str) -> Size? { Size.of(try text.parse_digits(10)) }

// SYNC sends bytes in the order of their addresses, and skips only those that aren't needed.
pub fn Cache.add(edit self, address: Size, bytes: [u8]) {
  @file.write_at(address, bytes)
  @address = max(@address, address + bytes.size)
  @lacking.remove(Run { address, size: bytes.size })
  @unsaved_size += bytes.size
  if @unsaved_size >= save_interval { @save() }
}

pub fn Cache.save(edit self) {
  progress = @progress()
  if @unsaved_size == 0 and progress == @saved_progress { return }
  @file.sync()
  io.save("{@places.cache()}/address", progress)
  (@saved_progress, @unsaved_size) = (progress, 0)
}

pub fn Cache.start_over(edit self) {
  (@address, @lacking) = (0, AddressSet([]))
  @distrust()
  @save()
}

pub fn Cache.distrust(edit self) {
  @unchecked = AddressSet([run_between(0, @address)])
  for run in @lacking.runs { @unchecked.remove(run) }
}

pub fn Cache.set_checked(edit self, run: Run) { @unchecked.remove(run) }

// This is as far as the office may say that it has got.
pub fn Cache.checked_address(self) -> Size {
  (@lacking.runs + @unchecked.runs).map(run => run.address).min() else @address
}

pub fn Cache.matches(self, run: Run, digest: [u8]) -> Bool {
  @file.read_exact(run.address, run.size) is some(bytes) and sha256.sha256(bytes) == digest
}

// The cache doesn't hold this kit's bytes.
pub data Damaged {}

// Passes the runs' bytes to `add`, and then fails unless they had the right checksum.
pub fn Cache.assemble(self, runs: [Run], digest: [u8], add: fn([u8]) fails io.Error) {
  var hash = sha256.Sha256.new()
  for run in runs {
    for at in 0..run.size by chunk_size {
      bytes = @file.read_exact(run.address + at, min(chunk_size, run.size - at))
        else fail Damaged {}
      hash.add(bytes)
      add(bytes)
    }
  }

  if hash.digest() != digest { fail Damaged {} }
}
