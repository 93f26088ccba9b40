// The bytes that an office has preloaded, in one file in which each is at its address.
import error
import io
import sha256
import ./places { Places }

pub const chunk_size = 1 << 20

// After a crash, at most this much is downloaded again.
const save_interval = 64 << 20

pub unique type Cache {
  pub readonly places: Places,
  pub readonly address: Size,   // It has every byte below this that the edition needs.
  pub readonly unchecked: Run,  // But these may be the wrong bytes.
  saved_address: Size,
  file: io.File,
  lock: io.Lock?,
}

pub fn Cache.open(take places: Places) -> Cache {
  places.make_cache()
  lock = io.lock("{places.cache()}/", 0s)
  text = io.read_text("{places.cache()}/address") catch io.Error { reason: :missing, .. } { "0" }
  address = parse_size(text) else fail error.other("the cache's address file is damaged")
  file = io.open_to_write("{places.cache()}/bytes")
  unchecked = Run { address: 0, size: address }
  Cache { places, address, unchecked, saved_address: address, file, lock }
}

pub fn Cache.has_moved(self) -> Bool {
  not (io.stat("{@places.cache()}/bytes") is some(named) and named.is_same_file(@file.stat()))
}

// If the cache has been deleted or replaced, this carries on with whatever is there now.
pub fn Cache.reopen_if_moved(edit self) {
  if not @has_moved() { return }
  address = @address
  @lock = none  // Its folder may still be the same one.
  self = Cache.open(@places)
  @address = address
  @distrust()
}

pub fn parse_size(text: Str) -> Size? { Size.of(try text.parse_digits(10)) }

// The server sends bytes in the order of their addresses, and skips only those that aren't needed.
pub fn Cache.add(edit self, address: Size, bytes: [u8]) {
  @file.write_at(address, bytes)
  @address = address + bytes.size
  if @address - @saved_address >= save_interval { @save() }
}

pub fn Cache.save(edit self) {
  if @address == @saved_address { return }
  @file.sync()
  io.save("{@places.cache()}/address", "{@address}")
  @saved_address = @address
}

pub fn Cache.start_over(edit self) {
  @address = 0
  @distrust()
  @save()
}

pub data Run { address: Size, size: Size }

pub fn Run.end(self) -> Int { @address + @size }

pub fn Cache.distrust(edit self) { @unchecked = Run { address: 0, size: @address } }

pub fn Cache.trust_below(edit self, address: Size) {
  require @unchecked.address <= address <= @unchecked.end()

  @unchecked = Run { address, size: @unchecked.end() - address }
}

// This is as far as the office may say that it has got.
pub fn Cache.checked_address(self) -> Size {
  if @unchecked.size > 0 { @unchecked.address } else { @address }
}

pub fn Cache.matches(self, run: Run, digest: [u8]) -> Bool {
  @file.read_exact(run.address, run.size) is some(bytes) and sha256.sha256(bytes) == digest
}

// Replaces bytes that were wrong. They may be lost in a crash, until the next `sync`.
pub fn Cache.mend(self, address: Size, bytes: [u8]) { @file.write_at(address, bytes) }

pub fn Cache.sync(self) { @file.sync() }

// The cache doesn't hold this kit's bytes.
pub data Damaged {}

// Passes the runs' bytes to `add`, and then fails unless they had the right checksum.
pub fn Cache.assemble(self, runs: [Run], digest: [u8], add: fn([u8]) fails io.Error) {
  var hash = sha256.Sha256.new()
  for run in runs {
    for at in 0..run.size by chunk_size {
      bytes = @file.read_exact(run.address + at, min(chunk_size, run.size - at))
        else fail Damaged {}
      hash.add(bytes)
      add(bytes)
    }
  }

  if hash.digest() != digest { fail Damaged {} }
}
