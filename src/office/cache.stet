// The bytes that an office has preloaded, in one file in which each is at its address.
import error
import io
import sha256

pub const chunk_size = 1 << 20

// After a crash, at most this much is downloaded again.
const save_interval = 64 << 20

pub unique type Cache {
  pub readonly folder: Path,
  pub readonly address: Size,   // It has every byte below this that the edition needs.
  pub readonly unchecked: Run,  // But these may be the wrong bytes.
  saved_address: Size,
  address_path: Path,
  file: io.File,
  lock: io.Lock,
}

pub fn Cache.open(folder: Path) -> Cache {
  io.make_private_folders(folder)
  lock = io.lock(folder, 0s)
  address_path: Path = "{folder}/address"
  text = io.read_text(address_path) catch io.Error { reason: :missing, .. } { "0" }
  address = parse_size(text) else fail error.other("the cache's address file is damaged")
  file = io.open_to_write("{folder}/bytes")
  unchecked = Run { address: 0, size: address }
  Cache { folder, address, unchecked, saved_address: address, address_path, file, lock }
}

pub fn parse_size(text: Str) -> Size? { Size.of(try text.parse_digits(10)) }

// The server sends bytes in the order of their addresses, and skips only those that aren't needed.
pub fn Cache.add(edit self, address: Size, bytes: [u8]) {
  @file.write_at(address, bytes)
  @address = address + bytes.size
  if @address - @saved_address >= save_interval { @save() }
}

pub fn Cache.save(edit self) {
  if @address == @saved_address { return }
  @file.sync()
  io.save(@address_path, "{@address}")
  @saved_address = @address
}

pub fn Cache.start_over(edit self) {
  @address = 0
  @distrust()
  @save()
}

pub data Run { address: Size, size: Size }

pub fn Run.end(self) -> Int { @address + @size }

pub fn Cache.distrust(edit self) { @unchecked = Run { address: 0, size: @address } }

pub fn Cache.trust_below(edit self, address: Size) {
  require @unchecked.address <= address <= @unchecked.end()

  @unchecked = Run { address, size: @unchecked.end() - address }
}

// This is as far as the office may say that it has got.
pub fn Cache.checked_address(self) -> Size {
  if @unchecked.size > 0 { @unchecked.address } else { @address }
}

pub fn Cache.matches(self, run: Run, digest: [u8]) -> Bool {
  @file.read_exact(run.address, run.size) is some(bytes) and sha256.sha256(bytes) == digest
}

// Replaces bytes that were wrong. They may be lost in a crash, until the next `sync`.
pub fn Cache.mend(self, address: Size, bytes: [u8]) { @file.write_at(address, bytes) }

pub fn Cache.sync(self) { @file.sync() }

// The cache doesn't hold this kit's bytes.
pub data Damaged {}

// Passes the runs' bytes to `add`, and then fails unless they had the right checksum.
pub fn Cache.assemble(self, runs: [Run], digest: [u8], add: fn([u8]) fails io.Error) {
  var hash = sha256.Sha256.new()
  for run in runs {
    for at in 0..run.size by chunk_size {
      bytes = @file.read_exact(run.address + at, min(chunk_size, run.size - at))
        else fail Damaged {}
      hash.add(bytes)
      add(bytes)
    }
  }

  if hash.digest() != digest { fail Damaged {} }
}
