// The files that hold what editors have uploaded. A file is on disk before any saved kit names it,
// and never changes after that.
import error
import io
import sha256
import tasks
import server/listener
import server/slots
import ./pieces { Extent, UploadId }

pub const chunk_size = 256 << 10

pub type Uploads { folder: Path }

pub fn Uploads.open(data: Path) -> Uploads {
  folder: Path = "{data}/uploads"
  io.make_private_folders(folder)
  Uploads { folder }
}

fn Uploads.path(self, id: UploadId) -> Path { "{@folder}/{Int(id)}" }

// Saves the next `size` bytes that the client sends.
pub fn Uploads.receive(self, edit connection: listener.Connection, size: Size) -> Extent {
  upload = UploadId(Random.below(Int.max_value()))
  if size > 0 {
    file = io.create_new(@path(upload), none)
    @fill(upload, file, edit connection, size) catch e {
      @remove([upload])
      fail e
    }
  }

  Extent { upload, start: 0, size }
}

// This closes the file, so that removing it after a failure frees its space.
fn Uploads.fill(
  self,
  id: UploadId,
  take file: io.File,
  edit connection: listener.Connection,
  size: Size,
) {
  for at in 0..size by chunk_size {
    file.write_at_yielding(at, connection.read_exact(min(chunk_size, size - at)))
  }

  file.sync()
  io.sync_parent(@path(id))
}

pub fn Uploads.read(self, extent: Extent) -> List<u8> {
  read_from(io.open(@path(extent.upload)), extent.start, extent.size)
}

fn read_from(file: io.File, start: Int, size: Int) -> List<u8> {
  file.read_exact(start, size) else fail error.other("an upload's file has been cut short")
}

// The readers in a queue pass here one at a time, so that a release waits for one chunk to be read,
// and not for one per reader.
pub fn wait_for_turn(queue: Str) {
  turn = slots.run_when_free(queue, () => 1, forever, () => tasks.sleep(0s))
  if turn is not some(:woke) { fail listener.EndReason.aborted }
}

// Returns the SHA-256 of the extents' bytes, and lets other tasks run meanwhile. With a queue, it
// takes a turn for each chunk.
pub fn Uploads.digest(self, extents: [Extent], queue: Str? = none) -> [u8; 32] {
  var hash = sha256.Sha256.new()
  for extent in extents {
    file = io.open(@path(extent.upload))
    for at in 0..extent.size by chunk_size {
      if queue is some(name) { wait_for_turn(name) }
      hash.add(read_from(file, extent.start + at, min(chunk_size, extent.size - at)))
      if not tasks.yield_now() { fail listener.EndReason.aborted }
    }
  }

  hash.digest()
}

// Removes files that no kit names. If that fails, the next start tries again.
pub fn Uploads.remove(self, ids: [UploadId]) {
  if ids.is_empty() { return }
  {
    for id in ids { io.remove(@path(id), durable: false) }
    io.sync(@folder)
  } catch e {
    Log.line("can't remove an upload: {e}")
  }
}

// Removes what a crash left behind. No upload may be under way.
pub fn Uploads.remove_all_except(self, used: Set<UploadId>) {
  ids = io.list_names(@folder).filter_map(name => UploadId(try name.parse_digits(10)))
  @remove(ids.filter(id => not used.has(id)))
}
