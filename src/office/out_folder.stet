// The folder in which an office gets a kit's files. `io.Folder` follows no link, and takes no path
// that leads out of it.
import codec
import error
import file_changes
import io
import sha256
import system
import ../digests { Digest }
import ../paths { FilePath }
import ./cache { Cache, chunk_size }
import ./plans { PlannedFile }

pub type OutFolder {
  folder: io.Folder,
  written: List<FilePath>,  // The files that any run may have written, and hasn't removed.
  written_path: Path,  // Where that list is saved.
  placed: Map<Text, Digest> = Map(),  // The files that this run has written or found to be right.
}

// A cache may be used for several folders, so it has a list for each.
pub fn OutFolder.open(path: Path, cache_folder: Path) -> OutFolder {
  folder = io.Folder.open_or_create(path)
  written_path: Path = "{cache_folder}/written-{codec.hex(sha256.sha256(io.real_path(path)))}"
  text = io.read_text(written_path) catch io.Error { reason: :missing, .. } { "" }
  written = text.lines()
    .map(line => FilePath.of(line) else fail error.other("the cache's list of files is damaged"))
  out = OutFolder { folder, written, written_path }

  // A run that was killed may have left a part of a file, under a hidden name.
  for below in Set.of(out.written.map(file => copy parent(file))) {
    if out.kind_at(below) != :folder { continue }
    _ = file_changes.remove_temps(
      if below.is_empty() { path } else { path.inside(below) else panic("it's part of a FilePath") }
    )
  }

  out
}

// Does nothing if the file has holes.
pub fn OutFolder.place(edit self, file: PlannedFile, preloaded: Cache) {
  digest = file.digest else return
  if @has_in_place(file) { return }
  if @placed.has(file.path) or not @holds(file, digest) {
    @write(file, digest, preloaded)
  } else {
    @folder.sync(parent(file.path))  // The run that wrote it may have been killed before this.
  }

  @placed[file.path] = digest
}

// It stays open if it's renamed or deleted.
pub fn OutFolder.is_at(self, path: Path) -> Bool {
  @folder.stat() is some(own) and io.stat(path) is some(named) and own.is_same_file(named)
}

// This doesn't read the file.
pub fn OutFolder.has_in_place(self, file: PlannedFile) -> Bool {
  @placed.get(file.path) is some(digest)
    and digest == file.digest
    and file.assembly.fits(@folder.stat(file.path))
}

pub fn OutFolder.remove_unwanted(edit self, planned: [PlannedFile]) {
  whole = planned.filter(file => file.digest is not none).map(file => copy file.path)
  for path in Set.of(@written).difference(Set.of(whole)) { @remove(path) }

  // The list may have been lost with the cache.
  for file in planned {
    if file.digest is none and @kind_at(file.path) is some(:file | :link) { @remove(file.path) }
  }

  // A file is on the list from before it's written until after it's removed, in case of a crash.
  if whole != @written or not io.exists(@written_path) {
    io.save(@written_path, whole.map(path => "{path}\n").join(""))
    @written = whole
  }
}

// This also removes the folders that it leaves empty, since a file may need one of their names.
fn OutFolder.remove(edit self, path: Str) {
  _ = @placed.swap_remove(path)
  if @kind_at(path) is some(:file | :link) { @folder.remove(path, durable: false) }

  var above = parent(path)
  loop {
    is_there = @kind_at(above) == :folder
    if above.is_empty()
        or (is_there and not @folder.remove_folder_if_empty(above, durable: false)) {
      return @folder.sync(above)
    }

    above = parent(above)
  }
}

// Whatever is behind a link isn't in the folder.
fn OutFolder.kind_at(self, path: Str) -> system.FileKind? {
  (@folder.stat(path)?.kind) catch io.Error { reason: :link, .. } { none }
}

fn OutFolder.holds(self, file: PlannedFile, digest: [u8]) -> Bool {
  if not file.assembly.fits(@folder.stat(file.path)) { return false }

  size = file.assembly.size()
  contents = @folder.open(file.path) catch io.Error { reason: :denied, .. } { return false }
  var hash = sha256.Sha256.new()
  for at in 0..size by chunk_size {
    hash.add(contents.read_exact(at, min(chunk_size, size - at)) else return false)
  }

  hash.digest() == digest
}

const save_options: file_changes.SaveOptions = file_changes.SaveOptions {
  mode: 0o666,
  overwrite: :anything,
}

fn OutFolder.write(self, file: PlannedFile, digest: [u8], preloaded: Cache) {
  if file.path.has('/') { @folder.make_folders(parent(file.path)) }
  _ = @folder.remove_folder_if_empty(file.path)
  file_changes.save_many(batch => @folder.with_parent(file.path, (folder, name) => {
    batch.stage(
      folder,
      name,
      save_options,
      add => preloaded.assemble(file.assembly.runs, digest, add),
    )
  }))
}

// This is empty for a file at the top.
fn parent(path: Str) -> Str {
  if path.has('/') { path.cut_last('/').0 } else { "" }
}
