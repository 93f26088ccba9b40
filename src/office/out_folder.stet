// The folder in which an office gets a kit's files. `io.Folder` follows no link, and takes no path
// that leads out of it.
import file_changes
import io
import sha256
import ../digests { Digest }
import ./cache { Cache, chunk_size }
import ./plans { PlannedFile }

pub type OutFolder {
  folder: io.Folder,
  placed: Map<Text, Digest> = Map(),  // The files that this run has written or found to be right.
}

pub fn OutFolder.open(path: Path) -> OutFolder {
  OutFolder { folder: io.Folder.open_or_create(path) }
}

// Returns once every whole file is in place. Small ones go first, so that a video doesn't hold them
// up.
pub fn OutFolder.update(edit self, planned: [PlannedFile], preloaded: Cache) {
  for file in planned.sorted_by(it => it.assembly.size()) {
    digest = file.assembly.digest else continue
    if @placed.get(file.path) == digest { continue }
    if @placed.has(file.path) or not @holds(file, digest) {
      @write(file, digest, preloaded)
    } else {
      @folder.sync(parent(file.path))  // The run that wrote it may have been killed before this.
    }

    @placed[file.path] = digest
  }
}

fn OutFolder.holds(self, file: PlannedFile, digest: [u8]) -> Bool {
  stat = @folder.stat(file.path) else return false
  if stat.kind is not :file or stat.size != file.assembly.size() { return false }

  contents = @folder.open(file.path) catch io.Error { reason: :denied, .. } { return false }
  var hash = sha256.Sha256.new()
  for at in 0..stat.size by chunk_size {
    hash.add(contents.read_exact(at, min(chunk_size, stat.size - at)) else return false)
  }

  hash.digest() == digest
}

const save_options: file_changes.SaveOptions = file_changes.SaveOptions {
  mode: 0o666,
  overwrite: :anything,
}

fn OutFolder.write(self, file: PlannedFile, digest: [u8], preloaded: Cache) {
  if file.path.has('/') { @folder.make_folders(parent(file.path)) }
  _ = @folder.remove_folder_if_empty(file.path)
  file_changes.save_many(batch => @folder.with_parent(file.path, (folder, name) => {
    batch.stage(
      folder,
      name,
      save_options,
      add => preloaded.assemble(file.assembly.runs, digest, add),
    )
  }))
}

// This is empty for a file at the top.
fn parent(path: Str) -> Str {
  if path.has('/') { path.cut_last('/').0 } else { "" }
}
