// Answers LIST, with the size and checksum of each file in a kit's draft.
import server/listener { Connection }
import ./digests { Digest }
import ./pieces { Extent }
import ./protocol { KitName }
import ./replies
import ./state { database }
import ./uploads { Uploads }

// The checksums of files, by where their bytes are stored. Uploads never change, so neither do
// these.
pub type Checksums = Map<List<Extent>, Digest>

pub fn send_listing(edit connection: Connection, files: Uploads, name: KitName) {
  draft = database.state().kit(name)
  listed = draft.listed_files(Clock.now())
  var checksums = Checksums()
  for file in listed {
    if file.extents is some(extents) { checksums[extents] = files.digest(extents) }
  }

  connection.send("{replies.file_list(draft.version, listed, checksums)}\n")
}
