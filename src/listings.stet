// Answers LIST, with the size and checksum of each file in a kit's draft.
import server/listener { Connection, EndReason }
import ./digests { Digest }
import ./documents { ListedFile }
import ./pieces { Extent }
import ./protocol { KitName }
import ./replies
import ./state { database }
import ./uploads { Uploads }

// The checksums of files, by where their bytes are stored. Uploads never change, so neither do
// these.
pub type Checksums = Map<List<Extent>, Digest>

pub fn send_listing(edit connection: Connection, files: Uploads, name: KitName) {
  connection.flush()
  reply = make_listing(files, name)
  connection.send("{reply}\n")

  // If it waited for the replies to later requests, a marking could overtake it.
  connection.flush()
}

// Lists the version that's current at the start, since following each edit might never end.
pub fn make_listing(files: Uploads, name: KitName) -> Text {
  var checksums = Checksums()
  loop {
    (draft, now) = (database.state().kit(name), Clock.now())
    listed = draft.listed_files(now)
    add_checksums(edit checksums, files, listed)

    // An approval forgets what was deleted, with its markings and its uploads. So if the revision
    // has changed, it starts again, and only reads the files that are different.
    latest = database.state().kit(name)
    if latest.revision == draft.revision {
      return replies.file_list(draft.version, latest.withhold_new_secrets(listed, now), checksums)
    }
  }
}

// A file that can't be read is left without one.
fn add_checksums(edit checksums: Checksums, files: Uploads, listed: [ListedFile]) {
  for file in listed {
    extents = file.extents else continue
    if checksums.has(extents) { continue }
    checksums[extents] = files.digest(extents, queue: "listings") catch e {
      if e is EndReason(reason) { fail reason }
      Log.line("a listing can't read an upload, which an approval may just have removed: {e}")
      continue
    }
  }
}
