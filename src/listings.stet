// Answers LIST, with the size and checksum of each file in a kit's draft.
import server/listener { Connection, EndReason }
import server/saved_state
import ./digests { Digest }
import ./documents { ListedFile }
import ./kit { Kit }
import ./pieces { Extent }
import ./protocol { KitName }
import ./replies
import ./state { database, State }
import ./uploads { Uploads }

// The checksums of files, by where their bytes are stored. Uploads never change, so neither do
// these.
pub type Checksums = Map<List<Extent>, Digest>

pub fn send_listing(edit connection: Connection, files: Uploads, name: KitName) {
  claim saved_state.Database<State>.change never called
  claim never uses files except [Uploads.digest, saved_state.Store]
  claim before Connection.send(_, bytes) {
    last replies.listing returned reply and bytes == reply.bytes + ['\n']
  }

  connection.flush()
  reply = make_listing(files, name)
  connection.send("{reply}\n")

  // If it waited for the replies to later requests, a marking could overtake it.
  connection.flush()
}

// Lists the version that's current at the start, since following each edit might never end.
pub fn make_listing(files: Uploads, name: KitName) -> Text {
  // The reply is for one version's files, without those that the last saved kit keeps secret.
  claim before replies.listing(version, shown, _) {
    last Kit.listed_files(draft, now) returned listed
      and last Clock.now returned time
      and time == now
      and version == draft.version
      and (any saved_state.Database<State>.state returned earlier { earlier.has_kit(name, draft) })
      and last Kit.withhold_new_secrets(latest, listed, now) returned kept
      and kept == shown
      and latest.revision == draft.revision
      and last saved_state.Database<State>.state returned saved
      and saved.has_kit(name, latest)
  }

  // Each checksum was found for the very extents that it's given for.
  claim before replies.listing(_, _, checksums) {
    every extents, digest in checksums {
      any Uploads.digest(_, hashed, _) returned actual { hashed == extents and actual == digest }
    }
  }

  var checksums = Checksums()
  loop {
    (draft, now) = (database.state().kit(name), Clock.now())
    listed = draft.listed_files(now)
    add_checksums(edit checksums, files, listed)

    // An approval forgets what was deleted, with its markings and its uploads. So if the revision
    // has changed, it starts again, and only reads the files that are different.
    latest = database.state().kit(name)
    if latest.revision == draft.revision {
      return replies.listing(draft.version, latest.withhold_new_secrets(listed, now), checksums)
    }
  }
}

// A file that can't be read is left without one.
fn add_checksums(edit checksums: Checksums, files: Uploads, listed: [ListedFile]) {
  claim before Uploads.digest(_, hashed, _) {
    any file in listed { file.extents is some(extents) and extents == hashed }
  }

  for file in listed {
    extents = file.extents else continue
    if checksums.has(extents) { continue }
    checksums[extents] = files.digest(extents, queue: "listings") catch e {
      if e is EndReason(reason) { fail reason }
      Log.line("a listing can't read an upload, which an approval may just have removed: {e}")
      continue
    }
  }
}
