// Carries out an editor's commands.
import error
import io
import server/listener
import server/rules
import ./digests { Digest, folder_digest }
import ./kit { Kit, Span }
import ./listings
import ./pieces { Extent }
import ./protocol { EditorCommand, KitName }
import ./rejection { Rejection }
import ./replies
import ./state { database, State }
import ./uploads { Uploads }

// Sends the reply, once any change is on disk.
pub fn run(
  edit connection: listener.Connection,
  files: Uploads,
  offices: [Text],
  command: EditorCommand,
) {
  reply: Text = match command {
    :create(name, is_folder) => {
      database.change(rules.no_caller(), (state, _) => state.create_kit(name, is_folder))
      "OK 0"
    }
    :add(name, path, version) => "OK {change_draft(name, kit => kit.add(version, path))}"
    :remove(name, path, version) => "OK {change_draft(name, kit => kit.remove(version, path))}"
    :hide(name, path, version, release) =>
      "OK {postpone(name, (kit, now) => kit.hide(version, path, release, now))}"
    :unhide(name, path, version) => "OK {change_draft(name, kit => kit.unhide(version, path))}"
    :replace(name, span, size) => "OK {replace_span(edit connection, files, name, span, size)}"
    :mark(name, span, release) => "OK {postpone(name, (kit, now) => kit.mark(span, release, now))}"
    :unmark(name, span) => "OK {change_draft(name, kit => kit.unmark(span))}"
    :outline(name) => replies.outline(database.state().kit(name))
    :list(name) => return listings.send_listing(edit connection, files, name)
    :approve(name, version, digest) => approve(files, name, version, digest)
    :status(name) => status(database.state(), name, offices)
  }

  connection.send("{reply}\n")
}

fn replace_span(
  edit connection: listener.Connection,
  files: Uploads,
  name: KitName,
  span: Span,
  size: Size,
) -> Int {
  added = files.receive(edit connection, size)
  change_draft(name, kit => kit.replace(span, added)) catch e {
    // After some failures the change may have been saved, and then its kit needs the file.
    is_unused = match e {
      Rejection(_) => true
      error.Error(failure) => failure.had_no_effect()
    }

    if is_unused { files.remove([added.upload]) }
    fail e
  }
}

// Returns the draft's new version.
fn change_draft(name: KitName, change: pure fn(edit Kit) fails Rejection uses nothing) -> Int {
  database.change(rules.no_caller(), (state, _) => {
    state.change_kit(name, change)
    state.kit(name).version
  })
}

// The same, for a change that holds back a release. Like a release, it's saved on a full disk.
fn postpone(name: KitName, change: pure fn(edit Kit, Moment) fails Rejection uses nothing) -> Int {
  database.change(rules.no_caller(), (state, tx) => {
    tx.allow_when_full()
    state.change_kit(name, kit => change(edit kit, tx.now))
    state.kit(name).version
  })
}

// The editor gives the checksum of their own copy, so a slip in an offset can't be approved.
fn approve(files: Uploads, name: KitName, version: Int, digest: Digest) -> Text {
  claim before Kit.approve(_, approved_version, kept_digest, _, kept_digests) {
    approved_version == version
      and kept_digest == digest
      and any hash_documents(_, hashed) returned actual {
        hashed.version == version
          and identical(actual, kept_digests)
          and kit_digest(hashed, actual) == digest
      }
  }

  draft = database.state().kit(name)
  draft.check_version(version)
  file_digests = hash_documents(files, draft) catch io.Error(failure) {
    // A later version may have been approved meanwhile, which removes the files it doesn't need.
    database.state().kit(name).check_version(version)
    fail failure
  }

  if kit_digest(draft, file_digests) != digest { fail Rejection.mismatch }
  approved = database.change(rules.no_caller(), (state, tx) => {
    state.change_kit(name, kit => kit.approve(version, digest, tx.now, file_digests))
    state.kit(name)
  })

  files.remove(draft.uploads().difference(approved.uploads()).keys())
  "OK {approved.version} {approved.revision}"
}

// Returns the checksums of the draft's documents, by path.
fn hash_documents(files: Uploads, draft: Kit) -> Map<Text, Digest> {
  claim if succeeds {
    every document in draft.drafted() { result.has(document.name.path) }
  }

  claim if succeeds {
    every path, digest in result {
      any Uploads.digest(_, extents) returned actual {
        actual == digest and is_file(draft, path, extents)
      }
    }
  }

  var digests = Map<Text, Digest>()
  for document in draft.draft_documents() {
    digests[document.name.path] = files.digest(document.draft_extents())
  }

  digests
}

spec fn is_file(draft: Kit, path: Str, extents: [Extent]) -> Bool {
  any document in draft.drafted() {
    document.name.path == path and document.is_stored_in(extents)
  }
}

fn kit_digest(kit: Kit, file_digests: Map<Text, Digest>) -> Digest? {
  if kit.is_folder { folder_digest(file_digests) } else { file_digests.get("") }
}

// Lists every office, including those that have never connected.
fn status(state: State, name: KitName, offices: [Text]) -> Text {
  kit = state.kit(name)
  kit.check_approved()
  lines = offices.map(
    office => replies.status_line(office, state.progress_of(name, office).standing(kit))
  )
  replies.multiline("OK {kit.revision}", lines)
}
