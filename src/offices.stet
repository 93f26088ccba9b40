// Carries out an office's commands.
import tasks
import server/listener { Connection, EndReason }
import server/rules
import server/saved_state
import ./downloads
import ./kit { Addresses, Kit }
import ./progress { Progress }
import ./protocol { KitName, OfficeCommand }
import ./rejection { Rejection }
import ./replies
import ./shipping { Parcel }
import ./state { database, State }
import ./uploads { chunk_size, Uploads }

const heartbeat_interval = 30s

pub fn run(edit connection: Connection, files: Uploads, office: Str, command: OfficeCommand) {
  claim never uses files except [read_parcels, saved_state.Store]

  // An office is sent nothing that secrecy.stet doesn't cover.
  claim before Connection.send(_, bytes) {
    bytes == "OK\n"
      or bytes == "WAITING\n"
      or (last replies.kind returned kind and bytes == kind.bytes + ['\n'])
      or (last replies.frames returned frames and bytes == frames)
      or (last replies.plan returned plan and bytes == plan.bytes + ['\n'])
  }

  match command {
    :sync(name, address, revision, limit) => {
      wait_for_news(edit connection, name, address, revision)
      send_news(edit connection, files, name, address, limit)
    }
    :check(name, range) => send_range(edit connection, files, name, range, :checksum)
    :fetch(name, range) => {
      connection.write_timeout = forever  // An office stops reading while it assembles a file.
      send_range(edit connection, files, name, range, :bytes)
    }
    :kind(name) => {
      kind = database.state().read_kit(name, kit => replies.kind(kit))
      connection.send("{kind}\n")
    }
    :have(name, address) => {
      record(name, office, (progress, kit) => progress.report_address(kit, address))
      connection.send("OK\n")
    }
    :done(name, revision, digest) => {
      record(name, office, (progress, kit) => progress.report_assembled(kit, revision, digest))
      connection.send("OK\n")
    }
  }
}

fn record(
  name: KitName,
  office: Str,
  change: pure fn(edit Progress, Kit) fails Rejection uses nothing,
) {
  database.change(rules.no_caller(), (state, tx) => {
    tx.allow_when_full()
    state.change_progress(name, office, change)
  })
}

// Waits until the office is behind, or sends something.
fn wait_for_news(edit connection: Connection, name: KitName, address: Size, revision: Int) {
  lacks_bytes = database.state().read_kit(name, kit => {
    kit.check_address(address)
    kit.missing_size(address) > 0
  })

  if lacks_bytes { return }

  while database.state().revision(name) == revision {
    news = database.watch(state => state.revision(name) != revision)
    connection.mark_idle()
    match connection.wait_for_input_or(news.key, heartbeat_interval, () => news.is_due()) {
      :condition_met => {}
      :input => return
      :timed_out => connection.send("WAITING\n")
    }
  }
}

// Sends the bytes that the office lacks, and then the instructions. It looks at the kit afresh for
// each chunk, so a long download follows late edits, and ends with the edition that's approved
// then. If more than `limit` bytes are left, it leaves them for the office to fetch.
fn send_news(
  edit connection: Connection,
  files: Uploads,
  name: KitName,
  address: Size,
  limit: Size?,
) {
  // It only sends from the kit as it was last saved, which `State.rules` has passed.
  claim before Kit.next_parcels(kit, _, _) {
    last saved_state.Database<State>.state returned saved and saved.has_kit(name, kit)
  }

  // Each chunk starts where the last one ended, as downloads.stet supposes.
  claim before Kit.next_parcels(_, from, max_bytes) {
    max_bytes > 0
      and ((Kit.next_parcels never called and from == address)
        or (last Kit.next_parcels returned parcels and from == downloads.next_address(parcels)))
  }

  // Frames are made from what was read for the parcels that the kit picked.
  claim before replies.frames(runs, body, _) {
    last Kit.next_parcels returned parcels
      and last shipping.runs(parcels) returned made
      and made == runs
      and last read_parcels(_, parcels) returned bytes
      and bytes == body
  }

  // The plan is for the very edition of which the office lacks nothing, or more than its limit.
  claim before replies.plan(kit) {
    last Kit.next_parcels(asked, from, _) returned parcels
      and identical(asked, kit)
      and (parcels.is_empty() or (limit is some(most) and kit.missing_size(from) > most))
  }

  var next = address
  loop {
    invariant (Kit.next_parcels never called and next == address)
      or (last Kit.next_parcels returned sent and next == downloads.next_address(sent))

    state = database.state()
    parcels = state.read_kit(name, kit => kit.next_parcels(next, chunk_size))
    is_too_much = limit is some(most) and state.read_kit(name, kit => kit.missing_size(next)) > most
    if parcels.is_empty() or is_too_much {
      plan = state.read_kit(name, kit => replies.plan(kit))
      return connection.send("{plan}\n")
    }

    next = parcels[parcels.size - 1].end()
    connection.send(replies.frames(shipping.runs(parcels), read_parcels(files, parcels)))

    // Sending to a fast office may never wait, and releases mustn't be held up by it.
    if not tasks.yield_now() { fail EndReason.aborted }
  }
}

// Sends frames for the published bytes in a range. If that names a revision, this gives up as soon
// as there's a newer one, so that the office can turn to the news. With the revision `-`, each
// chunk comes from whichever is current, and any bytes that it has dropped are skipped.
fn send_range(
  edit connection: Connection,
  files: Uploads,
  name: KitName,
  range: Addresses,
  detail: replies.Detail,
) {
  // As in a download, frames are made from the parcels that the last saved kit picked.
  claim before Kit.parcels_in(kit, _, _) {
    last saved_state.Database<State>.state returned saved and saved.has_kit(name, kit)
  }

  claim before replies.frames(runs, body, _) {
    last Kit.parcels_in returned parcels
      and last shipping.runs(parcels) returned made
      and made == runs
      and last read_parcels(_, parcels) returned bytes
      and bytes == body
  }

  var rest = range
  loop {
    // After a restart, every office checks its cache at once. Downloads don't queue behind that.
    uploads.wait_for_turn(if detail is :checksum { "checks" } else { "downloads" })
    parcels = database.state().read_kit(name, kit => {
      kit.check_addresses(rest)
      kit.parcels_in(rest, chunk_size)
    })

    last = parcels.last() else return connection.send("OK\n")
    rest.from = last.end()
    connection.send(replies.frames(shipping.runs(parcels), read_parcels(files, parcels), detail))
  }
}

fn read_parcels(files: Uploads, parcels: [Parcel]) -> List<u8> {
  claim before Uploads.read(_, extent) { parcels.any(parcel => parcel.extent == extent) }
  claim never uses files except [Uploads.read]

  var body = List<u8>()
  for parcel in parcels { body.append(files.read(parcel.extent)) }
  body
}
