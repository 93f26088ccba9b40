// The office's side of one connection.
import io
import ./addresses { Run }
import ./cache { Cache, Damaged }
import ./client { Client, Setback, StalePlan }
import ./output { Output }
import ./plans { Plan }
import ./schedule { Schedule }

// The office may have this much of its cache left to read before it hears of a release.
const check_size = 16 << 20

// Nothing is downloaded while a file is written, so larger ones give the others a head start.
const small_file_size = 16 << 20
const head_start = 1s

// Returns once the approved edition is in `out`, and the server knows that.
pub fn follow(edit server: Client, edit preloaded: Cache, edit out: Output) {
  // Since the last connection, the server may have been wiped or restored.
  preloaded.distrust()

  var revision = 0
  loop {
    server.request_news(preloaded.address, revision)
    plan = receive_news(edit server, edit preloaded)
    preloaded.save()
    revision = plan.revision
    {
      deliver(edit server, edit preloaded, plan, edit out)
      if not out.has_in_place(plan) { fail Setback.moved }
      if plan.kit.digest is some(digest) {
        server.report_assembled(revision, digest)
        return Console.print("revision {revision} is complete")
      }

      server.report_address(preloaded.checked_address())
      Console.print(
        "revision {revision} is preloaded, with {plan.hole_count().with_noun("hole", "holes")}"
      )
    } catch StalePlan(_) {}  // The news comes first, and then the check carries on.
  }
}

// Puts all that's whole in `out`. A complete kit's checksums cover every byte, so then a sound
// cache needs no other check.
fn deliver(edit server: Client, edit preloaded: Cache, plan: Plan, edit out: Output) {
  is_folder = is_folder_kit(edit server, plan, out)
  if is_folder and not plan.is_sound_folder() { fail Setback.garbled }
  out.prepare(plan, is_folder, preloaded)
  download(edit server, edit preloaded, plan, edit out) catch Damaged(_) {
    preloaded.distrust()
    check_cache(edit server, plan.revision, edit preloaded)
    download(edit server, edit preloaded, plan, edit out)
  }

  if plan.kit.digest is none and not preloaded.unchecked.is_empty() {
    check_cache(edit server, plan.revision, edit preloaded)
    download(edit server, edit preloaded, plan, edit out)
  }
}

// Fetches what the cache lacks, and puts each file in place as soon as it's whole.
fn download(edit server: Client, edit preloaded: Cache, plan: Plan, edit out: Output) {
  edition = plan.addresses()
  preloaded.follow_edition(edition)
  assemblies = plan.files.map(file => copy file.assembly) + [plan.kit]
  lacking = assemblies.map(assembly => preloaded.lacking_of(assembly.runs))

  // In a plain kit, there's nothing that could overtake a download.
  var schedule = Schedule(edition, lacking, is_paced: out.is_folder(), Clock.monotonic())
  run_schedule(edit server, edit preloaded, plan, edit out, edit schedule) catch e {
    if e is not Damaged(_) | StalePlan(_) | io.Error(_) { fail e }

    // The connection is still good, so it keeps the bytes that are on their way.
    while schedule.open_requests > 0 {
      receive_fetched(edit server, edit preloaded, edit schedule) catch StalePlan(_) {}
    }

    fail e
  }

  preloaded.save()
  out.place_all(plan, preloaded)
}

fn run_schedule(
  edit server: Client,
  edit preloaded: Cache,
  plan: Plan,
  edit out: Output,
  edit schedule: Schedule,
) {
  // The first requests are for any revision, so that a busy editor can't stop all progress. An
  // empty one then finds out if the plan is stale.
  first = schedule.next_requests()
  if first.is_empty() { return }
  server.request_bytes(none, first)
  server.request_bytes(plan.revision, [schedule.empty_request()])

  start = Clock.monotonic()
  var waiting = plan.files.sorted_by(file => file.assembly.size())
  while schedule.open_requests > 0 {
    max_size = if Clock.monotonic() - start < head_start {
      small_file_size
    } else {
      Int.max_value()
    }

    while waiting.find_where(
      file => preloaded.has_all(file.assembly.runs) and file.assembly.size() <= max_size
    ) is some(at) {
      out.place(plan, waiting.remove(at), preloaded)
    }

    receive_fetched(edit server, edit preloaded, edit schedule)
    server.request_bytes(plan.revision, schedule.next_requests())
  }
}

// Reads one frame of a reply to FETCH, or its end.
fn receive_fetched(edit server: Client, edit preloaded: Cache, edit schedule: Schedule) {
  next = server.next_frame() catch StalePlan(stale) {
    schedule.end_request()
    fail stale
  }

  frame = next else return schedule.end_request()
  schedule.count_frame(frame.bytes.size, Clock.monotonic())
  preloaded.add(frame.address, frame.bytes)
}

fn is_folder_kit(edit server: Client, plan: Plan, out: Output) -> Bool {
  if not plan.files.is_empty() { return true }
  if plan.kit.has_steps() { return false }

  // A plan with no lines at all is for a folder whose files are all hidden.
  if plan.kit.digest is none or out.is_folder() { return true }

  // An empty folder has the same plan as an empty file.
  server.is_folder_kit()
}

// Compares the unchecked bytes with the server's, and forgets those that are wrong.
fn check_cache(edit server: Client, revision: Size, edit preloaded: Cache) {
  var has_reported = false
  while preloaded.unchecked.runs.first() is some(unchecked) {
    range = Run { ..unchecked, size: min(unchecked.size, check_size) }
    server.request_checksums(revision, range)
    if find_wrong_bytes(edit server, preloaded) is some(wrong) {
      Log.line("fetching {wrong.size} bytes again, since the cache doesn't match the kit")
      preloaded.forget(wrong)

      // An earlier run may have reported these bytes.
      if not has_reported { server.report_address(preloaded.checked_address()) }
      has_reported = true
    }

    preloaded.set_checked(range)
  }
}

// Reads the reply to CHECK, and returns one run that covers all the checksums that don't match.
fn find_wrong_bytes(edit server: Client, preloaded: Cache) -> Run? {
  var wrong: Run? = none
  while server.next_checksum() is some((run, digest)) {
    if preloaded.matches(run, digest) { continue }
    start = wrong?.address else run.address
    wrong = Run { address: start, size: run.end() - start }
  }

  wrong
}

fn receive_news(edit server: Client, edit preloaded: Cache) -> Plan {
  loop {
    news = server.next_news()
    if news is :waiting and preloaded.has_moved() { fail Setback.moved }
    preloaded.reopen_if_moved()
    match take news {
      :waiting => {}
      :frame(frame) => preloaded.add(frame.address, frame.bytes)
      :plan(plan) => return plan
    }
  }
}
