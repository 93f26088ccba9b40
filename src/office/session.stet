// What an office does on one connection: it waits for each plan, carries it out and reports.
import ./cache { Cache, Damaged }
import ./cache_check
import ./client { Client, Setback, StalePlan }
import ./download
import ./output { Output }
import ./plans { Plan }
import ./write_queue { WriteQueue }

// What an office has of a kit. It lasts from one connection to the next.
pub unique type Office { pub cache: Cache, pub out: Output }

// Returns once the approved edition is in the output, and the server knows that.
pub fn Office.follow(edit self, edit server: Client) {
  // Since the last connection, the server may have been wiped or restored.
  @cache.distrust()

  var revision = 0
  loop {
    plan = @wait_for_plan(edit server, revision)
    @cache.save()
    revision = plan.revision
    {
      @deliver(edit server, plan)
      @report(edit server, plan)
      if plan.digest is not none { return }
    } catch StalePlan(_) {}  // The next plan carries on with any download or check.
  }
}

fn Office.wait_for_plan(edit self, edit server: Client, last_revision: Size) -> Plan {
  server.request_news(@cache.address, last_revision)
  loop {
    news = server.next_news(is_known_folder: @out.is_folder())
    if news is :waiting and @cache.has_moved() { fail Setback.moved }
    @cache.reopen_if_moved()
    match take news {
      :waiting => {}
      :frame(frame) => @cache.add(frame.address, frame.bytes)
      :plan(plan) => return plan
    }
  }
}

// Puts all that's whole in the output. It trusts the cache at first, so that the news doesn't wait
// for a check. That's safe, since a file is only put in place if its checksum is right.
fn Office.deliver(edit self, edit server: Client, plan: Plan) {
  @out.prepare(plan, @cache)
  @fetch_and_place(edit server, plan) catch Damaged(_) {
    @cache.distrust()
    return @check_and_mend(edit server, plan)
  }

  // A complete kit's checksums have covered every byte. Any other's leave out what has holes.
  if plan.digest is none and not @cache.unchecked.is_empty() { @check_and_mend(edit server, plan) }
}

fn Office.check_and_mend(edit self, edit server: Client, plan: Plan) {
  cache_check.forget_wrong_bytes(edit server, edit @cache, plan.revision)
  @fetch_and_place(edit server, plan)
}

// Fetches what the cache lacks, and puts each file in place as soon as it's whole.
fn Office.fetch_and_place(edit self, edit server: Client, plan: Plan) {
  var queue = WriteQueue(plan, Clock.monotonic())
  download.fetch_lacking(edit server, edit @cache, plan, so_far => {
    now = Clock.monotonic()
    while queue.pop_ready(so_far, now) is some(file) { @out.place(plan, file, so_far) }
  })

  @out.place_all(plan, @cache)
}

fn Office.report(self, edit server: Client, plan: Plan) {
  if not @out.has_in_place(plan) { fail Setback.moved }
  if plan.digest is some(digest) {
    server.report_assembled(plan.revision, digest)
    Console.print("revision {plan.revision} is complete")
  } else {
    server.report_address(@cache.checked_address())
    holes = plan.hole_count().with_noun("hole", "holes")
    Console.print("revision {plan.revision} is preloaded, with {holes}")
  }
}
