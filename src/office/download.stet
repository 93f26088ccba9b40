// Fetches the bytes of a plan that the cache lacks.
import error
import io
import ./cache { Cache, Damaged }
import ./client { Client, StalePlan }
import ./plans { Plan }
import ./schedule { Schedule }

// `meanwhile` runs before each wait for a frame. If nothing is lacking, it never runs.
pub fn fetch_lacking(
  edit server: Client,
  edit preloaded: Cache,
  plan: Plan,
  meanwhile: fn(Cache) fails Damaged | io.Error | error.Error,
) {
  edition = plan.addresses()
  preloaded.follow_edition(edition)
  lacking = plan.map_assemblies(assembly => preloaded.lacking_of(assembly.runs))

  // In a plain kit, there's nothing that could overtake a download.
  schedule = Schedule(edition, lacking, is_paced: plan.contents is :folder(_), Clock.monotonic())
  var download = Download { schedule, revision: plan.revision }
  download.start(edit server)
  while download.is_under_way() {
    {
      meanwhile(preloaded)
      download.receive(edit server, edit preloaded)
    } catch e {
      is_connection_good = e is Damaged(_) | StalePlan(_) | io.Error(_)
      if is_connection_good {
        download.keep_what_was_requested(edit server, edit preloaded)
      }

      fail e
    }

    download.request_more(edit server)
  }

  preloaded.save()
}

type Download { schedule: Schedule, revision: Size }

// The first requests are for any revision, so that a busy editor can't stop all progress. An empty
// one then finds out if the plan is stale.
fn Download.start(edit self, edit server: Client) {
  first = @schedule.next_requests()
  if first.is_empty() { return }
  server.request_bytes(none, first)
  server.request_bytes(@revision, [@schedule.empty_request()])
}

fn Download.is_under_way(self) -> Bool { @schedule.open_requests > 0 }

fn Download.request_more(edit self, edit server: Client) {
  server.request_bytes(@revision, @schedule.next_requests())
}

// Reads one frame of a reply, or its end.
fn Download.receive(edit self, edit server: Client, edit preloaded: Cache) {
  next = server.next_frame() catch StalePlan(stale) {
    @schedule.end_request()
    fail stale
  }

  frame = next else return @schedule.end_request()
  @schedule.count_frame(frame.bytes.size, Clock.monotonic())
  preloaded.add(frame.address, frame.bytes)
}

fn Download.keep_what_was_requested(edit self, edit server: Client, edit preloaded: Cache) {
  while @is_under_way() {
    @receive(edit server, edit preloaded) catch StalePlan(_) {}
  }
}
