// Decides which bytes to ask for next, and how many. Whatever has been sent can't be overtaken, so
// an office asks for about a second's worth at a time. That still keeps a distant link busy.
import ./addresses { AddressSet, Run, run_between }

// The link's speed is averaged over this long, and three times as much is asked for.
const speed_interval = 400ms

const first_window = 1 << 20
const min_window = 64 << 10

// Files that lack this much between them are fetched in address order, which takes fewer requests.
const group_size = 256 << 10

// These fit in a socket's buffer, so sending them never waits for a server that's sending too.
const max_open_requests = 400

pub type Schedule {
  edition: AddressSet,
  wanted: Deque<Run>,  // The most urgent are first.
  is_paced: Bool,
  unsent: Deque<Run> = Deque(),
  pub readonly open_requests: Int = 0,
  awaited_size: Int = 0,
  recent_size: Int = first_window / 3,  // What arrives in a `speed_interval`.
  last_arrival: MonotonicTime,
}

// `files` has the runs that each file lacks. Those with the least left go first.
pub fn Schedule.new(
  take edition: AddressSet,
  files: [List<Run>],
  is_paced: Bool,
  now: MonotonicTime,
) -> Schedule {
  var groups = List<List<Run>>(), room = 0
  for runs in files.filter(it => not it.is_empty()).sorted_by(size_of) {
    if size_of(runs) > room {
      groups.push([])
      room = group_size
    }

    groups[groups.size - 1].extend(runs)
    room -= size_of(runs)
  }

  var wanted = Deque<Run>()
  for run in groups.flat_map(group => AddressSet(group).runs) { wanted.push_back(run) }
  Schedule { edition, wanted, is_paced, last_arrival: now }
}

fn size_of(runs: [Run]) -> Int { runs.sum(run => run.size) }

// Returns the ranges to fetch now, with a request for each.
pub fn Schedule.next_requests(edit self) -> List<Run> {
  // The server skips any bytes that a later edition has dropped.
  if @open_requests == 0 and @unsent.is_empty() { @awaited_size = 0 }

  window = if @is_paced { max(3 * @recent_size, min_window) } else { Size.largest() }
  if window - @awaited_size >= window / 4 { @fill(window) }

  var requests = List<Run>()
  while @open_requests < max_open_requests and @unsent.pop_front() is some(range) {
    requests.push(range)
    @open_requests += 1
  }

  requests
}

pub fn Schedule.empty_request(edit self) -> Run {
  @open_requests += 1
  Run { address: 0, size: 0 }
}

fn Schedule.fill(edit self, window: Int) {
  while @awaited_size < window and @wanted.pop_front() is some(run) {
    part = Run { ..run, size: min(run.size, window - @awaited_size) }
    if part != run { @wanted.push_front(run_between(part.end(), run.end())) }
    @awaited_size += part.size
    if @unsent.last() is some(last) and @can_join(last, part) {
      @unsent[@unsent.size - 1] = run_between(last.address, part.end())
    } else {
      @unsent.push_back(part)
    }
  }
}

// One request can span the addresses that the edition no longer uses.
fn Schedule.can_join(self, first: Run, second: Run) -> Bool {
  first.end() <= second.address and not @edition.overlaps(run_between(first.end(), second.address))
}

pub fn Schedule.count_frame(edit self, size: Size, now: MonotonicTime) {
  @awaited_size -= size
  interval = speed_interval + (now - @last_arrival)
  @recent_size = (@recent_size + size) * speed_interval.micros() / interval.micros()
  @last_arrival = now
}

pub fn Schedule.end_request(edit self) { @open_requests -= 1 }
