// Compares a cache with the server's checksums.
import ./addresses { Run }
import ./cache { Cache }
import ./client { Client }

// The office may have this much of its cache left to read before it hears of a release.
const check_size = 16 << 20

// Goes through the unchecked bytes, and leaves the cache lacking those that are wrong.
pub fn forget_wrong_bytes(edit server: Client, edit preloaded: Cache, revision: Size) {
  var has_reported = false
  while preloaded.unchecked.runs.first() is some(unchecked) {
    range = Run { ..unchecked, size: min(unchecked.size, check_size) }
    server.request_checksums(revision, range)
    if find_wrong_bytes(edit server, preloaded) is some(wrong) {
      Log.line("fetching {wrong.size} bytes again, since the cache doesn't match the kit")
      preloaded.forget(wrong)

      // An earlier run may have reported these bytes.
      if not has_reported { server.report_address(preloaded.checked_address()) }
      has_reported = true
    }

    preloaded.set_checked(range)
  }
}

// Reads the reply to CHECK, and returns one run that covers all the checksums that don't match.
fn find_wrong_bytes(edit server: Client, preloaded: Cache) -> Run? {
  var wrong: Run? = none
  while server.next_checksum() is some((run, digest)) {
    if preloaded.matches(run, digest) { continue }
    start = wrong?.address else run.address
    wrong = Run { address: start, size: run.end() - start }
  }

  wrong
}
