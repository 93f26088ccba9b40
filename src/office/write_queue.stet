// Decides when a folder kit's files are written, while others are still downloading.
import ./cache { Cache }
import ./plans { Plan, PlannedFile }

// Nothing is downloaded while a file is written, so larger ones give the others a head start.
const small_file_size = 16 << 20
const head_start = 1s

pub type WriteQueue { waiting: List<PlannedFile>, start: MonotonicTime }

pub fn WriteQueue.new(plan: Plan, now: MonotonicTime) -> WriteQueue {
  WriteQueue { waiting: plan.files_by_size(), start: now }
}

// Removes and returns the smallest file whose bytes have all come, unless it has to wait.
pub fn WriteQueue.pop_ready(edit self, preloaded: Cache, now: MonotonicTime) -> PlannedFile? {
  max_size = if now - @start < head_start { small_file_size } else { Int.max_value() }
  at = try @waiting.find_where(
    file => preloaded.has_all(file.assembly.runs) and file.assembly.size() <= max_size
  )
  @waiting.remove(at)
}
