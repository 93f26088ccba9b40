// Runs and sets of addresses.

pub data Run { address: Size, size: Size }

pub fn Run.end(self) -> Int { @address + @size }

pub fn run_between(from: Size, to: Size) -> Run { Run { address: from, size: to - from } }

// Its runs are in order. None is empty, and no two touch.
pub type AddressSet { pub readonly runs: List<Run> }

pub fn AddressSet.new(runs: [Run]) -> AddressSet {
  var joined = List<Run>()
  for run in runs.filter(it => it.size > 0).sorted_by(it => it.address) {
    if joined.last() is some(last) and run.address <= last.end() {
      joined[joined.size - 1] = run_between(last.address, max(last.end(), run.end()))
    } else {
      joined.push(run)
    }
  }

  AddressSet { runs: joined }
}

pub fn AddressSet.is_empty(self) -> Bool { @runs.is_empty() }

// The positions of the runs that overlap this one, from the first up to but not including the last.
fn AddressSet.overlapping(self, run: Run) -> (Size, Size) {
  if run.size == 0 { return (0, 0) }
  (
    @runs.partition_point(it => it.end() <= run.address),
    @runs.partition_point(it => it.address < run.end()),
  )
}

pub fn AddressSet.overlaps(self, run: Run) -> Bool {
  (from, to) = @overlapping(run)
  from < to
}

// The parts of the set that are inside a run.
pub fn AddressSet.within(self, run: Run) -> List<Run> {
  (from, to) = @overlapping(run)
  @runs[from..to].map(it => run_between(max(it.address, run.address), min(it.end(), run.end())))
}

pub fn AddressSet.remove(edit self, run: Run) {
  (from, to) = @overlapping(run)
  if from == to { return }

  (start, end) = (@runs[from].address, @runs[to - 1].end())
  @runs.remove_range(from, to)
  if run.end() < end { @runs.insert(from, run_between(run.end(), end)) }
  if start < run.address { @runs.insert(from, run_between(start, run.address)) }
}
