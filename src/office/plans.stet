// The server's assembly instructions, as an office holds them.
import io
import ../digests { Digest, listing_digest }
import ../paths { FilePath }
import ./addresses { AddressSet, Run }

// How to put one file together. `digest` is none while it has holes.
pub data Assembly { runs: List<Run> = [], hole_count: Int = 0, digest: Digest? = none }

pub fn Assembly.size(self) -> Int { @runs.sum(run => run.size) }

pub fn Assembly.fits(self, found: io.Stat?) -> Bool {
  found is some(stat) and stat.kind is :file and stat.size == @size()
}

pub fn Assembly.has_steps(self) -> Bool { not @runs.is_empty() or @hole_count > 0 }

pub data PlannedFile { path: FilePath, assembly: Assembly = Assembly {} }

// A folder kit has its steps in `files`, and only its checksum in `kit`.
pub data Plan { revision: Size, kit: Assembly = Assembly {}, files: List<PlannedFile> = [] }

pub fn Plan.addresses(self) -> AddressSet {
  AddressSet(@kit.runs + @files.flat_map(file => file.assembly.runs))
}

pub fn Plan.hole_count(self) -> Int {
  @kit.hole_count + @files.sum(file => file.assembly.hole_count)
}

// Whether a folder kit's plan agrees with itself. If so, checking each file checks the whole kit.
pub fn Plan.is_sound_folder(self) -> Bool {
  var digests = Map<Text, Digest>()
  for index, file in @files {
    if index > 0 and @files[index - 1].path >= file.path { return false }
    if (file.assembly.digest is none) != (file.assembly.hole_count > 0) { return false }
    if file.assembly.digest is some(digest) { digests[file.path] = digest }
  }

  if @kit.has_steps() { return false }
  expected = @kit.digest else return true
  @hole_count() == 0 and listing_digest(digests) == expected
}
