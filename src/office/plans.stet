// The server's assembly instructions, as an office holds them.
import io
import ../digests { Digest, folder_digest }
import ../paths { FilePath }
import ./addresses { AddressSet, Run }

// How to put one file together.
pub data Assembly { runs: List<Run> = [], hole_count: Int = 0 }

pub fn Assembly.size(self) -> Int { @runs.sum(run => run.size) }

pub fn Assembly.fits(self, found: io.Stat?) -> Bool {
  found is some(stat) and stat.kind is :file and stat.size == @size()
}

pub fn Assembly.has_steps(self) -> Bool { not @runs.is_empty() or @hole_count > 0 }

// `digest` is none while it has holes.
pub data PlannedFile { path: FilePath, assembly: Assembly = Assembly {}, digest: Digest? = none }

pub type Contents = plain(Assembly) | folder(List<PlannedFile>)

// `digest` is the whole kit's. It's none while anything is withheld.
pub data Plan { revision: Size, contents: Contents, digest: Digest? }

// A plain kit has no named files.
pub fn Plan.files(self) -> [PlannedFile] {
  match @contents {
    :plain(_) => []
    :folder(files) => files
  }
}

// They're written in this order, so that a video doesn't hold up the others.
pub fn Plan.files_by_size(self) -> List<PlannedFile> {
  @files().sorted_by(file => file.assembly.size())
}

pub fn Plan.map_assemblies<T: Owned>(self, look: fn(Assembly) -> T) -> List<T> {
  match @contents {
    :plain(assembly) => [look(assembly)]
    :folder(files) => files.map(file => look(file.assembly))
  }
}

pub fn Plan.addresses(self) -> AddressSet {
  AddressSet(@map_assemblies(assembly => copy assembly.runs).join([]))
}

pub fn Plan.hole_count(self) -> Int { @map_assemblies(assembly => assembly.hole_count).sum() }

// Whether a folder kit's plan agrees with itself. If so, checking each file checks the whole kit.
pub fn is_sound_folder(files: [PlannedFile], kit_digest: Digest?) -> Bool {
  var digests = Map<Text, Digest>()
  for index, file in files {
    if index > 0 and files[index - 1].path >= file.path { return false }
    if (file.digest is none) != (file.assembly.hole_count > 0) { return false }
    if file.digest is some(digest) { digests[file.path] = digest }
  }

  expected = kit_digest else return true
  digests.size == files.size and folder_digest(digests) == expected
}
