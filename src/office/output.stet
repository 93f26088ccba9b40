// Where the kit goes: a file or a folder. Only a plan shows which it has to be.
import io
import ./cache { Cache }
import ./out_folder { OutFolder }
import ./places
import ./plans { Plan, PlannedFile }

pub type Output {
  path: Path,
  missing_parent: io.Error? = none,
  is_file: Bool = false,
  folder: OutFolder? = none,
}

// Fails if the path suits neither kind of kit. A folder kit would make any folders that are
// missing.
pub fn Output.new(path: Path) -> Output {
  if path.text().ends_with("/") { io.make_folders(path) }
  trial: Path = if io.stat(path)?.kind == :folder { "{path}/.rehearsal" } else { path }
  check_writable(trial) catch e {
    if e.reason is not :missing { fail e }
    return Output { path, missing_parent: e }
  }

  Output { path }
}

// A missing parent is probably a typo, unless the kit has turned out to be a folder. Call this
// before waiting to connect again, since nobody may be watching by the time that a plan comes.
pub fn Output.check_parent(self) {
  if @missing_parent is some(failure) and not @was_usable() { fail failure }
}

data Rehearsed {}

// Begins a save and abandons it, so that a bad path shows now and not at the release.
fn check_writable(path: Path) {
  io.save_with(path, _ => fail Rehearsed {}) catch Rehearsed(_) {}
}

pub fn Output.was_usable(self) -> Bool { @is_file or @is_folder() }

pub fn Output.is_folder(self) -> Bool { @folder is not none }

// Does all that a plan calls for that needs none of its bytes.
pub fn Output.prepare(edit self, plan: Plan, preloaded: Cache) {
  preloaded.places.check_apart()
  :folder(files) = plan.contents else return @prepare_file()
  if @folder?.is_at(@path) != true {
    @folder = OutFolder.open(places.target_of(@path), preloaded.places.cache())
  }

  if edit @folder is some(folder) { folder.remove_unwanted(files) }
}

fn Output.prepare_file(edit self) {
  check_writable(@path) catch e {
    if e.reason is not :missing or not @is_file { fail e }

    // Its folder has gone. The program's limits only let it make that on the way to the path.
    io.make_folders(@path)
    io.remove(@path)
  }

  (@is_file, @folder) = (true, none)
}

// Puts one of a folder kit's files in place, if it's whole.
pub fn Output.place(edit self, plan: Plan, file: PlannedFile, preloaded: Cache) {
  if @folder?.is_at(@path) != true { @prepare(plan, preloaded) }
  if edit @folder is some(folder) { folder.place(file, preloaded) }
}

// Puts all that's whole in place. A file is left as it was unless its checksum is right.
pub fn Output.place_all(edit self, plan: Plan, preloaded: Cache) {
  for file in plan.files_by_size() { @place(plan, file, preloaded) }
  if plan.contents is :plain(assembly) and plan.digest is some(digest) {
    io.save_with(@path, add => preloaded.assemble(assembly.runs, digest, add))
  }
}

// Whether all that's whole is still at the place that the path names.
pub fn Output.has_in_place(self, plan: Plan) -> Bool {
  folder = @folder
    else return plan.digest is none or (io.stat(@path) is some(found) and found.kind is not :folder)

  plan.files().all(file => file.digest is none or folder.has_in_place(file)) and folder.is_at(@path)
}
