// Where the kit goes: a file or a folder. Only a plan shows which it has to be.
import io
import ./cache { Cache }
import ./out_folder { OutFolder }
import ./places
import ./plans { Plan, PlannedFile }

pub type Output { path: Path, state: OutputState }

type OutputState =
  | undecided                 // No plan has come yet.
  | missing_parent(io.Error)  // The same, and the folder above the path didn't exist.
  | file
  | folder(OutFolder)

// Fails if the path suits neither kind of kit. A folder kit would make any folders that are
// missing.
pub fn Output.new(path: Path) -> Output {
  if path.text().ends_with("/") { io.make_folders(path) }
  trial: Path = if io.stat(path)?.kind == :folder { "{path}/.rehearsal" } else { path }
  check_writable(trial) catch e {
    if e.reason is not :missing { fail e }
    return Output { path, state: :missing_parent(e) }
  }

  Output { path, state: :undecided }
}

// A missing parent is probably a typo, unless the kit has turned out to be a folder. Call this
// before waiting to connect again, since nobody may be watching by the time that a plan comes.
pub fn Output.check_parent(self) {
  if @state is :missing_parent(failure) { fail failure }
}

data Rehearsed {}

// Begins a save and abandons it, so that a bad path shows now and not at the release.
fn check_writable(path: Path) {
  io.save_with(path, _ => fail Rehearsed {}) catch Rehearsed(_) {}
}

pub fn Output.was_usable(self) -> Bool { @state is :file | :folder(_) }

pub fn Output.is_folder(self) -> Bool { @state is :folder(_) }

// Does all that a plan calls for that needs none of its bytes.
pub fn Output.prepare(edit self, plan: Plan, preloaded: Cache) {
  preloaded.places.check_apart()
  :folder(files) = plan.contents else return @prepare_file()
  if @has_folder_at_path() {
    @folder().remove_unwanted(files)
  } else {
    @open_folder(files, preloaded)
  }
}

fn Output.prepare_file(edit self) {
  check_writable(@path) catch e {
    has_parent_gone = e.reason is :missing and @was_usable()
    if not has_parent_gone { fail e }
    make_folders_above(@path)
  }

  @state = :file
}

// package.stet only lets the program edit --out and what's inside it, so it can't ask for the
// parent by name. But making --out itself as a folder also makes those above it. Removing that
// last one then frees its name for the file.
fn make_folders_above(out: Path) {
  io.make_folders(out)
  io.remove(out)
}

fn Output.has_folder_at_path(self) -> Bool { @state is :folder(folder) and folder.is_at(@path) }

// Opens or makes the folder that the path names now, and clears it of what the plan doesn't want.
fn Output.open_folder(edit self, files: [PlannedFile], preloaded: Cache) {
  @state = :folder(OutFolder.open(places.target_of(@path), preloaded.places.cache()))
  @folder().remove_unwanted(files)
}

fn Output.folder(self) -> edit OutFolder {
  if edit @state is :folder(folder) { folder } else { panic("a folder's plan has been prepared") }
}

// Puts one of a folder kit's files in place, if it's whole.
pub fn Output.place(edit self, plan: Plan, file: PlannedFile, preloaded: Cache) {
  // The folder may have been moved or replaced since `prepare`.
  if not @has_folder_at_path() {
    preloaded.places.check_apart()
    @open_folder(plan.files(), preloaded)
  }

  @folder().place(file, preloaded)
}

// Puts all that's whole in place. A file is left as it was unless its checksum is right.
pub fn Output.place_all(edit self, plan: Plan, preloaded: Cache) {
  for file in plan.files_by_size() { @place(plan, file, preloaded) }
  if plan.contents is :plain(assembly) and plan.digest is some(digest) {
    io.save_with(@path, add => preloaded.assemble(assembly.runs, digest, add))
  }
}

// Whether all that's whole is still at the place that the path names.
pub fn Output.has_in_place(self, plan: Plan) -> Bool {
  :folder(files) = plan.contents
    else return plan.digest is none or (io.stat(@path) is some(found) and found.kind is not :folder)

  files.all(file => file.digest is none or @folder().has_in_place(file)) and @has_folder_at_path()
}
