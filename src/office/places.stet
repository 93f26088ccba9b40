// Where a kit's cache and output go, and the rule that keeps their files from replacing each other.
import error
import file_details
import io

pub data Places { caches: Path, kit: Text, out: Path }

pub fn Places.cache(self) -> Path { "{target_of(@caches)}/{@kit}" }

// If the cache would overlap the output, this fails and leaves nothing behind.
pub fn Places.make_cache(self) {
  @check_apart()

  // A link that led nowhere may lead to the new folders.
  new_folders = [@cache(), @caches].filter(folder => not io.exists(folder))
  io.make_private_folders(@cache())
  @check_apart() catch e {
    for folder in new_folders { _ = io.remove_folder_if_empty(folder) }
    fail e
  }
}

pub fn Places.check_apart(self) {
  (cache, out) = (@cache(), target_of(@out))
  if io.is_within(out, cache) or (io.is_within(cache, out) and not is_hidden_in(cache, out)) {
    fail error.other("--out and the kit's cache are the same, or one is inside the other")
  }
}

// Follows a link, even if what it leads to doesn't exist yet.
pub fn target_of(path: Path) -> Path {
  file_details.resolve_link(path) catch io.Error { reason: :denied | :missing, .. } { path }
}

// Whether a name on the way down from `out` starts with a dot, as none in a kit can. It may not
// exist yet, and a link's name doesn't count.
fn is_hidden_in(cache: Path, out: Path) -> Bool {
  existing = io.list_names(out) catch io.Error { reason: :missing, .. } { [] }
  for name in existing + cache.display().split('/').map(part => copy part) {
    below = out.inside(name) else continue
    if io.stat_no_follow(below)?.kind is not none | some(:folder) { continue }
    if io.is_within(cache, below) { return name.starts_with(".") or is_hidden_in(cache, below) }
  }

  false
}
