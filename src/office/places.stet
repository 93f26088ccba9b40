// Keeps a kit's files and its cache's from replacing each other.
import error
import file_details
import io

// Makes the kit's folder inside `caches`, and returns it. If that overlaps `out`, it fails and
// leaves nothing behind.
pub fn make_cache_folder(caches: Path, kit: Str, out: Path) -> Path {
  cache: Path = "{caches}/{kit}"
  check_apart(cache, out)

  // A link that led nowhere may lead to the new folders.
  new_folders = [cache, caches].filter(folder => not io.exists(folder))
  io.make_private_folders(cache)
  check_apart(cache, out) catch e {
    for folder in new_folders { _ = io.remove_folder_if_empty(folder) }
    fail e
  }

  cache
}

pub fn check_apart(cache: Path, out: Path) {
  // A plain kit is saved through a link, even if what that leads to doesn't exist yet.
  target = file_details.resolve_link(out) catch io.Error { reason: :denied | :missing, .. } { out }
  if io.is_within(target, cache)
      or (io.is_within(cache, target) and not is_hidden_in(cache, target)) {
    fail error.other("--out and the kit's cache are the same, or one is inside the other")
  }
}

// Whether a name on the way down from `out` starts with a dot, as none in a kit can. It may not
// exist yet, and a link's name doesn't count.
fn is_hidden_in(cache: Path, out: Path) -> Bool {
  existing = io.list_names(out) catch io.Error { reason: :missing, .. } { [] }
  for name in existing + cache.display().split('/').map(part => copy part) {
    below = out.inside(name) else continue
    if io.stat_no_follow(below)?.kind is not none | some(:folder) { continue }
    if io.is_within(cache, below) { return name.starts_with(".") or is_hidden_in(cache, below) }
  }

  false
}
