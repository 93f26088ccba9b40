// Where the office's cache and output are, and what happens when they're moved.
import file_details
import io
import sim
import server/scenarios { host, wait }
import ./clients {
  acme, change, delivered, downloaded_during, folder_digest, with_kit, logo, news, pass, run_office,
  standing, start_office, with_folder,
}

with scenarios

fn on_office_disk(steps: fn() fails io.Error) {
  host("oslo").run_function(() => steps() catch e { panic("{e}") })
}

// The names of all the office's files, folders and links.
fn everything() -> List<Text> {
  var names = List<Text>()
  on_office_disk(() => {
    names = io.walk(".", _ => true).map(entry => copy entry.name)
  })

  names
}

fn expect_refusal(cache: Str, out: Str) {
  before = everything()
  office = start_office("oslo", out: out, cache: cache)
  expect office.wait_for_exit(1s) == 1 and office.stderr().contains("inside")
  expect everything() == before and standing() == "BEHIND"
}

fn expect_delivery(cache: Str, out: Str, real_out: Str) {
  expect start_office("oslo", out: out, cache: cache).wait_for_exit(2s) == 0
  expect delivered(real_out).filter(file => not "/{file.0}".contains("/.")) == [logo, news]
}

test "an office refuses a cache and an output that are the same, or inside each other" {
  with_folder([], () => {
    pass(1h)
    expect_refusal(".", "kit")
    expect_refusal("out", "out")
    expect_refusal("cache", ".")
    expect_refusal("cache", "cache/kit/x")
    on_office_disk(() => {
      io.make_folders("cache/kit")
      file_details.make_symlink("cache/kit", "link")
    })

    expect_refusal("cache", "link")
    expect_delivery(each(".", "out/.cache"), "out", "out")
  })
}

test "without a token, the program makes neither its cache nor its output" {
  with_folder([], () => {
    before = everything()
    arguments = "--server server:8090 --kit kit --cache cache --out out"
    office = host("oslo").start_command(arguments, program: "office")
    expect office.wait_for_exit(1s) == 2 and office.stderr().contains("TOKEN")
    expect everything() == before
  })
}

table Part | text: Str {
  plain    | "a"
  kit      | "kit"
  dotted   | ".a"
}

type Parts = List<Part> where 1 <= it.size <= 3
type Few = Int where 0 <= it <= 3

fn path_of(parts: [Part]) -> Text { parts.map(part => part.text).join("/") }

// A link with this name stands for the first few parts, which then exist.
fn spell(parts: [Part], linked_count: Few, link: Str) -> Text {
  linked = parts.first_items(linked_count)
  if linked.is_empty() { return path_of(parts) }
  on_office_disk(() => {
    here = io.Folder.open_to_edit(".")
    here.make_folders(path_of(linked))
    file_details.make_symlink_below(here, link, path_of(linked))
  })

  "{link}/{path_of(parts[linked.size..])}".trim_suffix("/")
}

test "however they're spelled, a cache and an output are refused just when they could clash" (
  cache: Parts,
  out: Parts,
  linked_counts: (Few, Few),
) {
  with_folder([], () => {
    pass(1h)
    (cache_option, out_option) =
      (spell(cache, linked_counts.0, ".link"), spell(out, linked_counts.1, "link"))
    kit_cache = cache + [Part.kit]
    is_around = kit_cache.first_items(out.size) == out and not kit_cache[out.size..].has(:dotted)
    if is_around or out.first_items(kit_cache.size) == kit_cache {
      expect_refusal(cache_option, out_option)
    } else {
      expect_delivery(cache_option, out_option, path_of(out))
    }
  })
}

test "a link doesn't hide a cache, even if its name has a dot or it leads nowhere yet" {
  with_folder([], () => {
    (folder, link, target, cache, out) = each(
      ("out/a", "out/.a", "a", "out/.a", "out"),
      ("cache", "link", "cache/kit", "cache", "link"),
      ("cache/kit", "link", "cache/kit/x", "cache", "link"),
      ("other", "link", "cache/kit", "cache", "link"),
      ("other", "link", "cache", "cache", "link/kit"),
    )
    on_office_disk(() => {
      here = io.Folder.open_to_edit(".")
      here.make_folders(folder)
      file_details.make_symlink_below(here, link, target)
    })

    expect_refusal(cache, out)
  })
}

// ## Changes while the program runs

// What someone does to a file or folder at the office.
pub type Mishap = delete | move_away | swap_for_empty_folder | swap_for_copy

pub fn befall(path: Str, mishap: Mishap) {
  on_office_disk(() => {
    here = io.Folder.open_to_edit(".")
    kind = here.stat(path)?.kind else return
    if mishap is :delete { return here.remove_tree(path) }

    aside = "old{"er".repeat(here.list_names().count(name => name.starts_with("old")))}"
    here.rename(path, aside)
    if mishap is :move_away { return }
    if mishap is :swap_for_copy and kind is :file { return here.copy_file(aside, path) }
    here.make_folders(path)
    if mishap is :swap_for_empty_folder { return }
    for entry in here.subfolder(aside).walk(enter: _ => true) {
      if entry.stat.kind is :folder {
        here.make_folders("{path}/{entry.name}")
      } else {
        here.copy_file("{aside}/{entry.name}", "{path}/{entry.name}")
      }
    }
  })
}

test "the news goes into the folder that has the output's name by then" {
  with_folder([], () => {
    office = run_office()
    is_swapped = each(true, false)
    if is_swapped {
      befall("out", :swap_for_empty_folder)
    } else {
      befall("out/img/logo.svg", :delete)
    }

    pass(1h)
    expect office.wait_for_exit(1s) == 0 and standing() == "COMPLETE"
    expect delivered() == [logo, news]
    if is_swapped { expect delivered("old") == [logo] }
  })
}

test "an office exits at the release if its output has become a link to its cache" {
  with_folder([], () => {
    office = run_office()
    expect standing() == "READY"
    befall("out", :move_away)
    on_office_disk(() => file_details.make_symlink("cache/kit", "out"))
    pass(1h)
    expect office.wait_for_exit(1s) == 1
    expect office.stderr().contains("are the same, or one is inside the other")
    expect not everything().any(name => name.contains("news.txt"))
    expect clients.ask("ann", "STATUS kit").ends_with("BEHIND 4 oslo")
  })
}

type Operation = Int where 1 <= it <= 150

// Makes a release, and has the mishap happen before one of the file operations that follow.
fn pass_with_mishap(time: Duration, operation: Operation, path: Str, mishap: Mishap) -> Bool {
  (_, happened) = sim.pause_at_file_operation(
    operation,
    1m,
    () => pass(time),
    _ => {
      is_reported = Net.write.calls.last() is some(call)
        and (call.args.bytes.starts_with("HAVE") or call.args.bytes.starts_with("DONE"))
      if not is_reported { befall(path, mishap) }
    },
  )

  wait(10s)
  happened is not none
}

test "whenever its folder is moved, an office only reports with every whole file in place" (
  operation: Operation,
  mishap: Mishap,
  is_last_release: Bool,
) {
  hidden: List<(Text, Text)> = if is_last_release { [] } else { [acme] }
  with_folder(hidden, () => {
    _ = run_office()
    happened = pass_with_mishap(1h, operation, "out", mishap)
    expect standing() == "BEHIND" or delivered() == [logo, news]
    if operation > 100 { expect not happened }
  })
}

test "an office completes after its cache or its folder is deleted or replaced" {
  with_folder([], () => {
    office = run_office()
    (path, mishap) =
      each(("cache", Mishap.delete), ("cache", Mishap.swap_for_copy), ("out", Mishap.delete))
    befall(path, mishap)
    if each(false, true) { on_office_disk(() => io.make_folders("out")) }
    downloaded = downloaded_during(() => pass(1h))
    expect office.wait_for_exit(1s) == 0 and delivered() == [logo, news]
    if path == "out" or mishap is :swap_for_copy { expect downloaded == "Acme" }
  })
}

test "an office completes a plain kit after its cache is deleted" {
  with_kit(() => {
    office = run_office()
    befall("cache", :delete)
    pass(3h)
    expect office.wait_for_exit(1s) == 0
    expect host("oslo").read_file("out") == "We buy Acme for $5bn."
  })
}

table Place | path: Str {
  caches    | "cache"
  cache     | "cache/kit"
  bytes     | "cache/kit/bytes"
  address   | "cache/kit/address"
  above_out | "press"
  out       | "press/out"
  subfolder | "press/out/img"
}

type Mishaps = List<(Place, Mishap)> where 1 <= it.size <= 3

// The last mishap is during the release, and the others are before it.
fn expect_completion(mishaps: Mishaps, operation: Operation, is_folder: Bool) {
  with_either_kit(is_folder, () => {
    on_office_disk(() => io.make_folders("press"))
    office = start_office("oslo", out: "press/out")
    wait(2s)
    for index, (place, drawn) in mishaps {
      // A folder where a file has to go is an obstacle, for which the program exits.
      is_file = place is :bytes | :address or (place is :out and not is_folder)
      mishap = if is_file and drawn is :swap_for_empty_folder { Mishap.delete } else { drawn }

      // No program could notice a file that goes after it has looked at that one for the last time.
      if index < mishaps.size - 1 or place is :subfolder {
        befall(place.path, mishap)
      } else {
        _ = pass_with_mishap(3h, operation, place.path, mishap)
      }
    }

    pass(3h)
    expect office.wait_for_exit(1s) == 0 and standing() == "COMPLETE"
    if is_folder {
      expect delivered("press/out") == [logo, news]
    } else {
      expect host("oslo").read_file("press/out") == "We buy Acme for $5bn."
    }
  })
}

test "whatever goes missing during the wait or the release, an office completes by itself" (
  mishaps: Mishaps,
  operation: Operation,
  is_folder: Bool,
) {
  expect_completion(mishaps, operation, is_folder)
}

test "an office completes if its folder is deleted at any step of writing the news" {
  expect_completion([(:out, :delete)], each(1..=70), is_folder: true)
}

fn with_either_kit(is_folder: Bool, scene: fn()) {
  if is_folder { with_folder([], scene) } else { with_kit(scene) }
}

test "an office whose cache is deleted preloads again, long before the release" {
  is_folder = each(true, false)
  with_either_kit(is_folder, () => {
    office = run_office()
    befall("cache", :delete)
    wait(40s)
    expect downloaded_during(() => pass(3h)) == if is_folder { "Acme" } else { "Acme$5bn" }
    expect office.wait_for_exit(1s) == 0
  })
}

test "an office makes its folders again behind the links that its options name" {
  with_folder([], () => {
    on_office_disk(
      () => for name in ["cache", "out"] {
        io.make_folders("real/{name}")
        file_details.make_symlink_below(io.Folder.open_to_edit("."), name, "real/{name}")
      }
    )

    office = run_office()
    befall(each("real/cache", "real/out"), :delete)
    pass(1h)
    expect office.wait_for_exit(1s) == 0 and delivered("real/out") == [logo, news]
  })
}
