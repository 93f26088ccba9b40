// Changes a kit while its listing waits for a turn to read. A scene can't, since reading takes no
// time there.
import io
import system { FakeDisk }
import tasks
import server/rules
import server/saved_state
import server/slots
import ./clients { digest }
import ./kit { Kit, Span }
import ./listings { make_listing }
import ./paths { FilePath }
import ./pieces { Extent, UploadId }
import ./rejection { Rejection }
import ./state { database }
import ./uploads { Uploads }

with Fs, Disk, FileInfo, FileControl = FakeDisk.new()
with saved_state.Store = database.open_in("data")

fn saved_kit() -> Kit { database.state().kit("kit") }

fn change(step: pure fn(edit Kit, Moment) fails Rejection uses nothing) {
  database.change(rules.no_caller(), (state, tx) => {
    state.change_kit("kit", kit => step(edit kit, tx.now))
  })
}

fn write(path: Str, from: Size, to: Size, text: Str) {
  version = saved_kit().version
  io.save("data/uploads/{version}", text)
  added = Extent { upload: UploadId(version), start: 0, size: text.size }
  change((kit, _) => kit.replace(Span { version, path, from, to }, added))
}

fn mark(path: Str, from: Size, to: Size) {
  change((kit, now) => kit.mark(Span { version: kit.version, path, from, to }, now + 1h, now))
}

fn remove(path: FilePath) { change((kit, _) => kit.remove(kit.version, path)) }

fn approve() {
  change((kit, now) => kit.approve(kit.version, [0; 32], now))
  Uploads.open("data").remove_all_except(saved_kit().uploads())
}

// Lists a kit at version 4, after `prepare` and while `meanwhile` runs.
fn listing(prepare: fn(), meanwhile: fn()) -> Text {
  files = Uploads.open("data")
  database.change(rules.no_caller(), (state, _) => state.create_kit("kit", is_folder: true))
  change((kit, _) => {
    kit.add(0, "logo")
    kit.add(1, "news")
  })

  write("logo", 0, 0, "LOGO")
  write("news", 0, 0, "Hello press")
  prepare()
  replies = tasks.all(
    () => {
      _ = tasks.sleep(1s)
      make_listing(files, "kit")
    },
    () => slots.run_when_free("listings", () => 1, forever, () => {
      _ = tasks.sleep(2s)
      meanwhile()
    }),
  )
  replies.0
}

fn line(path: Str, text: Str) -> Text { "{text.size} {digest(text)} {path}" }

fn logo() -> Text { line("logo", "LOGO") }

test "edits don't wait for a listing, which is right for the version that it names" {
  reply = listing(
    () => {},
    () => {
      write("news", 6, 11, "world")
      remove("logo")
      change((kit, _) => kit.add(kit.version, "more"))
    },
  )

  expect reply == "OK 4 2\n{logo()}\n{line("news", "Hello press")}"
}

test "what's marked or hidden during a listing gets no size or checksum, even if it's then deleted" {
  reply = listing(
    () => {},
    () => {
      if each(false, true) {
        mark("news", 6, 11)
      } else {
        change((kit, now) => kit.hide(kit.version, "news", now + 1h, now))
      }

      match each(0..3) {
        0 => write("news", 6, 11, "")
        1 => remove("news")
        else => {}
      }
    },
  )

  expect reply == "OK 4 2\n{logo()}\n- - news"
}

test "a marking in another file doesn't withhold one whose secret was deleted before" {
  reply = listing(
    () => {
      mark("news", 5, 11)
      write("news", 5, 11, "")
    },
    () => mark("logo", 0, 1),
  )
  expect reply == "OK 6 2\n- - logo\n{line("news", "Hello")}"
}

test "after an approval that removes its uploads, a listing moves on to the new version" {
  is_marked = each(false, true)
  reply = listing(
    () => {},
    () => {
      if is_marked { mark("news", 0, 11) }
      remove("news")
      write("logo", 0, 4, "New logo")
      approve()
    },
  )

  expect reply == "OK {if is_marked { 8 } else { 7 }} 1\n{line("logo", "New logo")}"
}

test "a file that can't be read has no checksum, and the others are still listed" {
  reply = listing(
    () => if each(false, true) {
      io.remove("data/uploads/2")
    } else {
      io.save("data/uploads/2", "LO")
    },
    () => {},
  )
  expect reply == "OK 4 2\n4 - logo\n{line("news", "Hello press")}"
}
