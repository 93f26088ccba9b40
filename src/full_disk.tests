// The server's disk has no free space, so it can only save what fits in the store's reserve.
import server/scenarios { kill, main_host, start }
import ./clients {
  acme, add_file, ask, change, evening, folder_digest, frame, logo, news, noon, pass, receive, send,
  sign_in_office, ten_oclock, with_folder,
}

with scenarios

fn set_free_space(bytes: Int) { main_host().edit_disk(disk => disk.free_bytes = bytes) }

fn maybe_restart_with_space() {
  if each(true, false) { return }
  kill()
  set_free_space(1 << 30)
  start([])
}

test "a span can be postponed on a full disk" {
  with_folder([], () => {
    set_free_space(0)
    expect ask("ann", "MARK kit/news.txt 6 7 11 {noon}") == "OK 7"
    maybe_restart_with_space()
    sign_in_office("lima")
    expect send("lima", "SYNC kit 15 1\n") == ""
    pass(2h)
    expect receive("lima") == ""
    pass(1h)
    expect receive("lima").starts_with(frame(15, "Acme"))
  })
}

test "a hidden file can be postponed on a full disk" {
  with_folder([acme], () => {
    pass(1h)
    set_free_space(0)
    expect ask("ann", "HIDE kit/acme.txt 9 {evening}") == "OK 10"
    maybe_restart_with_space()
    sign_in_office("lima")
    expect send("lima", "SYNC kit 19 2\n") == ""
    pass(7h)
    expect receive("lima") == ""
    pass(1h)
    expect receive("lima").starts_with(frame(19, "Price $5m") + "PLAN 3 12\nFILE acme.txt\n")
  })
}

// Every other byte of a hidden file is marked, so its kit shrinks a lot when they're released.
fn add_many_secrets() {
  text = "x".repeat(400)
  add_file("many", text)
  change(["HIDE kit/many # {ten_oclock}"])
  for i in 0..200 {
    expect ask("ann", "MARK kit/many {9 + i} {2 * i} {2 * i + 1} {ten_oclock}") == "OK {10 + i}"
  }

  change(["APPROVE kit # {folder_digest([logo, news, ("many", text)])}"])
}

test "however little space is left, no release goes out that couldn't have been postponed" {
  set_time_limit(120s)
  with_folder([], () => {
    add_many_secrets()
    set_free_space(0)

    // Reports use up a little of the reserve, and requests that delay nothing use the rest.
    for i in 0..15 * each(0..10) { expect ask("oslo", "HAVE kit {i % 2}") == "OK" }
    request = each("MARK kit/many # 0 400", "HIDE kit/many #")
    var version = 210
    while ask("ann", "{request.replace("#", "{version}")} {ten_oclock}") == "OK {version + 1}" {
      version += 1
    }

    pass(1h)
    expect ask("oslo", "SYNC kit 15 0").starts_with("PLAN 2 ")
    set_free_space(1 << 30)
    scenarios.wait(10s)
    expect ask("oslo", "SYNC kit 15 0").starts_with("DATA 15 404 ")
  })
}
