// The server's disk has no free space, so it can only save what fits in the store's reserve.
import server/scenarios { kill, main_host, start }
import ./clients {
  acme, ask, evening, frame, noon, pass, receive, send, sign_in_office, with_folder,
}

with scenarios

fn set_free_space(bytes: Int) { main_host().edit_disk(disk => disk.free_bytes = bytes) }

fn maybe_restart_with_space() {
  if each(true, false) { return }
  kill()
  set_free_space(1 << 30)
  start([])
}

test "a span can be postponed on a full disk" {
  with_folder([], () => {
    set_free_space(0)
    expect ask("ann", "MARK kit/news.txt 6 7 11 {noon}") == "OK 7"
    maybe_restart_with_space()
    sign_in_office("lima")
    expect send("lima", "SYNC kit 15 1\n") == ""
    pass(2h)
    expect receive("lima") == ""
    pass(1h)
    expect receive("lima").starts_with(frame(15, "Acme"))
  })
}

test "a hidden file can be postponed on a full disk" {
  with_folder([acme], () => {
    pass(1h)
    set_free_space(0)
    expect ask("ann", "HIDE kit/acme.txt 9 {evening}") == "OK 10"
    maybe_restart_with_space()
    sign_in_office("lima")
    expect send("lima", "SYNC kit 19 2\n") == ""
    pass(7h)
    expect receive("lima") == ""
    pass(1h)
    expect receive("lima").starts_with(frame(19, "Price $5m") + "PLAN 3 12\nFILE acme.txt\n")
  })
}
