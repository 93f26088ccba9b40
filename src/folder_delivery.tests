// The office's program, with a kit of named files.
import server/scenarios { host, HostProcess, wait }
import ./clients {
  acme, add_file, ask, change, delivered, downloaded_during, evening, folder_digest, logo, news,
  pass, run_office, standing, start_office, with_folder,
}
import ./office_paths { befall }

with scenarios

test "each file appears as soon as it's whole" {
  with_folder([acme], () => {
    office = run_office()
    expect delivered() == [logo] and standing() == "READY"
    pass(1h)
    expect delivered() == [logo, news] and standing() == "READY"
    pass(2h)
    expect office.wait_for_exit(1s) == 0
    expect delivered() == [acme, logo, news] and standing() == "COMPLETE"
  })
}

test "a file that comes out of hiding is delivered even if it's empty, but not if it has a hole" {
  with_folder([acme, ("z/z", "")], () => {
    change(["MARK kit/acme.txt # 6 9 {evening}"])
    _ = run_office()
    pass(3h)
    expect delivered() == [logo, news, ("z/z", "")] and standing() == "READY"
  })
}

test "a release doesn't read or write a file that's in place, even after a new connection" {
  with_folder([acme], () => {
    office = run_office()
    host("oslo").write_file("out/img/logo.svg", "LOCO")
    scenarios.kill()
    scenarios.start([])
    pass(3h)
    expect office.wait_for_exit(10s) == 0
    expect delivered() == [acme, ("img/logo.svg", "LOCO"), news]
  })
}

test "a file isn't delivered with a damaged cache's bytes" {
  with_folder([acme], () => {
    _ = run_office()
    host("oslo").write_file("cache/kit/bytes", "LOGOWe bux  now")
    pass(1h)
    expect delivered() == [logo, news]
  })
}

test "the office's folder is made if need be, even if every file is hidden" {
  clients.with_folder_draft(() => {
    change([logo, news].map(file => "HIDE kit/{file.0} # {evening}"))
    (out, starts_early) = each(("out", true), ("new/out", false), ("new/out/", true))
    if starts_early { _ = start_office("oslo", out: out) }
    change(["APPROVE kit # {folder_digest([logo, news])}"])
    if not starts_early { _ = start_office("oslo", out: out) }
    wait(5s)
    expect standing() == "READY"
      and host("oslo").edit_disk(disk => disk.is_folder(out.trim_suffix("/")))
    pass(9h)
    expect delivered(out.trim_suffix("/")) == [logo, news]
  })
}

test "an office that can't put a file in place doesn't report" {
  with_folder([acme], () => {
    obstacle = each("out", "out/img", "out/img/logo.svg/mine")
    host("oslo").write_file(obstacle, "mine")
    expect run_office().wait_for_exit(1s) == 1
    expect standing() == "BEHIND" and host("oslo").read_file(obstacle) == "mine"
  })
}

fn complete_kit() {
  pass(3h)
  expect run_office().wait_for_exit(1s) == 0
}

test "a second run mends what was changed, removes what was pulled back, and leaves the rest" {
  with_folder([acme], () => {
    complete_kit()
    host("oslo").write_file("out/news.txt", each("We buy Acne now", "", "We buy Acme now!"))
    if each(false, true) {
      host("oslo").edit_disk(disk => _ = disk.files.swap_remove("out/news.txt"))
    }

    host("oslo").write_file("out/mine.txt", "mine")
    change([
      "REMOVE kit/img/logo.svg #",
      "EDIT kit/acme.txt # 6 9 3\n$6m",
      "MARK kit/acme.txt # 6 9 {evening}",
      "APPROVE kit # {folder_digest([("acme.txt", "Price $6m"), news])}",
    ])

    expect downloaded_during(() => _ = run_office()) == ""
    expect delivered() == [("mine.txt", "mine"), news]
  })
}

test "a file may take a folder's name, and a folder a file's" {
  with_folder([acme], () => {
    pass(1h)
    _ = run_office()
    change(["REMOVE kit/img/logo.svg #", "REMOVE kit/news.txt #"])
    swapped: List<(Text, Text)> = [("img", "flat"), ("news.txt/a/b", "deep")]
    for (path, text) in swapped { add_file(path, text) }
    change(["APPROVE kit # {folder_digest(swapped + [acme])}"])
    expect delivered() == swapped
  })
}

test "a file at a path that the kit has dropped is left alone if the program didn't write it" {
  with_folder([acme], () => {
    complete_kit()
    change(["REMOVE kit/acme.txt #", "APPROVE kit # {folder_digest([logo, news])}"])
    for out in ["other", "out"] {
      host("oslo").write_file("{out}/acme.txt", "mine")
      expect start_office("oslo", out: out).wait_for_exit(2s) == 0
      expect delivered(out) == [("acme.txt", "mine"), logo, news]
      expect run_office().wait_for_exit(1s) == 0
      expect not delivered().has(acme)
    }
  })
}

test "whatever fails, no file is half written, and a later run leaves just the edition's" {
  with_folder([("a/b", "deep")], () => {
    office = run_office()
    simulate(() => pass(3h))
    office.signal(:kill)
    for file in delivered().filter(it => not "/{it.0}".contains("/.")) {
      expect [("a/b", "deep"), logo, news].has(file)
    }

    scenarios.close("ann")
    clients.sign_in_editor("ann")
    change([
      "REMOVE kit/a/b #",
      "REMOVE kit/news.txt #",
      "ADD kit/a #",
      "APPROVE kit # {folder_digest([("a", ""), logo])}",
    ])
    expect run_office().wait_for_exit(1m) == 0
    expect delivered() == [("a", ""), logo]
  })
}

test "whatever fails while a file is being removed, a later run removes it" {
  with_folder([], () => {
    complete_kit()
    change(["REMOVE kit/img/logo.svg #", "APPROVE kit # {folder_digest([news])}"])
    simulate(run_office).signal(:kill)
    expect run_office().wait_for_exit(1m) == 0
    expect delivered() == [news]
  })
}

test "a kit with no files is an empty folder" {
  with_folder([], () => {
    if each(false, true) { complete_kit() }
    change([
      "REMOVE kit/img/logo.svg #",
      "REMOVE kit/news.txt #",
      "APPROVE kit # {folder_digest([])}",
    ])
    expect run_office().wait_for_exit(1s) == 0
    expect delivered() == [] and host("oslo").edit_disk(disk => disk.is_folder("out"))
    expect standing() == "COMPLETE"
  })
}

test "two of an office's programs share a cache at the same time" {
  with_folder([], () => {
    expect ask("ann", "CREATE p") == "OK 0"
    expect clients.send("ann", "EDIT p 0 0 0 9\nPrice $5m") == "OK 1\n"
    expect ask("ann", "MARK p 1 6 9 {clients.ten_oclock}") == "OK 2"
    expect ask("ann", "APPROVE p 2 {clients.digest("Price $5m")}") == "OK 3 1"
    programs = [start_office("oslo", out: "price", kit: "p"), run_office()]
    pass(1h)
    for program in programs { expect program.wait_for_exit(1s) == 0 }
    expect delivered() == [logo, news] and host("oslo").read_file("price") == "Price $5m"
  })
}

test "a damaged address file stops the program until the cache is deleted" {
  with_folder([], () => {
    run_office().signal(:kill)
    expect standing() == "READY"
    host("oslo").write_file("cache/kit/address", "")
    stopped = run_office()
    expect stopped.wait_for_exit(1s) == 1 and stopped.stderr().contains("address file is damaged")
    expect delivered() == [logo]

    befall("cache", :delete)
    office = run_office()
    pass(1h)
    expect office.wait_for_exit(1s) == 0 and delivered() == [logo, news]
  })
}
