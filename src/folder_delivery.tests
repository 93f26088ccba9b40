// The office's program, with a kit of named files.
import server/scenarios { host, HostProcess, wait }
import ./clients { acme, ask, change, evening, logo, news, pass, start_office, with_folder }

with scenarios

// Every file in the office's folder, with its text.
fn delivered(out: Str = "out") -> List<(Text, Text)> {
  paths = host("oslo").edit_disk(disk => disk.files.keys()).sorted()
  paths.filter_map(path => (copy try path.strip_prefix("{out}/"), try host("oslo").read_file(path)))
}

fn standing() -> Text { ask("ann", "STATUS kit").lines()[2].cut(' ').0 }

fn run_office() -> HostProcess {
  office = start_office("oslo", out: "out")
  wait(2s)
  office
}

test "each file appears as soon as it's whole" {
  with_folder([acme], () => {
    office = run_office()
    expect delivered() == [logo] and standing() == "READY"
    pass(1h)
    expect delivered() == [logo, news] and standing() == "READY"
    pass(2h)
    expect office.wait_for_exit(1s) == 0
    expect delivered() == [acme, logo, news] and standing() == "COMPLETE"
  })
}

test "a file that comes out of hiding is delivered even if it's empty, but not if it has a hole" {
  with_folder([acme, ("z/z", "")], () => {
    change(["MARK kit/acme.txt # 6 9 {evening}"])
    _ = run_office()
    pass(3h)
    expect delivered() == [logo, news, ("z/z", "")] and standing() == "READY"
  })
}

test "a release doesn't read or write a file that's in place, even after a new connection" {
  with_folder([acme], () => {
    office = run_office()
    host("oslo").write_file("out/img/logo.svg", "LOCO")
    scenarios.kill()
    scenarios.start([])
    pass(3h)
    expect office.wait_for_exit(10s) == 0
    expect delivered() == [acme, ("img/logo.svg", "LOCO"), news]
  })
}

test "a file isn't delivered with a damaged cache's bytes" {
  with_folder([acme], () => {
    _ = run_office()
    host("oslo").write_file("cache/kit/bytes", "LOGOWe bux  now")
    pass(1h)
    expect delivered() == [logo, news]
  })
}

test "the office's folder is made if need be, even if every file is hidden" {
  clients.with_folder_draft(() => {
    change([logo, news].map(file => "HIDE kit/{file.0} # {evening}"))
    (out, starts_early) = each(("out", true), ("new/out", false), ("new/out/", true))
    if starts_early { _ = start_office("oslo", out: out) }
    change(["APPROVE kit # {clients.folder_digest([logo, news])}"])
    if not starts_early { _ = start_office("oslo", out: out) }
    wait(5s)
    expect standing() == "READY"
      and host("oslo").edit_disk(disk => disk.is_folder(out.trim_suffix("/")))
    pass(9h)
    expect delivered(out.trim_suffix("/")) == [logo, news]
  })
}

test "an office that can't put a file in place doesn't report" {
  with_folder([acme], () => {
    obstacle = each("out", "out/img", "out/img/logo.svg/mine")
    host("oslo").write_file(obstacle, "mine")
    expect run_office().wait_for_exit(1s) == 1
    expect standing() == "BEHIND" and host("oslo").read_file(obstacle) == "mine"
  })
}
