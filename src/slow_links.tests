// The office's program on a slow link, when some files take long to download.
import net
import tasks
import server/scenarios { host, HostProcess, move_clock, wait }
import ./clients {
  add_file, approve, change, delivered, downloaded_during, folder_digest, logo, make_draft,
  make_folder, news, number_at, run_office, standing, start_office, ten_oclock, with_programs,
}
import ./office/main as office_program
import ./office_paths { befall, Mishap }

with scenarios

const link_rate = 400_000  // Bytes a second.

// Passes one connection at a time to the server, slowly. It prints how many of each chunk's bytes
// are `~`, since `traffic_during` cuts large frames short.
fn run_link() -> u8 {
  listener = net.listen("0.0.0.0", 8090) catch _ { return 1 }
  while listener.next_client() is :ok(client) {
    server = net.connect("server", 8090) catch _ { return 1 }
    tasks.cancel_when(() => relay(server, client), () => relay(client, server))
  }

  0
}

fn relay(from: net.Conn, to: net.Conn) {
  {
    while from.next() is some(bytes) {
      _ = tasks.sleep(1s * bytes.size / link_rate)
      Console.print("{bytes.count(byte => byte == '~')}")
      to.add(bytes)
    }
  } catch _ {}
}

fn run_program(name: Str) -> u8 {
  if name == "link" { run_link() } else { office_program.main() }
}

// Runs a scene in which an office can also reach the server through the machine "link".
fn with_link(scene: fn(HostProcess)) {
  with_programs(run_program, () => {
    link = host("link").start_command("", program: "link")
    wait(1s)
    scene(link)
  })
}

fn with_slow_office(scene: fn(HostProcess, HostProcess)) {
  with_link(link => {
    make_folder([])
    office = start_office("oslo", out: "out", server: "link")
    wait(2s)
    scene(office, link)
  })
}

// It takes 12 s to download.
fn video() -> Text { "~".repeat(12 * link_rate) }

fn video_bytes_sent(link: HostProcess) -> Int {
  link.stdout().lines().sum(line => number_at(line, 0))
}

// What holds a video back until the news is released.
type Embargo = unmarked | hidden | marked | one_byte
type Seconds = Int where 0 <= it <= 3

test "whatever else is downloading, the news comes and a dropped file goes within five seconds" (
  embargoes: (Embargo, Embargo?),
  is_video_first: Bool,
  lead: Seconds,
) {
  set_time_limit(120s)
  with_slow_office((office, link) => {
    var files: List<(Text, Text)> = [news]
    for index, drawn in [some(embargoes.0), embargoes.1] {
      embargo = drawn else continue
      path = if is_video_first == (index == 0) { "a.mp4" } else { "z.mp4" }
      files.push((path, video()))
      add_file(path, video())
      match embargo {
        :unmarked => {}
        :hidden => change(["HIDE kit/{path} # {ten_oclock}"])
        :marked => change(["MARK kit/{path} # 1 {video().size} {ten_oclock}"])
        :one_byte => change(["MARK kit/{path} # 1 2 {ten_oclock}"])
      }
    }

    change(["REMOVE kit/img/logo.svg #", "APPROVE kit # {folder_digest(files)}"])
    wait(1s * lead)
    move_clock(1h)
    wait(5s)
    expect delivered() == [news] and standing() == "BEHIND"

    expect office.wait_for_exit(22s) == 0 and delivered() == files.sorted()
    expect video_bytes_sent(link) == (files.size - 1) * video().size
  })
}

// Approves a video that's unmarked, and returns the kit's files.
fn add_video() -> List<(Text, Text)> {
  files: List<(Text, Text)> = [logo, news, ("video.mp4", video())]
  add_file("video.mp4", video())
  change(["APPROVE kit # {folder_digest(files)}"])
  files
}

test "an office that's killed with the news but only part of a video carries on from there" {
  with_slow_office((office, _) => {
    files = add_video()
    move_clock(1h)
    wait(5s)
    office.signal(:kill)
    expect delivered() == [logo, news]

    downloaded = downloaded_during(() => { expect run_office().wait_for_exit(1s) == 0 })
    expect downloaded.size < video().size and not downloaded.contains("Acme")
    expect delivered() == files
  })
}

test "a download gets each byte once, and keeps going, even if its plans keep going stale" {
  with_slow_office((_, link) => {
    host("oslo").set_disk_fault(:slow(1s))
    checksum = folder_digest(add_video())
    for _ in 0..60 {
      change(["APPROVE kit # {checksum}"])
      wait(700ms)
    }

    expect video_bytes_sent(link) == video().size
  })
}

test "the news doesn't wait for a video that has to be fetched again" {
  with_slow_office((office, _) => {
    files = add_video()
    wait(14s)
    host("oslo").write_file("cache/kit/bytes", "")
    move_clock(1h)
    wait(3s)
    expect delivered() == files and standing() == "BEHIND"
    expect office.wait_for_exit(15s) == 0
  })
}

test "a plain kit isn't written if it was pulled back while it downloaded" {
  with_link(link => {
    make_draft("Acme{video()}")
    approve(1, "Acme{video()}")
    _ = start_office("oslo", server: "link")
    wait(2s)
    change(["EDIT kit # 0 4 4\nAcme", "MARK kit # 0 4 {ten_oclock}"])
    approve(4, "Acme{video()}")
    wait(15s)
    expect standing() == "READY" and host("oslo").read_file("kit.bin") is none
    expect video_bytes_sent(link) == video().size
  })
}

test "an office completes if its cache or its folder goes during a download" {
  set_time_limit(120s)
  with_slow_office((office, link) => {
    files = add_video()
    move_clock(1h)
    wait(5s)
    path = each("cache", "out")
    befall(path, each(Mishap.all))
    expect office.wait_for_exit(30s) == 0 and delivered() == files
    if path == "out" { expect video_bytes_sent(link) == video().size }
  })
}
