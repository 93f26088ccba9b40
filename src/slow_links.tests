// The office's program on a slow link, when some files take long to download.
import server/scenarios { host, HostProcess, move_clock, wait }
import ./clients {
  add_file, change, delivered, downloaded_during, folder_digest, link_rate, logo, news, standing,
  ten_oclock, with_folder,
}

with scenarios

fn start_slow_office() -> HostProcess {
  _ = host("link").start_command("", program: "link")
  wait(1s)
  office = clients.start_office("oslo", out: "out", server: "link")
  wait(2s)
  office
}

// It takes 12 s to download.
fn video() -> Text { "v".repeat(12 * link_rate) }

// What holds a video back until the news is released.
type Embargo = unmarked | hidden | marked | one_byte
type Seconds = Int where 0 <= it <= 3

test "whatever else is downloading, the news comes and a dropped file goes within five seconds" (
  embargoes: (Embargo, Embargo?),
  is_video_first: Bool,
  lead: Seconds,
) {
  set_time_limit(120s)
  with_folder([], () => {
    office = start_slow_office()
    var files: List<(Text, Text)> = [news]
    for index, drawn in [some(embargoes.0), embargoes.1] {
      embargo = drawn else continue
      path = if is_video_first == (index == 0) { "a.mp4" } else { "z.mp4" }
      files.push((path, video()))
      add_file(path, video())
      match embargo {
        :unmarked => {}
        :hidden => change(["HIDE kit/{path} # {ten_oclock}"])
        :marked => change(["MARK kit/{path} # 1 {video().size} {ten_oclock}"])
        :one_byte => change(["MARK kit/{path} # 1 2 {ten_oclock}"])
      }
    }

    downloaded = downloaded_during(() => {
      change(["REMOVE kit/img/logo.svg #", "APPROVE kit # {folder_digest(files)}"])
      wait(1s * lead)
      move_clock(1h)
      wait(5s)
      expect delivered() == [news] and standing() == "BEHIND"
      expect office.wait_for_exit(22s) == 0
    })

    expect delivered() == files.sorted()
    expect downloaded.size == (files.size - 1) * video().size + "Acme".size
  })
}
