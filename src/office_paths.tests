// Where the office's cache and output are, and what happens when they're moved.
import file_details
import io
import server/scenarios { host, wait }
import ./clients { delivered, logo, news, pass, standing, start_office, with_folder }

with scenarios

fn on_office_disk(steps: fn() fails io.Error) {
  host("oslo").run_function(() => steps() catch e { panic("{e}") })
}

// The names of all the office's files, folders and links.
fn everything() -> List<Text> {
  var names = List<Text>()
  on_office_disk(() => {
    names = io.walk(".", _ => true).map(entry => copy entry.name)
  })

  names
}

fn expect_refusal(cache: Str, out: Str) {
  before = everything()
  office = start_office("oslo", out: out, cache: cache)
  expect office.wait_for_exit(1s) == 1 and office.stderr().contains("inside")
  expect everything() == before and standing() == "BEHIND"
}

fn expect_delivery(cache: Str, out: Str, real_out: Str) {
  expect start_office("oslo", out: out, cache: cache).wait_for_exit(2s) == 0
  expect delivered(real_out).filter(file => not "/{file.0}".contains("/.")) == [logo, news]
}

test "an office refuses a cache and an output that are the same, or inside each other" {
  with_folder([], () => {
    pass(1h)
    expect_refusal(".", "kit")
    expect_refusal("out", "out")
    expect_refusal("cache", ".")
    expect_refusal("cache", "cache/kit/x")
    on_office_disk(() => {
      io.make_folders("cache/kit")
      file_details.make_symlink("cache/kit", "link")
    })

    expect_refusal("cache", "link")
    expect_delivery(each(".", "out/.cache"), "out", "out")
  })
}
