// The replies that describe a kit. The caller adds the newline that ends a text.
import codec
import sha256
import ./digests { Digest }
import ./documents { FileOutline, FilePlan, ListedFile }
import ./kit { Kit }
import ./listings { Checksums }
import ./outlines { Section }
import ./progress { Standing }
import ./shipping { Step }

// How much a frame gives of its bytes.
pub table Detail | word: Str {
  bytes          | "DATA"
  checksum       | "SUM"
}

// One frame for each run of addresses. `body` has all of their bytes, in order.
pub fn frames(runs: [Step], body: [u8], detail: Detail = :bytes) -> List<u8> {
  var reply = List<u8>(), start = 0
  for run in runs {
    :bytes(address, size) = run else panic("a download has no holes")
    bytes = body[start..start + size]
    reply.extend("{detail.word} {address} {size} {codec.hex(sha256.sha256(bytes))}\n")
    if detail is :bytes { reply.extend(bytes) }
    start += size
  }

  reply
}

pub fn plan(kit: Kit) -> Text {
  lines = if kit.is_folder {
    folder_lines(kit.file_plans())
  } else {
    step_lines(kit.instructions())
  }

  plan_text(kit.revision, lines, kit.public_digest())
}

fn plan_text(revision: Int, take lines: List<Text>, checksum: Digest?) -> Text {
  if checksum is some(digest) { lines.push("SHA256 {codec.hex(digest)}") }
  multiline("PLAN {revision}", lines)
}

fn folder_lines(plans: [FilePlan]) -> List<Text> {
  var lines = List<Text>()
  for file in plans {
    lines.push("FILE {file.path}")
    lines.append(step_lines(file.steps))
    if file.digest is some(digest) { lines.push("WHOLE {codec.hex(digest)}") }
  }

  lines
}

fn step_lines(steps: [Step]) -> List<Text> {
  steps.map(step => match step {
    :bytes(address, size) => "COPY {address} {size}"
    :hole => "HOLE"
  })
}

pub fn kind(kit: Kit) -> Text {
  kit.check_approved()
  if kit.is_folder { "OK FOLDER" } else { "OK PLAIN" }
}

pub fn outline(kit: Kit) -> Text { outline_text(kit.version, kit.outline()) }

fn outline_text(version: Int, outlined: [FileOutline]) -> Text {
  multiline("OK {version}", outlined.flat_map(outline_lines))
}

fn outline_lines(file: FileOutline) -> List<Text> {
  lines = file.sections.map(section_line)
  if file.hidden_until is some(release) { return ["HIDDEN {release} {file.path}"] + lines }
  if file.path.is_empty() { lines } else { ["FILE {file.path}"] + lines }
}

fn section_line(section: Section) -> Text {
  match section {
    :open(size) => "OPEN {size}"
    :hole(release) => "HOLE {release}"
    :unmarked => "UNMARKED"
  }
}

// The reply to LIST.
pub fn listing(version: Int, listed: [ListedFile], checksums: Checksums) -> Text {
  multiline("OK {version}", listed.map(file => listing_line(file, checksums)))
}

pub fn listing_line(file: ListedFile, checksums: Checksums) -> Text {
  ending = if file.path.is_empty() { "" } else { " {file.path}" }
  extents = file.extents else return "- -{ending}"
  checksum = checksums.get(extents).map(digest => codec.hex(digest)) else "-"
  "{extents.sum(extent => extent.size)} {checksum}{ending}"
}

pub fn status_line(office: Str, standing: Standing) -> Text {
  match standing {
    :behind(missing_size) => "BEHIND {missing_size} {office}"
    :ready => "READY 0 {office}"
    :complete => "COMPLETE 0 {office}"
  }
}

// A reply of several lines, whose first ends with the number of lines that follow it.
pub fn multiline(heading: Str, lines: [Text]) -> Text {
  var reply = "{heading} {lines.size}"
  for line in lines { reply.add("\n{line}") }
  reply
}
