// Parses the lines that clients send. README.md lists the commands.
import time
import ./digests { Digest, parse_digest }
import ./kit { Addresses, max_kit_bytes, Span }
import ./paths { FilePath }

pub const max_line_size = 512

pub type KitName = Text where is_kit_name(it)

fn is_kit_name(text: Str) -> Bool {
  1 <= text.size <= 64 and text.bytes.all(c => c is 'a'..='z' | '0'..='9' | '-')
}

pub type EditorCommand =
  | create(name: KitName, is_folder: Bool)
  | add(name: KitName, path: FilePath, version: Int)
  | remove(name: KitName, path: FilePath, version: Int)
  | hide(name: KitName, path: FilePath, version: Int, release: Moment)
  | unhide(name: KitName, path: FilePath, version: Int)
  | replace(name: KitName, span: Span, size: Size)  // That many bytes follow the line.
  | mark(name: KitName, span: Span, release: Moment)
  | unmark(name: KitName, span: Span)
  | outline(name: KitName)
  | list(name: KitName)
  | approve(name: KitName, version: Int, digest: Digest)
  | status(name: KitName)

pub fn parse_editor_command(line: [u8]) -> EditorCommand? {
  match (try line.utf8()).words().list() {
    ["CREATE", name] => :create(try KitName.of(name), is_folder: false)
    ["FOLDER", name] => :create(try KitName.of(name), is_folder: true)
    ["ADD", target, version] =>
      :add(try parse_kit(target), try parse_path(target), try version.parse_digits(10))
    ["REMOVE", target, version] =>
      :remove(try parse_kit(target), try parse_path(target), try version.parse_digits(10))
    ["HIDE", target, version, release] => :hide(
      try parse_kit(target),
      try parse_path(target),
      try version.parse_digits(10),
      try time.parse(release),
    )
    ["UNHIDE", target, version] =>
      :unhide(try parse_kit(target), try parse_path(target), try version.parse_digits(10))
    ["EDIT", target, version, from, to, size] => :replace(
      try parse_kit(target),
      try parse_span(target, version, from, to),
      try parse_offset(size),
    )
    ["MARK", target, version, from, to, release] => :mark(
      try parse_kit(target),
      try parse_span(target, version, from, to),
      try time.parse(release),
    )
    ["UNMARK", target, version, from, to] =>
      :unmark(try parse_kit(target), try parse_span(target, version, from, to))
    ["OUTLINE", name] => :outline(try KitName.of(name))
    ["LIST", name] => :list(try KitName.of(name))
    ["APPROVE", name, version, digest] =>
      :approve(try KitName.of(name), try version.parse_digits(10), try parse_digest(digest))
    ["STATUS", name] => :status(try KitName.of(name))
    else => none
  }
}

pub type OfficeCommand =
  | sync(name: KitName, address: Size, revision: Int, limit: Size?)
  | check(name: KitName, range: Addresses)
  | fetch(name: KitName, range: Addresses)
  | kind(name: KitName)
  | have(name: KitName, address: Size)
  | done(name: KitName, revision: Int, digest: Digest)

pub fn parse_office_command(line: [u8]) -> OfficeCommand? {
  match (try line.utf8()).words().list() {
    ["SYNC", name, address, revision] =>
      :sync(try KitName.of(name), try parse_address(address), try revision.parse_digits(10), none)
    ["SYNC", name, address, revision, limit] => :sync(
      try KitName.of(name),
      try parse_address(address),
      try revision.parse_digits(10),
      try parse_address(limit),
    )
    ["CHECK", name, revision, from, to] =>
      :check(try KitName.of(name), try parse_addresses(revision, from, to))
    ["FETCH", name, revision, from, to] =>
      :fetch(try KitName.of(name), try parse_addresses(revision, from, to))
    ["KIND", name] => :kind(try KitName.of(name))
    ["HAVE", name, address] => :have(try KitName.of(name), try parse_address(address))
    ["DONE", name, revision, digest] =>
      :done(try KitName.of(name), try revision.parse_digits(10), try parse_digest(digest))
    else => none
  }
}

fn parse_address(word: Str) -> Size? { Size.of(try word.parse_digits(10)) }

fn parse_addresses(revision: Str, from: Str, to: Str) -> Addresses? {
  Addresses {
    revision: if revision == "-" { none } else { try revision.parse_digits(10) },
    from: try parse_address(from),
    to: try parse_address(to),
  }
}

// A target is `kit` or `kit/path`.
fn parse_kit(target: Str) -> KitName? { KitName.of(target.cut('/').0) }

fn parse_path(target: Str) -> FilePath? { FilePath.of(try target.cut('/').1) }

fn parse_span(target: Str, version: Str, from: Str, to: Str) -> Span? {
  Span {
    version: try version.parse_digits(10),
    path: if target.has('/') { try parse_path(target) } else { "" },
    from: try parse_offset(from),
    to: try parse_offset(to),
  }
}

fn parse_offset(word: Str) -> Size? {
  number = try word.parse_digits(10)
  if number <= max_kit_bytes { Size.of(number) } else { none }
}
