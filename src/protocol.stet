// Parses the lines that clients send. README.md lists the commands.

pub const max_line_size = 512

pub type KitName = Text where is_kit_name(it)

fn is_kit_name(text: Str) -> Bool {
  1 <= text.size <= 64 and text.bytes.all(c => c is 'a'..='z' | '0'..='9' | '-')
}

pub type EditorCommand = create(kit: KitName)

pub fn parse_editor_command(line: [u8]) -> EditorCommand? {
  match (try line.utf8()).words().list() {
    ["CREATE", kit] => :create(try KitName.of(kit))
    else => none
  }
}
