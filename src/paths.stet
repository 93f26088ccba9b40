// The paths of a folder kit's files, for both the server and the office's program.

pub type FilePath = Text where 1 <= it.size <= 200 and it.split('/').all(is_part)

fn is_part(part: Str) -> Bool {
  not part.is_empty()
    and not part.starts_with(".")
    and part.bytes.all(c => c is 'a'..='z' | 'A'..='Z' | '0'..='9' | '.' | '-' | '_')
}

// Whether a folder can't have files at both paths.
pub fn clash(a: Str, b: Str) -> Bool { a == b or is_below(a, b) or is_below(b, a) }

fn is_below(path: Str, folder: Str) -> Bool {
  path.get(folder.size) == '/' and path.starts_with(folder)
}
