// Checksums, for both the server and the office's program.
import codec
import sha256

pub type Digest = [u8; 32]  // SHA-256

pub fn parse_digest(word: Str) -> Digest? {
  bytes = try codec.from_hex(word)
  var digest: Digest = [0; 32]
  if bytes.size != digest.size { return none }
  for i, byte in bytes { digest[i] = byte }
  digest
}

// A folder kit's checksum, from those of its files in order. It hashes what sha256sum would print.
pub fn folder_digest(file_digests: Map<Text, Digest>) -> Digest {
  sha256.sha256(file_digests.map((path, digest) => "{codec.hex(digest)}  {path}\n").join(""))
}
