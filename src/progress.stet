// How far one office has got with one kit.
import server/store
import ./kit { Digest, Kit }

// Addresses are never reused, so an office that has all of an edition's bytes below some address
// has all of every later edition's too. Late edits therefore leave this record true.
pub type Progress { address: Size = 0, assembled_revision: Int? = none }

pub Progress is store.Row

pub fn Progress.new() -> Progress { Progress {} }

pub type Standing =
  | behind(missing_size: Int)
  | ready     // It has every byte that it can have so far.
  | complete  // It has assembled the approved edition.

pub fn Progress.standing(self, kit: Kit) -> Standing {
  claim if result is :complete { @assembled_revision == kit.revision }

  missing_size = kit.missing_size(@address)
  if missing_size > 0 { return :behind(missing_size) }
  if @assembled_revision == kit.revision { :complete } else { :ready }
}

pub fn Progress.report_address(edit self, kit: Kit, address: Size) {
  kit.check_address(address)
  @address = address

  // An office that has lost some of its bytes has to show again that its copy is right.
  if kit.missing_size(address) > 0 { @assembled_revision = none }
}

pub fn Progress.report_assembled(edit self, kit: Kit, revision: Int, digest: Digest) {
  kit.check_assembled(revision, digest)
  @address = kit.published_size
  @assembled_revision = revision
}
