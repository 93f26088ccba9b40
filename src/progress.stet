// How far one office has got with one kit.
import server/store
import ./digests { Digest }
import ./kit { Kit }
import ./layouts

// Addresses are never reused, so an office that has all of an edition's bytes below some address
// has all of every later edition's too. Late edits therefore leave this record true.
pub type Progress { address: Size = 0, pub readonly assembled_revision: Int? = none }

pub Progress is store.Row

pub fn Progress.new() -> Progress {
  claim result.address == 0 and result.assembled_revision is none

  Progress {}
}

pub type Standing =
  | behind(missing_size: Int)
  | ready     // It has every byte that it can have so far.
  | complete  // It has assembled the approved edition.

pub fn Progress.standing(self, kit: Kit) -> Standing {
  claim (result is :complete) == @is_complete(kit)
  claim if result is :behind(size) {
    size > 0 and size == @lacking(kit)
  } else {
    @lacking(kit) == 0
  }

  missing_size = kit.missing_size(@address)
  if missing_size > 0 { return :behind(missing_size) }
  if @assembled_revision == kit.revision { :complete } else { :ready }
}

spec fn Progress.lacking(self, kit: Kit) -> Int {
  layouts.count_from(layouts.layout(kit.edition()), @address)
}

spec fn Progress.is_complete(self, kit: Kit) -> Bool {
  @assembled_revision == kit.revision and @lacking(kit) == 0
}

pub fn Progress.report_address(edit self, kit: Kit, address: Size) {
  claim succeeds == (kit.revision != 0 and address <= kit.published_size)
  claim if succeeds { @address == address } else { self == old self }

  // Having the bytes doesn't make an office complete.
  claim @assembled_revision
    == if succeeds and @lacking(kit) > 0 { none } else { old @assembled_revision }

  kit.check_address(address)
  @address = address

  // An office that has lost some of its bytes has to show again that its copy is right.
  if kit.missing_size(address) > 0 { @assembled_revision = none }
}

pub fn Progress.report_assembled(edit self, kit: Kit, revision: Int, digest: Digest) {
  claim succeeds
    == (revision == kit.revision
      and revision != 0
      and not kit.has_edition_secret()
      and kit.approved_digest() == digest)
  claim if succeeds and kit.is_valid() { @is_complete(kit) }
  claim if fails { self == old self }

  proof kit.digest_is_public_when_whole()
  proof layouts.joining_keeps_addresses(kit.edition().map(byte => byte.address), kit.published_size)
  kit.check_assembled(revision, digest)
  @address = kit.published_size
  @assembled_revision = revision
}
