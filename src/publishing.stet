// What approvals and releases do to the edition, byte by byte. This is only for claims.
part of kit

pub spec fn Kit.draft(self) -> [DraftByte] { @documents.flat_map(document => document.draft()) }

pub spec fn Kit.edition(self) -> [EditionByte] { edition_of(@documents) }

spec fn edition_of(list: [Document]) -> [EditionByte] {
  list.flat_map(document => document.edition())
}

// This is true of a new kit, and every change keeps it so. As a claim on the type, it would be
// tested for each pair of bytes whenever a kit is read from disk.
pub spec fn Kit.is_valid(self) -> Bool { has_unique_addresses(@edition(), @published_size) }

// An address that had been given out still has the same byte, or none.
pub spec fn Kit.keeps_addresses(self, earlier: Kit) -> Bool {
  @published_size >= earlier.published_size and every byte in @edition() {
    if byte.address is some(address) and address < earlier.published_size {
      earlier.edition().has(byte)
    }
  }
}

// Unless the revision goes up, offices have nothing new to fetch or to assemble.
pub spec fn Kit.announces_changes(self, earlier: Kit) -> Bool {
  @revision > earlier.revision
    or (@revision == earlier.revision
      and @digest == earlier.digest
      and @published_size == earlier.published_size
      and pieces.only_delays(earlier.edition(), @edition()))
}

// Only an approval changes the edition's bytes or its checksum, or brings a release forward.
pub spec fn Kit.keeps_embargoes(self, earlier: Kit, now: Moment) -> Bool {
  is_approval(earlier.draft(), @edition(), now)
    or (@digest == earlier.digest and releases_nothing_early(earlier.edition(), @edition(), now))
}

spec fn releases_nothing_early(before: [EditionByte], after: [EditionByte], now: Moment) -> Bool {
  after.size == before.size and every i, byte in after {
    byte.upload == before[i].upload
      and byte.offset == before[i].offset
      and if before[i].withheld_until is some(until) and now < until {
        byte.address == before[i].address and pieces.outlasts(byte.withheld_until, until)
      } else {
        true
      }
  }
}

// The edition is the draft's bytes. Those that are marked until after `now` are withheld until
// then, and the rest are published.
spec fn is_approval(draft: [DraftByte], edition: [EditionByte], now: Moment) -> Bool {
  edition.size == draft.size and every i, byte in edition {
    byte.upload == draft[i].upload
      and byte.offset == draft[i].offset
      and if draft[i].marked_until is some(time) and now < time {
        byte.withheld_until == time and byte.address is none
      } else {
        byte.address is not none
      }
  }
}

pub spec fn Kit.has_holes(self) -> Bool { @edition().any(byte => byte.address is none) }

pub spec fn Kit.approved_digest(self) -> Digest? { @digest }

pub proof fn Kit.digest_is_public_when_whole(self) {
  claim @public_digest() == if @has_holes() { none } else { @approved_digest() }
}
