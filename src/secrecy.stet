// Proves that no reply about a kit depends on its secrets. Nothing calls this code.
import ./documents { Document }
import ./kit { Addresses, Kit }
import ./layouts { layout }
import ./listings { Checksums }
import ./outlines { is_marked_or_withheld_span, same_markings }
import ./pieces { DraftByte }
import ./progress { Progress }
import ./protocol { OfficeCommand }
import ./rejection { Rejection }
import ./replies
import ./shipping

// The kits have published the same addresses in the same order, with holes in the same places.
// What's in a hole may differ in its bytes, length, release times and number of pieces, and so may
// the checksums that cover it and the whole draft. Nothing is supposed of hidden files, except that
// both kits have something left to release.
spec fn look_alike(a: Kit, b: Kit) -> Bool {
  a.is_folder == b.is_folder
    and a.revision == b.revision
    and a.published_size == b.published_size
    and a.has_edition_secret()
    and b.has_edition_secret()
    and if a.is_folder {
      files_look_alike(a.public_documents(), b.public_documents())
    } else {
      layout(a.edition()) == layout(b.edition())
    }
}

spec fn files_look_alike(a: [Document], b: [Document]) -> Bool {
  a.size == b.size and every i in 0..a.size {
    a[i].name.path == b[i].name.path
      and layout(a[i].edition()) == layout(b[i].edition())
      and a[i].public_digest() == b[i].public_digest()
  }
}

pub proof fn plans_keep_secrets(a: Kit, b: Kit) {
  require look_alike(a, b)

  claim if replies.plan(a) returns first {
    if replies.plan(b) returns second { first == second }
  }

  // Neither kit gives out its checksum.
  a.digest_is_public_when_whole()
  b.digest_is_public_when_whole()
}

// This is about each frame's address and size. The claims on `offices.send_news` say what's in it.
pub proof fn frames_keep_secrets(a: Kit, b: Kit, from: Size, max_bytes: Size) {
  require look_alike(a, b), a.is_valid(), b.is_valid()

  spec (from_a, from_b) = (a.next_parcels(from, max_bytes), b.next_parcels(from, max_bytes))
  claim if shipping.runs(from_a) returns first {
    if shipping.runs(from_b) returns second { first == second }
  }

  // A limit holds them back from both or from neither.
  claim a.missing_size(from) == b.missing_size(from)

  same_addresses(a, b)
}

// The same goes for the frames of `offices.send_range`.
pub proof fn ranges_keep_secrets(a: Kit, b: Kit, range: Addresses, max_bytes: Size) {
  require look_alike(a, b), a.is_valid(), b.is_valid()

  spec (from_a, from_b) = (a.parcels_in(range, max_bytes), b.parcels_in(range, max_bytes))
  claim if shipping.runs(from_a) returns first {
    if shipping.runs(from_b) returns second { first == second }
  }

  same_addresses(a, b)
}

pub proof fn status_keeps_secrets(a: Kit, b: Kit, progress: Progress) {
  require look_alike(a, b)

  claim progress.standing(a) == progress.standing(b)

  same_addresses(a, b)
}

// An office's request is accepted or gets the same rejection, and the same progress is recorded.
pub proof fn rejections_keep_secrets(a: Kit, b: Kit, progress: Progress, command: OfficeCommand) {
  require look_alike(a, b)

  claim outcome(a, progress, command) == outcome(b, progress, command)

  same_addresses(a, b)

  // Neither kit gives out its checksum.
  a.digest_is_public_when_whole()
  b.digest_is_public_when_whole()
}

type Outcome = accepted(Progress) | rejected(Rejection)

fn outcome(kit: Kit, take progress: Progress, command: OfficeCommand) -> Outcome fails nothing {
  {
    match command {
      :sync(_, address, _, _) => kit.check_address(address)
      :check(_, range) | :fetch(_, range) => kit.check_addresses(range)
      :kind(_) => _ = replies.kind(kit)
      :have(_, address) => progress.report_address(kit, address)
      :done(_, revision, digest) => progress.report_assembled(kit, revision, digest)
    }
  } catch reason {
    return :rejected(reason)
  }

  :accepted(progress)
}

pub spec data SplitDraft { front: List<DraftByte>, secret: List<DraftByte>, back: List<DraftByte> }

// An outline shows only each file's name, hiding and stretches, which for a hidden file are just
// its holes.
pub proof fn outlines_keep_secrets(a: Kit, b: Kit) {
  require a.version == b.version, a.drafted().size == b.drafted().size
  require every i, document in a.drafted() {
    other = b.drafted()[i]
    document.name.path == other.name.path
      and document.name.hidden_until == other.name.hidden_until
      and document.stretches() == other.stretches()
  }

  claim if replies.outline(a) returns first {
    if replies.outline(b) returns second { first == second }
  }

  if a.outline() returns first and b.outline() returns second {
    prove every i in 0..first.size { first[i] == second[i] }
  }
}

// Any marked or withheld span of a draft could have other bytes and another length, and its file
// would have the same stretches.
pub proof fn stretches_keep_secrets(
  a: Document,
  b: Document,
  in_a: SplitDraft,
  in_b: SplitDraft,
  marking: Moment?,
) {
  require a.name.hidden_until == b.name.hidden_until
  require a.draft() == in_a.front + in_a.secret + in_a.back,
    is_marked_or_withheld_span(in_a.secret, marking)
  require b.draft() == in_b.front + in_b.secret + in_b.back,
    is_marked_or_withheld_span(in_b.secret, marking)
  require same_markings(in_a.front, in_b.front), same_markings(in_a.back, in_b.back)

  claim a.stretches() == b.stretches()

  // The outlines agree up to the secrets.
  outlines.same_ending([], [], in_a.front, in_b.front)
  outlines.run_added(in_a.front, in_a.secret)

  // The second secret adds the same line as the first, and so they agree after them too.
  outlines.run_added(in_b.front, in_b.secret)
  outlines.same_ending(in_a.front + in_a.secret, in_b.front + in_b.secret, in_a.back, in_b.back)
}

// A line of a listing says nothing but the path of a file that has a secret.
pub proof fn listings_keep_secrets(
  a: Document,
  b: Document,
  now: Moment,
  in_a: Checksums,
  in_b: Checksums,
) {
  require a.name.path == b.name.path, a.has_draft_secret(now), b.has_draft_secret(now)

  claim replies.listing_line(a.listed(now), in_a) == replies.listing_line(b.listed(now), in_b)
}

// ## Lemmas

proof fn same_addresses(a: Kit, b: Kit) {
  require look_alike(a, b)

  claim layout(a.edition()).filter_map(slot => slot) == layout(b.edition()).filter_map(slot => slot)
  claim every from: Int {
    layouts.count_from(layout(a.edition()), from) == layouts.count_from(layout(b.edition()), from)
  }

  layouts.layout_has_addresses(a.edition(), 0)
  layouts.layout_has_addresses(b.edition(), 0)
  if a.is_folder {
    // Hidden files have no addresses, so only the public ones count.
    a.addresses_are_public()
    b.addresses_are_public()
    same_file_addresses(a.public_documents(), b.public_documents())
  }

  prove every from: Int {
    layouts.count_from(layout(a.edition()), from) == layouts.count_from(layout(b.edition()), from)
  } by {
    layouts.layout_has_addresses(a.edition(), from)
    layouts.layout_has_addresses(b.edition(), from)
  }
}

proof fn same_file_addresses(a: [Document], b: [Document]) {
  require files_look_alike(a, b)

  claim a.flat_map(document => layouts.addresses(document.edition()))
    == b.flat_map(document => layouts.addresses(document.edition()))

  if a.size > 0 {
    spec last = a.size - 1
    same_file_addresses(a[..last], b[..last])
    layouts.layout_has_addresses(a[last].edition(), 0)
    layouts.layout_has_addresses(b[last].edition(), 0)
  }
}
