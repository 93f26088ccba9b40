// Proves that no reply about a kit depends on its secrets. Nothing calls this code.
import ./kit { Addresses, Kit }
import ./layouts { layout }
import ./outlines { is_secret, same_markings }
import ./pieces { DraftByte }
import ./progress { Progress }
import ./protocol { OfficeCommand }
import ./rejection { Rejection }
import ./replies
import ./shipping

// The kits have published the same addresses in the same order, with holes in the same places.
// What's in a hole may differ in its bytes, length, release times and number of pieces, and so may
// the edition's checksum and the whole draft.
spec fn look_alike(a: Kit, b: Kit) -> Bool {
  a.revision == b.revision
    and a.published_size == b.published_size
    and layout(a.edition()) == layout(b.edition())
    and a.has_holes()
    and b.has_holes()
}

pub proof fn plans_keep_secrets(a: Kit, b: Kit) {
  require look_alike(a, b)

  claim if replies.plan(a) returns first {
    if replies.plan(b) returns second { first == second }
  }

  // Neither kit gives out its checksum.
  a.digest_is_public_when_whole()
  b.digest_is_public_when_whole()
}

// This is about each frame's address and size. The claims on `offices.send_news` say what's in it.
pub proof fn frames_keep_secrets(a: Kit, b: Kit, from: Size, max_bytes: Size) {
  require look_alike(a, b), a.is_valid(), b.is_valid()

  spec (from_a, from_b) = (a.next_parcels(from, max_bytes), b.next_parcels(from, max_bytes))
  claim if shipping.runs(from_a) returns first {
    if shipping.runs(from_b) returns second { first == second }
  }
}

// The same goes for the frames of `offices.send_range`.
pub proof fn ranges_keep_secrets(a: Kit, b: Kit, range: Addresses, max_bytes: Size) {
  require look_alike(a, b), a.is_valid(), b.is_valid()

  spec (from_a, from_b) = (a.parcels_in(range, max_bytes), b.parcels_in(range, max_bytes))
  claim if shipping.runs(from_a) returns first {
    if shipping.runs(from_b) returns second { first == second }
  }
}

pub proof fn status_keeps_secrets(a: Kit, b: Kit, progress: Progress) {
  require look_alike(a, b)

  claim progress.standing(a) == progress.standing(b)
}

// An office's request is accepted or gets the same rejection, and the same progress is recorded.
pub proof fn rejections_keep_secrets(a: Kit, b: Kit, progress: Progress, command: OfficeCommand) {
  require look_alike(a, b)

  claim outcome(a, progress, command) == outcome(b, progress, command)

  // Neither kit gives out its checksum.
  a.digest_is_public_when_whole()
  b.digest_is_public_when_whole()
}

type Outcome = accepted(Progress) | rejected(Rejection)

fn outcome(kit: Kit, take progress: Progress, command: OfficeCommand) -> Outcome fails nothing {
  {
    match command {
      :sync(_, address, _) => kit.check_address(address)
      :check(_, range) | :fetch(_, range) => kit.check_addresses(range)
      :kind(_) => _ = replies.kind(kit)
      :have(_, address) => progress.report_address(kit, address)
      :done(_, revision, digest) => progress.report_assembled(kit, revision, digest)
    }
  } catch reason {
    return :rejected(reason)
  }

  :accepted(progress)
}

pub spec data SplitDraft { front: List<DraftByte>, secret: List<DraftByte>, back: List<DraftByte> }

// Any marked or withheld span of a draft could have other bytes and another length, and its editors
// would be sent the same outline.
pub proof fn outlines_keep_secrets(
  a: Kit,
  b: Kit,
  in_a: SplitDraft,
  in_b: SplitDraft,
  marking: Moment?,
) {
  require a.version == b.version
  require a.draft() == in_a.front + in_a.secret + in_a.back, is_secret(in_a.secret, marking)
  require b.draft() == in_b.front + in_b.secret + in_b.back, is_secret(in_b.secret, marking)
  require same_markings(in_a.front, in_b.front), same_markings(in_a.back, in_b.back)

  claim if replies.outline(a) returns first {
    if replies.outline(b) returns second { first == second }
  }

  // The outlines agree up to the secrets.
  outlines.same_ending([], [], in_a.front, in_b.front)
  outlines.run_added(in_a.front, in_a.secret)

  // The second secret adds the same line as the first, and so they agree after them too.
  outlines.run_added(in_b.front, in_b.secret)
  outlines.same_ending(in_a.front + in_a.secret, in_b.front + in_b.secret, in_a.back, in_b.back)
}
