# Notes

## Open questions about the spec
- **Which markings in an older data folder came after the last approval?** Builds before the rule on
  deleted secrets didn't save that. If a kit's draft has edits, all of its markings count, so a deleted
  secret may be late. Otherwise none does. Nor does one that was taken off new text. After upgrading,
  repeat any such postponement that's still unapproved, if it should cover what's deleted.
- **Must an editor get in from a public address that offices share?** The listener limits such an
  address once three quarters of the connections are taken. Offices alone only get that far if there
  are too many for one each to stay below it. We keep that limit, since it's what stops one
  stranger from filling the server. Give the server more room, or use a VPN.

The owner has settled these:
- Marking bytes that are already available stays refused. To pull them back, replace them, mark the
  replacement and approve. An office that has downloaded them keeps what it has.
- A span that was published and pulled back needn't hide its length, which shows as a gap in the addresses.
- Editors are trusted, and may find a draft's size by trying offsets. Replies to them still carry no
  withheld span's bytes, length or checksum.
- A delay applies at once. Edits and earlier releases wait for approval.
- The server may take an office's reports on trust.
- A release that can't be saved is late. The server logs that, and tries again every second.

## Rules that must always hold
1. Before its release time, no withheld span's bytes, length or checksum leave the server.
2. Where markings overlap, the later release time governs.
3. An office that follows its instructions ends up with exactly the approved edition.
4. A late edit never uncovers a secret: markings move with their bytes, and what's written in or
   beside a marked span is marked too.
5. An office with a sound cache downloads each byte once, so all that's left for it at release is the
   withheld spans.
6. An office is reported complete only if it has given the checksum of the edition that's approved now.
7. Whatever the server has confirmed survives a crash.
8. A secret that the draft has deleted never goes out before the time of any marking made on its kit
   since the last approval, even across a crash.
9. The office's program reports that it's ready or complete only for bytes that it has checked. Nothing
   that's sent or answered for that check depends on a withheld span's bytes, length or checksum.
10. Whatever signed-in offices hold, an editor gets in. So does an office that has no connection, as
    long as the server has room for one for each.

## Other rules that a user would notice
- A marking needs at least one byte and a time in the future. If its time passes before the draft is
  approved, the approval releases it.
- A byte keeps only its latest release time, so unmarking a span takes all of its markings off.
- Text that's typed where a secret was deleted gets the secret's marking, until the next approval.
  A copy of a secret that's put somewhere else has to be marked by hand.
- Replacing a whole draft marks all of the new one, if any of the old was marked. Offices download
  whatever was uploaded again, even if it's the same, so make late edits with small spans.
- A marking also covers deleted text that's in its span or touches it.
- Holes that touch are shown to offices as one, with no release time. Offices can tell that an
  edition was approved, even if only a secret changed.
- After any approval, each office has to report again before it counts as complete.
- An office's progress is what it last reported, so it doesn't move during a download. If its program
  finds a wrong byte, it reports only what comes before that, until it has fetched the right one.
- Damage to a cache while its program stays connected is only found, and mended, at the last release.
- The office's program exits at its start if it can't write its output. It doesn't check for space,
  and needs room for both the cache and the kit.
- Every editor may change every kit, and every office may fetch every approved one. A token that's
  in both lists stops the server from starting.
- A kit can't be removed. To free its space, delete all of its bytes and approve that.
