# Notes

## Open questions about the spec
- **What if an editor marks bytes that offices can already download?** The promise can't be kept for
  those, so the marking is refused. To pull them back, replace them, mark the replacement and
  approve. An office that has downloaded them keeps what it has.
- **Does "leave the server" cover editors?** We take it that it does: no reply to an editor has a
  withheld span's bytes, length or checksum either. But editors are trusted. They can unmark a span,
  or find a draft's size by trying offsets.
- **Does a marking wait for approval?** Whatever delays a release applies at once, to the approved
  edition too. Whatever brings one forward, and every edit, waits for the next approval.
- **Late, or unrecorded?** A release is saved before it's sent, so a disk that takes no writes at all
  delays it. The server logs that, and tries again every second.

## Rules that must always hold
1. Before its release time, no withheld span's bytes, length or checksum leave the server.
2. Where markings overlap, the later release time governs.
3. An office that follows its instructions ends up with exactly the approved edition.
4. A late edit never uncovers a secret: markings move with their bytes, and what's written in or
   beside a marked span is marked too.
5. An office downloads each byte once, so all that's left for it at release is the withheld spans.
6. An office is reported complete only if it has assembled the edition that's approved now.
7. Whatever the server has confirmed survives a crash.
