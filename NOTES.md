# Notes

## Open questions about the spec
- **Should a hidden file's markings count as pieces?** If they end no later than the hiding, the file is
  "all withheld until one time", which the ticket counts as one piece. But they still govern if it's
  unhidden, so rule 1 wins, and they count until they're taken off or released.

The owner has settled these:
- `LIST` gives `- - path` for a file that has a secret.
- An empty folder kit and an empty plain one have the same plan. For that plan alone, the office's
  program asks `KIND`.
- The office's program makes the folders above `--out` for a folder kit. If they're missing and its first
  connection brings no plan, it exits, unless `--out` ends with `/`.
- An output that only suits the other kind of kit is refused at the first plan, before any report.
- A hidden file that's removed and added again is still a deleted secret. Its name and old text wait for
  the latest marking, until the next approval.
- In a data folder from before the rule on deleted secrets, all of a kit's markings count as made since
  its last approval if its draft has edits. Otherwise none does.
- An editor at a public address that offices share may be refused once three quarters of the connections
  are taken, since that limit is what stops one stranger from filling the server.
- Marking bytes that are already available stays refused. To pull them back, replace them, mark the
  replacement and approve. An office that has downloaded them keeps what it has.
- A span that was published and pulled back needn't hide its length, which shows as a gap in the addresses.
- Editors are trusted, and may find a draft's size by trying offsets. Replies to them still carry no
  withheld span's bytes, length or checksum.
- A delay applies at once. Edits and earlier releases wait for approval.
- The server may take an office's reports on trust.
- A release that can't be saved is late. The server logs that, and tries again every second.

## Rules that must always hold
They hold for both plain kits (`CREATE`) and folder kits (`FOLDER`).

1. Before its release time, no withheld span's bytes, length or checksum leave the server.
2. Where markings overlap, the later release time governs, also between a hidden file and its spans.
3. An office that follows its instructions ends up with exactly the approved edition.
4. A late edit never uncovers a secret: markings move with their bytes, and what's written in or
   beside a marked span is marked too.
5. An office with a sound cache downloads each byte once, so all that's left for it at release is the
   withheld spans.
6. An office is reported complete only if it has given the checksum of the edition that's approved now.
7. Whatever the server has confirmed survives a crash.
8. A secret that the draft has deleted never goes out before the time of any marking made on its kit
   since the last approval, even across a crash. `HIDE` counts as a marking, and a removed hidden file
   as a deleted secret.
9. The office's program reports that it's ready or complete only for bytes that it has checked. Nothing
   that's sent or answered for that check depends on a withheld span's bytes, length or checksum.
10. Whatever signed-in offices hold, an editor gets in. So does an office that has no connection, as
    long as the server has room for one for each.
11. All that an office can tell of hidden files, whatever their names, sizes and number, is that the kit
    isn't complete.
12. A marking never spreads to a neighboring file.
13. The office's program changes nothing outside its folder and cache, whatever a plan says. In its
    folder, it leaves alone the files at paths that the kit never used.
14. A file in an office's folder is never half written, and the office reports that it's ready or
    complete only once every whole file is at the place that `--out` names then.
15. Every size and checksum in a reply to `LIST` is right for the version that it names, even if another
    editor changes the kit meanwhile. Rule 1 also covers what's marked or hidden meanwhile.
16. A listing changes nothing, and offices can't tell that one was made.
17. Listing a large kit doesn't delay a release or hold up other editors.
18. A shortage of space that lets a release through never stops an editor from postponing it.
19. Neither a released file nor the removal of a dropped one waits for another file's long download.
20. An office whose cache or output goes missing makes it again and completes, without being run again.

## Other rules that a user would notice
- A marking needs at least one byte and a time in the future. If its time passes before the draft is
  approved, the approval releases it.
- A byte keeps only its latest release time, so unmarking a span takes all of its markings off.
- Text that's typed where a secret was deleted gets the secret's marking, until the next approval.
  A copy of a secret that's put somewhere else has to be marked by hand.
- Replacing a whole draft marks all of the new one, if any of the old was marked. Offices download
  whatever was uploaded again, even if it's the same, so make late edits with small spans.
- A marking also covers deleted text that's in its span or touches it.
- Holes that touch are shown to offices as one, with no release time. Offices can tell that an
  edition was approved, even if only a secret changed.
- After any approval, each office has to report again before it counts as complete.
- An office's progress is what it last reported, so it doesn't move during a download. If its program
  finds a wrong byte, it reports only what comes before that, until it has fetched the right one.
- Damage to a cache while its program stays connected is only found, and mended, when it next
  assembles a file from those bytes. A cache that's deleted or replaced during the wait is noticed within
  30 seconds. A missing output or file is noticed at the next plan.
- A file that's in place counts as missing if it's no longer a file of the right size.
- Files with the least left to download go first, even if they still have holes.
- The dotted name that lets a cache be inside `--out` may be at any depth, but can't be a link's. If the two
  come to overlap while the program runs, it exits at the next plan.
- The office's program exits at its start if it can't write its output. It doesn't check for space,
  and needs room for both the cache and the kit.
- Every editor may change every kit, and every office may fetch every approved one. A token that's
  in both lists stops the server from starting.
- A kit can't be removed. To free its space, delete all of its bytes and approve that.
- A request for the other kind of kit is `ERR missing` at any version. Otherwise `ERR stale` comes
  before any complaint about a file.
- `READY` goes by bytes. An office stays ready through a revision that has no new ones, such as the
  release of an empty file.
- Removed files don't count toward the 1,000, though their bytes and pieces count until an approval.
- Text that's deleted from a hidden file is a deleted secret too, so the file may come out with a hole.
- A file that's unhidden but still withheld is outlined as `FILE`, with `UNMARKED` for its approved text.
- For `LIST`, a marking or hiding that was never approved stops counting at its time. An approved one
  counts until its release is saved. A secret that the draft has deleted doesn't count.
- If a file changes while it's being listed, and then has a secret, even a deleted one, it gets `- -`.
- An approval or a release during a listing moves that on to the newest version. An edit doesn't.
- To hide a file whose name is public, remove it and approve, and then add it again.
- The office's program lists the files that it wrote in its cache, under the folder's full path. If the
  cache is deleted between runs, or the folder is moved, files that the edition has dropped by then stay.
- It replaces or removes any file or link at a path that the plan names, and removes the folders that
  this leaves empty. It follows no link in its folder. It exits if a link or a stranger's file is where
  the kit needs a folder, or a folder with something in it is where the kit needs a file.
