# Notes

## Rules that must always hold
1. Before its release time, no withheld span's bytes, length or checksum leave the server, and nothing that
   an office is sent depends on them. All that it can tell of hidden files is that the kit isn't complete.
2. Where markings overlap, the later release time governs, also between a hidden file and its spans.
3. An office that follows its instructions ends up with exactly the approved edition.
4. A late edit never uncovers a secret. Markings move with their bytes, and spread to what's written in or
   beside them, but never to a neighboring file.
5. A secret that the draft has deleted never goes out before the time of any marking made on its kit
   since the last approval. `HIDE` counts as a marking, and a removed hidden file as a deleted secret.
6. Whatever the server has confirmed survives a crash.
7. A shortage of space that lets a release through never stops an editor from postponing it.
8. Whatever signed-in offices hold, an editor gets in, and so does an office that has no connection, as long
   as the server has room for one for each. The one exception is README.md's limit on a public address.
9. Every size and checksum in a reply to `LIST` is right for the version that it names, even if the kit
   changes meanwhile. Rule 1 also covers what's marked or hidden meanwhile.
10. `LIST` disturbs nobody. It changes nothing, offices can't tell that it ran, and it doesn't hold up a
    release or another editor's changes.
11. An office's program reports that it's ready or complete only for bytes that it has checked, and only
    once every whole file is at the place that `--out` names then. The server calls an office complete
    only if it has given the checksum of the edition that's approved now.
12. An office with a sound cache downloads each byte once, so all that's left for it at release is the
    withheld spans.
13. Neither a released file nor the removal of a dropped one waits for another file's long download.
14. Whatever a plan says, the office's program changes nothing outside its output and cache. It never leaves
    a kit's file half written, and leaves alone the files at paths that the kit never used.
15. An office whose cache or output goes missing makes it again and completes, without being run again.

## Other rules that a user would notice

### Markings and edits
- A marking needs at least one byte and a time in the future. If its time passes before the draft is
  approved, the approval releases it.
- A marking also covers deleted text that's in its span or touches it. Text that's typed where a secret was
  deleted gets the secret's marking, until the next approval.
- Replacing a whole draft marks all of the new one, if any of the old was marked. Offices download
  whatever was uploaded again, even if it's the same.
- Bytes that are already available can't be marked. To pull them back, replace them, mark the replacement
  and approve. To hide a file whose name is public, remove it and approve, and then add it again. Either
  way, an office's cache keeps what it has downloaded.
- Text that's deleted from a hidden file is a deleted secret too, so the file may come out with a hole.
- A hidden file that's removed and added again is still a deleted secret. Its name and old text wait for
  the latest marking, until the next approval.
- A hidden file's markings count as pieces until they're taken off or released, even if they end no later
  than the hiding.
- Removed files don't count toward the limit of 1,000.
- A kit can't be removed. To free its space, delete all of its bytes and approve that.

### Replies
- A request for the other kind of kit is `ERR missing` at any version. Otherwise `ERR stale` comes
  before any complaint about a file.
- Holes that touch are shown to offices as one, with no release time. Offices can tell that an
  edition was approved, even if only a secret changed.
- A file that's unhidden but still withheld is outlined as `FILE`, with `UNMARKED` for its approved text.
- For `LIST`, a marking or hiding that was never approved stops counting at its time. An approved one
  counts until its release is saved.
- An approval or a release during a listing moves that on to the newest version. An edit doesn't.
- `STATUS` goes by the bytes that an office last reported, so it doesn't move during a download. An office
  stays `READY` through a revision that has no new bytes, such as the release of an empty file.

### The server
- Every editor may change every kit, and every office may fetch every approved one. A token that's
  in both lists stops the server from starting.
- Editors are trusted, and may find a draft's size by trying offsets.
- A release that can't be saved is late. The server logs that, and tries again every second.
- In a data folder from before rule 5, all of a kit's markings count as made since its last approval if
  its draft has edits. Otherwise none does.

### The office's program
- It exits at its start if it can't write its output. It refuses one that only suits the other kind of kit
  at the first plan, before any report. It doesn't check for space, and needs room for both the cache and
  the kit.
- The dotted name that lets a cache be inside `--out` may be at any depth, but can't be a link's. If the two
  come to overlap while the program runs, it exits at the next plan.
- A file that still has holes takes its turn to download like any other.
- If it finds a wrong byte, it reports only what comes before that, until it has fetched the right one.
- Damage to a cache while its program stays connected is only found, and mended, when it next
  assembles a file from those bytes. A cache that's deleted or replaced during the wait is noticed within
  30 seconds.
- A missing output or file is noticed at the next plan. A file that's in place counts as missing if it's no
  longer a file of the right size.
- It records the files that it wrote in its cache, under the folder's full path. If the cache is deleted
  between runs, or the folder is moved, files that the edition has dropped by then stay.
- It replaces or removes any file or link at a path that the plan names, and removes the folders that
  this leaves empty. It follows no link in its folder. It exits if a link or a stranger's file is where
  the kit needs a folder, or a folder with something in it is where the kit needs a file.
