# Reviews

## 2027-01-08, at 5876556
I ran the built server and office program, and tried:
- 160 random histories of a folder kit, which checked each byte's and name's release time, `LIST` and the
  office's final folder, while both programs were killed and restarted.
- Edits, markings, hidings and approvals during a listing, 20 editors at one version, an upload that's cut
  off or looks like a request, a wrong token, and 600 refused clients that keep sending.
- Odd paths, times and numbers, outputs behind links, and a cache and an output inside each other.
- 1,000 files with 200-character paths in 10,000 pieces, 5,000 removed files, and a 16 GiB file.

None of those released a secret early, or listed a wrong size or checksum.

Below, kit `k` is an approved folder kit. Its img/logo.svg is `LOGO`, and its news.txt is
`We buy Acme now`, with 7 to 11 marked until T, a few seconds ahead. Unless a case says otherwise, the
office's program runs with `--kit k --cache cache --out out`.

### Bugs, worst first
1. **An office is `COMPLETE` with nothing in its folder.**
   - Input: once the office has preloaded `k`, and before T, run `mv out old; mkdir out`.
   - Right: news.txt is written to `out`, or the office doesn't report complete (rules 13 and 14).
     README.md only excuses files that were already in place, and news.txt wasn't.
   - Seen: at T it wrote old/news.txt, outside `--out`, printed `revision 2 is complete` and exited with 0.
     `STATUS` said `COMPLETE 0 oslo`, and `out` was empty.
2. **An office is `COMPLETE` with a wrong file, if its output is its cache's folder.**
   - Input: `k` also has a file `address`, with `1 Main St`. Run with `--kit k --cache . --out k`.
   - Right: it refuses those options, or k/address is `1 Main St` (rule 3). README.md doesn't rule them out.
   - Seen: it exited with 0 and `STATUS` said `COMPLETE`, but k/address held `28`. If the file is named
     `bytes`, it exits with 1 at T, and again on the next run. A kit with neither name arrives with
     three extra files: `address`, `bytes` and `written-…`.
3. **An office misses the release if its cache or folder is deleted while it waits.**
   - Input: once it has preloaded `k`, run `rm -r cache`. A plain kit does the same, and so does replacing
     the cache with an exact copy.
   - Right: it fetches what it lacks and completes. NOTES.md says that damage to a cache while the program
     stays connected is mended when it next assembles a file, and a cache that's cut to 0 bytes is.
   - Seen: at T it exited with 1 and `"cache/k/bytes": no such file or folder`, without news.txt.
     After `rm -r out`, even if that's made again, it exited at T with
     `"out/news.txt": no such file or folder`, though it should make its folder "if need be".
4. **Listing a large kit holds up another editor's listing of a small one.**
   - Input: editors list a kit with a 16 GiB file. Another then lists a kit of 100 KB, which has 1,000
     files in 10,000 pieces.
   - Right: close to the 0.04 s that it takes alone (rule 17). Listings share their speed, but a fair share
     would read 100 KB in milliseconds.
   - Seen: 2.4 s behind one large listing, 15 s behind 8, and 86 s behind 50 whose editors had hung up.
     With 1,000 files in one piece each, it took 1.7 s behind 8. Edits, approvals and releases stayed fast.

### Gaps for the owner to decide
README.md or NOTES.md names or implies each of these. I saw each happen.
- **Restoring a backup can release a postponed secret.** Copy the stopped server's data, postpone `Acme`,
  and restore the copy. `Acme` goes out at T. It does too if the store's log loses its last 30 bytes,
  which the server logs. README.md's advice on backups doesn't warn of this.
- **`LIST` can give the checksum of a file that's still withheld.** In `k`, delete `Acme` and type it at 0.
  Until the copy is marked, news.txt is listed with 15 bytes and its checksum. That gives the approved
  hole's length, and would confirm a guess at it.
- **An upload that's damaged after approval can go unnoticed until the release.** With `buy` changed to
  `bux` in data/uploads, the office was `READY`. From T it downloaded the whole kit over and over, and the
  server logged nothing. With the logo's upload cut short, the office got no file at all. With uploads/
  missing, the server starts with no warning.
- **`READY` doesn't mean that the release can be written.** With a folder that isn't empty at out/news.txt,
  the office was `READY` and then exited at T, though it knew that path from the first plan.
- **The office can lose files without a word.** A user's own out/news.txt is deleted during the preload.
  If two kits share a folder and a path, dropping it from one deletes the other's file. A logo that's
  deleted during the wait stays missing. In the last two cases, `STATUS` says `COMPLETE`.
- **A listing can wait for as long as approvals go on.** A 256 MiB kit got no reply to `LIST` for all of the
  40 s in which another editor kept adding a byte and approving it.
