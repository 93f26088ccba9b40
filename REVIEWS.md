# Reviews

## 2027-01-08, at 5876556
I ran the built server and office program, and tried:
- 160 random histories of a folder kit, which checked each byte's and name's release time, `LIST` and the
  office's final folder, while both programs were killed and restarted.
- Edits, markings, hidings and approvals during a listing, 20 editors at one version, an upload that's cut
  off or looks like a request, a wrong token, and 600 refused clients that keep sending.
- Odd paths, times and numbers, outputs behind links, and a cache and an output inside each other.
- 1,000 files with 200-character paths in 10,000 pieces, 5,000 removed files, and a 16 GiB file.

None of those released a secret early, or listed a wrong size or checksum.

Below, kit `k` is an approved folder kit. Its img/logo.svg is `LOGO`, and its news.txt is
`We buy Acme now`, with 7 to 11 marked until T, a few seconds ahead. Unless a case says otherwise, the
office's program runs with `--kit k --cache cache --out out`.

### Bugs, worst first
1. **An office is `COMPLETE` with nothing in its folder.**
   - Input: once the office has preloaded `k`, and before T, run `mv out old; mkdir out`.
   - Right: news.txt is written to `out`, or the office doesn't report complete (rules 13 and 14).
     README.md only excuses files that were already in place, and news.txt wasn't.
   - Seen: at T it wrote old/news.txt, outside `--out`, printed `revision 2 is complete` and exited with 0.
     `STATUS` said `COMPLETE 0 oslo`, and `out` was empty.
2. **An office is `COMPLETE` with a wrong file, if its output is its cache's folder.**
   - Input: `k` also has a file `address`, with `1 Main St`. Run with `--kit k --cache . --out k`.
   - Right: it refuses those options, or k/address is `1 Main St` (rule 3). README.md doesn't rule them out.
   - Seen: it exited with 0 and `STATUS` said `COMPLETE`, but k/address held `28`. If the file is named
     `bytes`, it exits with 1 at T, and again on the next run. A kit with neither name arrives with
     three extra files: `address`, `bytes` and `written-…`.
3. **An office misses the release if its cache or folder is deleted while it waits.**
   - Input: once it has preloaded `k`, run `rm -r cache`. A plain kit does the same, and so does replacing
     the cache with an exact copy.
   - Right: it fetches what it lacks and completes. NOTES.md says that damage to a cache while the program
     stays connected is mended when it next assembles a file, and a cache that's cut to 0 bytes is.
   - Seen: at T it exited with 1 and `"cache/k/bytes": no such file or folder`, without news.txt.
     After `rm -r out`, even if that's made again, it exited at T with
     `"out/news.txt": no such file or folder`, though it should make its folder "if need be".
4. **Listing a large kit holds up another editor's listing of a small one.**
   - Input: editors list a kit with a 16 GiB file. Another then lists a kit of 100 KB, which has 1,000
     files in 10,000 pieces.
   - Right: close to the 0.04 s that it takes alone (rule 17). Listings share their speed, but a fair share
     would read 100 KB in milliseconds.
   - Seen: 2.4 s behind one large listing, 15 s behind 8, and 86 s behind 50 whose editors had hung up.
     With 1,000 files in one piece each, it took 1.7 s behind 8. Edits, approvals and releases stayed fast.

### Gaps for the owner to decide
README.md or NOTES.md names or implies each of these. I saw each happen.
- **Restoring a backup can release a postponed secret.** Copy the stopped server's data, postpone `Acme`,
  and restore the copy. `Acme` goes out at T. It does too if the store's log loses its last 30 bytes,
  which the server logs. README.md's advice on backups doesn't warn of this.
- **`LIST` can give the checksum of a file that's still withheld.** In `k`, delete `Acme` and type it at 0.
  Until the copy is marked, news.txt is listed with 15 bytes and its checksum. That gives the approved
  hole's length, and would confirm a guess at it.
- **An upload that's damaged after approval can go unnoticed until the release.** With `buy` changed to
  `bux` in data/uploads, the office was `READY`. From T it downloaded the whole kit over and over, and the
  server logged nothing. With the logo's upload cut short, the office got no file at all. With uploads/
  missing, the server starts with no warning.
- **`READY` doesn't mean that the release can be written.** With a folder that isn't empty at out/news.txt,
  the office was `READY` and then exited at T, though it knew that path from the first plan.
- **The office can lose files without a word.** A user's own out/news.txt is deleted during the preload.
  If two kits share a folder and a path, dropping it from one deletes the other's file. A logo that's
  deleted during the wait stays missing. In the last two cases, `STATUS` says `COMPLETE`.
- **A listing can wait for as long as approvals go on.** A 256 MiB kit got no reply to `LIST` for all of the
  40 s in which another editor kept adding a byte and approving it.

## 2027-01-08, again, at 6d6ddf2
The code hasn't changed, so the four bugs above still stand. I looked where that review didn't, and tried:
- Slow and distant offices, through a proxy, and a wait of 200 s beside a busy editor.
- A full disk, in the simulator, and full memory. With its memory full, the server still took a postponement.
- 600 postponements sent within 20 ms of their release, 10,000 kits due at once, and a release during 200 downloads.
- Data folders, caches and running offices from the builds at 3e4e328 and af35acd.
- Four office programs that share or nest their folders and are killed as they write, signals, odd options
  and token lists, a request that's cut off, and a client that closes only its sending side.

None of those sent a byte before a time that the server had confirmed, or wrote a wrong file.

Kit `k` and T are as above.

### Bugs, worst first
1. **On a full disk, the server refuses a postponement and then makes the release.**
   - Input: before T, the server's disk runs out of space. An editor sends `MARK k/news.txt 6 7 11` with a
     later time. I saw this with the real `main` in the simulator, and didn't fill a real disk. In a scene of
     `with_kit` or `with_folder`, call `scenarios.main_host().edit_disk(disk => disk.free_bytes = 0)`, send
     the marking at that kit's version, and move the clock past the release.
   - Right: `OK`, and `Acme` stays withheld. NOTES.md says that a delay applies at once, and the owner's rule
     is that "a late release can be put right, and a leak can't". There's room to save it, as there is for
     the release.
   - Seen: every try got `ERR down`, and so did `HIDE`. At T the server saved the release and sent `Acme`.
     `set_disk_fault(:full)`, which the tests use, doesn't show this, since it stops the release too.
2. **A released file isn't delivered until a video has downloaded.**
   - Input: `k` also has a video.mp4 of 128 MiB, hidden until T. The office has a 10 Mbit/s link, and has
     preloaded the kit.
   - Right: news.txt is in `out` just after T. README.md says that each file "is delivered as soon as it's whole".
   - Seen: all of news.txt was in the cache 0.24 s after T, but the file only appeared 108 s after T. Without
     the video it took 5 ms.
   - It's much the same if an unmarked video is approved 6 s before T: news.txt was 102 s late. A logo that
     the same approval removed stayed in `out` until then too.
3. **Each replacement of a video makes an office's check longer, though the kit is no larger.**
   - Input: `k` has a video of 1 GiB, which is replaced and approved 19 times. An office that's 100 ms from
     the server, there and back, has preloaded the last edition. Its program is started again, long before T.
   - Right: it reports after about 8 s, as it does when the video was uploaded once.
   - Seen: it reported after 130 s, having sent 1,285 requests instead of 69.

### Gaps for the owner to decide
I saw each of these happen.
- **A start without the store can still lose every upload.** Start the server with data/uploads but no
  data/state.*, as in the middle of a restore. Send `CREATE test`, and restart it. All the uploads are deleted,
  and the log doesn't say so.
- **An office stays `READY` while it starts again from nothing.** With its cache and folder deleted between runs,
  it was still `READY 0` 20 s into a new download of 64 MiB, with no file in place. It sends no report until the end.
- **A cache never shrinks.** After an office had followed 20 editions of a 64 MiB video, its cache took 1.25 GiB.
  NOTES.md only asks for "room for both the cache and the kit".
- **A restart just before T makes an office late.** With an 8 GiB video already in place, a program that started
  1 s before T wrote news.txt 4.5 s late. README.md says that a release interrupts the check, but that's only
  true of the cache's.
- **A plain kit that's pulled back stays in the office's output.** After `Acme` was replaced, marked and approved,
  the office's next run was `READY` with `We buy Acme now` still in `out`. A folder kit's file would be removed.
- **Unmarking and approving frees no pieces.** One upload had 4,999 markings, which were all taken off. Once that
  was approved, its outline was just `OPEN 100000`, but replacing one byte got `ERR full`.
- **Not all damage to a cache is mended.** If cache/k/address is empty, or the list of written files is garbled,
  the office's program exits with 1 and says so.
- **The server starts with a token that can't sign in.** One with a space in it always gets `ERR syntax`.
