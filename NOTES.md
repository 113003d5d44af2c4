# Notes

## Rules that must always hold
1. Once I'm told that a note is erased, nothing in the store's files is a copy of its key or its
   text, or was made from them, not even a checksum. That goes for branches, pages' gaps, free pages
   and the journal.
2. Every signpost comes from keys that I still have. Not even its length depends on an erased one.
3. If a change is killed or loses power, the next command finishes it, or finds that it never began,
   so a note is never half erased. Whatever becomes of the journal, a command finds all of that
   change, finds none of it, or refuses the store as stranded. While the journal is left alone,
   kills, power cuts and full or failing disks never strand a store, though on a disk that garbles
   writes, a second power cut during recovery may.
4. Storing or erasing one note never changes or loses another, whatever fails. `next` never changes
   or loses a note, and a store that audits clean before it still does afterwards.
5. A note that I was told is stored reads back exactly, until I replace it or erase it.
6. The audit never calls a store clean if it's stranded, or if its files hold a byte that it can't
   account for.
7. Only a wipe changes a byte of a stranded store.
8. Only a wipe cuts off or writes over an undamaged page that's past the header's end. The one
   exception is that finishing an interrupted change may write over such a page, if the page is as
   that change found it or left it.
9. Unless it's called doubtful, a salvaged note has exactly a text that I stored under that key.
   Nothing whose erasure or replacement was confirmed comes back. The limits on this are in
   README.md, under [What a salvage can't tell](README.md#what-a-salvage-cant-tell).
10. If `salvage` exits with 0, NEW has every note. This has
    [the same limits](README.md#what-a-salvage-cant-tell).
11. An interrupted salvage leaves NEW with all of the readable notes or none, and no copy outside
    NEW's two files. In STORE, it only deals with the journal as other commands do.
12. Once I'm told "wiped", the store's files hold nothing of any note. A wipe gives no room back
    until what it held has been overwritten and synced.
13. If a wipe is killed or loses power, the next command finishes it, or finds that it never began.
    No command, even `salvage`, finds a store half wiped. A wipe that exits with 2 has erased no
    note.
14. Unless `next` is interrupted, a round shows each note that's there throughout it exactly once,
    in order. If it's interrupted, my place is where it was, or one step on.
15. A key or a phrase is never taken for a path, and gives no access to one.
16. A command never finishes or clears one store's journal while it's working on another store's
    pages, however their folders are moved.

## Other rules
- An erasure that's killed before its record is whole never began, and has to be run again.
- Blank free room isn't a leftover. The page file doesn't shrink.
- A store counts as stranded from just before a change's first page is written until just after its
  last is synced, and whenever the mark's 16 bytes are damaged, unless the journal has the record.
- A stranded store with no journal isn't given an empty one, except by `wipe`.
- A store that isn't stranded only finishes a whole record if each of its pages is as its change
  found it or left it, and otherwise clears it. Two kinds of stray record can't be told from the
  store's own, and are finished: one in format 1, and one whose pages happen to fit, such as the put
  of a note that's since been erased.
- Stores from before there were marks still open, and their records, in format 1, are finished.
  Such a record doesn't show how far its change got, so recovery may write it or its mark again, and
  a garbling power cut then counts as a second one. A store already half changed may not be
  detected.
- On the command line, a key is one line of printable UTF-8. Keys are compared and sorted as bytes.
- A note is any bytes, and may be empty. Neither keys nor notes have a size limit, but a store has
  fewer than 2^32 pages (16 TB).
- Erasing a key that isn't there is an error, and stops the erasure of the other keys too.
- Every command on an existing store, even `get` and `audit`, waits for its turn and first finishes
  any interrupted change, or clears a journal that isn't whole or doesn't fit, unless the store is
  stranded. It says which on standard error. So each needs permission to write, and the audit's
  verdict is on the files as they are after that. `wipe` destroys such a change without finishing
  it.
- A change that's refused because the header is out of date leaves the journal as it is too, even if
  it had nothing to change. `get`, `list`, `audit` and `salvage` don't refuse a store for that.
- A store is refused if either of its files is a symbolic link or has a second name, as after
  `cp -l`. A plain copy of a hard-linked store works, and the folder itself may be a link,
  whatever the key or phrase.
- A command keeps to the folder that it opened, even if that's moved or renamed while it waits.
- An erasure needs free room for its journal. On a full disk it's refused, and changes nothing.
- The audit repairs nothing that it reports. Any other file in the store's folder makes it
  unclean, and so does a phrase that's found anywhere, even in a live note. Case matters.
- Words that a live note shares with an erased one stay, and so do signposts made from them.
- In code, once a put or an erasure has failed, its tree refuses every later call and isn't
  committed, even if the caller catches the failure.
- In code, only `change` can store or erase a note. Trying either after `open` doesn't compile.
- Code may store any bytes as a key, and `list` and `salvage` print them as they are. So a key with
  a line break or a byte-order mark mustn't be piped to `erase`, which would take it for another.
- `seed` always makes the same notes, and skips any whose key is in use.
- A new store's files, and any folder that `init` makes, can be read only by their owner. `init`
  leaves an existing folder's permissions alone.
- A page file whose label is damaged is reported as no store at all, and is left as it is, unless
  its mark or its journal shows an interrupted change. Finishing that change restores the label.
  `salvage` and `wipe` accept it if any page is undamaged, and otherwise refuse it.
- `wipe` alone also accepts a folder whose journal has an undamaged page, whatever is left of the
  page file. If it stops before it has begun, it may leave a blank page file where there was none.
- A wipe that has begun is finished even if the journal is lost. A wipe's journal never wipes a
  healthy store that has notes. A wipe may be refused on a full disk.
- Once a wipe has begun, a disk failure gives exit 4, also in another command that's finishing it.
- A power cut that garbles a wipe's first mark, while the journal has a page or more of rubbish,
  leaves every note, and a label that the audit reports until the wipe is made again.
- As NEW, a store is healthy if it audits clean and has no change waiting to be finished. An
  incomplete journal there is cleared, and an interrupted wipe is finished. If a power cut garbled
  the room that a salvage was reserving, NEW isn't clean, and has to be wiped before another try.
- `salvage` calls a key doubtful if it's found with different texts, even if the store isn't
  stranded. A text that can't be read doesn't count as a different one.
- If the disk fails a read, `salvage` stops with exit 2, and doesn't call that page damaged.
- In a stranded store, `salvage` calls even a short note doubtful if it runs past its leaf's first
  page, since such a leaf can be part old and part new and still read as whole.
- A store whose whole first page is lost, to rubbish or to zeros, only counts as stranded if its
  journal has something in it that can't be finished. If it lost both in the middle of a change,
  nothing shows that, and rules 9 and 10 don't cover it.
- Storing, replacing, reading or listing notes doesn't move my place, and nor does erasing any note
  but the one that it's at. A note stored ahead of it comes up in this round, and one behind it
  waits for the next.
- If the note at my place is erased, my place moves back to the nearest key that's left, or to the
  start if there's none, since nothing of the erased key may be kept. A note that I then store in
  that gap comes up in this round, even if it sorts before the erased key.
- An older store, a new one, a wiped one and the one that a salvage fills all begin a new round.
- `next` saves my place before it prints, as a change like any other. So it needs room for its
  journal, and if its output is lost, my place has still moved. If it can't read the note, it exits
  with 3 and my place stays.
- A place that isn't at a live note is damage, which the audit reports and only `next` refuses.
- In the middle of a round, a release from before `next` refuses the store as damaged, and so can't
  erase a note without moving my place.
