# Notes

## Rules that must always hold
1. Once I'm told that a note is erased, nothing in the store's files is a copy of its key or its
   text, or was made from them, not even a checksum. That goes for branches, pages' gaps, free pages
   and the journal.
2. Every signpost comes from keys that I still have. Not even its length depends on an erased one.
3. If a change is killed or loses power, the next command finishes it, or finds that it never began,
   so a note is never half erased. Whatever becomes of the journal, a command finds all of that
   change, finds none of it, or refuses the store as stranded. While the journal is left alone,
   kills, power cuts and full or failing disks never strand a store, though on a disk that garbles
   writes, a second power cut during recovery may.
4. Storing or erasing one note never changes or loses another, whatever fails. `next` never changes
   or loses a note, and a store that audits clean before it still does afterwards.
5. A note that I was told is stored reads back exactly, until I replace it or erase it.
6. The audit never calls a store clean if it's stranded, or if its files hold a byte that it can't
   account for.
7. Only a wipe changes a byte of a stranded store.
8. Only a wipe cuts off or writes over an undamaged page that's past the header's end. The one
   exception is that finishing an interrupted change may write over such a page, if the page is as
   that change found it or left it.
9. Unless it's called doubtful, a salvaged note has exactly a text that I stored under that key.
   Nothing whose erasure or replacement was confirmed comes back. The limits on this are in
   README.md, under [What a salvage can't tell](README.md#what-a-salvage-cant-tell).
10. If `salvage` exits with 0, NEW has every note. This has
    [the same limits](README.md#what-a-salvage-cant-tell).
11. An interrupted salvage leaves NEW with all of the readable notes or none, and no copy outside
    NEW's two files. In STORE, it only deals with the journal as other commands do.
12. Once I'm told "wiped", the store's files hold nothing of any note. A wipe gives no room back
    until what it held has been overwritten and synced.
13. If a wipe is killed or loses power, the next command finishes it, or finds that it never began.
    No command, even `salvage`, finds a store half wiped. A wipe that exits with 2 has erased no
    note.
14. Unless `next` is interrupted, a round shows each note that's there throughout it exactly once,
    in order. If it's interrupted, my place is where it was, or one step on.
15. A key or a phrase is never taken for a path, and gives no access to one.
16. A command never finishes or clears one store's journal while it's working on another store's
    pages, however their folders are moved.

## Other rules
These are the ones that neither SPEC.md nor README.md gives.

### Keys and notes
- On the command line, a key is one line of printable UTF-8. Keys are compared and sorted as bytes.
  A note is any bytes, and may be empty.
- Code may store any bytes as a key, and `list` and `salvage` print them as they are. So a key with
  a line break or a byte-order mark mustn't be piped to `erase`, which would take it for another.
- In code, once a put or an erasure has failed, its tree refuses every later call and isn't
  committed, even if the caller catches the failure.
- `seed` always makes the same notes, and skips any whose key is in use.
- A place that isn't at a live note is damage, which the audit reports and only `next` refuses.
- In the middle of a round, a release from before `next` refuses the store as damaged, and so can't
  erase a note without moving my place.

### The files
- A new store's files, and any folder that `init` makes, can be read only by their owner. `init`
  leaves an existing folder's permissions alone.
- A store is refused if either of its files is a symbolic link or has a second name, as after
  `cp -l`. A plain copy of a hard-linked store works, and the folder itself may be a link.
- Free room that holds nothing isn't a leftover. The page file doesn't shrink as notes are erased.
- A page file whose label is damaged is reported as no store at all, and is left as it is, unless
  its mark or its journal shows an interrupted change. Finishing that change restores the label.
  `salvage` accepts it if any page is undamaged, and otherwise refuses it.

### Recovery
- Every command on an existing store, even `get` and `audit`, waits for its turn and first finishes
  any interrupted change, or clears a journal that isn't whole or doesn't fit, unless the store is
  stranded. It says which on standard error. So each needs permission to write, and the audit's
  verdict is on the files as they are after that. `wipe` destroys such a change without finishing
  it.
- With no mark to name it, a whole record only fits if each of its pages is as its change found it
  or left it. Even the record that a mark names doesn't fit if finishing it would break rule 8.
- A store counts as stranded from just before a change's first page is written until just after its
  last is synced, and whenever the mark's 16 bytes are damaged, unless the journal has a record that
  fits. If its whole first page is lost, to rubbish or to zeros, it only counts as stranded if its
  journal has something in it that can't be finished.
- A stranded store with no journal isn't given an empty one, except by `wipe`.
- A change that's refused because the header is out of date leaves the journal as it is too, and is
  refused even if it had nothing to change. `get`, `list`, `audit` and `salvage` don't refuse a
  store for that.

### Audits, salvages and wipes
- The audit repairs nothing that it reports. Any other file in the store's folder makes it unclean,
  and so does a phrase that's found anywhere, even in a live note. Case matters.
- As NEW, a store is healthy if it audits clean and has no change waiting to be finished. An
  incomplete journal there is cleared, and an interrupted wipe is finished.
- `salvage` calls a key doubtful if it's found with different texts, even if the store isn't
  stranded. A text that can't be read doesn't count as a different one.
- A wipe's journal never wipes a healthy store that has notes.
- A wipe that stops before it has begun may leave a page file of zeros where there was none.
