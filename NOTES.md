# Notes

## Open questions
- **Should a store that isn't stranded finish the whole record of some other change?** Taken to be
  no, since that could lose notes and undo part of an erasure. It's only finished if each of its
  pages is as its change found it or left it, and is otherwise cleared. Two kinds of stray record
  can't be told from the store's own, and are finished: one in format 1, and one whose pages happen
  to fit, such as the put of a note that's since been erased. Catching the second would take an
  identity and a count of changes in the page file, which would show how often it was changed.

## Rules that must always hold
1. Once I'm told that a note is erased, no copy of its key or its text is left in the store's files:
   not in a branch, a page's gap, a free page or the journal.
2. Every signpost comes from keys that I still have. Not even its length depends on an erased one.
3. If an erasure is killed or loses power, the next command finishes it, or finds that it never
   began. A note is never half erased.
4. Storing or erasing one note never changes or loses another, whatever fails.
5. A note that I was told is stored reads back exactly, until I replace it or erase it.
6. The audit never calls a store clean if its files hold a byte that it can't account for.
7. Whatever becomes of the journal, a command finds all of an interrupted change, finds none of it,
   or refuses the store.
8. The audit never calls a stranded store clean, and no command changes a byte of one.
9. Once an erasure is confirmed, nothing in the store's files was made from the erased key or text,
   not even a checksum.
10. While the journal is left alone, kills, power cuts and full or failing disks never strand a
    store. On a disk that garbles writes, a second power cut during recovery may.

## Other rules
- An erasure that's killed before its record is whole never began, and has to be run again.
- Blank free room isn't a leftover. The page file doesn't shrink.
- A store counts as stranded from just before a change's first page is written until just after its
  last is synced, and whenever the mark's 16 bytes are damaged, unless the journal has the record.
- A stranded store with no journal isn't given an empty one.
- Stores from before there were marks still open, and their records, in format 1, are finished.
  Such a record doesn't show how far its change got, so recovery may write it or its mark again, and
  a garbling power cut then counts as a second one. A store already half changed isn't detected.
- On the command line, a key is one line of printable UTF-8. Keys are compared and sorted as bytes.
- A note is any bytes, and may be empty. Neither keys nor notes have a size limit, but a store has
  fewer than 2^32 pages (16 TB).
- Erasing a key that isn't there is an error, and stops the erasure of the other keys too.
- Every command on an existing store, even `get` and `audit`, waits for its turn and first finishes
  any interrupted change, or clears a journal that isn't whole or doesn't fit, unless the store is
  stranded. It says which on standard error. So each needs permission to write, and the audit's
  verdict is on the files as they are after that.
- A store is refused if either of its files is a symbolic link or has a second name, as after
  `cp -l`. A plain copy of a hard-linked store works, and the folder itself may be a link.
- An erasure needs free room for its journal. On a full disk it's refused, and changes nothing.
- The audit repairs nothing that it reports. Any other file in the store's folder makes it
  unclean, and so does a phrase that's found anywhere, even in a live note. Case matters.
- Words that a live note shares with an erased one stay, and so do signposts made from them.
- In code, once a put or an erasure has failed, its tree refuses every later call and isn't
  committed, even if the caller catches the failure.
- In code, only `change` can store or erase a note. Trying either after `open` doesn't compile.
- Code may store any bytes as a key, and `list` prints them as they are. So a key with a line break
  or a byte-order mark in it mustn't be piped to `erase`, which would take it for another.
- `seed` always makes the same notes, and skips any whose key is in use.
- A new store's files, and any folder that `init` makes, can be read only by their owner. `init`
  leaves an existing folder's permissions alone.
- A page file whose label is damaged is reported as no store at all, and is left as it is, unless
  its mark or its journal shows an interrupted change. Finishing that change restores the label.
