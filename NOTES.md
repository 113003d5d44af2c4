# Notes

## Open questions
- **What if an erasure is killed before it has recorded anything?** SPEC.md says that a killed
  erasure finishes on opening, but no program can finish what it has no record of. Here an erasure
  counts from the moment that its journal is whole. One that's killed sooner was never confirmed,
  leaves its notes as they were, and has to be run again. Recording the keys first would shorten
  that time for a large erasure, but would put one more copy of each key on the disk.
- **Is the room that a note took a leftover?** Taken to be no. The page file doesn't shrink, so its
  free pages and the tree's shape hint at how much was once stored, though not at what it said.
  Hiding that would take rebuilding the whole store after an erasure.
- **Must a killed change survive the loss of its journal?** Taken to be no. If the journal is
  deleted or damaged before the next command, the store may stay half changed. Commands may then
  succeed on it, with notes missing or left behind, and it takes an audit to find out. On a disk
  that garbles what it's writing, a second power cut can do this, as recovery rewrites the record.
  A mark in the page file could have such a store refused, and a second copy of the record could
  save it. Either needs a new format, and more writing for each change.
- **Should `init` make a folder private if it's already there?** It leaves the folder's permissions
  as they are, so whoever can write there can delete the store's files.

## Rules that must always hold
1. Once I'm told that a note is erased, no copy of its key or its text is left in the store's files:
   not in a branch, a page's gap, a free page or the journal.
2. Every signpost comes from keys that I still have. Not even its length depends on an erased one.
3. If an erasure is killed or loses power, the next command finishes it, or finds that it never
   began. A note is never half erased.
4. Storing or erasing one note never changes or loses another, whatever fails.
5. A note that I was told is stored reads back exactly, until I replace it or erase it.
6. The audit never calls a store clean if its files hold a byte that it can't account for.

## Other rules
- On the command line, a key is one line of printable UTF-8. Keys are compared and sorted as bytes.
- A note is any bytes, and may be empty. Neither keys nor notes have a size limit, but a store has
  fewer than 2^32 pages (16 TB).
- Erasing a key that isn't there is an error, and stops the erasure of the other keys too.
- Every command on an existing store, even `get` and `audit`, waits for its turn and first finishes
  any interrupted change, or clears a journal that isn't whole. It says which on standard error.
  So each needs permission to write, and the audit's verdict is on the files as they are after that.
- A store is refused if either of its files is a symbolic link or has a second name, as after
  `cp -l`. A plain copy of a hard-linked store works, and the folder itself may be a link.
- An erasure needs free room for its journal. On a full disk it's refused, and changes nothing.
- The audit repairs nothing that it reports. Any other file in the store's folder makes it
  unclean, and so does a phrase that's found anywhere, even in a live note. Case matters.
- Words that a live note shares with an erased one stay, and so do signposts made from them.
- In code, once a put or an erasure has failed, its tree refuses every later call and isn't
  committed, even if the caller catches the failure.
- In code, only `change` saves anything. A put or an erasure on a tree from `open` is dropped.
- Code may store any bytes as a key, and `list` prints them as they are. So a key with a line break
  or a byte-order mark in it mustn't be piped to `erase`, which would take it for another.
- `seed` always makes the same notes, and skips any whose key is in use.
- A new store's files, and any folder that `init` makes, can be read only by their owner.
- A page file whose label is damaged is reported as no store at all, and is left as it is.
