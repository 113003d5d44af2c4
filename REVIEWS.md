# Reviews

Each review is as it was written. Bugs 1 to 4 have since been fixed, and so has the journal that
couldn't be wiped. README.md gives the gaps that are left.

## 2027-01-08, of 0e22812

Three bugs, worst first. The first two lose notes. Each was seen in the built program, here called
`settled`. Run each example in an empty folder. This helper kills a command at its Nth write:

    killed_at() { n=$1; shift; strace -fo /dev/null -e inject=pwrite64:signal=KILL:when=$n settled "$@"; }

### 1. If the first page is zeros, `salvage` misses an interrupted change and clears its journal

Zeros are what a rescue copy from a failing disk has in place of a block that it couldn't read.

**With a damaged journal,** it loses notes and exits with 0:

    settled init s; settled seed s 500
    settled list s | grep ^forum/ > forum
    killed_at 6 erase s --stdin < forum
    truncate -s -1 s/notes.journal
    dd if=/dev/zero of=s/notes.pages bs=4096 count=1 conv=notrunc
    settled salvage s --into n

- **Right:** the warnings for a stranded store, exit 1, and the journal left alone. NOTES.md counts
  a store with no first page as stranded if its journal has something that can't be finished, so
  rules 8 and 12 apply. With /dev/urandom for /dev/zero it does just that, and salvages 500 notes.
- **Seen:** "cleared an incomplete journal" on standard error, then only `salvaged 438 notes`, and
  exit 0. Seven notes that were never erased are missing, such as
  `mail/amberbox/maud165@mail.example`. README.md says that the new store then has every note, and
  goes on to wiping the old one.

**With a whole journal,** and the first two pages zeroed, it passes off a mix of two texts:

    settled init s; settled seed s 500
    yes old | head -c 12000 | settled put s will
    yes new | head -c 12000 | killed_at 7 put s will
    dd if=/dev/zero of=s/notes.pages bs=4096 count=2 conv=notrunc
    settled salvage s --into n
    settled get n will | uniq -c

- **Right:** one of the two texts, or `doubtful: will` (rule 11), as it says with /dev/urandom.
- **Seen:** "cleared a journal whose change doesn't fit this store", `salvaged 501 notes` and
  `other notes may be missing`. Nothing is called doubtful, and no change is said to be interrupted.
  `will` has 1,021 lines of `new`, one of `nld` and 1,978 of `old`. The journal that it cleared had
  the only whole copy of the new text.
- With `killed_at 20 seed s 700` in place of the two puts, 65 of the first 500 notes are only in the
  journal. After the salvage they're in neither store.

### 2. A command that's waiting its turn clears the journal of a store that takes its folder's name

    settled init b; settled seed b 500; killed_at 12 seed b 700
    settled init s
    settled seed s 1000000 & sleep 0.5
    settled list s | wc -l & sleep 0.5
    mv s old; mv b s; wait
    settled list s

- **Right:** the waiting `list` lists either store or is refused, and the last one finishes the
  change and prints 700 keys, as it does on a copy of `b`. Both folders were moved whole, as
  README.md asks, and the owner left the journals alone (rules 5 and 10).
- **Seen:** the waiting `list` prints the old store's million keys, and clears the *other* store's
  journal as one "whose change doesn't fit this store". That store is then stranded for good, and
  the last `list` exits with 3. A salvage of it lacks 26 of its 500 confirmed notes.

### 3. A wipe that has erased everything can exit as if it had been refused

This one is small, and needs a disk that reports being full at one of the wipe's last steps.

    settled init s; settled seed s 500
    strace -fo /dev/null -e inject=fsync:error=ENOSPC:when=14 settled wipe s --yes

- **Right:** exit 4 and "the change isn't confirmed", as README.md has it for a disk that fails in
  the middle of a change.
- **Seen:** exit 2 and "the disk is full", like a wipe that never began. Every note is gone.

### Known gaps, for the owner to decide

README.md or NOTES.md gives each of these, or the rule that it follows from. Each was tried, and
could hurt a user.

- **No first page and no journal.** In bug 1's first example, delete the journal instead. `salvage`
  exits with 0 and gives no warning, with the same seven notes missing.
- **A put's journal that's restored after its note was erased** brings the note back.
- **An old leaf that's put back** revives an erased note and hides a newer one. `salvage` gives no
  warning, and `audit` says `clean`.
- **If the page file is cut to nothing, the journal can't be wiped.** `wipe` and `audit` say that
  there's no store, while an interrupted put's text is still in `notes.journal`.
- **One damaged long text ends the round for good.** `next` exits with 3 there every time, and the
  note can't be erased or replaced. A salvage is the only way on, and it forgets your place.
- **If the output of `next` is lost,** as with `> /dev/full`, that note is skipped for the round.
- **Erasing the note just shown moves your place back.** With `a`, `c` and `e`, show two, erase `c`
  and store `b`. `next` shows `b`, after `c`, where the ticket has `e`. This is NOTES.md's open
  question.
- **A damaged leaf with a 4,000-byte key** yielded a note that was never stored, and it wasn't
  called doubtful. That took a text laid out for the purpose.
- **An erasure that's killed at its first write, or meets a full disk,** has to be run again.

### Tried, with nothing found

- 72,000 random puts, erasures and steps against a model, with an audit and a raw search after each,
  and a salvage now and then. Keys went up to 120 KB, and texts lay on each side of the size limits.
- 1,156 runs of `next`, `erase`, `put`, `wipe`, `salvage` and `init`, each with a kill, an
  interrupt, a disk error or a full disk at one system call. They showed only bug 3.
- A million notes stored, salvaged, erased and searched for, and one note of 2.3 GB. Nothing took
  over 12 s.
- Keys like options and paths, odd folder names, linked folders, a store inside a store, closed
  standard streams, a slow reader, and the program piped into itself.
- Four callers of `next` at once, a page file cut at six lengths, and one replaced while in use.

### What's called proved

Seven slips were planted together in a scratch copy, and all 285 claims still held. README.md now
says that these jobs are only tested.

- A wipe leaves an interrupted change's journal as it is, and says "wiped".
- A salvage copies none of the notes that it found.
- The salvage's report, and the audit's, forget that the store is stranded.
- `erase` passes on only its first key, and takes a blank line of input for another note's key.
- `get` prints only the first byte.

## 2027-01-08, a second review, of 4b24df7

One new bug, which loses notes. The code hasn't changed since the review above, so its three bugs
still stand. `settled` and `killed_at` are as they are there.

### 4. If a store's header is older than its other pages, `next`, `put` and `erase` destroy notes

Copying a store's folder while a note is being stored leaves the copy like that. So does a disk that
loses a write, or a partial restore. Every note can still be salvaged, until the next change.

**With ordinary commands alone.** This is a race, and it lost notes in each of 12 tries:

    settled init s; settled seed s 1000000
    cp -r s c & sleep 0.01
    for n in 1 2 3 4; do printf %01000d 0 | settled put s will$n; done; wait
    settled salvage c --into before
    settled next c
    settled salvage c --into after

- **Right:** `next` takes its step and leaves the notes alone, or refuses the store as damaged. It
  "never changes or loses a note" (rule 17, and the ticket's second must-hold).
- **Seen:** the first salvage finds all 1,000,004 notes. `next` prints a note and exits with 0, with
  no warning. The second salvage finds 999,998. Two of the six were stored before the copy began.

**Without the race:**

    settled init s; settled seed s 500; cp s/notes.pages old; settled seed s 700
    dd if=old of=s/notes.pages bs=4096 count=2 conv=notrunc
    settled salvage s --into before
    settled next s
    settled salvage s --into after

- **Seen:** 700 notes before, and 546 after. 95 of the first 500 are among those that are gone.
  `list` refuses this store and `audit` reports it, but `next` exits with 0. It cuts 13 pages of
  notes off the file without zeroing them, so a later wipe can't reach their text either. A `put` or
  an `erase` of an unrelated note cuts off the same pages, and is confirmed.

**A put can also give one note another's text:**

    settled init s; cp s/notes.pages old
    yes will | head -c 2000 | settled put s will
    dd if=old of=s/notes.pages bs=4096 count=2 conv=notrunc
    yes diary | head -c 3000 | settled put s diary
    settled get s will | uniq -c

- **Right:** the put is refused, or `will` keeps its text, which a salvage could read until then.
  Storing one note "never changes or loses another, whatever fails" (rule 4).
- **Seen:** `stored 1 note`, and `will` then reads as 500 lines of `diary`. A salvage copies it so,
  doesn't call it doubtful, and exits with 0, against rule 11.

### More known gaps, for the owner to decide

Each was tried, and could hurt a user. All but the first follow from README.md or NOTES.md.

- **If the disk can't read one of the first three pages, `wipe` stops** and leaves every note. With
  the third unreadable, each try exits with 4 and says that the next command may finish it, which
  none does. README.md says that it erases everything, "readable or not".
- **`salvage` gets nothing off a failing disk.** One failed read, or a disk that has gone read-only,
  gives exit 2 and no notes. README.md doesn't say to make a rescue copy first.
- **A journal with the only good copy of a page is cleared.** With 20 notes, `killed_at 7 put s k`
  leaves the change written and its record whole. Change a byte of the leaf, and `salvage` clears
  the record as one that "doesn't fit", and saves 0 notes. The record had all of them.
- **Another store's journal in format 1 is finished.** That left one foreign note in place of 500,
  and `salvage` exited with 0. `next` then cut off what was left of them, as in bug 4.
- **An interrupted `next`'s journal, put back after the note that it stepped to was erased,** is
  finished too. The place is then at no note, and each `next` exits with 3.
- **A zeroed sector can hide that a store is stranded.** In bug 1's first example, delete the
  journal and zero only bytes 3072 to 3583. Erasing all that `list` prints says `erased 438 notes`,
  and 62 keys stay in the file.

### Tried, with nothing found

- 3,120 changes with a kill or a disk error, each followed by three more commands with faults, so
  that recovery was interrupted too. The errors included quotas and file size limits.
- 5,160 stores with a page zeroed, garbled or copied from elsewhere, and then five more changes. No
  change lost or altered a note that could still be salvaged, and no refusal changed the page file.
- 780 puts and erasures that four older releases made, killed at each write and opened by this one.
- 100 races each of four `init`s, of two salvages and a put into one folder, and of two crossed
  salvages and a wipe. Also 1,000 puts, 64 at a time.
- Every Unicode character in a key, through `put`, `list`, `next` and `erase --stdin`.
- 27 spellings of a store's path, through links, `.` and `..`, and most pairs of them in a salvage.
  The only one refused was `--into new/.`, where there's no `new` yet.
- A terminal that hangs up or is interrupted during `put`, and pipes that don't block.
- A note of 4.4 GB, whose put was killed, and which was then recovered, shown, salvaged and erased.
  Nothing took over 30 s. An audit for a million phrases took 5 s and 3 GB.
