# Reviews

## 2027-01-08, of 0e22812

Three bugs, worst first. The first two lose notes. Each was seen in the built program, here called
`settled`. Run each example in an empty folder. This helper kills a command at its Nth write:

    killed_at() { n=$1; shift; strace -fo /dev/null -e inject=pwrite64:signal=KILL:when=$n settled "$@"; }

### 1. If the first page is zeros, `salvage` misses an interrupted change and clears its journal

Zeros are what a rescue copy from a failing disk has in place of a block that it couldn't read.

**With a damaged journal,** it loses notes and exits with 0:

    settled init s; settled seed s 500
    settled list s | grep ^forum/ > forum
    killed_at 6 erase s --stdin < forum
    truncate -s -1 s/notes.journal
    dd if=/dev/zero of=s/notes.pages bs=4096 count=1 conv=notrunc
    settled salvage s --into n

- **Right:** the warnings for a stranded store, exit 1, and the journal left alone. NOTES.md counts
  a store with no first page as stranded if its journal has something that can't be finished, so
  rules 8 and 12 apply. With /dev/urandom for /dev/zero it does just that, and salvages 500 notes.
- **Seen:** "cleared an incomplete journal" on standard error, then only `salvaged 438 notes`, and
  exit 0. Seven notes that were never erased are missing, such as
  `mail/amberbox/maud165@mail.example`. README.md says that the new store then has every note, and
  goes on to wiping the old one.

**With a whole journal,** and the first two pages zeroed, it passes off a mix of two texts:

    settled init s; settled seed s 500
    yes old | head -c 12000 | settled put s will
    yes new | head -c 12000 | killed_at 7 put s will
    dd if=/dev/zero of=s/notes.pages bs=4096 count=2 conv=notrunc
    settled salvage s --into n
    settled get n will | uniq -c

- **Right:** one of the two texts, or `doubtful: will` (rule 11), as it says with /dev/urandom.
- **Seen:** "cleared a journal whose change doesn't fit this store", `salvaged 501 notes` and
  `other notes may be missing`. Nothing is called doubtful, and no change is said to be interrupted.
  `will` has 1,021 lines of `new`, one of `nld` and 1,978 of `old`. The journal that it cleared had
  the only whole copy of the new text.
- With `killed_at 20 seed s 700` in place of the two puts, 65 of the first 500 notes are only in the
  journal. After the salvage they're in neither store.

### 2. A command that's waiting its turn clears the journal of a store that takes its folder's name

    settled init b; settled seed b 500; killed_at 12 seed b 700
    settled init s
    settled seed s 1000000 & sleep 0.5
    settled list s | wc -l & sleep 0.5
    mv s old; mv b s; wait
    settled list s

- **Right:** the waiting `list` lists either store or is refused, and the last one finishes the
  change and prints 700 keys, as it does on a copy of `b`. Both folders were moved whole, as
  README.md asks, and the owner left the journals alone (rules 5 and 10).
- **Seen:** the waiting `list` prints the old store's million keys, and clears the *other* store's
  journal as one "whose change doesn't fit this store". That store is then stranded for good, and
  the last `list` exits with 3. A salvage of it lacks 26 of its 500 confirmed notes.

### 3. A wipe that has erased everything can exit as if it had been refused

This one is small, and needs a disk that reports being full at one of the wipe's last steps.

    settled init s; settled seed s 500
    strace -fo /dev/null -e inject=fsync:error=ENOSPC:when=14 settled wipe s --yes

- **Right:** exit 4 and "the change isn't confirmed", as README.md has it for a disk that fails in
  the middle of a change.
- **Seen:** exit 2 and "the disk is full", like a wipe that never began. Every note is gone.

### Known gaps, for the owner to decide

README.md or NOTES.md gives each of these, or the rule that it follows from. Each was tried, and
could hurt a user.

- **No first page and no journal.** In bug 1's first example, delete the journal instead. `salvage`
  exits with 0 and gives no warning, with the same seven notes missing.
- **A put's journal that's restored after its note was erased** brings the note back.
- **An old leaf that's put back** revives an erased note and hides a newer one. `salvage` gives no
  warning, and `audit` says `clean`.
- **If the page file is cut to nothing, the journal can't be wiped.** `wipe` and `audit` say that
  there's no store, while an interrupted put's text is still in `notes.journal`.
- **One damaged long text ends the round for good.** `next` exits with 3 there every time, and the
  note can't be erased or replaced. A salvage is the only way on, and it forgets your place.
- **If the output of `next` is lost,** as with `> /dev/full`, that note is skipped for the round.
- **Erasing the note just shown moves your place back.** With `a`, `c` and `e`, show two, erase `c`
  and store `b`. `next` shows `b`, after `c`, where the ticket has `e`. This is NOTES.md's open
  question.
- **A damaged leaf with a 4,000-byte key** yielded a note that was never stored, and it wasn't
  called doubtful. That took a text laid out for the purpose.
- **An erasure that's killed at its first write, or meets a full disk,** has to be run again.

### Tried, with nothing found

- 72,000 random puts, erasures and steps against a model, with an audit and a raw search after each,
  and a salvage now and then. Keys went up to 120 KB, and texts lay on each side of the size limits.
- 1,156 runs of `next`, `erase`, `put`, `wipe`, `salvage` and `init`, each with a kill, an
  interrupt, a disk error or a full disk at one system call. They showed only bug 3.
- A million notes stored, salvaged, erased and searched for, and one note of 2.3 GB. Nothing took
  over 12 s.
- Keys like options and paths, odd folder names, linked folders, a store inside a store, closed
  standard streams, a slow reader, and the program piped into itself.
- Four callers of `next` at once, a page file cut at six lengths, and one replaced while in use.

### What's called proved

Seven slips were planted together in a scratch copy, and all 285 claims still held. README.md now
says that these jobs are only tested.

- A wipe leaves an interrupted change's journal as it is, and says "wiped".
- A salvage copies none of the notes that it found.
- The salvage's report, and the audit's, forget that the store is stranded.
- `erase` passes on only its first key, and takes a blank line of input for another note's key.
- `get` prints only the first byte.
