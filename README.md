# settled

`settled` is a command that keeps notes in a folder, and leaves no copy of a note in its files once
you've erased it. It's for an executor who keeps notes on a relative's online accounts, and wants
each one gone once the account is settled. Its storage engine can also be used from code.

Before you rely on it, read its [limits](#limits), and
[what's proved and what's only tested](#whats-proved-and-whats-only-tested).

## Try it

Build the program from the top of this project. The examples on this page then run in order.

    stet build -o tmp/settled

A *store* is a folder of notes, and each note has a *key* that names it. This makes a store, fills
it with made-up notes, and adds one of your own:

    $ tmp/settled init tmp/estate
    $ tmp/settled seed tmp/estate 500
    stored 500 notes
    $ echo 'The PIN is in the teapot.' | tmp/settled put tmp/estate bank/rosewood
    stored 1 note
    $ tmp/settled get tmp/estate bank/rosewood
    The PIN is in the teapot.

An *audit* accounts for every byte in the folder, and searches it for any phrases that you give. Its
first line counts the notes, the 4 KB *pages* that hold them, and the *signposts*, which are the
beginnings of keys that guide a search. While the note is there, the audit finds it:

    $ tmp/settled audit tmp/estate teapot
    501 notes, 22 signposts, 27 pages (0 free)
    "teapot" is in the file "notes.pages", first at byte 43229
    "teapot" is in the live note "bank/rosewood"
    not clean

Now erase that note, and all of those on dating sites. The audit finds nothing of them:

    $ tmp/settled erase tmp/estate bank/rosewood
    erased 1 note
    $ tmp/settled list tmp/estate | grep ^dating/ | tmp/settled erase tmp/estate --stdin
    erased 57 notes
    $ tmp/settled audit tmp/estate teapot rosewood dating
    443 notes, 20 signposts, 27 pages (3 free)
    clean

## The commands

| Command | What it does |
|-|-|
| `init STORE` | Makes a store in a new or empty folder. |
| `seed STORE COUNT` | Stores made-up notes. |
| `put STORE KEY` | Stores standard input as a note, and erases any text that the key had. |
| `get STORE KEY` | Prints a note. |
| `list STORE` | Prints the keys, in order. |
| `next STORE` | Prints the key and the text of the note after the one that it showed last. |
| `erase STORE KEY...` | Erases all of these notes, or none. Its "erased" is the confirmation. |
| `audit STORE [PHRASE...]` | Accounts for every byte in the folder, and searches it for each phrase. |
| `salvage STORE --into NEW` | Copies every readable note into a new store, even from a damaged one. |
| `wipe STORE --yes` | Erases everything, readable or not. Its "wiped" is the confirmation. |

With `--stdin`, `erase` and `audit` also read keys or phrases from standard input, one to a line. A
key that has no note stops the whole erasure.

| Exit code | What it means |
|-|-|
| 0 | The command did its job. |
| 1 | A note is missing, a round has ended, an audit isn't clean, or a salvage has warnings. |
| 2 | The command is wrong, or a file can't be used. |
| 3 | The store is damaged. |
| 4 | The disk failed in the middle of a change or a wipe, even one that an earlier command began. The next command may finish it. |
| 101 or 141 | A change was made, but its confirmation couldn't be printed. It's 141 for a closed pipe. |

## Going through the notes

    $ tmp/settled next tmp/estate
    bank/amberbox/maud363@mail.example
    Reference EST-363-2509. The password is in the glovebox. Cancel the monthly payment.

Each `next` shows one more note, in `list`'s order, and the last one that it showed is your *place*.
After the last note it says `no more notes`, and the following `next` begins a new *round*. Your
place is in the store, so it goes along with the folder. A new store begins a new round, and so does
one that's wiped, filled by a salvage, or older than `next`.

Storing, reading and listing notes don't move your place, and nor does erasing any other note. A
note that you store ahead of your place comes up in this round, and one behind it waits for the
next. You can erase the note that you were just shown, and the round goes on. But nothing of its key
is kept, so your place moves back to the note before it, or to the start. A note that you then store
in that gap comes up in this round too.

## What's in a store

A store has two files. The rest of this page uses these words for what's in them.

- **`notes.pages`,** the *page file*, is a row of pages, each with a checksum. The first is the
  *label*, which says that this is a store. The second is the *header*, which says where the store
  ends and which page is at the top of its *tree*. The tree's *nodes* are the *leaves*, which hold
  the notes, and the *branches* above them, which hold the signposts. A long text, or a node with
  very long keys, takes a *chain* of pages. A page's unused bytes are its *gap*.
- **`notes.journal`,** the *journal*, is empty between commands. A *change* is what one `put`,
  `seed`, `erase` or `next` does. It first writes all of its new pages to the journal, as a
  *record*. If it's interrupted after that, the next command finishes it, which is called
  *recovery*.

While a change's pages are being written, the label's page has a *mark*, which is 16 bytes that name
that change's record. A store that has a mark and has lost that record is *stranded*.

## Copying a store

Copy the whole folder, and only **while no command is running on it**, even one that's waiting its
turn. Otherwise the copy can have [some old pages and some new ones](#old-pages). You can move or
rename the folder on one disk at any time, since a command keeps to the folder that it opened.

## If a store is refused

If you're told that a page is damaged, or that there's no store where you know there's one, go on to
[Getting your notes out](#getting-your-notes-out). Two refusals may have a simpler cure.

**"The header is out of date"** means that an undamaged page lies past the end that the header
gives. `put`, `seed`, `erase` and `next` then exit with 3 and change nothing. Copy the original
again if you have it, and otherwise salvage the store.

**"A change was interrupted, and its journal is missing or damaged"** means that the store is
stranded. A change stopped while it was being written to `notes.pages`, and the rest of it was in
`notes.journal`, which has since been deleted, damaged, replaced or left behind. Notes could seem to
be missing, and erased ones may still be in the file. So `get`, `list`, `next`, `put`, `seed` and
`erase` exit with 3, and only `wipe` changes either file.

- **If you can find that journal,** in the trash or on the computer that stopped, put it back beside
  `notes.pages`. The next command finishes the change. Another change's journal won't do. Any copy
  that you leave elsewhere has notes in it.
- **If you can't,** salvage the store. Until it's wiped, assume that its files still hold what you
  were erasing. `audit` still searches them, and never calls them clean.

### Getting your notes out

If the disk is [failing or has gone read-only](#a-failing-or-full-disk), first make a rescue copy of
the whole folder on a good one, and work on that.

**1. Salvage** into a new or empty folder outside the old store, or a healthy store with no notes.
The example's store isn't damaged, so it gives no warnings:

    $ tmp/settled salvage tmp/estate --into tmp/rescued
    salvaged 443 notes

If it prints only that line, it exits with 0, and the new store has every note, within
[the limits of a salvage](#what-a-salvage-cant-tell). If it's interrupted, the new store has all of
the readable notes or none. If it has none, run the salvage again. If it has all, a salvage into yet
another folder will show you the warnings, but remember to wipe that copy.

**2. Check** the new store with `list`, `get` and `audit`, and deal with each warning.

| Warning | What to do |
|-|-|
| `doubtful: KEY` | Read the note. It may be an older text, a mix of two, or part of another note, even one that you were erasing. Put it right or erase it. |
| `lost: KEY` | Its text couldn't be read, so it wasn't copied. Write it again. |
| `other notes may be missing` | Look through `list` for keys that should be there. |
| `a change was interrupted, so make it again` | Repeat your last `put`, `seed` or `erase` on the new store, leaving out keys that are already gone. |

Parts of a lost or missing note may still be legible in the old `notes.pages`, so look for them now.

**3. Wipe** the old store. This can't be undone.

    $ tmp/settled wipe tmp/estate --yes
    wiped

That leaves an empty store, and doesn't touch other files in the folder. If it's interrupted, the
next command finishes it or finds that it never began, so run it until it says "wiped". If it exits
with 2, it has erased nothing.

It needs an undamaged page in either file, to be sure that the folder is a store's. So it clears the
journal even if `notes.pages` is empty or gone, when other commands say that there's no store.

## Limits

These are the known limits. The proofs have [assumptions](#what-the-proofs-assume) too.

### Copies that it can't reach

- The promise is about the store's own files. Backups, snapshots, swap and your shell's history may
  have copies, and an SSD or a copy-on-write file system may keep blocks that were overwritten.
- Notes aren't encrypted, so keep the store on an encrypted disk.
- Words that a live note shares with an erased one stay, and so do signposts made from them.

### A failing or full disk

- Recovery assumes that the disk honors a sync, and that a power cut leaves each sector with its old
  bytes or its new ones.
- An erasure needs free room for its record, and so does `next`. On a full disk an erasure is
  refused, changes nothing, and has to be run again.
- One failed read stops a salvage with exit 2 and no notes, and so does a store that it can't write
  to.
- A failed read can stop a wipe too. If the disk can't read one of the first three pages, the notes
  stay, however often you try.
- A wipe may be refused on a full disk. At any size, it needs one free block, or up to three if the
  page file has been cut short.
- If a power cut garbles a wipe's first mark while the journal has a page or more of rubbish, every
  note is left. The audit then reports the label until the wipe is made again.
- If a power cut garbles the room that a salvage was reserving, the new store isn't clean, and has
  to be wiped before another try.

### Old pages

A copy that's made during a change can have some old pages and some new ones. So can a partial
restore, or a disk that loses a write.

**Not every old page can be noticed,** since it still matches its checksum. If the store didn't grow
meanwhile, or the old page is a branch or a leaf, it can hide newer notes or bring back erased ones,
and a later change can lose notes. `audit` reports some of that, but not all.

### What a round can miss

- If `next` is interrupted, or its output is lost, your place may have moved past a note that you
  didn't see. `list` has its key, just before the one that comes next.
- A long text that's damaged stops the round. `next` exits with 3 there every time, and that note
  can't be erased or replaced. A salvage is the only way on, and it forgets your place.

### What recovery can't tell

- Recovery needs the journal, so always copy or move a store's whole folder.
- An erasure that's killed before its record is whole never began, and has to be run again.
- An old journal that's put back is finished if its pages happen to fit. A put's can bring back a
  note that you've since erased. One from `next` can leave your place at no note, and each `next`
  then exits with 3.
- Stores from before there were marks still open, and a record in their older format is finished
  even if it's another store's. That can replace this store's notes, and a salvage may not warn of
  it. Such a store that was already half changed may not be noticed.
- A record in the older format doesn't show how far its change got, so recovery may write it or its
  mark again. A single power cut that garbles those writes can then strand the store.
- If a change was written but its journal wasn't yet cleared, and one of its pages is then damaged,
  any command clears that journal, even `salvage`. It may have had the only good copy of the page.
- If damage zeroes the mark's sector, a stranded store no longer shows that it is. Notes can then
  seem to be missing, and an erasure can leave some in the file.

### What a salvage can't tell

A note is readable if its leaf and its text's pages are undamaged. If the header, the branches and
the leaves can all be read, and the store isn't stranded, only that tree's notes count. An
out-of-date header doesn't count as read if the tree has gained a new top since. Otherwise
**whatever reads as a whole leaf counts, unless an undamaged page shows that it's something else.**
So a salvage can yield a note that you never stored, or one that you erased, in these cases:

- A leaf with very long keys goes on over several pages. If one of them is lost or has changed, and
  the bytes after it happen to be laid out like a leaf, they're taken for one.
- An old page that a faulty disk or a partial restore has put back still matches its checksum, so it
  counts as undamaged. It can also hide newer notes without a warning.

Nor does a salvage warn just because a leaf lies past the header's end. So an old branch can hide
notes, and the salvage can still exit with 0.

In a stranded store, a leaf of several pages can be part old and part new and still read as whole.
So even a short note is doubtful if it runs past its leaf's first page. That takes keys of hundreds
of bytes.

A stranded store that has lost its whole first page as well as its journal no longer shows that it's
stranded, so it may be salvaged without the warnings that it should have.

### Size and speed

Neither keys nor notes have a size limit, but a store has fewer than 2^32 pages, which is 16 TB. A
change is held in memory, and needs two or three times the size of the pages that it writes.

On a store of a million notes (330 MB), `get`, `next` or `erase` took under 10 ms and an audit
0.2 s. Storing that million at once took 4 s and 700 MB. A salvage is one such change, and took the
same. A wipe took under a second and 10 MB.

## How it works

The tree is a B+ tree. An ordinary one leaves erased text behind in several ways, and this one deals
with each of them.

| Where text could linger | What's done about it | In src/ |
|-|-|-|
| Branches | A signpost is the shortest prefix that separates the two live keys beside it. Erasing either one replaces it. | signpost, tree |
| Page gaps | A page is rebuilt from its live contents on every change, with zeros after them. | page, node |
| Free pages | A page is blanked in the same change that frees it. | pager |
| Your place | The header has only a leaf's number and a position in it, and they're always a live note's. | pager, tree |
| The journal | It holds only new pages, so an erasure makes no copy of its note. Once the pages are synced, it's zeroed, synced, and only then cut. | journal, storage |

The mark holds the checksum of its change's record, which is how a stranded store is noticed
(src/mark.stet). The record has checksums of the pages that it replaces, so that it isn't applied to
others (src/recovery.stet). The mark and the record are both zeroed before the change is confirmed.

A wipe has marks of its own, which tell the next command to finish it even without the journal. It
overwrites both files and syncs them before it cuts them (src/storage/wipe.stet).

To use the engine from code, start in src/tree.stet. `change` stores, erases and steps through
notes. `open` only reads them, and trying to store one after it doesn't compile. Both fail with
`storage.Stranded` on a stranded store.

The tests of each module are beside it, those of the commands are in src/main.tests and
src/commands/, and the scripts in test/ run the built program. `stet prove` checks the proofs, and
`stet test --scripts` runs all of the tests. NOTES.md has the rules that they serve.

## What's proved, and what's only tested

The main rules of the tree, the pages and the files are proved. The promise as a whole, that the raw
files hold no leftover, is only tested. This table is a summary, and the sections below give the
exact statements.

| Subject | What's proved | What's only tested |
|-|-|-|
| Erasing | The note leaves the tree, a long text's pages are blanked, and every signpost comes from live keys. | No page is overlooked, so the raw files hold nothing of the note. |
| Storing | A put changes no other note's entry, and `get` finds what the tree has. | No page is shared, so a long text outlasts other notes' changes. |
| Crashes | A change syncs its record and its mark before it writes a page, and its pages before it clears the journal. | A change is all or nothing, and every command refuses a stranded store. |
| `next` | It moves your place to the first note ahead of it, and changes no note's entry. | A whole round shows each note once. |
| `audit` | It doesn't exit with 0 if its report has a problem. | It finds the leftovers and the phrases. |
| `salvage` | Its copying step stores each text that it's given, and reports each doubt. | It finds the readable notes, and hands them all to that step. |
| `wipe` | It says "wiped" only once a new store's pages are written and the rest are zeroed and cut off. | It always clears the journal, and is finished after a crash. |

### What the proofs assume

- The tree, the pages and the files are each proved on their own. No one proof runs from a command
  to the bytes on the disk, so it's only tested that the three fit together.
- What's said below of a step's result is for a step that succeeds. It's only tested that valid
  commands do succeed, that a command hands the engine just the keys or phrases that you gave, and
  that it prints just what it found.
- The proofs about a store's tree assume that it was sound when it was opened, that each node which
  is read is that tree's, and that a new node isn't given the first page of a live one.
- The proof that a put or an erasure keeps your place assumes that it wasn't already damaged.
- The proofs about pages assume that a page doesn't change in the file between two reads.
- The proofs about files are about the calls that the program makes. No proof says what a disk keeps
  in a power cut, or that a record which was only partly written fails its checksum.

### Proved of the tree

A tree is *sound* if its keys are in order, each node has the range of keys that the signposts above
it give, no node below the root is empty, and every signpost comes from live keys (src/shape.stet).
To *commit* a change is to write it to the files.

- A new store's tree is sound, and every put and erasure leaves the whole tree sound.
- In a sound tree, every signpost is the shortest prefix that separates two live keys with no other
  between them. Two keys have only one such signpost, so its length comes from them too.
- After an erasure, no leaf has that key or its text, and any pages that the text had are freed.
  Every other key keeps its text, or its link to the pages of a long one. The same goes for several
  keys that are erased together.
- A put gives its key the new text, frees the old text's pages and changes no other note's entry.
  `get` finds each note that the tree has, and no other.
- Each node that leaves the tree is freed, and no other node is. A commit writes each node that
  changed. A node's bytes hold just its contents, and read back as that node.
- "erased" and "stored" are printed only after the commit has succeeded, and an erasure isn't
  committed if one of its keys was missing. The `put` command commits its input under its key.
- `next` finds the first note after your place, and moves your place to it. If there's none, your
  place goes to the start. It changes no note's entry, and prints nothing until it has committed.
- After a put or an erasure, your place is at a live note or the start. The notes ahead of it are
  just those that sort after where it was.
- Reading keys or phrases from the arguments and standard input leaves none out.

### Proved of the pages

- Every page that the engine builds has only zeros in its gap, and reads back as it was.
- Freeing a chain blanks every one of its pages, and changes no other page.
- A chain that's added or rewritten holds exactly its bytes, and takes only pages that were its own,
  free or past the end. Pages that it no longer needs are blanked. Reading gives a chain's bytes.
- A commit hands on every page that changed, as it now is, with the header and no other page.

### Proved of the files

- A change writes each of its pages whole, at its own offset, and syncs them. Whatever fails, it
  writes over no other page that the store had, apart from the mark's 16 bytes, and cuts none off.
- It writes and cuts nothing until it has read each page past the store's end, and found none
  undamaged. That finishing an interrupted change spares such pages is only tested.
- It writes nothing but zeros to the page file until a record of exactly those pages has been
  written to the journal and synced. That record reads back as the same pages.
- It writes none of those pages until a mark that names that record has been synced. It only
  removes the mark once they're all synced, and has synced that before it clears the journal.
- A store with a change's mark is only recovered from a whole record. If the mark can be read, that
  has to be the record that it names.
- Recovery writes nothing to a store that it calls stranded. It never calls one stranded whose mark
  is zeros, even if damage is what zeroed it. A first page that's all zeros counts as marked.
- Recovery writes and syncs all of a whole record's pages before it clears the journal. But if no
  mark names the record, it may find that they're written already, or don't fit, and only clear it.
  That it judges this rightly is only tested.
- Recovery writes no page but the record's and the label's, and none for a record that isn't whole.
  It leaves the journal empty, and tells you if there was anything in it.
- Every byte of the journal is zeroed and synced before the file is cut, unless a full disk stopped
  the change when it had written only zeros.
- The page file is locked before a store is recovered. Once a store is made, the program only
  changes its files in place, and never renames or removes them.
- Locking a store, and then recovering or wiping it, opens its folder only once.
- An audit never exits with 0 if its report has damage, a stray file, a phrase or a stranded store.
  That these get into its report is only tested.

### Proved of a salvage and a wipe

- A salvage's copying step puts each text that it's given under its key, and nothing else, in one
  commit. Its report has each key that it's given as doubtful or lost.
- A salvage doesn't exit with 0 if its report has such a key, or if it found the tree incomplete.
- Of two texts for one key, it keeps the one that sorts first, and has doubts unless they're equal.
- Looking for notes writes nothing, though opening the old store may finish or clear its journal.
- The `wipe` command does nothing without `--yes`, and locks the store first. It only says "wiped"
  once it has written a new store's pages, cut off the rest and synced its writes.
- A wipe that fails, other than as unconfirmed, hasn't reached the steps that erase pages. Before
  those, it only writes its marks to the page file, and zeros to one that had only zeros. It's only
  tested that it spares a record in the journal until then, and that no other wipe exits with 2.
- A wipe cuts no byte off either file until it has been zeroed and synced.
- It destroys nothing in the page file until it has written or found its mark. It only puts back the
  unmarked label once a new store's pages are synced and the rest is cut off.

So two promises are only partly proved. Exit 0 from a salvage means that NEW has every note, but
noticing a stranded store, finding the notes and handing them all to the copying step are only
tested. "wiped" means that neither file holds a note, but that a wipe always clears the journal is
only tested.

### Checked at run time

- Each page's checksum, gap and kind are checked whenever it's read.
- Before a tree is used again or committed, it's checked that no put or erasure has failed partway.

### Only tested

- No page belongs to two chains, or to none, and so the raw files hold no leftover and a long text
  outlasts other notes' changes. Random changes are compared with a plain map, with an audit and a
  search of the raw files after each. That audit also checks that the saved tree is sound. Two
  stores whose erased notes said different things, at the same length, have to end up the same byte
  for byte.
- A change is all or nothing across a crash. The tests simulate kills, power cuts, and full or
  failing disks, during recovery too, and kill the real program. After a power cut at any step of an
  erasure in a deep tree, the page file has to be as it was or as it would have been.
- Each command refuses a stranded store and leaves it as it is, the audit reports it, and faults
  alone don't strand one. Three kinds of change are stopped at every step, and the journal is then
  deleted, damaged or swapped for another change's. The page file has to be as it was or as it would
  have been, or else be refused until the right journal is back.
- A change that's refused for an out-of-date header leaves both files as they were, in random stores
  whose pages and journal are of different ages. Zeroed or garbled room stops no change.
- A salvage gives the same answers for first pages of zeros as for ones of rubbish.
- A record in the older format is finished, and a garbled label is restored.
- A salvage finds just the readable notes, in random stores with random pages damaged or cut off.
  With a random part of a change written, a note that isn't doubtful has to have its old text or its
  new one. A refused salvage changes nothing, and an interrupted one is all or nothing.
- A wipe leaves a new store's bytes, and is finished just if it had begun. Wipes of healthy,
  damaged, interrupted and stranded stores, and of one that's only a journal, are stopped at every
  step, and again as they're finished. One undamaged page in either file is enough, and a folder
  with none is left alone.
- Whole rounds show each note once. `next` prints the note that it found, rewrites only the header,
  and takes one step or none across a crash. Random puts, erasures and steps are compared with a
  plain model, with an audit after each change. A store whose place was erased has to be the same
  byte for byte as one whose place never reached that note.
- A copied store keeps its place, and a wiped or salvaged one begins a new round.
- A command keeps to one store's two files, or is refused, when two folders swap their names before
  any of its file operations.
- No key or phrase is taken for a path. The limits in package.stet allow only STORE and NEW.
- The audit finds planted leftovers and phrases. Nothing is proved of its search.
- `list` prints every key, `seed` replaces no note, a store whose files are links is refused, and
  commands that run at the same time take turns.
