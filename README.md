# settled

A storage engine that leaves no copy of an erased note in its files, and a command that drives it.
It's for an executor who keeps notes on a relative's online accounts, and wants each one gone once
the account is settled.

## Try it

    stet build -o tmp/settled

    $ tmp/settled init tmp/estate
    $ tmp/settled seed tmp/estate 500
    stored 500 notes
    $ echo 'The PIN is in the teapot.' | tmp/settled put tmp/estate bank/rosewood
    stored 1 note
    $ tmp/settled audit tmp/estate teapot
    501 notes, 22 signposts, 27 pages (0 free)
    "teapot" is in the file "notes.pages", first at byte 43229
    "teapot" is in the live note "bank/rosewood"
    not clean
    $ tmp/settled erase tmp/estate bank/rosewood
    erased 1 note
    $ tmp/settled list tmp/estate | grep ^dating/ | tmp/settled erase tmp/estate --stdin
    erased 57 notes
    $ tmp/settled audit tmp/estate teapot rosewood dating
    443 notes, 20 signposts, 27 pages (3 free)
    clean

| Command | What it does |
|-|-|
| `init STORE` | Makes a store in a new or empty folder. |
| `seed STORE COUNT` | Stores made-up notes. |
| `put STORE KEY` | Stores standard input as a note, and erases any text that the key had. |
| `get STORE KEY` | Prints a note. |
| `list STORE` | Prints the keys, in order. |
| `erase STORE KEY...` | Erases all of these notes, or none. Its "erased" is the confirmation. |
| `audit STORE [PHRASE...]` | Accounts for every byte in the folder, and searches it for each phrase. |

With `--stdin`, `erase` and `audit` also read keys or phrases from standard input, one to a line.

The exit code is 1 for a missing note or an audit that isn't clean, 2 for a wrong command or a file
that can't be used, and 3 for a damaged store. It's 4 if the disk failed in the middle of a change,
which the next command may finish.

## How it works

A store is a B+ tree of 4 KB pages in `notes.pages`, and a journal in `notes.journal`.

| Where text could linger | What's done about it | In src/ |
|-|-|-|
| Branches | A signpost is the shortest prefix that separates the two live keys beside it. Erasing either one replaces it. | signpost, tree |
| Page gaps | A page is rebuilt from its live contents on every change, with zeros after them. | page, node |
| Free pages | A page is blanked in the same change that frees it. | pager |
| The journal | It holds only new pages, so an erasure makes no copy of its note. Once the pages are synced, it's zeroed, synced, and only then cut. | journal, storage |

To use the engine from code, start with `change` and `open` in src/tree.stet.

On a store of a million notes (330 MB), getting or erasing one took under 10 ms and an audit 0.2 s.
A change is held in memory, and needs two or three times the size of the pages that it writes.
Storing that million at once took 4 s and 700 MB.

## What it can't reach

The promise is about the store's own files. Backups, snapshots, swap and your shell's history may
have copies, and an SSD or a copy-on-write file system may keep blocks that were overwritten. Notes
aren't encrypted, so keep the store on an encrypted disk. Recovery assumes that the disk honors a
sync, and that a power cut leaves each sector with its old bytes or its new ones.

## What's proved, and what isn't

**Proved**
- Every page that the engine builds has only zeros in its gap, and one that the pager marks as free
  holds no text.
- A signpost that's made between two keys separates them, and is the shortest prefix of the later
  one that does.
- Removing a key from a leaf that's in order removes that entry and no other. Inserting in a leaf,
  cutting a node in two and joining two nodes lose and repeat no entry or child.
- A change writes nothing but zeros to the page file until its record has been written to the
  journal and synced. It clears the journal only after the pages have been synced, and clearing
  syncs the zeros before it cuts the file.
- Opening a store applies a whole record before it clears it, and clears any record that it finds.
- "erased" and "stored" are printed only after the commit has succeeded, and an erasure isn't
  committed if the tree reported one of its keys missing.

**Checked at run time:** each page's checksum, gap and kind, whenever it's read.

**Only tested**
- That the whole tree uses those parts rightly: it finds every note, frees every page that it
  should, and replaces every signpost that an erasure affects. Random changes are compared with a
  plain map, with an audit and a search of the raw files after each. Two stores whose erased notes
  said different things, at the same length, have to end up the same byte for byte.
- That a change is all or nothing, and that zeros cover the whole journal but no live page. The
  tests simulate kills, power cuts, and full or failing disks, during recovery too, and kill the
  real program.
- That nodes and records read back as they were written, that the audit finds planted leftovers,
  and that commands which run at the same time take turns.
