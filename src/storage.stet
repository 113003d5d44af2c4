// A store's two files, and the order in which they change. Nothing else writes to them.
//
// This file makes a store, and reads one that's open. The other jobs have a part each in storage/.
import file_details
import file_trees
import io
import xxh
import ./header_page { header_id, parse_header }
import ./journal
import ./mark { Mark }
import ./new_store
import ./page { Damage, Image, Page, PageId, offset_of, page_size }
import ./recovery { Progress, Step }

part storage/opening, storage/inspecting, storage/recovering, storage/committing, storage/wipe
part storage/reading, storage/zeroing, storage/specs

pub const pages_name = "notes.pages"
pub const journal_name = "notes.journal"

// A change only writes its mark in page 0, so the label identifies a store at any time.
const label = Page { kind: :label, body: "settled page tree, format 1".bytes }
const label_bytes: List<u8> = label.image(0).bytes

// The whole page file, as `create` and a wipe both leave it.
const new_store_bytes: List<u8> = page_file_of(new_store.pages())

pub table Refusal  | message: LogLine {
  not_a_store      | "there's no store in that folder"
  folder_not_empty | "a new store needs an empty folder"
  hard_linked      | "a file of this store has another name, by a hard link"
  out_of_pages     | "the store has run out of page numbers"
  unfinished       | "an earlier part of this change failed"
  target_in_store  | "a salvage needs a folder outside the old store"
  target_in_use    | "a salvage needs a new or empty folder, or a healthy store with no notes"
}

pub Refusal is Shown {
  fn text(self) -> LogLine { @message }
}

// The disk failed once a change may have reached the journal, or once a wipe may have begun.
pub type Unconfirmed { cause: io.Error }

pub Unconfirmed is Shown {
  fn text(self) -> LogLine {
    "the change isn't confirmed, but the next command may finish it: {@cause}"
  }
}

// A change may be only partly in the page file, and the journal doesn't hold its whole record.
pub data Stranded {}

pub Stranded is Shown {
  fn text(self) -> LogLine {
    "a change was interrupted, and its journal is missing or damaged"
  }
}

// Holds the store's lock until it's dropped. A store that hasn't been recovered, such as a stranded
// one, has no journal here, so nothing can write to it.
pub type Storage {
  pub readonly folder: io.Folder,
  pages: io.File,
  journal: io.File?,
  pub readonly is_stranded: Bool,
} where if journal is some(file) { pages.name != file.name and not is_stranded }

type Writer { pages: read io.File, journal: read io.File } where pages.name != journal.name

// Makes a store with no notes.
pub fn create(folder: io.Folder) {
  claim before io.Folder.save_new(_, _, bytes) { bytes == new_store_bytes }

  if not folder.list_names().all(name => file_trees.is_unfinished(name)) {
    fail Refusal.folder_not_empty
  }

  folder.save_new(pages_name, new_store_bytes)
}

fn page_file_of(pages: [Page]) -> List<u8> {
  var contents = copy label_bytes
  for index, each_page in pages { contents.extend(each_page.image(u32(index + 1)).bytes) }
  contents
}

pub fn Storage.size(self) -> Size { @pages.size() }

pub fn Storage.page_count(self) -> PageId { whole_page_count(@pages) }

pub fn Storage.has_page_from(self, id: PageId) -> Bool {
  first_undamaged_page(@pages, id) is not none
}

// What the page file holds. A proof can't see the disk, so a claim about it is made for every
// `Saved` that the reads agree with.
pub type Saved = Map<PageId, Page>

pub spec fn reads_agree(saved: Saved) -> Bool {
  every Storage.read(_, id) returned found { saved.get(id) == found }
}

pub fn Storage.read(self, id: PageId) -> Page {
  // It reads at the offset that `apply` writes.
  claim if succeeds {
    any io.File.read_exact(file, at, _) returned bytes {
      file.name == @pages.name and at == id * 4096 and any image: Image {
        image.id == id and bytes == image.bytes and image.is_of(result)
      }
    }
  }

  read_page(@pages, id)
}

pub fn Storage.has_intact_label(self) -> Bool { is_label_intact(@pages) }

// Whether the page file has only zeros from this page to its end.
pub fn Storage.has_only_zeros_from(self, id: PageId) -> Bool { has_only_zeros_from(@pages, id) }
