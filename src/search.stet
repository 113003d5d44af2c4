// Looks for phrases in raw files, with no knowledge of pages. This is a second opinion on the rest
// of the audit, which relies on the engine to read them.
import io
import extra/multi_search

pub type Location = file(name: Text, first_offset: Size) | live_note(key: List<u8>)
pub data Sighting { phrase: List<u8>, location: Location }

pub type TooMuchToFind {}

pub type Search {
  phrases: List<List<u8>>,
  searcher: multi_search.Searcher,
  pub readonly sightings: List<Sighting> = [],
}

pub fn Search.new(phrases: [List<u8>]) -> Search {
  require phrases.all(phrase => not phrase.is_empty())

  needles = phrases.map(phrase => phrase[..])
  searcher = multi_search.compile(needles, :overlapping, ignore_case: false)
    else fail TooMuchToFind {}
  Search { phrases, searcher }
}

// Records where each phrase first appears in a file.
pub fn Search.scan_file(edit self, name: Str, folder: io.Folder) {
  longest = @phrases.map(phrase => phrase.size).max() else return

  // The window keeps the end of one chunk, in case a phrase goes on in the next.
  var window = List<u8>(), window_offset = 0, first_ends = Map<Int, Int>()
  folder.open(name).read_with(chunk => {
    window.extend(chunk)
    @searcher.each_end(window, (end, index) => {
      _ = first_ends.get_or_insert(index, window_offset + end)
    })

    passed = max(window.size - longest, 0)
    window.remove_range(0, passed)
    window_offset += passed
  })

  for index, end in first_ends {
    phrase = @phrases[index]
    @sightings.push(Sighting { phrase, location: :file(name, end - phrase.size) })
  }
}

// This finds a phrase even where the file has it split between two pages.
pub fn Search.scan_note(edit self, key: [u8], text: [u8]) {
  if @phrases.is_empty() { return }
  var found = Set<Int>()
  for bytes in [key, text] {
    @searcher.each_end(bytes, (_, index) => { found.add(index) })
  }

  for index in found {
    @sightings.push(Sighting { phrase: @phrases[index], location: :live_note(key) })
  }
}
