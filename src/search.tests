import system { FakeDisk }

with Fs, Disk, FileInfo, FileControl = FakeDisk.new()

test "a phrase is found wherever the file's chunks divide it" {
  offset = (1 << each(12..=20)) - each(0, 1, 5, 6)
  Fs.files["f"] = concat([List.filled(offset, u8(0)), "secret secret"])
  var search = Search(["secret", "absent", "ret"])
  search.scan_file("f", io.Folder.open_to_read("."))
  expect search.sightings.sorted_by(sighting => sighting.phrase.size) == [
    Sighting { phrase: "ret", location: :file("f", offset + 3) },
    Sighting { phrase: "secret", location: :file("f", offset) },
  ]
}

test "a note is named once for each phrase in its key or its text" {
  var search = Search(["bank", "pin", "absent"])
  search.scan_note("bank", "pin, pin, bank")
  expect search.sightings.map(sighting => sighting.phrase) == ["bank", "pin"]
}
