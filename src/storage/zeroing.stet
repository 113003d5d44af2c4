// Writes zeros over what's no longer wanted, before its room is given back.
part of storage

const max_zeros_per_write = 1 << 20

fn Writer.clear_journal(self) {
  claim before io.File.resize(_, _) {
    is_synced(@journal.name) and any io.File.size(file) returned size {
      file.name == @journal.name and has_written_zeros(@journal.name, 0, size)
    }
  }

  claim before io.File.write_at(file, _, bytes) {
    file.name == @journal.name and has_only_zeros(bytes)
  }

  claim if succeeds {
    any io.File.resize(file, size) returned _ { file.name == @journal.name and size == 0 }
  }

  zero_and_cut(@journal, 0)
}

// Only cutting a file would hand its blocks back to the file system with the text still in them.
fn zero_and_cut(file: io.File, new_size: Size) {
  claim before io.File.resize(cut, size) {
    cut.name == file.name and is_synced(file.name) and any io.File.size(measured) returned end {
      measured.name == file.name and has_written_zeros(file.name, size, end)
    }
  }

  write_zeros(file, new_size, file.size())
  file.sync()
  file.resize(new_size)
  file.sync()
}

fn write_zeros(file: io.File, start: Size, end: Size) {
  require start <= end

  // It writes only zeros, and only in this range of this file.
  claim before io.File.write_at(written, at, bytes) {
    written.name == file.name and start <= at and at + bytes.size <= end and has_only_zeros(bytes)
  }

  // It leaves out no byte of the range.
  claim if succeeds { has_written_zeros(file.name, start, end) }

  zeros = List.filled(min(end - start, max_zeros_per_write), u8(0))
  for at in start..end by max_zeros_per_write { file.write_at(at, zeros.first_items(end - at)) }
}
