import system { FakeDisk }

with Fs, Disk, FileInfo, FileControl = FakeDisk.new()

fn upload_of(contents: Str) -> Upload {
  Fs.write_file("inbox/a", contents)
  Upload.new("inbox", "a")
}

fn line_size() -> Int {
  each(0, 40, piece_bytes - 1, piece_bytes, 3 * piece_bytes + 1)
}

test "however long the lines are, every piece is short and all of each line is passed on" {
  lines = [",".repeat(line_size()), "x".repeat(line_size()), "end"]
  var source = upload_of(lines.join(each("\n", "\r\n")))
  var passed = List.filled(lines.size, List<u8>())
  while not source.is_finished {
    start = source.offset
    source.read_piece(line => passed[line.number - 1].extend(line.text))
    expect source.offset - start <= 512 * 1024
  }

  expect passed == lines.map(line => copy line.bytes)
}
