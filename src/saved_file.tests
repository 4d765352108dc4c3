import system { FakeDisk }

with Fs, Disk, FileInfo, FileControl = FakeDisk.new()

test "a value reads back, and a changed or shortened file is refused" {
  expect load<Text>("note") is none
  save("note", Text("Z CAM"))
  expect load<Text>("note") == "Z CAM"

  at = each(0..Fs.files["note"].size)
  if each(true, false) { Fs.files["note"][at] ^= 1 } else { Fs.files["note"].truncate(at) }
  expect load<Text>("note") fails error.Error { .. }
}
