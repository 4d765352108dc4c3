import system { FakeDisk }
import ./report
import ./samples { sighting, tonight }

with Fs, Disk, FileInfo, FileControl = FakeDisk.new()

fn judged(contents: Str) -> Urgency {
  io.save("upload.csv", contents)
  urgency_of(io.open("upload.csv"), tonight)
}

fn line(age: Duration) -> Text { "{sighting("ann", tonight - age, "10").line()}\n" }

fn urgency_at(age: Duration) -> Urgency { judged(line(age)) }

test urgency_at {
  -5m - 1s  => :old
  -5m       => :tonight
  24h       => :tonight
  24h + 1s  => :recent
  720h      => :recent
  720h + 1s => :old
}

test "tonight's sighting is noticed anywhere in a short upload, and at either end of a long one" {
  (before, after) = each((200, 200), (0, 2000), (200, 2000), (2000, 200), (2000, 0))
  other = line(each(48h, 24h * 9000, -48h))
  upload = "{report.header}\n{other.repeat(before)}{line(1h)}{other.repeat(after)}clear skies"
  expect judged(upload) == :tonight
}

test "an upload with no reports can wait" {
  expect judged(each("", "\n", ",,,", report.header)) == :old
}

test "a glance reads a time in any spelling that a report may use" {
  at = each("2027-01-07T21:00:00Z", "2027-01-08T08:00:00.000+11:00", "2027-01-07 21:00:00z")
  cell = each("{at}", " {at}\t", "\"{at}\"", "\" {at} \"")
  text = "\"ann\",Z Cam,{cell},10"
  expect time_of(text) == tonight and report.parse_line(text)?.at == tonight
}
