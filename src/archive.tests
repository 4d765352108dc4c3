import file_details
import system { FakeDisk }
import ./samples

with Fs, Disk, FileInfo, FileControl = FakeDisk.new()

const good = "ANN,Z CAM,1987-02-24T05:00:00Z,12.5\n"

fn with_uploads(uploads: [(Str, Str)]) -> Folders {
  layout = samples.layout()
  layout.prepare()
  for (name, contents) in uploads { io.save("{layout.filing()}/{name}", contents) }
  layout
}

fn file_all(layout: Folders) {
  layout.prepare()
  recover(layout)
  for name in io.list_names(layout.filing()) { _ = file_upload(layout, name) }
}

test "reports are archived in one spelling, and other lines are kept with a reason" {
  layout = with_uploads([
    (
      "a",
      "observer,star,time,reading\r\n\r\nann,z cam,1987-02-24T06:00:00+01:00,12.50\r\nlovely night",
    ),
  ])
  expect file_upload(layout, "a") == Tally { archived: 1, rejected: 1 }
  expect io.read_text(layout.archive()) == "observer,star,time,reading\n{good}"
  expect io.read_text(layout.rejected())
    == "a:4: expected four columns: observer,star,time,reading: lovely night\n"
  expect io.list_names(layout.filing()).is_empty()
}

test "an upload of several pieces is archived whole" {
  layout = with_uploads([("a", "{good.repeat(16_000)}oops\n")])
  expect file_upload(layout, "a") == Tally { archived: 16_000, rejected: 1 }
  expect io.read_text(layout.archive()) == "{report.header}\n{good.repeat(16_000)}"
  expect io.read_text(layout.rejected()).starts_with("a:16001: ")
}

test "a long line is kept in parts, and its end isn't taken for a report" {
  long = " ".repeat(600_000) + good
  layout = with_uploads([("a", "{good}{long}{good}")])
  expect file_upload(layout, "a") == Tally { archived: 2, rejected: 3 }

  parts = io.read_text(layout.rejected()).lines().map(line => {
    Text(line.trim_prefix("a:2: part of a line that's too long: "))
  })

  expect "{parts.join("")}\n" == long
}

test "a report isn't joined to the last one of an archive that was edited by hand" {
  layout = with_uploads([("a", good)])
  io.save(layout.archive(), "{report.header}\n{good.trim_end()}")
  file_all(layout)
  expect io.read_text(layout.archive()) == "{report.header}\n{good}{good}"
}

test "both files keep their lines and gain the new ones, however they ended" {
  layout = with_uploads([("a", "{good}oops\n")])
  edited = "{each("", "first\n", "first\r\n")}last{each("", " ", "\n", "\r\n", "\n\n")}"
  io.save(layout.archive(), edited)
  io.save(layout.rejected(), edited)

  Disk.power_loss_after = each(0..40)
  file_all(layout) catch _ {}
  Disk.restart(each(0..3))
  file_all(layout)

  expect io.read_text(layout.archive()).lines() == edited.lines() + good.lines()
  complaint = "a:2: expected four columns: observer,star,time,reading: oops\n"
  expect io.read_text(layout.rejected()).lines() == edited.lines() + complaint.lines()
}

test "each line is filed once, whenever the power fails" {
  layout = with_uploads([("a", "{good}oops\n"), ("b", "{good}oops\n")])
  Disk.power_loss_after = each(0..50)
  file_all(layout) catch _ {}
  Disk.restart(each(0..5))
  file_all(layout)
  expect io.read_text(layout.archive()) == "{report.header}\n{good}{good}"
  expect io.read_text(layout.rejected()).lines().map(line => line.first_bytes(3)) == ["a:2", "b:2"]
}

test "what an earlier version added from a link to the archive is taken back, with the link" {
  layout = with_uploads([("a", good)])
  file_all(layout)
  before = io.read_text(layout.archive())
  mark = Mark { upload: "b", archive_size: before.size, rejected_size: 0 }
  saved_file.save(mark_path(layout), mark)
  file_details.make_hard_link(layout.archive(), "{layout.filing()}/b")
  io.sync(layout.filing())  // The worker's own move was durable.
  io.append_lines(layout.archive(), good.repeat(3))

  Disk.power_loss_after = each(0..12)
  file_all(layout) catch _ {}
  Disk.restart(each(0..3))
  file_all(layout)
  expect io.read_text(layout.archive()) == before and io.list_names(layout.filing()).is_empty()
}
