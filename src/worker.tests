import error
import file_details
import system { FakeDisk, FakeLog }
import ./report
import ./samples { layout, network, sighting }

with Fs, Disk, FileInfo, FileControl = FakeDisk.new(), Log = FakeLog.new()

// Each file is longer than the piece that's read at a time.
fn long_archive() -> Text {
  "{report.header}\n" + "{"A".repeat(9_000)},Z CAM,1987-02-24T05:00:00Z,12.5\n".repeat(30)
}

fn long_rejects() -> Text { "a:1: {"x".repeat(9_000)}\n".repeat(30) }

table Output | file: Str {
  archive    | "archive.csv"
  rejected   | "rejected.txt"
}

// An earlier version may have taken a link as far as either of the last two.
table Stage | folder: Str {
  inbox     | "inbox"
  screening | "work/screening"
  filing    | "work/filing"
}

fn Stage.path(self, name: Str) -> Path {
  folder = layout().top.inside(@folder) else panic("that's a folder")
  "{folder}/{name}"
}

type Links = List<(Output, Stage)> where it.size <= 3

// Runs twice with a fresh report, on a disk that would fill up if a file fed on itself.
fn expect_only_tonights_to_be_archived() {
  Fs.free_bytes = 2_000_000
  fresh = "{sighting("bob", Clock.now(), "13").line()}\n"
  io.save(Stage.inbox.path("tonight.csv"), fresh)
  for _ in 0..2 { run(layout(), network(""), once: true) }

  expect io.read_text(layout().archive()) == long_archive() + fresh
  expect io.read_text(layout().rejected()) == long_rejects()
  expect io.list_names(layout().screening()) + io.list_names(layout().filing()) == []
}

fn fill_outputs() {
  layout().prepare()
  io.save(layout().archive(), long_archive())
  io.save(layout().rejected(), long_rejects())
}

test "wherever its own files are linked, a run ends and archives each report once" (links: Links) {
  fill_outputs()
  for number, (output, stage) in links {
    file_details.make_hard_link("net/{output.file}", stage.path("{number}.csv"))
  }

  expect_only_tonights_to_be_archived()
}

test "a run ends if one of its files is a symbolic link to the inbox" {
  fill_outputs()
  path: Path = "net/{each(Output.all).file}"
  io.rename(path, "net/inbox/own.csv")
  file_details.make_symlink("inbox/own.csv", path)
  expect_only_tonights_to_be_archived()
}

test "a run ends if its two files are links to each other" {
  layout().prepare()
  if each(true, false) {
    io.save(layout().archive(), "")
    file_details.make_hard_link(layout().archive(), layout().rejected())
  } else {
    file_details.make_symlink("archive.csv", layout().rejected())
  }

  io.save("net/inbox/a.csv", "oops")
  expect run(layout(), network(""), once: true) fails error.Error { .. }
  expect io.list_names(layout().filing()).size == 1
}
