// Adds each upload's reports to the archive, exactly once.
import bytes { Bytes }
import error
import io
import system
import ./folders { Folders }
import ./report
import ./saved_file
import ./upload { Upload }

// The sizes of the two files before an upload was added to them. While that upload is still in
// work/filing/, anything past those sizes is unfinished.
data Mark { upload: Text, archive_size: Size, rejected_size: Size }

Mark is Bytes { is_saved = true }

pub data Tally { archived: Int = 0, rejected: Int = 0 }

fn mark_path(layout: Folders) -> Path { "{layout.work()}/mark" }

// Takes back whatever an interrupted run had added of its last upload, which is then filed again
// from its start. This has to be called before `file_upload`.
pub fn recover(layout: Folders) {
  mark = saved_file.load<Mark>(mark_path(layout)) else return
  if not io.exists("{layout.filing()}/{mark.upload}") { return }

  cut_back(layout.archive(), mark.archive_size)
  cut_back(layout.rejected(), mark.rejected_size)
}

fn cut_back(path: Path, size: Size) {
  var file = io.open_appender(path)
  if file.size > size { file.cut_to(size) }
  file.sync()
}

// Moves an upload's reports from work/filing/ to the archive. A line that can't be read is kept
// as it came, in the file of rejected lines.
pub fn file_upload(layout: Folders, name: Str) -> Tally {
  // The intake refuses a link to either file, but an earlier version didn't. It holds nothing new.
  path: Path = "{layout.filing()}/{name}"
  if io.stat(path) is some(upload) and layout.is_output(upload) {
    io.remove(path)
    return Tally {}
  }

  // Opening one file twice would wait for ever for its lock.
  var archive = io.open_appender(layout.archive())
  if io.is_same_file(layout.archive(), layout.rejected()) {
    fail error.other("archive.csv and rejected.txt are the same file")
  }

  var rejected = io.open_appender(layout.rejected())
  mark = Mark { upload: name, archive_size: archive.size, rejected_size: rejected.size }
  saved_file.save(mark_path(layout), mark)
  end_last_line(edit archive)
  end_last_line(edit rejected)
  if archive.size == 0 { add_durably(edit archive, "{report.header}\n") }

  var source = Upload.new(layout.filing(), name), tally = Tally {}
  while not source.is_finished {
    var good = "", bad = List<u8>()
    source.read_piece(line => {
      parsed = line.parse() catch problem {
        bad.append(concat(["{name}:{line.number}: {problem.message}: ", line.text, "\n"]))
        tally.rejected += 1
        return
      }

      if parsed is some(found) {
        good.add("{found.line()}\n")
        tally.archived += 1
      }
    })

    add_durably(edit archive, good)
    add_durably(edit rejected, bad)
  }

  io.remove(path)
  tally
}

// The file may have been edited by hand, and saved without its last newline.
fn end_last_line(edit file: io.Appender) {
  if file.size > 0 and file.file.read_exact(file.size - 1, 1) is not some(['\n']) {
    add_durably(edit file, "\n")
  }
}

// One sync at the end of a long upload would stop the other tasks for too long.
fn add_durably(edit file: io.Appender, lines: [u8]) {
  if lines.is_empty() { return }
  file.add(lines)
  file.sync()
}
