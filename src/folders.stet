// The files that the worker keeps. An upload moves from inbox/ to work/screening/ and then to
// work/filing/, so after a crash its folder says what's left to do.
import io

pub data Folders { top: Path }

pub fn Folders.stars(self) -> Path { "{@top}/stars.csv" }
pub fn Folders.observers(self) -> Path { "{@top}/observers.csv" }
pub fn Folders.inbox(self) -> Path { "{@top}/inbox" }
pub fn Folders.outbox(self) -> Path { "{@top}/outbox" }
pub fn Folders.archive(self) -> Path { "{@top}/archive.csv" }
pub fn Folders.rejected(self) -> Path { "{@top}/rejected.txt" }
pub fn Folders.work(self) -> Path { "{@top}/work" }
pub fn Folders.screening(self) -> Path { "{@top}/work/screening" }
pub fn Folders.filing(self) -> Path { "{@top}/work/filing" }

// Whether the file is one that uploads are added to. As an upload, it would never end.
pub fn Folders.is_output(self, file: io.Stat) -> Bool {
  [@archive(), @rejected()].any(path => io.stat(path) is some(own) and own.is_same_file(file))
}

pub fn Folders.prepare(self) {
  for folder in [@inbox(), @outbox(), @work(), @screening(), @filing()] {
    io.make_folders(folder)

    // A run that was killed may have left changes that a power cut would still undo.
    io.sync(folder)
  }

  finish_moves(@inbox(), @screening())
  finish_moves(@screening(), @filing())
}

// A power cut during a move can leave an upload in both folders, and it would be archived twice.
fn finish_moves(from: Path, to: Path) {
  moved = Set.of(io.list(to).map(entry => (entry.stat.device, entry.stat.inode)))
  for entry in io.list(from) {
    if moved.has((entry.stat.device, entry.stat.inode)) { io.remove("{from}/{entry.name}") }
  }
}
