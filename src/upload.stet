// Reads an uploaded file a piece at a time, so that a long one holds up nothing else.
import io
import tasks

const piece_bytes = 256 * 1024

// The file isn't kept open between pieces, so any number of uploads can be in progress.
pub type Upload {
  pub readonly name: Text,
  path: Path,
  offset: Size = 0,
  lines_read: Int = 0,
  pub readonly is_finished: Bool = false,
}

pub fn Upload.new(folder: Path, name: Str) -> Upload { Upload { name, path: "{folder}/{name}" } }

// Lets the other tasks run, and then passes each line of the next piece to `handle`, after its
// number.
pub fn Upload.read_piece(edit self, handle: fn(Int, [u8])) {
  if not tasks.yield_now() { fail io.error(@path, :canceled) }

  var reader = io.open(@path).into_reader(at: @offset)
  while reader.position() - @offset < piece_bytes {
    line = reader.read_line() else {
      @is_finished = true
      break
    }

    @lines_read += 1
    handle(@lines_read, line)
  }

  @offset = reader.position()
}
