// Reads an uploaded file a piece at a time, so that a long one holds up nothing else.
import io
import tasks
import ./report { Report }

const piece_bytes = 256 * 1024

// A line that's longer than a piece comes in several parts, which share its number.
pub data Line { number: Int, text: [u8], is_whole: Bool }

pub fn Line.parse(self) -> Report? {
  // The end of a long line could look like a report.
  claim if succeeds { @is_whole }

  if not @is_whole { fail report.Problem.too_long }
  report.parse_line(@text)
}

// The file isn't kept open between pieces, so any number of uploads can be in progress.
pub type Upload {
  pub readonly name: Text,
  path: Path,
  offset: Size = 0,
  line_number: Int = 1,
  is_inside_line: Bool = false,
  pub readonly is_finished: Bool = false,
}

pub fn Upload.new(folder: Path, name: Str) -> Upload { Upload { name, path: "{folder}/{name}" } }

// Lets the other tasks run, and then passes each line of the next piece to `handle`.
pub fn Upload.read_piece(edit self, handle: fn(Line)) {
  if not tasks.yield_now() { fail io.error(@path, :canceled) }

  var reader = io.open(@path).into_reader(at: @offset)
  while reader.position() - @offset < piece_bytes {
    next = reader.read_line(piece_bytes) catch io.Error { reason: :too_large, .. } {
      // The last byte is left for the next part, since it may be the CR of a CR LF.
      size = piece_bytes - 1
      _ = reader.fill(size)
      handle(Line { number: @line_number, text: reader.buffered()[..size], is_whole: false })
      reader.skip(size)
      @is_inside_line = true
      break
    }

    text = next else {
      @is_finished = true
      break
    }

    handle(Line { number: @line_number, text, is_whole: not @is_inside_line })
    @line_number += 1
    @is_inside_line = false
  }

  @offset = reader.position()
}
