// Guesses from a glance at an upload how soon it should be read, and whether tonight's reports wait
// for it. Whatever the guess, every upload is read in full when its turn comes.
import io
import time
import ./policy

pub type Urgency =
  | tonight  // It has a report that could open, answer or confirm a case.
  | recent   // It has one that counts toward a star's range.
  | old

// A notebook's latest entries are usually at one end. This is about 200 lines.
const glance_bytes = 8 * 1024

pub fn urgency_of(file: io.File, now: Moment) -> Urgency {
  var urgency = Urgency.old
  for line in both_ends(file).split('\n') {
    at = time_of(line) else continue
    if policy.is_in_window(at, now) { return :tonight }
    if policy.is_recent(at, now) { urgency = :recent }
  }

  urgency
}

fn both_ends(file: io.File) -> List<u8> {
  size = file.size()
  if size <= 2 * glance_bytes { return part_of(file, 0, size) }

  concat([part_of(file, 0, glance_bytes), "\n", part_of(file, size - glance_bytes, glance_bytes)])
}

fn part_of(file: io.File, at: Size, size: Size) -> List<u8> {
  var buffer = List.filled(size, u8(0))
  filled = file.read_at(at, edit buffer)
  buffer.truncate(filled)
  buffer
}

const padding = ascii_set(" \t\"")

// This is several times as fast as reading the whole report.
fn time_of(line: [u8]) -> Moment? { time.parse((try line.split(',').get(2)).trim_chars(padding)) }
