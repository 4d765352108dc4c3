// What an observer reports, and how it's written as a line of CSV.
import csv
import time

pub type Magnitudes = Decimal(3)

// A larger magnitude is fainter. The Sun is about -27, and the largest telescopes reach about 30.
pub type Magnitude = Magnitudes where -30 <= it <= 30

// Each name has one spelling, so that "abc" and "ABC" can't count as two observers.
pub type ObserverCode = distinct Text
pub type StarName = distinct Text

pub type Reading =
  | measured(Magnitude)
  // The star was too faint to see, and this was the faintest one visible.
  | fainter_than(Magnitude)
  | unable  // The observer couldn't look, because of clouds for example.

pub data Report { observer: ObserverCode, star: StarName, at: Moment, reading: Reading }

pub table Problem | message: Str {
  too_long        | "part of a line that's too long"
  not_utf8        | "the line isn't UTF-8"
  bad_columns     | "expected four columns: observer,star,time,reading"
  bad_observer    | "the observer isn't a valid name"
  bad_star        | "the star isn't a valid name"
  bad_time        | "the time should look like 2027-01-07T21:30:00Z"
  bad_reading     | "the reading should be a magnitude from -30 to 30, a limit such as <14.2, or unable"
}

pub const header = "observer,star,time,reading"

const name_bytes = ascii_set_where(c => c.is_letter() or c.is_digit() or " +-._".has(c))

// Returns the name in capitals, with single spaces. A valid name needs no quotes in CSV, and a
// spreadsheet won't take it for a formula.
fn normalized_name(text: Str) -> Text? {
  name = text.upper_ascii().words().list().join(" ")
  first = try name.get(0)
  is_valid = (first.is_letter() or first.is_digit()) and name.bytes.all(c => name_bytes.has(c))
  if is_valid { name } else { none }
}

pub fn ObserverCode.parse(text: Str) -> ObserverCode? { ObserverCode(try normalized_name(text)) }

pub fn StarName.parse(text: Str) -> StarName? { StarName(try normalized_name(text)) }

fn parse_magnitude(text: Str) -> Magnitude? { Magnitude.of(try Magnitudes.read(text.trim())) }

pub fn Reading.parse(text: Str) -> Reading? {
  if text.equals_no_case_ascii("unable") { return :unable }
  if text.strip_prefix("<") is some(limit) { return :fainter_than(try parse_magnitude(limit)) }
  :measured(try parse_magnitude(text))
}

pub Reading is Shown, FromText {
  fn read(text: Str) -> Reading? { Reading.parse(text) }

  fn text(self) -> Text {
    match self {
      :measured(magnitude) => magnitude.text().without_trailing_zeros()
      :fainter_than(limit) => "<{limit.text().without_trailing_zeros()}"
      :unable => "unable"
    }
  }
}

// Returns none for a blank line or a header, which hold no report. Each line stands alone, so that
// a stray quote can't swallow the reports after it.
pub fn parse_line(line: [u8]) -> Report? {
  text = line.utf8() else fail Problem.not_utf8
  if text.is_blank() { return none }

  rows = csv.rows(text, ',') catch _ { fail Problem.bad_columns }
  [cells] = rows else fail Problem.bad_columns
  [observer, star, at, reading] = cells else fail Problem.bad_columns
  if is_header(cells) { return none }

  Report {
    observer: ObserverCode.parse(observer) else fail Problem.bad_observer,
    star: StarName.parse(star) else fail Problem.bad_star,
    at: time.parse(at.trim()) else fail Problem.bad_time,
    reading: Reading.parse(reading.trim()) else fail Problem.bad_reading,
  }
}

fn is_header(cells: [Text]) -> Bool {
  cells[0].trim().equals_no_case_ascii("observer")
    and cells.map(cell => cell.trim().lower_ascii()).join(",") == header
}

pub fn Report.line(self) -> Text {
  "{@observer},{@star},{time.Timestamp.of(@at)},{@reading.text()}"
}
