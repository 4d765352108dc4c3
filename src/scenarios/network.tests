// What the scenario tests share. They run the real main on a simulated machine.
import json
import time
import server/scenarios { move_clock, read_file, run_command, write_file }
import ../main
import ../notice { Notice }
import ../range { Direction }
import ../samples { last_week, lines }

// ---- Setting up.

// Runs the scene in a new folder, on 2027-01-07 at 21:00 UTC, with those observers. Z Cam is listed
// at 12.5 to 13.8, and R CrB at 5.8 to 6.3.
pub fn with_network(codes: Str, scene: fn()) {
  (stars, observers) = (stars_csv(z_cam: "12.5,13.8"), observers_csv(codes))
  files = [("net/stars.csv", stars.bytes), ("net/observers.csv", observers.bytes)]
  scenarios.run(main.main, autostart: false, files: files, () => {
    move_clock(samples.tonight - Clock.now().round_down(1s))
    scene()
  })
}

// These two edit a list between runs.
pub fn list_stars(z_cam: Str) { write_file("net/stars.csv", stars_csv(z_cam)) }

pub fn list_observers(codes: Str) { write_file("net/observers.csv", observers_csv(codes)) }

fn stars_csv(z_cam: Str) -> Text {
  """
    name,ra,dec,brightest,faintest
    Z Cam,126.305,73.111,{z_cam}
    R CrB,237.143,28.157,5.8,6.3
    """
}

// They're all in England, with allowances of 3. CY's equipment reaches 16, and the others' 15.5.
// "ann:ccd" gives Ann a second code, and without any colon the list has no such column.
pub fn observers_csv(codes: Str) -> Text {
  has_column = codes.has(':')
  rows = codes.words().map(word => {
    (code, second_code) = word.cut(':')
    row = "{code},52.2,0.1,19:00,05:00,{if code == "cy" { "16.0" } else { "15.5" }},3"
    if has_column { "{row},{second_code else ""}\n" } else { "{row}\n" }
  })

  "{samples.observer_columns}{if has_column { ",second_code" } else { "" }}\n{rows.join("")}"
}

// ---- Sending reports, and running the worker.

pub fn upload(name: Str, contents: Str) { write_file("net/inbox/{name}.csv", contents) }

pub fn run_once() {
  result = run_command("net --once")
  expect result.exit_code == 0 and result.stdout == ""
}

// Runs with kills, power cuts and a failing disk, so the work may be left half done.
pub fn run_once_with_faults() {
  simulate(() => { _ = run_command("net --once") })
}

// Runs at a time in January 2027, such as "07T21:00", with any reports such as "gus 07T20:50 10.4",
// and returns the notices that it adds.
pub fn run_in_january(clock: Str, reports: [Str]) -> List<Text> {
  move_clock((time.parse("2027-01-{clock}:00Z") else panic("that's a time")) - Clock.now())
  sent = reports.map(report => {
    [observer, at, reading] = report.words().list() else panic("that's a report")
    "{observer},Z Cam,2027-01-{at}:00Z,{reading}\n"
  })

  if not sent.is_empty() { upload("tonight", sent.join("")) }
  before = notices().size
  run_once()
  copy outbox_in_full()[before..]
}

// Runs on the 7th at 21:00, with tonight's reports and what three observers saw last week.
pub fn run_after_level(level: Str, reports: [Str]) -> List<Text> {
  upload("earlier", lines("hal {level}, ivy {level}, joe {level}", age: last_week))
  run_in_january("07T21:00", reports)
}

// ---- Reading what it wrote.

pub fn notices() -> List<Notice> {
  var given = List<Notice>()
  while read_file("net/outbox/{(given.size + 1).zero_pad(9)}.json") is some(text) {
    given.push(json.try_decode<Notice>(text) else panic("a notice is damaged"))
  }

  given
}

pub fn notice_text(number: Int) -> Text {
  text = read_file("net/outbox/{number.zero_pad(9)}.json") else panic("there's no such notice")
  copy text.trim()
}

// Returns the notices' summaries, without the title of the first case if it's an outburst.
pub fn outbox() -> List<Text> {
  notices().map(sent => copy sent.summary().trim_prefix("case 1 (Z CAM outburst): "))
}

// Returns the notices in full, with the surprise that each request quotes.
pub fn outbox_in_full() -> List<Text> {
  notices().map(sent => {
    quoted = if sent is :request(request) { " about {request.surprise.line()}" } else { "" }
    sent.summary() + quoted
  })
}

// The requests to those observers about Z Cam's first case, as `outbox_in_full` gives them.
pub fn requests(kind: Direction, codes: Str, surprise: Str) -> List<Text> {
  codes.words().map(code => "case 1 (Z CAM {kind}): asked {code} about {surprise.trim()}")
}

pub fn archived() -> List<Text> {
  text = read_file("net/archive.csv") else ""
  text.lines().filter(line => line != "observer,star,time,reading").map(line => "{line}\n")
}
