import codec
import system { FakeDisk }
import ./roster { Observer, Roster }
import ./samples { layout, network, observer, sightings, tonight }

with Fs, Disk, FileInfo, FileControl = FakeDisk.new()

// Starts as the worker does, and handles some reports.
fn run(list: Str, now: Moment = tonight, roster: Roster = network("ann bob cy")) {
  layout().prepare()
  var state = recover(layout(), roster, now)
  state.commit(layout(), state.desk.handle(sightings(list, tonight), roster, now).notices)
}

// Empties the outbox, as a mailer would, and returns the files' contents.
fn collect() -> List<Text> {
  io.list_names(layout().outbox()).filter(name => name.ends_with(".json")).map(name => {
    path: Path = "{layout().outbox()}/{name}"
    text = io.read_text(path)
    io.remove(path)
    text
  })
}

fn collect_notices() -> List<Notice> { collect().map(text => json.decode<Notice>(text)) }

fn collect_summaries() -> List<Text> { collect_notices().map(sent => sent.summary()) }

test "a case carries on after a restart" {
  run("ann 10")
  expect io.list_names(layout().outbox()) == ["000000001.json", "000000002.json"]
  expect collect()[0].trim()
    == `{"type":"request","about":{"case":1,"star":"Z CAM","kind":"outburst"},"to":"BOB","surprise":{"observer":"ANN","star":"Z CAM","at":"2027-01-07T21:00:00.000Z","reading":"10"},"reply_by":"2027-01-07T21:45:00.000Z"}`

  run("cy 10.2")
  expect collect_summaries() == ["case 1 (Z CAM outburst): confirmed by ANN at 10 and CY at 10.2"]
}

test "each notice goes out once, whenever the power fails" {
  layout().prepare()
  Disk.power_loss_after = each(0..60)
  run("ann 10") catch _ {}
  Disk.restart(each(0..5))
  before = collect_summaries()
  run("ann 10")
  sent = before + collect_summaries()
  expect sent.sorted() == ["BOB", "CY"].map(code => "case 1 (Z CAM outburst): asked {code}")
}

// Leaves the outbox as a crash would, just after the first state was saved.
fn hold_up() {
  for index, name in io.list_names(layout().outbox()) {
    io.rename("{layout().outbox()}/{name}", staged_path(layout(), index + 1))
  }
}

test "held notices go out in order, so none overtakes one that's stuck" {
  run("ann 10, bob 10")
  announcement = collect_notices()[0]
  var state = State { desk: Desk.new(), notices_given: 0 }
  state.commit(layout(), List.filled(12, announcement))
  hold_up()

  io.save("{layout().outbox()}/000000011.json", "in the way")
  expect run("") fails io.Error { reason: :exists, .. }
  expect collect().size == 11 and io.list_names(layout().outbox()) == [".11.staged", ".12.staged"]
}

test "a request that was held up until it expired isn't sent, but an announcement is" {
  (list, expected) = each(("ann 10", 0), ("ann 10, bob 10", 1))
  run(list)
  hold_up()
  run("", tonight + 45m)
  expect collect().size == expected and io.list_names(layout().outbox()).is_empty()
}

test "an ending that was held up is sent once, however late" {
  run("ann 10, bob 10")
  run("", tonight + 169h)
  hold_up()
  run("", tonight + 24h * 90)
  expect collect_summaries()[1..] == ["case 1 (Z CAM outburst): lost, after a peak of 10"]
}

test "a request that was held up past dawn isn't sent" {
  dawn = tonight + 7h
  run("ann 10", dawn - 1m)
  expect io.list_names(layout().outbox()).size == 2
  hold_up()
  run("", dawn + 30m)
  expect collect().size == 0
}

// Each of these suits Z Cam at 21:00, and goes on doing so for that many minutes of the night.
table Site     | line: Str                     | minutes_left: Int {
  all_night    | "bob,52,0,18:00,04:00,15,1"   | 420
  near_dawn    | "bob,52,0,12:00,21:20,15,1"   | 20
  polar_night  | "bob,80,0,21:11,21:10,15,1"   | 10
  star_setting | "bob,25,160,18:00,04:00,15,1" | 32
}

type ListEdit = unchanged | observer_removed | star_removed | smaller_telescope | opted_out

test "a held request goes out just when its observer could still be asked that night" {
  (site, change, minutes) = (each(Site.all), each(ListEdit.all), each(0..50))
  var stars = network("").stars, observers: List<Observer> = [observer(site.line)]
  run("ann 10", tonight, Roster.new(stars, observers))
  expect io.list_names(layout().outbox()).size == 1
  hold_up()

  match change {
    :unchanged => {}
    :observer_removed => observers.clear()
    :star_removed => stars.clear()
    :smaller_telescope => observers[0].reach = 10
    :opted_out => observers[0].allowance = 0
  }

  run("", tonight + 1m * minutes, Roster.new(stars, observers))
  expect collect().size == Int(change is :unchanged and minutes < min(site.minutes_left, 45))
  expect io.list_names(layout().outbox()).is_empty()
}

test "a held request goes by the second codes in the list that's now in use" {
  (codes, expected) = each(("bob:ccd", 0), ("bob:ann", 0), ("cy:bob", 0), ("bob:other", 1))
  run("ann 10, ccd unable", tonight, network("bob"))
  hold_up()
  run("", tonight + 1m, network(codes))
  expect collect().size == expected and io.list_names(layout().outbox()).is_empty()
}

fn restore(state: Str) {
  layout().prepare()
  saved = codec.from_base64(state.replace("\n", "")) else panic("that's base64")
  io.save(state_path(layout()), saved)
}

// The last version without events saved this tonight. It had announced Ann's and Bob's 10, and
// asked Bob and Cy about Ann's 14.5 a minute later.
const state_before_events = """
  gkN/u4cDhcEC/qSuy/Dy/fMCYoIHGEr+wH51RVogQ0FNhQcYfjx2a7DCDvbAfnWiA3girUJ2rQAeAFvwIoFkBkNCT0IA
  HgBb8CKBZAZCQ1kChK1CxXl2rUr+HgBb8CKBZAZEMTQuNUNBTk5FWiBDQU2CpRA1nRm8NBngLmJFWiBDQU2jBK1CxXl2
  rUr+HgDUXB+BZAZCMTBDQU5ORVogQ0FNHgDUXB+BZAZCMTBDQk9CRVogQ0FNHgBb8CKBZAZEMTQuNUNBTk5FWiBDQU2B
  XCBkQ0JPQusBAFvwIoFkBgBCQ1nrAQBb8CKBZAYAYoIHGEr+wHSpRVogQ0FNHgDUXB+BZAZEp8UJ
  """

test "a state from before events keeps its cases, reports, requests and announcements" {
  restore(state_before_events)
  roster = network("ann bob cy")
  for (later, list) in [(2m, ""), (1h, "bob 14.5"), (167h, "ann 8"), (168h, "ann 5"), (200h, "")] {
    now = tonight + later
    var state = recover(layout(), roster, now)
    state.commit(layout(), state.desk.handle(sightings(list, now), roster, now).notices)
  }

  expect collect_summaries() == [
    "case 2 (Z CAM fade): confirmed by ANN at 14.5 and BOB at 14.5",
    "case 3 (Z CAM outburst): asked BOB",
    "case 3 (Z CAM outburst): asked CY",
    "case 3 (Z CAM outburst): lapsed, unconfirmed",
    "case 2 (Z CAM fade): lost, after a peak of 14.5",
  ]
}

// The last version without second codes saved this tonight, after announcing ANN's 9 and CCD's 9.2.
const state_before_second_codes = """
  gkN/u4cBh8EC/qQLpa7LXPHw8v3zAWBgYkVaIENBTaIErULFeXatSv4eANRcH4FkBkE5Q0FOTkVaIENBTR4A1FwfgWQG
  QzkuMkNDQ0RFWiBDQU1iggcYSv7AdKlFWiBDQU2FHSH1YkV0OK8O9oNQO5SjSv7AdKkBRVogQ0FNHuL4q6uFZAbghQcY
  DSw6Q4W1DLjAdKmErULFeXatSv4eANRcH4FkBkM5LjJDQ0NERVogQ0FNhK1CxXl2rUr+HgDUXB+BZAZBOUNBTk5FWiBD
  QU0eANRcH4FkBh4A1FwfgWQGgqUQNZ0ZvDQZ4C6BXCBgYKItDyo=
  """

test "an event from before second codes runs on, though its pair turns out to be one observer's" {
  (list, peak) = each(("", "9.2"), ("bob 10", "10"))
  restore(state_before_second_codes)
  run(list, tonight + 24h, network("ann:ccd"))
  run("", tonight + 169h, network("ann:ccd"))
  expect collect_summaries() == ["case 1 (Z CAM outburst): lost, after a peak of {peak}"]
}

// The last version that didn't stretch an event's range saved these two, 5 days after tonight's
// announcement from a range of 12 to 12. Here a fade was still running, on two quiet readings.
const state_with_quiet_sightings = """
  gkN/u4cBiMECNgv+pAulrstc8fDy/fMBgSPRYGBgYkVaIENBTacErULFeXatSv4eAPQnihxkBkIxMkNBTk5FWiBDQU0e
  APQnihxkBkIxMkNCT0JFWiBDQU0eAPQnihxkBkIxMkJDWUVaIENBTR4A1FwfgWQGRDEzLjFDQU5ORVogQ0FNHgDUXB+B
  ZAZEMTMuMkNCT0JFWiBDQU0eALSRtOVkBkQxMi44Q0dVU0VaIENBTR4AtJG05WQGRDEyLjlDSEFMRVogQ0FNYoIHGEr+
  wH51RVogQ0FNhR0h9WJFdDivDvaDUDuUo0r+wH51AUVaIENBTR4A1FwfgWQG4IYHGMcgDSw6Q4W1DLjAfnXghK1CxXl2
  rUr+HgDUXB+BZAZEMTMuMUNBTk5FWiBDQU2ErULFeXatSv4eANRcH4FkBkQxMy4yQ0JPQkVaIENBTR4A1FwfgWQGHgDU
  XB+BZAaCpRA1nRngLhngLoFcIGBgUg8xCw==
  """

// Here an outburst was running, and Gus's quiet 13.4 had just opened a case for a fade.
const state_with_quiet_case = """
  gkN/u4cEiMECNgv+pAulrstc8fDy/fMCgSPRYGKCBxhK/sB+dUVaIENBTYUHGH48dmuwwg72wH51owN4Iq1Cdq0AHgC0
  kbTlZAZDQU5OAB4AtJG05WQGQ0JPQgAeALSRtOVkBkJDWQKErULFeXatSv4eALSRtOVkBkQxMy40Q0dVU0VaIENBTYKl
  EDWdGeAuGeAuYGJFWiBDQU2mBK1CxXl2rUr+HgD0J4ocZAZCMTJDQU5ORVogQ0FNHgD0J4ocZAZCMTJDQk9CRVogQ0FN
  HgD0J4ocZAZCMTJCQ1lFWiBDQU0eANRcH4FkBkIxMENBTk5FWiBDQU0eANRcH4FkBkIxMENCT0JFWiBDQU0eALSRtOVk
  BkQxMy40Q0dVU0VaIENBTWKCBxhK/sB0qUVaIENBTYUdIfViRXQ4rw72g1A7lKNK/sB0qQFFWiBDQU0eANRcH4FkBuCG
  BxjHIA0sOkOFtQy4wHSp4IStQsV5dq1K/h4A1FwfgWQGQjEwQ0JPQkVaIENBTYStQsV5dq1K/h4A1FwfgWQGQjEwQ0FO
  TkVaIENBTR4A1FwfgWQGHgDUXB+BZAaCpRA1nRngLhngLoFcIGZDQU5O6wEAtJG05WQGAENCT0LrAQC0kbTlZAYAQkNZ
  6wEAtJG05WQGAGBXiTfH
  """

test "an event that quiet readings kept running ends at startup, with no new report" {
  (later, reason) = each((121h, "returned"), (169h, "lost"))
  restore(state_with_quiet_sightings)
  for _ in 0..2 { run("", tonight + later) }
  expect collect_summaries() == ["case 1 (Z CAM fade): {reason}, after a peak of 13.1"]
}

test "a case that a quiet reading opened during an event isn't confirmed by another" {
  restore(state_with_quiet_case)
  (roster, now) = (network("ann bob cy"), tonight + 121h)
  var state = recover(layout(), roster, now)
  expect state.desk.handle(sightings("hal 13.4", now), roster, now).notices
      .map(sent => sent.summary())
    == [
      "case 1 (Z CAM outburst): returned, after a peak of 10",
      "case 2 (Z CAM fade): lapsed, refuted",
    ]
}

test "a damaged state is left alone" {
  layout().prepare()
  io.save(state_path(layout()), "junk")
  expect run("ann 10") fails error.Error { .. }
  expect io.read_text(state_path(layout())) == "junk"
}
