// These tests run the real main on a simulated machine.
import json
import sim
import tasks
import time
import server/scenarios {
  CommandResult, move_clock, power_loss, read_file, run_command, start_command, wait, write_file,
}
import ./notice { Notice }
import ./range { Direction }
import ./samples

// Runs the scene in a new folder, on 2027-01-07 at 21:00 UTC, with those observers. Z Cam is listed
// at 12.5 to 13.8, and R CrB at 5.8 to 6.3.
fn with_network(codes: Str, scene: fn()) {
  (stars, observers) = (stars_csv(z_cam: "12.5,13.8"), observers_csv(codes))
  files = [("net/stars.csv", stars.bytes), ("net/observers.csv", observers.bytes)]
  scenarios.run(main, autostart: false, files: files, () => {
    move_clock(samples.tonight - Clock.now().round_down(1s))
    scene()
  })
}

// These two edit a list between runs.
fn list_stars(z_cam: Str) { write_file("net/stars.csv", stars_csv(z_cam)) }

fn list_observers(codes: Str) { write_file("net/observers.csv", observers_csv(codes)) }

fn stars_csv(z_cam: Str) -> Text {
  """
    name,ra,dec,brightest,faintest
    Z Cam,126.305,73.111,{z_cam}
    R CrB,237.143,28.157,5.8,6.3
    """
}

// They're all in England, with allowances of 3. CY's equipment reaches 16, and the others' 15.5.
// "ann:ccd" gives Ann a second code, and without any colon the list has no such column.
fn observers_csv(codes: Str) -> Text {
  has_column = codes.has(':')
  rows = codes.words().map(word => {
    (code, second_code) = word.cut(':')
    row = "{code},52.2,0.1,19:00,05:00,{if code == "cy" { "16.0" } else { "15.5" }},3"
    if has_column { "{row},{second_code else ""}\n" } else { "{row}\n" }
  })

  "{samples.observer_columns}{if has_column { ",second_code" } else { "" }}\n{rows.join("")}"
}

// Writes a list such as "ann 10, bob <14" as lines of an upload.
fn lines(list: Str, age: Duration = 0s) -> Text {
  at = (Clock.now() - age).round_down(1s)
  samples.sightings(list, at).map(sent => "{sent.line()}\n").join("")
}

fn upload(name: Str, contents: Str) { write_file("net/inbox/{name}.csv", contents) }

fn notices() -> List<Notice> {
  var given = List<Notice>()
  while read_file("net/outbox/{(given.size + 1).zero_pad(9)}.json") is some(text) {
    given.push(json.try_decode<Notice>(text) else panic("a notice is damaged"))
  }

  given
}

fn outbox() -> List<Text> {
  notices().map(sent => copy sent.summary().trim_prefix("case 1 (Z CAM outburst): "))
}

fn archived() -> List<Text> {
  text = read_file("net/archive.csv") else ""
  text.lines().filter(line => line != "observer,star,time,reading").map(line => "{line}\n")
}

test "a running worker asks, replaces those who can't help, and announces" with scenarios {
  with_network("ann bob cy dee eve", () => {
    process = start_command("net")
    wait(5s)
    upload("a", lines("ann 10"))
    wait(5s)
    expect outbox() == ["asked BOB", "asked CY", "asked DEE"]

    upload("a", lines("bob unable"))
    wait(5s)
    upload("a", lines("eve 10.3"))
    wait(5s)
    expect outbox()[3..] == ["asked EVE", "confirmed by ANN at 10 and EVE at 10.3"]
    expect archived().size == 3

    process.signal(:term)
    expect process.wait_for_exit(5s) == 143
    expect process.stderr().contains("case 1 (Z CAM outburst): asked BOB\n")
  })
}

test "with no replies, time alone brings more requests and then a lapse" with scenarios {
  with_network("ann bob cy dee eve", () => {
    upload("a", lines("ann 10"))
    process = start_command("net")
    wait(44m)
    expect outbox().size == 3
    wait(3m)
    expect outbox()[3..] == ["asked EVE"]
    wait(24h)
    expect outbox()[4..] == ["lapsed, unconfirmed"]
    process.signal(:kill)
  })
}

test "a timeout is noticed within 30 seconds" with scenarios {
  with_network("ann bob cy dee eve", () => {
    upload("a", lines("ann 10"))
    process = start_command("net")

    // This brings a review just before the replies are due.
    wait(45m - 5s)
    upload("b", lines("fay unable"))
    wait(4s)
    expect outbox().size == 3
    wait(31s)
    expect outbox()[3..] == ["asked EVE"]
    process.signal(:kill)
  })
}

test "replies that came while the worker was stopped are read before anybody else is asked"
    with scenarios {
  with_network("ann bob cy dee eve", () => {
    upload("a", lines("ann 10"))
    run_once()
    upload("b", lines("bob 10"))
    wait(2h)
    run_once()
    expect outbox()[3..] == ["confirmed by ANN at 10 and BOB at 10"]
  })
}

test "a case that ran out while the worker was stopped isn't revived by the next surprise"
    with scenarios {
  with_network("ann bob cy dee eve", () => {
    upload("a", lines("ann 10"))
    run_once()
    wait(72h)
    upload("b", lines("bob 9, cy 9"))
    run_once()
    expect outbox()[3..]
      == ["lapsed, unconfirmed", "case 2 (Z CAM outburst): confirmed by BOB at 9 and CY at 9"]
  })
}

test "a report that brings no notice is still remembered after a restart" with scenarios {
  with_network("ann bob cy dee eve", () => {
    upload("a", lines("ann 10", age: 13h))
    run_once()
    expect outbox().is_empty()
    upload("b", lines("bob 10"))
    run_once()
    expect outbox() == ["confirmed by ANN at 10 and BOB at 10"]
  })
}

test "old notebooks are archived, and nobody is asked" with scenarios {
  with_network("ann bob cy dee eve", () => {
    notebook = lines("ann 10, bob 10", age: 13h) + lines("ann 10, bob 10", age: 24h * 9000)
    upload("old", notebook + "oops\n")
    result = run_command("net --once")
    expect result.exit_code == 0 and result.stderr.contains("4 archived, 1 rejected")
    expect outbox().is_empty() and archived().join("") == notebook
  })
}

test "a second worker refuses to start" with scenarios {
  with_network("ann bob cy dee eve", () => {
    first = start_command("net")
    wait(1s)
    expect run_command("net --once")
      == CommandResult { exit_code: 1, stderr: "outburst: another worker is using this folder\n" }
    first.signal(:kill)
  })
}

test "a missing or wrong list stops the worker from starting" with scenarios {
  with_network("ann bob cy dee eve", () => {
    expect run_command("--help").stdout.contains("usage")
    expect run_command("elsewhere").exit_code == 2
    list_observers("ann Ann")
    expect run_command("net")
      == CommandResult { exit_code: 2, stderr: "outburst: observers.csv: ANN is listed twice\n" }
  })
}

test "whatever fails, each report is archived once and each notice is given once" with scenarios {
  with_network("ann bob cy dee eve", () => {
    (reply, expected) = each(
      ("bob unable", "asked CY; asked DEE; asked EVE"),
      ("bob 10", "confirmed by ANN at 10 and BOB at 10"),
    )

    reports = lines("ann 10, {reply}") + lines("cy 13", age: 24h * 9000)
    upload("a", reports + "oops\n")
    run_once_with_faults()

    run_once()
    power_loss()
    expect run_command("net --once") == CommandResult {}
    expect archived().join("") == reports and outbox().join("; ") == expected
    expect read_file("net/rejected.txt")?.count("oops") == 1
  })
}

test "whatever fails, uploads that wait for the archivist are neither lost nor repeated"
    with scenarios {
  with_network("ann bob cy dee eve", () => {
    uploads = [lines("ann 10"), lines("bob 10"), lines("cy 13", age: 24h * 9000)]
    for index, contents in uploads { upload("{index}", contents) }
    run_once_with_faults()

    run_once()
    expect archived().sorted().join("") == uploads.join("")
    expect outbox().count(sent => sent.contains("confirmed")) == 1
  })
}

test "observers who send at the same time get one announcement" with scenarios {
  with_network("ann bob cy dee eve", () => {
    process = start_command("net")
    wait(1s)
    simulate(only: [], () => {
      _ = tasks.map(["ann", "bob", "cy"], code => {
        _ = tasks.sleep(700ms * Sim.below(3))
        upload(code, lines("{code} 10"))
      })

      wait(2m)  // The simulation can hold up a task or a sync for seconds.
    })

    expect archived().size == 3
    expect outbox().count(sent => sent.starts_with("confirmed")) == 1
    expect outbox().all(sent => not sent.starts_with("case 2"))
    process.signal(:kill)
  })
}

test "a restart doesn't renew an allowance" with scenarios {
  with_network("ann bob cy dee eve", () => {
    // Each slip is refuted, so the next one opens a new case.
    for _ in 0..5 {
      for list in ["ann 10", "fay 13, gus 13"] {
        upload("a", lines(list))
        run_once()
        wait(1m)
      }
    }

    for code in ["BOB", "CY", "DEE", "EVE"] {
      expect outbox().count(sent => sent.ends_with("asked {code}")) == 3
    }
  })
}

fn run_once() {
  result = run_command("net --once")
  expect result.exit_code == 0 and result.stdout == ""
}

// Runs with kills, power cuts and a failing disk, so the work may be left half done.
fn run_once_with_faults() {
  simulate(() => { _ = run_command("net --once") })
}

fn other_star(number: Int) -> Text { "o{number},Other,2027-01-04T21:00:00Z,9\n" }

type Backlog = many_uploads | one_long_upload

test "tonight's pair is compared with last week's reports, at the end of a backlog" with scenarios {
  with_network("ann bob cy dee", () => {
    (seen, expected) = each(("10.0", ""), ("13.0", "confirmed by GUS at 10 and ANN at 10.1"))
    week = lines("bob {seen}, cy {seen}, dee {seen}", age: 192h)
    others = match each(Backlog.all) {
      :many_uploads => {
        for number in 0..150 { upload("a{number.zero_pad(3)}", other_star(number)) }
        upload("week", week)
        150
      }
      :one_long_upload => {
        upload("week", List.filled_by(9_997, other_star).join("") + week)
        9_997
      }
    }

    upload("tonight", lines("gus 10.0", age: 10m) + lines("ann 10.1", age: 5m))
    run_once()
    expect outbox().join("; ") == expected
    expect archived().size == others + 5 and Set.of(archived()).size == others + 5
  })
}

test "whatever stops the worker, tonight's pair is still compared with last week's reports"
    with scenarios {
  with_network("ann bob cy dee eve", () => {
    upload("tonight", lines("gus 10, ann 10.1"))
    padding = "{" ".repeat(140_000)}\n".repeat(2)
    upload("week", lines("bob 10", age: 192h) + padding + lines("cy 10, dee 10", age: 192h))
    run_once_with_faults()

    run_once()
    expect outbox().is_empty() and archived().size == 5
  })
}

// Returns the notices in full, with the surprise that each request quotes.
fn outbox_in_full() -> List<Text> {
  notices().map(sent => {
    quoted = if sent is :request(request) { " about {request.surprise.line()}" } else { "" }
    sent.summary() + quoted
  })
}

// The requests to those observers about Z Cam's first case, as `outbox_in_full` gives them.
fn requests(kind: Direction, codes: Str, surprise: Str) -> List<Text> {
  codes.words().map(code => "case 1 (Z CAM {kind}): asked {code} about {surprise.trim()}")
}

test "a slip that nobody could check doesn't stop the requests about a fade" with scenarios {
  with_network("ann bob cy dee", () => {
    (fade, slip) = (lines("gus 15.0", age: 10m), lines("hal 25.0", age: 5m))
    upload("tonight", fade + slip)
    run_once()
    expect outbox_in_full() == requests(:fade, "ANN BOB CY", fade) and archived() == [fade, slip]
  })
}

test "a fade that's sent after a slip is asked about, though it's dated earlier" with scenarios {
  with_network("ann bob cy dee", () => {
    (fade, slip) = (lines("gus 15.0", age: 10m), lines("hal 25.0", age: 5m))
    upload("hal", slip)
    run_once()
    expect outbox().is_empty() and archived() == [slip]

    upload("gus", fade)
    run_once()
    expect outbox_in_full() == requests(:fade, "ANN BOB CY", fade) and archived() == [slip, fade]
  })
}

test "two measurements that are out of everybody's reach are still announced" with scenarios {
  with_network("ann bob cy dee", () => {
    sent = lines("gus 15.0", age: 10m) + lines("hal 19.0", age: 5m) + lines("ivy 19.2", age: 2m)
    upload("tonight", sent)
    run_once()
    expect outbox() == ["case 1 (Z CAM fade): confirmed by HAL at 19 and IVY at 19.2"]
    expect archived().join("") == sent
  })
}

test "a surprise is in reach up to half a magnitude short of the best equipment" with scenarios {
  with_network("ann bob cy dee", () => {
    deepest = lines("hal 15.5", age: 5m)
    sent = lines("gus 14.9", age: 10m) + deepest + lines("ivy <15.501", age: 2m)
    upload("tonight", sent)
    run_once()
    expect outbox_in_full() == requests(:fade, "CY", deepest) and archived().join("") == sent
  })
}

// Runs at a time in January 2027, such as "07T21:00", with any reports such as "gus 07T20:50 10.4",
// and returns the notices that it adds.
fn run_in_january(clock: Str, reports: [Str]) -> List<Text> {
  move_clock((time.parse("2027-01-{clock}:00Z") else panic("that's a time")) - Clock.now())
  sent = reports.map(report => {
    [observer, at, reading] = report.words().list() else panic("that's a report")
    "{observer},Z Cam,2027-01-{at}:00Z,{reading}\n"
  })

  if not sent.is_empty() { upload("tonight", sent.join("")) }
  before = notices().size
  run_once()
  copy outbox_in_full()[before..]
}

fn notice_text(number: Int) -> Text {
  text = read_file("net/outbox/{number.zero_pad(9)}.json") else panic("there's no such notice")
  copy text.trim()
}

test "an outburst is followed to its end, and so is the next" with scenarios {
  with_network("cy", () => {
    expect run_in_january("07T21:00", ["gus 07T20:50 10.4", "ann 07T20:55 10.6"])
      == ["case 1 (Z CAM outburst): confirmed by GUS at 10.4 and ANN at 10.6"]

    expect run_in_january("13T21:00", [
      "gus 09T21:00 9.0", "ann 09T22:00 10.1", "hal 11T20:00 13.0",
      "ivy 12T20:00 12.0", "gus 12T21:00 13.1", "ann 13T20:00 12.4",
    ]) == []

    expect run_in_january("18T21:00", [
      "hal 14T20:00 <12.5", "gus 18T20:50 10.5", "ann 18T20:55 10.7",
    ])
      == [
        "case 1 (Z CAM outburst): returned, after a peak of 10.1",
        "case 2 (Z CAM outburst): confirmed by GUS at 10.5 and ANN at 10.7",
      ]
    expect notice_text(2)
      == `{"type":"ending","about":{"case":1,"star":"Z CAM","kind":"outburst"},"reason":"returned","first_seen":"2027-01-07T20:50:00.000Z","last_seen":"2027-01-12T20:00:00.000Z","ended":"2027-01-14T20:00:00.000Z","peak":"10.1"}`

    expect run_in_january("18T23:30", [
      "joe 18T21:30 10.6", "hal 18T22:00 13.0", "ivy 18T22:10 13.2", "kim 18T23:00 10.5",
    ])
      == [
        "case 2 (Z CAM outburst): returned, after a peak of 10.6",
        "case 3 (Z CAM outburst): asked CY about KIM,Z CAM,2027-01-18T23:00:00Z,10.5",
      ]
    expect notice_text(4)
      == `{"type":"ending","about":{"case":2,"star":"Z CAM","kind":"outburst"},"reason":"returned","first_seen":"2027-01-18T20:50:00.000Z","last_seen":"2027-01-18T21:30:00.000Z","ended":"2027-01-18T22:10:00.000Z","peak":"10.6"}`
  })
}

test "a fade's recovery is no outburst, and with no more sightings the fade is lost"
    with scenarios {
  with_network("cy", () => {
    expect run_in_january("07T21:00", ["gus 07T20:50 15.0", "ann 07T20:55 15.2"])
      == ["case 1 (Z CAM fade): confirmed by GUS at 15 and ANN at 15.2"]

    expect run_in_january("12T21:00", [
      "gus 09T20:00 16.0", "ann 09T21:00 16.2", "hal 09T22:00 16.4",
      "ivy 11T20:00 <17", "gus 12T20:50 14.0", "ann 12T20:55 14.1",
    ]) == []

    expect run_in_january("18T21:00", []) == ["case 1 (Z CAM fade): lost, after a peak of 16.2"]
    expect notice_text(2)
      == `{"type":"ending","about":{"case":1,"star":"Z CAM","kind":"fade"},"reason":"lost","first_seen":"2027-01-07T20:50:00.000Z","last_seen":"2027-01-11T20:00:00.000Z","ended":"2027-01-18T20:00:00.000Z","peak":"16.2"}`
  })
}

test "last month's outburst doesn't hide tonight's, though it was never announced" with scenarios {
  with_network("cy", () => {
    sent = """
      hal,Z Cam,2026-12-20T20:00:00Z,10.0
      ivy,Z Cam,2026-12-20T21:00:00Z,10.0
      joe,Z Cam,2026-12-20T22:00:00Z,10.0
      hal,Z Cam,2026-12-28T20:00:00Z,13.0
      ivy,Z Cam,2026-12-28T21:00:00Z,13.0
      gus,Z Cam,2027-01-07T20:50:00Z,10.0
      ann,Z Cam,2027-01-07T20:55:00Z,10.1
      """

    upload("tonight", sent)
    run_once()
    expect outbox() == ["confirmed by GUS at 10 and ANN at 10.1"]
  })
}

test "time alone brings a running worker to end a lost event" with scenarios {
  with_network("ann bob cy dee eve", () => {
    upload("a", lines("ann 10, bob 10"))
    run_once()
    wait(168h - 1m)
    process = start_command("net")
    wait(45s)
    expect outbox().size == 1
    wait(46s)
    expect outbox()[1..] == ["lost, after a peak of 10"]
    process.signal(:kill)
  })
}

test "whatever fails, an event ends once, before the next is announced" with scenarios {
  with_network("ann bob cy dee eve", () => {
    (gap, reason) = each((48h, "returned"), (170h, "lost"))
    upload("a", lines("ann 10, bob 10"))
    run_once()
    wait(gap)
    upload("b", lines("cy 13, dee 13", age: 1h) + lines("ann 9, bob 9"))
    run_once_with_faults()

    run_once()
    expect outbox()[1..] == [
      "{reason}, after a peak of 10",
      "case 2 (Z CAM outburst): confirmed by ANN at 9 and BOB at 9",
    ]
  })
}

test "observers who see the star back at the same time bring one ending" with scenarios {
  with_network("ann bob cy dee eve", () => {
    upload("a", lines("ann 10, bob 10"))
    run_once()
    wait(1h)
    process = start_command("net")
    wait(1s)
    simulate(only: [], () => {
      _ = tasks.map(["ann", "bob", "cy"], code => {
        _ = tasks.sleep(700ms * Sim.below(3))
        upload(code, lines("{code} 13"))
      })

      wait(2m)
    })

    expect archived().size == 5 and outbox()[1..] == ["returned, after a peak of 10"]
    process.signal(:kill)
  })
}

// Runs on the 7th at 21:00, with tonight's reports and what three observers saw 8 days before.
fn run_after_level(level: Str, reports: [Str]) -> List<Text> {
  upload("earlier", lines("hal {level}, ivy {level}, joe {level}", age: 192h))
  run_in_january("07T21:00", reports)
}

test "going back to the quiet level is no fade, and the next outburst is announced" with scenarios {
  with_network("cy", () => {
    expect run_after_level("10.0", ["gus 07T20:50 13.0"]) == []
    expect run_in_january("07T21:30", ["ann 07T21:20 13.1"]) == []
    expect run_in_january("12T21:00", ["gus 12T20:50 10.5", "ann 12T20:55 10.6"])
      == ["case 1 (Z CAM outburst): confirmed by GUS at 10.5 and ANN at 10.6"]
  })
}

test "the recovery from a fade that wasn't announced is no outburst" with scenarios {
  with_network("cy", () => {
    expect run_after_level("16.0", ["gus 07T20:50 14.5", "ann 07T20:55 14.6"]) == []
  })
}

test "a jump within the listed range is a surprise only from a range that's inside it"
    with scenarios {
  with_network("cy", () => {
    (level, expected) =
      each(("12.4", ""), ("12.5", "case 1 (Z CAM fade): confirmed by GUS at 13.5 and ANN at 13.6"))

    expect run_after_level(level, ["gus 07T20:50 13.5", "ann 07T20:55 13.6"]).join("; ") == expected
  })
}

test "a surprise beyond a widened range is asked about" with scenarios {
  with_network("cy", () => {
    expect run_after_level("10.0", ["gus 07T20:50 14.8"])
      == requests(:fade, "CY", "GUS,Z CAM,2027-01-07T20:50:00Z,14.8")
  })
}

// Leaves a fade whose range is 10 to 10, of a star that's listed at 12.5 to 13.8. An earlier
// version saved those without any edit to the list.
fn leave_false_fade(reports: [Str]) {
  list_stars(z_cam: "10,13.8")
  expect run_after_level("10.0", reports).size == 1
  list_stars(z_cam: "12.5,13.8")
}

fn leave_false_event() { leave_false_fade(["gus 07T20:50 13.0", "ann 07T20:55 13.1"]) }

test "a saved case is widened at startup, so only a real fade confirms it" with scenarios {
  with_network("cy", () => {
    leave_false_fade(["gus 07T20:50 13.0"])
    (seen, expected) =
      each(("13.1", "lapsed, refuted"), ("14.8", "confirmed by ANN at 14.8 and BOB at 14.8"))

    expect run_in_january("07T21:30", ["ann 07T21:20 {seen}", "bob 07T21:20 {seen}"])
      == ["case 1 (Z CAM fade): {expected}"]
  })
}

test "a saved event is widened at startup, so it ends and hides no outburst" with scenarios {
  with_network("cy", () => {
    leave_false_event()
    expect run_in_january("08T21:00", ["gus 08T20:50 13.0", "ann 08T20:55 13.1"])
      == ["case 1 (Z CAM fade): returned, after a peak of 13"]
    expect run_in_january("12T21:00", ["gus 12T20:50 10.5", "ann 12T20:55 10.6"])
      == ["case 2 (Z CAM outburst): confirmed by GUS at 10.5 and ANN at 10.6"]
  })
}

test "whatever fails, a widened event that had already returned ends once, with no new report"
    with scenarios {
  with_network("cy", () => {
    leave_false_event()
    list_stars(z_cam: "10,13.8")
    expect run_in_january("08T21:00", ["gus 08T20:50 13.4", "ann 08T20:55 13.5"]) == []
    list_stars(z_cam: "12.5,13.8")
    run_once_with_faults()

    run_once()
    expect notices().size == 2
    expect notice_text(2)
      == `{"type":"ending","about":{"case":1,"star":"Z CAM","kind":"fade"},"reason":"returned","first_seen":"2027-01-07T20:50:00.000Z","last_seen":"2027-01-07T20:55:00.000Z","ended":"2027-01-08T20:55:00.000Z","peak":"13"}`
  })
}

test "a range stays widened, even after a run with no reports or notices" with scenarios {
  with_network("cy", () => {
    leave_false_event()
    expect run_in_january("07T22:00", []) == []
    list_stars(z_cam: "10,13.8")
    expect run_in_january("08T21:00", ["gus 08T20:50 13.0", "ann 08T20:55 13.1"])
      == ["case 1 (Z CAM fade): returned, after a peak of 13"]
  })
}

test "a wrong second code stops the worker, which names it" with scenarios {
  with_network("ann bob cy dee", () => {
    (anns, bobs, message) = each(
      ("DEE", "", "DEE is listed twice"),
      ("CLUB", "club", "CLUB is listed twice"),
      ("ANN/2", "", "'ANN/2' isn't a valid name"),
    )

    list_observers("ann:{anns} bob:{bobs} cy dee")
    upload("tonight", lines("gus 10.4", age: 10m))
    expect run_command("net --once")
      == CommandResult { exit_code: 2, stderr: "outburst: observers.csv: {message}\n" }
    expect outbox().is_empty()
  })
}

test "a second code replies and confirms, and is quoted and archived as it was sent"
    with scenarios {
  with_network("ann:ann-ccd bob cy dee", () => {
    expect run_in_january("07T21:00", ["gus 07T20:50 10.4"])
      == requests(:outburst, "ANN BOB CY", "GUS,Z CAM,2027-01-07T20:50:00Z,10.4")
    expect run_in_january("07T21:10", ["ann-ccd 07T21:05 unable"])
      == requests(:outburst, "DEE", "GUS,Z CAM,2027-01-07T20:50:00Z,10.4")
    expect run_in_january("07T21:20", ["ann-ccd 07T21:15 10.6"])
      == ["case 1 (Z CAM outburst): confirmed by GUS at 10.4 and ANN-CCD at 10.6"]
    expect archived().map(line => line.cut(',').0) == ["GUS", "ANN-CCD", "ANN-CCD"]
  })
}

test "nobody is asked about a surprise that they sent under their second code" with scenarios {
  with_network("ann:Ann-ccd bob cy dee", () => {
    expect run_in_january("07T21:00", ["ANN-CCD 07T20:50 10.4"])
      == requests(:outburst, "BOB CY DEE", "ANN-CCD,Z CAM,2027-01-07T20:50:00Z,10.4")
  })
}

test "without the column, nobody has a second code" with scenarios {
  with_network("ann bob cy dee", () => {
    expect run_in_january("07T21:00", ["ANN-CCD 07T20:50 10.4"])
      == requests(:outburst, "ANN BOB CY", "ANN-CCD,Z CAM,2027-01-07T20:50:00Z,10.4")
  })
}

test "two codes make an event return only once the list stops giving both to one observer"
    with scenarios {
  with_network("ann:ann-ccd bob cy dee", () => {
    expect run_in_january("07T21:00", ["gus 07T20:50 10.4", "ann 07T20:55 10.6"]).size == 1
    expect run_in_january("08T21:00", ["ann 08T20:50 13.0", "ann-ccd 08T20:55 13.1"]) == []
    list_observers("ann: bob cy dee")
    run_once_with_faults()

    run_once()
    expect outbox()[1..] == ["returned, after a peak of 10.6"]
  })
}

fn r_crb_lines(level: Str, age: Duration) -> Text {
  lines("ivy {level}, joe {level}, kim {level}", age).replace("Z CAM", "R CRB")
}

test "a steady fade is announced, but not an outburst that's over 7 days old" with scenarios {
  with_network("ann bob cy dee", () => {
    for night, level in ["6.0", "6.4", "6.8", "7.2", "7.6"] {
      upload("night{night}", r_crb_lines(level, age: 24h * (4 - night) + 10m))
    }

    earlier = lines("ivy 10.0, joe 10.0, kim 10.0", age: 168h + 1s)
    upload("z", earlier + lines("gus 10.0", age: 10m) + lines("hal 10.1", age: 5m))
    run_once()
    expect outbox() == ["case 1 (R CRB fade): confirmed by IVY at 7.6 and JOE at 7.6"]
  })
}

test "a fade that's followed every night is announced once, on the night of 7.6" with scenarios {
  with_network("ann bob cy dee", () => {
    for tenths in 60..=140 by 4 {
      upload("tonight", r_crb_lines("{tenths / 10}.{tenths % 10}", age: 10m))
      run_once()
      expect outbox().join("; ")
        == if tenths < 76 {
          ""
        } else {
          "case 1 (R CRB fade): confirmed by IVY at 7.6 and JOE at 7.6"
        }

      wait(24h)
    }
  })
}

test "an outburst that was first seen five days ago is announced" with scenarios {
  with_network("ann bob cy dee", () => {
    upload("week", lines("bob 10.0, cy 10.0, dee 10.0", age: 120h))
    expect run_in_january("07T21:00", ["gus 07T20:50 10.0", "ann 07T20:55 10.1"])
      == ["case 1 (Z CAM outburst): confirmed by GUS at 10 and ANN at 10.1"]
  })
}

test "the quiet readings that end an outburst aren't taken for a fade" with scenarios {
  with_network("ann bob cy dee", () => {
    expect run_in_january("07T21:00", [
      "ivy 02T21:00 12.5", "joe 02T21:00 12.6", "kim 02T21:00 12.7",
      "gus 07T20:50 10.4", "hal 07T20:55 10.5",
    ]) == ["case 1 (Z CAM outburst): confirmed by GUS at 10.4 and HAL at 10.5"]

    expect run_in_january("12T21:00", ["gus 12T20:55 13.7"]) == []
    expect run_in_january("12T21:10", ["hal 12T21:05 13.7"]).size == 1
    expect notice_text(2)
      == `{"type":"ending","about":{"case":1,"star":"Z CAM","kind":"outburst"},"reason":"returned","first_seen":"2027-01-07T20:50:00.000Z","last_seen":"2027-01-07T20:55:00.000Z","ended":"2027-01-12T21:05:00.000Z","peak":"10.5"}`
  })
}

test "quiet readings end a fade within the listed range, so it hides no real one" with scenarios {
  with_network("ann bob cy dee", () => {
    expect run_in_january("07T21:00", [
      "ivy 02T21:00 12.5", "joe 02T21:00 12.5", "kim 02T21:00 12.5",
      "gus 07T20:50 13.5", "hal 07T20:55 13.6",
    ]) == ["case 1 (Z CAM fade): confirmed by GUS at 13.5 and HAL at 13.6"]

    expect run_in_january("13T21:00", [
      "gus 10T20:50 13.3", "hal 10T20:55 13.4", "gus 13T20:50 15.3", "hal 13T20:55 15.4",
    ])
      == [
        "case 1 (Z CAM fade): returned, after a peak of 13.5",
        "case 2 (Z CAM fade): confirmed by GUS at 15.3 and HAL at 15.4",
      ]
    expect notice_text(2)
      == `{"type":"ending","about":{"case":1,"star":"Z CAM","kind":"fade"},"reason":"returned","first_seen":"2027-01-07T20:50:00.000Z","last_seen":"2027-01-07T20:55:00.000Z","ended":"2027-01-10T20:55:00.000Z","peak":"13.5"}`
  })
}

test "a misspelled second_code column stops the worker, which quotes it" with scenarios {
  with_network("ann bob cy dee", () => {
    heading = each("Second_Code", "second code", "second-code")
    list = observers_csv("ann:ann-ccd bob").replace("second_code", heading)
    write_file("net/observers.csv", list)
    upload("tonight", lines("ann 10.4", age: 10m) + lines("ann-ccd 10.5", age: 5m))
    stderr = "outburst: observers.csv: the column '{heading}' has to be spelled second_code\n"
    expect run_command("net --once") == CommandResult { exit_code: 2, stderr }
    expect outbox().is_empty()
  })
}

test "a surprise that has been refuted brings no more lapses" with scenarios {
  with_network("ann bob cy dee", () => {
    expect run_in_january("07T21:00", ["gus 07T20:20 <15"]).size == 3
    expect run_in_january("07T21:01", ["ann 07T20:50 13", "bob 07T20:50 13"])
      == ["case 1 (Z CAM fade): lapsed, refuted"]
    expect run_in_january("07T21:02", ["hal 07T20:20 <15"]) == []
    expect run_in_january("07T21:03", ["ivy 07T20:20 <15"]) == []
  })
}

test "a surprise that comes with its refutation is only archived" with scenarios {
  with_network("ann bob cy dee", () => {
    expect run_in_january("07T21:00", ["hal 07T20:20 <15", "ann 07T20:50 13", "bob 07T20:50 13"])
      == []
    expect archived().size == 3
  })
}

test "a fade case that's open when an outburst is announced isn't confirmed by a quiet reading"
    with scenarios {
  with_network("ann:ann-ccd bob cy dee", () => {
    expect run_in_january("07T21:00", [
      "kim 02T21:00 12.5", "lee 02T21:00 12.5", "max 02T21:00 12.5", "gus 07T20:50 13.5",
    ]) == requests(:fade, "ANN BOB CY", "GUS,Z CAM,2027-01-07T20:50:00Z,13.5")

    expect run_in_january("07T21:10", ["ivy 07T20:00 10.4", "joe 07T20:05 10.5"])
      == ["case 2 (Z CAM outburst): confirmed by IVY at 10.4 and JOE at 10.5"]
    expect run_in_january("07T21:20", ["ann 07T21:18 13.6"])
      == ["case 1 (Z CAM fade): lapsed, refuted"]
  })
}

test "a column that's headed 2nd code gives nobody a second code" with scenarios {
  with_network("ann bob cy dee", () => {
    list = observers_csv("ann:ann-ccd bob cy dee").replace("second_code", "2nd code")
    write_file("net/observers.csv", list)
    expect run_in_january("07T21:00", ["ann 07T20:50 10.4", "ann-ccd 07T20:55 10.5"])
      == ["case 1 (Z CAM outburst): confirmed by ANN at 10.4 and ANN-CCD at 10.5"]
  })
}

test "a surprise that only its own observer's camera bears out lapses" with scenarios {
  with_network("ann:ann-ccd bob cy dee", () => {
    expect run_in_january("07T21:00", ["ann 07T20:50 10.4", "ann-ccd 07T20:55 10.5"])
      == requests(:outburst, "BOB CY DEE", "ANN-CCD,Z CAM,2027-01-07T20:55:00Z,10.5")

    expect run_in_january("08T21:00", []) == ["case 1 (Z CAM outburst): lapsed, unconfirmed"]
  })
}

test "a listed range that's upside down stops the worker, and the upload stays" with scenarios {
  with_network("ann bob cy dee", () => {
    list_stars(z_cam: "13.8,12.5")
    sent = lines("gus 10.4", age: 10m) + lines("hal 10.5", age: 5m)
    upload("tonight", sent)
    stderr = "outburst: stars.csv: Z CAM: brightest has to be the smaller magnitude\n"
    expect run_command("net --once") == CommandResult { exit_code: 2, stderr }
    expect outbox().is_empty() and read_file("net/inbox/tonight.csv") == sent
  })
}

test "a damaged state stops the worker, and both it and the upload stay" with scenarios {
  with_network("ann bob cy dee", () => {
    write_file("net/work/state", "junk")
    sent = lines("gus 10.4", age: 10m) + lines("hal 10.5", age: 5m)
    upload("tonight", sent)
    result = run_command("net --once")
    expect result.exit_code == 1 and result.stdout == "" and result.stderr.contains("damaged")
    expect outbox().is_empty() and read_file("net/inbox/tonight.csv") == sent
    expect read_file("net/work/state") == "junk"
  })
}
