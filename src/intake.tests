import system { FakeDisk, FakeLog }
import ./desk { Desk }
import ./samples { last_week, layout, lines, network, sighting, sightings }

with Fs, Disk, FileInfo, FileControl = FakeDisk.new(), Log = FakeLog.new()

const notebook_line = "ANN,Z CAM,1987-02-24T05:00:00Z,12.5\n"

fn start() -> Intake {
  layout().prepare()
  Intake.resume(layout())
}

fn send(name: Str, contents: Str) { io.save("{layout().inbox()}/{name}", contents) }

test "tonight's upload overtakes a notebook that's being read" {
  var intake = start()
  send("notebook.csv", notebook_line.repeat(16_000))
  expect intake.next_round(network("")) == Batch {}

  fresh = sighting("bob", Clock.now(), "10")
  send("tonight.csv", fresh.line())
  batch = intake.next_round(network(""))
  expect batch.reports == [fresh] and batch.uploads.size == 1 and not intake.is_idle()

  last = intake.next_round(network(""))
  expect last.uploads[0].ends_with("-notebook.csv") and last.reports.is_empty()
  expect intake.is_idle()
}

test "tonight's upload doesn't wait for the end of a file that has no line breaks" {
  var intake = start()
  send("junk.csv", ",".repeat(1_000_000))
  expect intake.next_round(network("")) == Batch {}

  fresh = sighting("bob", Clock.now(), "10")
  send("tonight.csv", fresh.line())
  expect intake.next_round(network("")).reports == [fresh] and not intake.is_idle()
}

fn send_many(count: Int, folder: Str, contents: Str) {
  for number in 0..count {
    Fs.write_file("net/{folder}/notebook-{number}.csv", contents)
  }
}

// Returns the batches that the desk would be given.
fn Intake.finish(edit self) -> List<Batch> {
  var batches: List<Batch> = [@next_round(network(""))]
  while not @is_idle() { batches.push(@next_round(network(""))) }
  batches.filter(batch => not batch.uploads.is_empty())
}

test "tonight's upload overtakes many notebooks, whatever its name, and after a restart too" {
  layout().prepare()
  fresh = sighting("bob", Clock.now(), "10")
  send_many(30, each("inbox", "work/screening"), notebook_line)
  folder = each(layout().inbox(), layout().screening())
  io.save("{folder}/{each("a", "notebook-2a", "z")}.csv", fresh.line())

  var intake = start()
  batch = intake.next_round(network(""))
  expect batch.reports == [fresh] and batch.uploads.size == 1 + 8
  expect intake.finish().map(later => later.uploads.size) == [22]
  expect io.list_names(layout().screening()).size == 31
}

test "tonight's upload overtakes many notebooks that are being read" {
  var intake = start()
  send_many(30, "inbox", notebook_line)
  expect intake.next_round(network("")) == Batch {}

  // In the middle of a long upload it's hidden from a glance, but a new arrival still goes first.
  padding = notebook_line.repeat(each(0, 300))
  fresh = sighting("bob", Clock.now(), "10")
  send("z.csv", "{padding}{fresh.line()}\n{padding}")
  expect intake.next_round(network("")).reports == [fresh] and not intake.is_idle()
}

test "old notebooks make way for a long one that ends with tonight's sighting" {
  var intake = start()
  send_many(30, "inbox", notebook_line)
  fresh = sighting("bob", Clock.now(), "10")
  send("z.csv", notebook_line.repeat(8_000) + fresh.line())
  expect intake.next_round(network("")) == Batch {} and io.list_names(layout().inbox()).size == 29
  expect intake.next_round(network("")).reports == [fresh]
}

test "long uploads take turns, so that they don't keep another in the inbox" {
  var intake = start()
  send("a.csv", "{" ".repeat(300_000)}\n".repeat(9))
  send("b.csv", notebook_line)
  expect intake.next_round(network("")) == Batch {}
  expect io.list_names(layout().inbox()).is_empty()
}

test "a late measurement that could still confirm a case doesn't wait for notebooks" {
  var intake = start()
  send_many(10, "inbox", notebook_line)
  late = sighting("bob", Clock.now() - 23h, "10")
  send("z.csv", late.line())
  expect intake.next_round(network("")).reports == [late]
}

test "all the uploads of recent nights are screened with tonight's, and after a restart too" {
  layout().prepare()
  send_many(210, each("inbox", "work/screening"), sighting("ann", Clock.now() - 48h, "10").line())
  folder = each(layout().inbox(), layout().screening())
  io.save("{folder}/z.csv", sighting("bob", Clock.now(), "10").line())

  var intake = start()
  batches = intake.finish()
  expect batches.map(batch => batch.reports.size) == [211]
  expect batches[0].reports[0].observer == "BOB"
}

test "old notebooks make way for a recent upload that tonight's is waiting for" {
  var intake = start()
  send_many(30, "inbox", notebook_line)
  expected = send_kind("y", :sighting) + send_kind("z", :last_week, pieces: 3)
  for _ in 0..2 { expect intake.next_round(network("")) == Batch {} }
  batch = intake.next_round(network(""))
  expect batch.reports == expected and batch.uploads.size == 2 + 1 + 1 + 8
}

test "all of tonight's short uploads are screened together, so that no reply is late" {
  var intake = start()
  send_many(110, "inbox", sighting("ann", Clock.now(), "10").line())
  expect intake.finish().map(batch => batch.reports.size) == [110]
}

test "a notebook that's withdrawn or locked while it waits doesn't stop the others" {
  var intake = start()
  send_many(10, "inbox", notebook_line)
  expect intake.next_round(network("")) == Batch {}
  io.remove("net/inbox/notebook-8.csv")
  Fs.denied = ["net/inbox/notebook-9.csv"]
  expect intake.finish().map(batch => batch.uploads.size) == [8]

  Fs.denied = []
  expect intake.finish().map(batch => batch.uploads.size) == [1]
}

test "only recent reports of listed stars are passed on" {
  var intake = start()
  now = Clock.now()
  recent = sighting("bob", now - 48h, "10")
  others = [sighting("bob", now + 1h, "10"), sighting("bob", now, "10", star: "T CrB")]
  send(
    "a.CSV",
    "{notebook_line}oops\n{recent.line()}\n{others.map(other => other.line()).join("\n")}",
  )
  expect intake.next_round(network("")).reports == [recent]
  expect Log.lines.any(line => line.ends_with("1 dated in the future, so not screened"))
}

test "other files stay in the inbox, and an unreadable one is reported once" {
  var intake = start()
  for name in [".hidden.csv", "half.csv.part", "secret.csv"] { send(name, notebook_line) }
  io.make_folders("{layout().inbox()}/folder.csv")
  Fs.denied = ["net/inbox/secret.csv"]
  for _ in 0..2 { expect intake.next_round(network("")) == Batch {} }
  expect io.list_names(layout().inbox()).size == 4 and Log.lines.size == 1
}

test "a name can be used again, and can be as long as the disk allows" {
  var intake = start()
  for _ in 0..2 {
    Fs.files["net/inbox/{"é".repeat(125)}.csv"] = []
    expect intake.next_round(network("")).uploads.size == 1
  }

  expect io.list_names(layout().screening()).size == 2
}

test "an upload is taken once, whenever the power fails" {
  var intake = start()
  send("a.csv", notebook_line)
  Disk.power_loss_after = each(0..6)
  _ = intake.next_round(network("")) catch _ {}
  Disk.restart(each(0..8))
  intake = start()
  expect intake.next_round(network("")).uploads.size == 1
}

// A glance only sees the reports at an upload's ends.
table Kind       | ends: Duration | middle: Duration {
  sighting       | 0s             | 0s
  last_week      | last_week      | last_week
  diary          | 0s             | last_week
  unsorted_diary | last_week      | 0s
  notebook       | 24h * 9000     | 24h * 9000
  stray_sighting | 24h * 9000     | 0s
}

type Pieces = Int where 1 <= it <= 3

// Sends an upload that takes that many pieces to read, and returns its reports.
fn send_kind(name: Str, kind: Kind, pieces: Pieces = 1) -> List<Report> {
  first = sighting(name, Clock.now().round_down(1s) - kind.ends, "10")
  last = sighting(name, Clock.now().round_down(1s) - kind.middle, "11")
  margin = "{"x".repeat(9_000)}\n"
  contents = "{first.line()}\n{margin.repeat(1 + 30 * (pieces - 1))}{last.line()}\n{margin}"
  Fs.write_file("net/inbox/{name}.csv", contents)
  [first, last]
}

// Stands in for the desk and the archivist, and knows what each fresh report has to wait for.
data Auditor {
  sent: List<Report> = [],
  history: List<Report> = [],
  needed: Map<Report, Size> = Map(),  // How much of the history was there when it was found.
  screened: Set<Report> = Set(),
}

fn Auditor.note(edit self, reports: [Report]) {
  @sent.extend(reports)
  @history.append(reports.filter(report => 24h < Clock.now() - report.at <= 720h))
}

fn Auditor.run_round(edit self, edit intake: Intake) {
  for report in @sent {
    if Clock.now() - report.at <= 12h { _ = @needed.get_or_insert(report, @history.size) }
  }

  batch = intake.next_round(network(""))
  @screened.extend(batch.reports)
  for report in batch.reports {
    size = @needed.get(report) else continue
    expect @history[..size].filter(earlier => not @screened.has(earlier)) == []
  }

  for name in batch.uploads {
    io.rename("{layout().screening()}/{name}", "{layout().filing()}/{name}")
  }
}

// A round that follows soon after another may not list the inbox.
fn wait_for_listing() { _ = tasks.sleep(1s) }

type Initial = a | m | z
type Event = upload(Initial, Kind, Pieces) | round(missed: Initial?) | restart
type Events = List<Event> where it.size <= 12

test "no fresh report is screened before the recent uploads that were waiting" (events: Events) {
  var intake = start(), auditor = Auditor {}, known = List<Text>()
  for number, event in events {
    match event {
      :upload(initial, kind, pieces) => auditor.note(send_kind("{initial}{number}", kind, pieces))
      :round(missed) => {
        // A listing may miss any upload that arrives while it's being made.
        if missed is some(initial) {
          wait_for_listing()
          names = io.list_names(layout().inbox())
          seen = names.filter(name => known.has(name) or not name.starts_with(initial.name))
          Fs.list.answer_next(:ok(seen))
        }

        auditor.run_round(edit intake)
        known = io.list_names(layout().inbox())
      }
      :restart => intake = start()
    }
  }

  wait_for_listing()
  auditor.run_round(edit intake)
  while not intake.is_idle() { auditor.run_round(edit intake) }
  expect auditor.screened == Set.of(auditor.sent.filter(report => Clock.now() - report.at <= 720h))
  expect io.list_names(layout().filing()).size == events.count(event => event is :upload(_, _, _))
}

// Runs some rounds, with as many new uploads before each one as it could read.
fn Intake.flood(edit self, rounds: Int, age: Duration) -> Batch {
  var passed_on = Batch {}
  for round in 0..rounds {
    line = sighting("ann", Clock.now() - age, "9").line()
    count = if age <= 720h { 100 } else { 8 }
    for number in 0..count { Fs.write_file("net/inbox/{round}-{number}.csv", line) }
    batch = @next_round(network(""))
    passed_on.uploads.append(batch.uploads)
    passed_on.reports.append(batch.reports)
  }

  passed_on
}

test "a report that waits for last week's isn't put off by a stream of later uploads" {
  var intake = start()
  expected = send_kind("tonight", :sighting) + send_kind("week", :last_week, pieces: 2)
  expect intake.next_round(network("")) == Batch {}
  screened = intake.flood(rounds: 4, age: 48h).reports
  expect expected.all(report => screened.has(report))
}

test "every kind of upload reaches the desk, whatever kind keeps arriving after it" {
  var intake = start()
  sent = send_kind("first", each(Kind.all), each(1, 3)) + send_kind("week", :last_week, pieces: 2)
  expect intake.next_round(network("")) == Batch {}

  passed_on = intake.flood(rounds: 4, age: each(0s, 48h, 24h * 9000))
  expect passed_on.uploads.count(name => name.ends_with("-first.csv")) == 1
  expect sent.all(report => Clock.now() - report.at > 720h or passed_on.reports.has(report))
}

test "tonight's upload waits for an earlier one that the same listing missed" {
  var intake = start()
  week = send_kind("week", :last_week)
  fresh = send_kind("tonight", :sighting)
  Fs.list.answer_next(:ok(["tonight.csv"]))
  expect intake.next_round(network("")).reports == fresh + week
}

test "an upload's earlier nights can go ahead of its own sighting, which waits for more" {
  var intake = start()
  diary = send_kind("diary", :diary)
  fresh = send_kind("tonight", :sighting)
  Fs.list.answer_next(:ok(["tonight.csv"]))
  first = intake.next_round(network(""))
  expect first.reports == fresh + [diary[1]] and first.uploads.size == 1 and not intake.is_idle()

  week = send_kind("week", :last_week)
  expect intake.next_round(network("")).reports == [diary[0]] + week and intake.is_idle()
}

test "tonight's upload doesn't wait for a recent one that arrives later" {
  var intake = start()
  expected = send_kind("tonight", :sighting) + send_kind("week", :last_week, pieces: 2)
  expect intake.next_round(network("")) == Batch {}
  _ = send_kind("later", each(:last_week, :diary), pieces: 3)
  expect intake.next_round(network("")).reports == expected and not intake.is_idle()
}

// Each batch brings a review, which would ask somebody else in place of the one who has replied.
test "a notebook that was left by the last run doesn't reach the desk ahead of a held reply" {
  layout().prepare()
  send_many(1, "work/screening", notebook_line)
  _ = send_kind("reply", :sighting, pieces: each(1, 2)) + send_kind("week", :last_week, pieces: 3)

  var intake = start()
  expect intake.finish().map(batch => batch.uploads.size) == [3]
}

// A listing misses the first upload, so that one is still held when the second reaches the desk.
fn notices_when_overtaken(edit real: Desk, first: Str, second: Str) -> Text {
  var intake = start()
  send("first.csv", first)
  send("second.csv", second)
  Fs.list.answer_next(:ok(["second.csv"]))
  batches = intake.finish()
  expect batches.size == 2

  // A review by the clock can come between the two.
  given = [batches[0], Batch {}, batches[1]].flat_map(batch => {
    real.handle(batch.reports, network(""), Clock.now(), batch.waiting).notices
  })

  given.map(sent => copy (sent.summary().cut_text("): ").1 else "")).join("; ")
}

test "all of a held upload counts toward a return, both its sightings and what shows the star back" {
  var real = Desk.new()
  announced_at = Clock.now() - 72h
  expect real.handle(
    sightings("ann 10, bob 10", announced_at),
    network(""),
    announced_at,
  ).notices.size == 1

  (first, second, expected) = each(
    (lines("cy 13", 48h) + lines("cy 10", 2h), lines("dee 13", 1h), ""),
    (
      lines("cy 13, dee 13", 2h),
      lines("ann 9, bob 9", 1h),
      "returned, after a peak of 10; confirmed by ANN at 9 and BOB at 9",
    ),
  )

  expect notices_when_overtaken(edit real, first, second) == expected
}

test "a held upload's fresh reports can show that an outburst is over" {
  var real = Desk.new()
  first = lines("ann 10, bob 10, cy 10", last_week) + lines("cy 13", 2h)
  expect notices_when_overtaken(edit real, first, lines("dee 13", 1h)) == ""
}
