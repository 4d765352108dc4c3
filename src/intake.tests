import system { FakeDisk, FakeLog }
import ./samples { network, sighting }

with Fs, Disk, FileInfo, FileControl = FakeDisk.new(), Log = FakeLog.new()

const notebook_line = "ANN,Z CAM,1987-02-24T05:00:00Z,12.5\n"

fn layout() -> Folders { Folders { top: "net" } }

fn start() -> Intake {
  layout().prepare()
  Intake.resume(layout())
}

fn send(name: Str, contents: Str) { io.save("{layout().inbox()}/{name}", contents) }

test "tonight's upload overtakes a notebook that's being read" {
  var intake = start()
  send("notebook.csv", notebook_line.repeat(16_000))
  expect intake.next_round(network("")) == Batch {}

  fresh = sighting("bob", Clock.now(), "10")
  send("tonight.csv", fresh.line())
  batch = intake.next_round(network(""))
  expect batch.reports == [fresh] and batch.uploads.size == 1 and not intake.is_idle()

  last = intake.next_round(network(""))
  expect last.uploads[0].ends_with("-notebook.csv") and last.reports.is_empty()
  expect intake.is_idle()
}

test "only recent reports of listed stars are passed on" {
  var intake = start()
  now = Clock.now()
  recent = sighting("bob", now - 48h, "10")
  others = [sighting("bob", now + 1h, "10"), sighting("bob", now, "10", star: "T CrB")]
  send(
    "a.CSV",
    "{notebook_line}oops\n{recent.line()}\n{others.map(other => other.line()).join("\n")}",
  )
  expect intake.next_round(network("")).reports == [recent]
  expect Log.lines.any(line => line.ends_with("1 dated in the future, so not screened"))
}

test "other files stay in the inbox, and an unreadable one is reported once" {
  var intake = start()
  for name in [".hidden.csv", "half.csv.part", "secret.csv"] { send(name, notebook_line) }
  io.make_folders("{layout().inbox()}/folder.csv")
  Fs.denied = ["net/inbox/secret.csv"]
  for _ in 0..2 { expect intake.next_round(network("")) == Batch {} }
  expect io.list_names(layout().inbox()).size == 4 and Log.lines.size == 1
}

test "a name can be used again, and can be as long as the disk allows" {
  var intake = start()
  for _ in 0..2 {
    Fs.files["net/inbox/{"é".repeat(125)}.csv"] = []
    expect intake.next_round(network("")).uploads.size == 1
  }

  expect io.list_names(layout().screening()).size == 2
}

test "an upload is taken once, whenever the power fails" {
  var intake = start()
  send("a.csv", notebook_line)
  Disk.power_loss_after = each(0..6)
  _ = intake.next_round(network("")) catch _ {}
  Disk.restart(each(0..8))
  intake = start()
  expect intake.next_round(network("")).uploads.size == 1
}
