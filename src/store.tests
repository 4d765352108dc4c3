import system { FakeDisk }
import ./samples { network, sightings, tonight }

with Fs, Disk, FileInfo, FileControl = FakeDisk.new()

fn layout() -> Folders { Folders { top: "net" } }

// Starts as the worker does, and handles some reports.
fn run(list: Str, now: Moment = tonight) {
  layout().prepare()
  listed = network("ann bob cy")
  var state = recover(layout(), now)
  state.commit(layout(), state.desk.handle(sightings(list, tonight), listed, now))
}

// Empties the outbox, as a mailer would.
fn collect() -> List<Text> {
  io.list_names(layout().outbox()).filter(name => name.ends_with(".json")).map(name => {
    path: Path = "{layout().outbox()}/{name}"
    text = io.read_text(path)
    io.remove(path)
    text
  })
}

test "a case carries on after a restart" {
  run("ann 10")
  expect io.list_names(layout().outbox()) == ["000000001.json", "000000002.json"]
  expect collect()[0].trim()
    == `{"type":"request","about":{"case":1,"star":"Z CAM","kind":"outburst"},"to":"BOB","surprise":{"observer":"ANN","star":"Z CAM","at":"2027-01-07T21:00:00.000Z","reading":"10"},"reply_by":"2027-01-07T21:45:00.000Z"}`

  run("cy 10.2")
  [sent] = collect() else panic("there's one notice")
  expect json.decode<Notice>(sent).summary()
    == "case 1 (Z CAM outburst): confirmed by ANN at 10 and CY at 10.2"
}

test "each notice goes out once, whenever the power fails" {
  layout().prepare()
  Disk.power_loss_after = each(0..60)
  run("ann 10") catch _ {}
  Disk.restart(each(0..5))
  before = collect()
  run("ann 10")
  sent = (before + collect()).map(text => json.decode<Notice>(text).summary())
  expect sent.sorted() == ["BOB", "CY"].map(code => "case 1 (Z CAM outburst): asked {code}")
}

// Leaves the outbox as a crash would, just after the first state was saved.
fn hold_up() {
  for index, name in io.list_names(layout().outbox()) {
    io.rename("{layout().outbox()}/{name}", staged_path(layout(), index + 1))
  }
}

test "a request that was held up until it expired isn't sent, but an announcement is" {
  (list, expected) = each(("ann 10", 0), ("ann 10, bob 10", 1))
  run(list)
  hold_up()
  run("", tonight + 45m)
  expect collect().size == expected and io.list_names(layout().outbox()).is_empty()
}

test "a request that was held up past dawn isn't sent" {
  dawn = tonight + 7h
  run("ann 10", dawn - 1m)
  expect io.list_names(layout().outbox()).size == 2
  hold_up()
  run("", dawn + 30m)
  expect collect().size == 0
}

test "a damaged state is left alone" {
  layout().prepare()
  io.save(state_path(layout()), "junk")
  expect run("ann 10") fails error.Error { .. }
  expect io.read_text(state_path(layout())) == "junk"
}
