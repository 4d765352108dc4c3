import ./samples { network, sighting, sightings, tonight }

// A desk with its lists and a clock.
data Bench {
  desk: Desk = Desk.new(),
  listed: Roster = network("ann bob cy dee eve"),
  now: Moment = tonight,
}

// Passes the reports to the desk, and returns its notices without their headings.
fn Bench.submit(edit self, reports: [Report]) -> Text {
  @desk.receive(reports, @listed, @now)
  summaries = @desk.review(@listed, @now).map(sent => sent.summary())
  summaries.map(summary => summary.cut_text("): ").1 else summary[..]).join("; ")
}

fn Bench.hear(edit self, list: Str, age: Duration = 0s) -> Text {
  @submit(sightings(list, @now - age))
}

fn Bench.wait(edit self, time: Duration) -> Text {
  @now += time
  @submit([])
}

const first_requests = "asked BOB; asked CY; asked DEE"

test "a surprise is checked and then announced" {
  var bench = Bench {}
  expect bench.hear("ann 12.5") == ""
  expect bench.hear("ann 10") == first_requests
  expect bench.wait(10m) == ""
  expect bench.hear("bob unable") == "asked EVE"
  expect bench.hear("cy 10.3") == "confirmed by ANN at 10 and CY at 10.3"
}

test "many reports of one surprise make one case and one announcement" {
  var bench = Bench {}
  expect bench.hear("ann 10, ann 10.1, bob 10.2, cy 10.4")
    == "confirmed by ANN at 10.1 and BOB at 10.2"
  expect bench.hear("dee 10, eve 10") == ""

  // It's still rising three days later.
  expect bench.wait(72h) == "" and bench.hear("ann 8, bob 8") == ""
  expect bench.desk.cases_opened == 1
}

test "the next outburst is announced too" {
  var bench = Bench {}
  expect bench.hear("ann 10, bob 10").starts_with("confirmed")
  expect bench.wait(24h * 31) == ""
  expect bench.hear("ann 10, bob 10").starts_with("confirmed")
  expect bench.desk.history["Z CAM"].size == 2
}

test "timeouts lead to further requests, and then to a lapse" {
  var bench = Bench {}
  expect bench.hear("ann 10") == first_requests
  expect bench.wait(45m) == "asked EVE"
  expect bench.wait(24h - 45m) == ""
  expect bench.wait(1s) == "lapsed, unconfirmed"
  expect bench.wait(1h) == ""
}

test "a refuted surprise doesn't come back when it's sent again" {
  var bench = Bench {}
  expect bench.hear("ann 10") == first_requests
  expect bench.hear("bob 13, cy <12") == "lapsed, refuted"
  expect bench.hear("ann 10") == ""
}

test "surprise is judged by the recent range, even if that arrives in the same upload" {
  var bench = Bench {}
  reports = sightings("ann 10", tonight) + sightings("ann 10, bob 10.2, cy 9.9", tonight - 48h)
  expect bench.submit(reports) == ""

  // This is inside the listed range, but it's a fade from where the star has been.
  expect bench.hear("ann 12.5, bob 12.5") == "confirmed by ANN at 12.5 and BOB at 12.5"
}

test "old and future observations open no case" {
  var bench = Bench {}
  expect bench.hear("ann 10, bob 10", age: each(12h + 1s, 48h, 24h * 9000, -6m, -24h * 9000)) == ""
  expect bench.desk.cases_opened == 0
}

test "an old observation isn't a reply, so it gets nobody else asked" {
  var bench = Bench {}
  expect bench.hear("ann 10") == first_requests
  expect bench.hear("bob 13, cy 13, dee unable", age: each(13h, 48h)) == ""
}

test "a measurement that's sent late can still confirm inside the window" {
  var bench = Bench {}
  expect bench.hear("ann 10") == first_requests
  expect bench.hear("bob 10", age: 25h) == ""
  expect bench.hear("bob 10", age: 23h) == "confirmed by ANN at 10 and BOB at 10"
}

test "a deep limit suggests a fade, but it takes two measurements to announce one" {
  var bench = Bench {}
  expect bench.hear("ann <9") == ""
  expect bench.hear("ann <14.5") == first_requests
  expect bench.hear("bob <14.5") == "asked EVE"
  expect bench.hear("cy 14.8") == ""
  expect bench.hear("dee 14.9") == "confirmed by CY at 14.8 and DEE at 14.9"
}

test "a false fade doesn't hide an outburst" {
  var bench = Bench {}
  expect bench.hear("ann 20") == ""  // Nobody's equipment reaches that far.
  expect bench.hear("bob 10") == "asked CY; asked DEE; asked EVE"
}

test "a star that isn't listed isn't screened" {
  var bench = Bench {}
  expect bench.submit([sighting("ann", tonight, "1", star: "T CrB")]) == ""

  expect bench.hear("ann 10") == first_requests
  bench.listed.stars.clear()
  expect bench.wait(1h) == "" and bench.wait(24h) == "lapsed, unconfirmed"
}
