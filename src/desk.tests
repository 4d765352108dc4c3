import ./samples { from_tenths, last_week, network, sighting, sightings, tonight }

// A desk with its lists and a clock.
data Bench {
  desk: Desk = Desk.new(),
  roster: Roster = network("ann bob cy dee eve"),
  now: Moment = tonight,
}

// Passes the reports to the desk, and returns its notices without their headings.
fn Bench.submit(edit self, reports: [Report]) -> Text {
  summaries = @desk.handle(reports, @roster, @now).notices.map(sent => sent.summary())
  summaries.map(summary => summary.cut_text("): ").1 else summary[..]).join("; ")
}

fn Bench.hear(edit self, list: Str, age: Duration = 0s) -> Text {
  @submit(sightings(list, @now - age))
}

fn Bench.wait(edit self, time: Duration) -> Text {
  @now += time
  @submit([])
}

fn Bench.needs_saving(edit self, reports: [Report]) -> Bool {
  @desk.handle(reports, @roster, @now).needs_saving
}

const first_requests = "asked BOB; asked CY; asked DEE"

test "a surprise is checked and then announced" {
  var bench = Bench {}
  expect bench.hear("ann 12.5") == ""
  expect bench.hear("ann 10") == first_requests
  expect bench.wait(10m) == ""
  expect bench.hear("bob unable") == "asked EVE"
  expect bench.hear("cy 10.3") == "confirmed by ANN at 10 and CY at 10.3"
}

test "many reports of one surprise make one case and one announcement" {
  var bench = Bench {}
  expect bench.hear("ann 10, ann 10.1, bob 10.2, cy 10.4")
    == "confirmed by ANN at 10.1 and BOB at 10.2"
  expect bench.hear("dee 10, eve 10") == ""

  // It's still rising three days later.
  expect bench.wait(72h) == "" and bench.hear("ann 8, bob 8") == ""
  expect bench.desk.cases_opened == 1
}

test "a slip isn't confirmed by two measurements that surprised nobody" {
  var bench = Bench {}
  expect bench.hear("bob 11.5, cy 11.5", age: 10h) == ""

  // She meant 12.5.
  expect bench.hear("ann 1.25") == first_requests
  expect bench.hear("bob 12.4, dee 12.6") == "lapsed, refuted"
}

test "the next outburst is announced too" {
  var bench = Bench {}
  expect bench.hear("ann 10, bob 10").starts_with("confirmed")
  expect bench.wait(24h * 31) == "lost, after a peak of 10"
  expect bench.hear("ann 10, bob 10").starts_with("confirmed")
  expect bench.desk.history["Z CAM"].size == 2
}

test "an announcement from before events blocks new cases for 7 days, and gets no ending" {
  var bench = Bench {}
  bench.desk.legacy_announcements[Topic { star: "Z CAM", direction: :outburst }] = tonight
  expect bench.hear("ann 10, bob 10") == ""
  expect bench.wait(1h) == "" and bench.hear("ann 13, bob 13") == ""
  expect bench.wait(167h - 1s) == "" and bench.hear("ann 8, bob 8") == ""
  expect bench.wait(1s) == "" and bench.hear("ann 8, bob 8") == "confirmed by ANN at 8 and BOB at 8"
}

test "an event that runs for months gets no new case, and its ending has its first night's peak" {
  var bench = Bench {}
  expect bench.hear("ann 8, bob 8.2").starts_with("confirmed")
  for _ in 0..20 {
    expect bench.wait(168h) == "" and bench.hear("ann 11, bob 11, cy 11") == ""
  }

  expect bench.hear("ann 9, bob 9") == ""

  // By the last 30 days, these would be a fade.
  expect bench.wait(1h) == "" and bench.hear("ann 13") == ""
  expect bench.hear("bob 13") == "returned, after a peak of 8.2"
}

test "each of a year's 13 outbursts is announced and ended" {
  var bench = Bench {}
  for night in 0..13 * 28 {
    level = if 20 <= night % 28 < 27 { 10 } else { 13 }
    expect bench.hear("ann {level}, bob {level}, cy {level}") == match night % 28 {
      20 => "confirmed by ANN at 10 and BOB at 10"
      27 => "returned, after a peak of 10"
      else => ""
    }

    bench.now += 24h
  }
}

test "a fade can be announced during an outburst, and each has its own ending" {
  var bench = Bench {}
  expect bench.hear("ann 10, bob 10").starts_with("confirmed")
  expect bench.hear("cy 14.5, dee 14.5") == "confirmed by CY at 14.5 and DEE at 14.5"
  expect bench.wait(1h) == "" and bench.hear("ann <13, bob <13") == "returned, after a peak of 10"
  expect bench.wait(168h) == "lost, after a peak of 14.5"
}

test "late reports of an event that has ended get nobody asked, and confirm nothing" {
  var bench = Bench {}
  expect bench.hear("ann 10, bob 10").starts_with("confirmed")
  expect bench.wait(1h) == "" and bench.hear("ann 13, bob 13").starts_with("returned")
  expect bench.wait(1s) == "" and bench.hear("fay 8, gus 8", age: each(1s, 30m, 2h)) == ""
  expect bench.hear("ann 8") == first_requests
  expect bench.hear("bob 8") == "confirmed by ANN at 8 and BOB at 8"
}

test "an event is lost before the reports that would have kept it going are taken in" {
  var bench = Bench {}
  expect bench.hear("ann 10, bob 10").starts_with("confirmed")
  bench.now += 169h
  expect bench.hear("cy 8, dee 8", age: 1h) == "lost, after a peak of 10"
}

test "a later surprise is checked against the range that it was compared with" {
  var bench = Bench {}
  expect bench.hear("ann 10") == first_requests

  // It turns out that the star has been at 10 for days, so more of that confirms nothing.
  expect bench.hear("ann 10, bob 10, cy 10", age: last_week) == ""
  expect bench.wait(1m) == "" and bench.hear("ann 8") == ""
  expect bench.hear("bob 10, cy 10") == "lapsed, refuted"
}

test "timeouts lead to further requests, and then to a lapse" {
  var bench = Bench {}
  expect bench.hear("ann 10") == first_requests
  expect bench.wait(45m) == "asked EVE"
  expect bench.wait(24h - 45m) == ""
  expect bench.wait(1s) == "lapsed, unconfirmed"
  expect bench.wait(1h) == ""
}

test "a refuted surprise doesn't come back when it's sent again" {
  var bench = Bench {}
  expect bench.hear("ann 10") == first_requests
  expect bench.hear("bob 13, cy <12") == "lapsed, refuted"
  expect bench.hear("ann 10") == ""
}

test "a surprise that two observers have since seen nothing of gets a notice only if it's borne out" {
  var bench = Bench {}
  expect bench.hear("bob 13, cy 13", age: 10m) == ""
  (more, expected) = each(
    (sightings("", tonight), ""),
    (sightings("dee 10.2", tonight - 20m), "confirmed by ANN at 10 and DEE at 10.2"),
    (sightings("dee 9", tonight), "asked ANN; asked BOB; asked CY"),
  )

  expect bench.submit(sightings("ann 10", tonight - 20m) + more) == expected
  expect bench.desk.cases.is_empty() != expected.starts_with("asked")
}

test "surprise is judged by the recent range, even if that arrives in the same upload" {
  var bench = Bench {}
  reports =
    sightings("ann 10", tonight) + sightings("ann 10, bob 10.2, cy 9.9", tonight - last_week)
  expect bench.submit(reports) == ""

  // This is inside the listed range, but it's a fade from where the star has been.
  bench.roster.stars["Z CAM"].listed.brightest = 10
  expect bench.hear("ann 12.5, bob 12.5") == "confirmed by ANN at 12.5 and BOB at 12.5"
}

test "the end of an outburst that wasn't announced is no fade, and the next one is a surprise" {
  var bench = Bench {}
  expect bench.hear("ann 10, bob 10.2, cy 9.9", age: last_week) == ""
  expect bench.hear("ann 12.5, bob 12.5") == "" and bench.wait(48h) == ""
  expect bench.hear("ann 10, bob 10") == "confirmed by ANN at 10 and BOB at 10"
}

test "old and future observations open no case" {
  var bench = Bench {}
  expect bench.hear("ann 10, bob 10", age: each(12h + 1s, 48h, 24h * 9000, -6m, -24h * 9000)) == ""
  expect bench.desk.cases_opened == 0
}

test "an old observation isn't a reply, so it gets nobody else asked" {
  var bench = Bench {}
  expect bench.hear("ann 10") == first_requests
  expect bench.hear("bob 13, cy 13, dee unable", age: each(13h, 48h)) == ""
}

test "a measurement that's sent late can still confirm inside the window" {
  var bench = Bench {}
  expect bench.hear("ann 10") == first_requests
  expect bench.hear("bob 10", age: 25h) == ""
  expect bench.hear("bob 10", age: 23h) == "confirmed by ANN at 10 and BOB at 10"
}

test "a deep limit suggests a fade, but it takes two measurements to announce one" {
  var bench = Bench {}
  expect bench.hear("ann <9") == ""
  expect bench.hear("ann <14.5") == first_requests
  expect bench.hear("bob <14.5") == "asked EVE"
  expect bench.hear("cy 14.8") == ""
  expect bench.hear("dee 14.9") == "confirmed by CY at 14.8 and DEE at 14.9"
}

test "a false fade doesn't hide an outburst" {
  var bench = Bench {}
  expect bench.hear("ann 20") == ""  // Nobody's equipment reaches that far.
  expect bench.hear("bob 10") == "asked CY; asked DEE; asked EVE"
}

test "a slip that's out of reach is a reply, and doesn't restart the 24 hours" {
  var bench = Bench {}
  expect bench.hear("ann 14.5") == first_requests
  expect bench.wait(10m) == "" and bench.hear("bob 24.5") == "asked EVE"
  expect bench.wait(24h - 10m) == "" and bench.wait(1s) == "lapsed, unconfirmed"
}

test "an earlier surprise replaces a slip only if it's fresh, and the 24 hours run from its date" {
  var bench = Bench {}
  expect bench.hear("hal 24.5") == "" and bench.hear("ann 14.5", age: 12h + 1s) == ""
  expect bench.hear("ann 14.5", age: 12h) == first_requests
  expect bench.wait(12h) == "" and bench.wait(1s) == "lapsed, unconfirmed"
}

test "a reading that's out of reach refutes an outburst only along with another observer's" {
  var bench = Bench {}
  expect bench.hear("ann 10") == first_requests
  expect bench.wait(1m) == "" and bench.hear("hal 25, hal <17") == ""
  expect bench.hear("bob 13") == "lapsed, refuted"
}

test "a star that isn't listed isn't screened" {
  var bench = Bench {}
  expect bench.submit([sighting("ann", tonight, "1", star: "T CrB")]) == ""

  expect bench.hear("ann 10") == first_requests
  bench.roster.stars.clear()
  expect bench.wait(1h) == "" and bench.wait(24h) == "lapsed, unconfirmed"
}

// Z Cam is listed at 10 to 13.5, and has been at 10.
fn bright_bench() -> Bench {
  var bench = Bench {}
  bench.roster.stars["Z CAM"].listed.brightest = 10
  expect bench.hear("ann 10, bob 10, cy 10", age: 48h) == ""
  bench
}

test "a widened case goes on asking, and its own surprise can count against it" {
  var bench = bright_bench()
  expect bench.hear("ann 13") == first_requests
  bench.roster.stars["Z CAM"].listed.brightest = 12
  expect bench.wait(45m) == "asked EVE" and bench.hear("bob 13") == "lapsed, refuted"
}

test "the desk needs saving after a report, a notice or a wider range, and not after a mere check" {
  var bench = bright_bench()
  expect bench.hear(each("ann 13", "ann 13, bob 13")) != "" and not bench.needs_saving([])
  expect bench.needs_saving(sightings("fay 10", tonight - 48h))

  bench.roster.stars["Z CAM"].listed.brightest = 12
  expect bench.needs_saving([]) and not bench.needs_saving([])

  bench.now += 169h
  expect bench.needs_saving([]) and not bench.needs_saving([])
}

test "a widened event is lost if only quiet reports kept it running" {
  var bench = bright_bench()
  expect bench.hear("ann 13, bob 13").starts_with("confirmed")
  expect bench.wait(24h) == "" and bench.hear("ann 13.2, bob 13.2") == ""
  expect bench.wait(144h + 1s) == ""
  bench.roster.stars["Z CAM"].listed.brightest = 12
  expect bench.wait(1s) == "lost, after a peak of 13"
}

test "an event is stretched by the list in use, or by the last one that had its star" {
  var bench = bright_bench()
  expect bench.hear("ann 13, bob 13").starts_with("confirmed")
  expect bench.wait(48h) == "" and bench.hear("ann 13.5, bob 14") == ""
  expect bench.wait(1h) == "" and bench.hear("ann 13.5") == ""
  if each(true, false) {
    bench.roster.stars["Z CAM"].listed.faintest = 14
    expect bench.wait(1s) == "returned, after a peak of 13"
  } else {
    bench.roster.stars.clear()
    expect bench.wait(167h) == "" and bench.wait(1s) == "lost, after a peak of 13"
  }
}

test "a case that's open when an event starts is then confirmed only by a real surprise" {
  (seen, expected) =
    each(("13.4", "lapsed, refuted"), ("14.5", "confirmed by DEE at 14.5 and EVE at 14.5"))
  var bench = Bench {}
  expect bench.hear("ann 12, bob 12, cy 12", age: 48h) == ""
    and bench.hear("ann 13.4") == first_requests
  expect bench.hear("fay 10, gus 10", age: 1h) == "confirmed by FAY at 10 and GUS at 10"
  expect bench.hear("dee {seen}, eve {seen}") == expected
}

test "an event keeps its range if its star is no longer listed" {
  var bench = bright_bench()
  expect bench.hear("ann 13, bob 13").starts_with("confirmed")
  expect bench.wait(1h) == "" and bench.hear("ann 13.2, bob 13.2") == ""
  bench.roster.stars.clear()
  expect bench.wait(168h) == "" and bench.wait(1s) == "lost, after a peak of 13.2"
}

test "a second code's report is a reply only if it's new and fresh" {
  var bench = Bench {}
  expect bench.hear("ann 10") == first_requests and bench.hear("ccd unable") == ""
  bench.roster = network("ann bob:ccd cy dee eve")
  expect bench.hear("ccd unable") == "" and bench.hear("ccd unable", age: 12h + 1s) == ""
  expect bench.hear("ccd unable", age: 12h) == "asked EVE"
}

test "the list in use says who has reported since the surprise" {
  (age, expected) = each((0s, ""), (1s, "asked EVE"))
  var bench = Bench {}
  expect bench.hear("ccd unable", age) == "" and bench.hear("ann 10") == first_requests
  bench.roster = network("ann bob cy dee eve:ccd")
  expect bench.wait(45m) == expected
}

test "an observer whose codes are swapped isn't asked twice, and can still reply" {
  var bench = Bench {}
  expect bench.hear("ann 10") == first_requests
  bench.roster = network("ann ccd:bob cy dee eve fay")
  expect bench.hear("cy unable") == "asked EVE"
  expect bench.hear("{each("bob", "ccd")} unable") == "asked FAY"
}

test "an observer's two codes neither confirm nor refute a case by themselves" {
  (seen, expected) = each(("10", "confirmed by CCD at 10 and BOB at 10"), ("13", "lapsed, refuted"))
  var bench = Bench { roster: network("ann:ccd bob cy dee") }
  expect bench.hear("ann 10") == first_requests and bench.hear("ann {seen}, ccd {seen}") == ""
  expect bench.wait(1m) == "" and bench.hear("bob {seen}") == expected
}

test "a pair is announced once the list no longer gives both codes to one observer" {
  var bench = Bench { roster: network("ann:ccd") }
  expect bench.hear("ann 10, ccd 10") == ""
  bench.roster = network("ann bob:ccd")
  expect bench.wait(1m) == "confirmed by ANN at 10 and CCD at 10"
}

test "a case that an edit to the list settles comes before an event that it ends" {
  var bench = Bench { roster: network("ann:ccd") }
  expect bench.hear("ann 15, bob 15").starts_with("confirmed")
  expect bench.wait(1h) == "" and bench.hear("ann 10, ccd 10") == ""
  bench.roster = network("ann")
  expect bench.wait(1m) == "confirmed by ANN at 10 and CCD at 10; returned, after a peak of 15"
}

test "a peak goes by the list in use, even if its reports have been forgotten" {
  (codes, peak) = each(("ann", "8.2"), ("ann:ccd", "9"))
  var bench = Bench {}
  expect bench.hear("ann 8, ccd 8.2, bob 9").starts_with("confirmed")
  for _ in 0..6 { expect bench.wait(168h) == "" and bench.hear("cy 11") == "" }

  bench.roster = network(codes)
  expect bench.wait(169h) == "lost, after a peak of {peak}"
}

type Person = ann | bob | cy | dee | eve

table Seen      | text: Str {
  bright        | "10"
  brighter      | "9.4"
  between       | "9.7"
  usual         | "13"
  faint         | "14.5"
  deep_limit    | "<14.5"
  shallow_limit | "<9.7"
  clouds        | "unable"
}

table Gap  | time: Duration {
  instant  | 0s
  minutes  | 20m
  timeout  | 45m
  hours    | 5h
  half_day | 13h
  day      | 25h
  week     | 168h
}

type Step = report(Person, Seen, age: Gap) | wait(Gap)

// This checks the notices against the spec's words, and uses none of the desk's helpers.
test "the rules hold over any run of nights" (steps: List<Step>) {
  roster = network("ann bob cy dee", allowance: 2)
  var desk = Desk.new(), now = tonight
  var heard = List<Report>(), heard_fresh = List<Report>()
  var requests = Map<(ObserverCode, Int), Int>(), closed = Set<Int>()
  var open = Map<Direction, Int>()
  var running = Map<Direction, Int>()
  var ended = Map<Direction, Moment>()
  for step in steps {
    var arrived = List<Report>()
    match step {
      :wait(gap) => now += gap.time
      :report(person, seen, age) => {
        sent = sighting(person.name, now - age.time, seen.text)
        heard.push(sent)
        if age.time <= 12h { heard_fresh.push(sent) }
        arrived.push(sent)
      }
    }

    hours = now.seconds() / 3600
    opened_before = desk.cases_opened
    for sent in desk.handle(arrived, roster, now).notices {
      about = sent.about()
      if sent is :ending(ending) {
        expect running.swap_remove(about.kind) == about.case and ending.peak is :measured(_)
        ended[about.kind] = ending.ended
        continue
      }

      last_end = ended.get(about.kind) else Moment.epoch()
      expect sent is not :lapse(_) or about.case <= opened_before
      expect not closed.has(about.case) and not running.has(about.kind)
      expect open.get_or_insert(about.kind, about.case) == about.case

      if sent is :request(request) {
        expect heard_fresh.has(request.surprise) and request.to != request.surprise.observer
        expect request.surprise.at > last_end
        expect request.to != "EVE" and not (4 <= hours % 24 < 18)
        night = (request.to, (hours - 12) / 24)
        requests.increment(night)
        expect requests[night] <= 2
      } else {
        closed.add(about.case)
        open.swap_remove(about.kind)
      }

      if sent is :announcement(Announcement { measurements, .. }) {
        running[about.kind] = about.case
        expect measurements.first.observer != measurements.second.observer
        for used in [measurements.first, measurements.second] {
          expect heard.has(used) and used.reading is :measured(_) and now - used.at <= 24h
          expect used.at > last_end
        }
      }
    }
  }

  // No case is left open for good.
  _ = desk.close_cases(desk.cases_opened, roster, now + 25h)
  expect desk.cases.is_empty()

  // Nor is an event.
  expect desk.handle([], roster, now + 169h).notices.size == running.size and desk.events.is_empty()
}

type TenthsPerNight = Int where 2 <= it <= 20

// The range is at most 0.4 magnitudes wider than the listed one, so 1.4 outside that is a surprise.
test "a steady change is announced by the time it's 1.4 magnitudes out" (
  kind: Direction,
  rate: TenthsPerNight,
) {
  var bench = Bench {}
  for outside in -10..14 + rate by rate {
    level = from_tenths(if kind is :fade { 135 + outside } else { 120 - outside })
    _ = bench.hear("ann {level}, bob {level}, cy {level}", age: 10m)
    if bench.desk.events.has(Topic { star: "Z CAM", direction: kind }) { return }
    bench.now += 24h
  }

  panic("it was never announced")
}

// Z Cam is listed at 12 to 13.5.
type QuietTenths = Int where 120 <= it <= 135
data QuietReport { gap: Gap, person: Person, level: QuietTenths, is_limit: Bool }

test "after an event's first day, quiet readings open no case and don't put off its end" (
  kind: Direction,
  before: QuietTenths,
  later: List<QuietReport>,
) {
  var bench = Bench {}
  (quiet, jump) = (from_tenths(before), from_tenths(before + if kind is :fade { 10 } else { -10 }))
  expect bench.hear("ann {quiet}, bob {quiet}, cy {quiet}", age: 120h) == ""
  expect bench.hear("ann {jump}, bob {jump}").starts_with("confirmed")

  var saw_it_back = Set<Person>()
  bench.now += 24h + 1s
  for QuietReport { gap, person, level, is_limit } in later {
    if bench.now + gap.time - tonight > 168h { continue }

    bench.now += gap.time
    if kind is :outburst or not is_limit { saw_it_back.add(person) }
    given = bench.hear("{person} {if is_limit { "<" } else { "" }}{from_tenths(level)}")
    if saw_it_back.size == 2 {
      expect given.starts_with("returned")
      return
    }

    expect given == "" and bench.desk.cases_opened == 1
  }

  expect bench.wait(tonight + 168h + 1s - bench.now).starts_with("lost")
}
