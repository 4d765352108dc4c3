// Compares the desk with a slow, plain one that's written from README.md and NOTES.md. Of the
// program's logic it uses only `sky.altitude`, and it has its own copy of every number.
import bytes
import random
import time
import ./desk { Desk }
import ./notice { Announcement, Ending, Notice }
import ./range { Direction, Range }
import ./report { Magnitude, Magnitudes, ObserverCode, Report, StarName }
import ./roster { Observer, Roster }
import ./samples { from_tenths, sighting, tonight }
import ./sky

data Asked { code: ObserverCode, case: Int, at: Moment, has_replied: Bool = false }
data OpenCase { number: Int, kind: Direction, surprise: Report, range: Range }

data Running {
  case: OpenCase,
  announced_at: Moment,
  settled: List<Report> = [],  // The sightings that still count if the range is widened.
}

// It forgets nothing but closed cases.
data Model {
  roster: Roster,
  now: Moment = tonight,
  reports: List<Report> = [],
  open: List<OpenCase> = [],
  asked: List<Asked> = [],
  running: List<Running> = [],
  ended: List<(StarName, Direction, Moment)> = [],
  opened: Int = 0,
}

fn measurement(report: Report) -> Magnitude? {
  if report.reading is :measured(seen) { seen } else { none }
}

fn depth(report: Report) -> Magnitude? {
  if report.reading is :measured(seen) | :fainter_than(seen) { seen } else { none }
}

fn beyond(range: Range, kind: Direction, seen: Magnitude) -> Magnitudes {
  if kind is :outburst { range.brightest - seen } else { seen - range.faintest }
}

fn Model.person(self, code: ObserverCode) -> ObserverCode {
  @roster.observers.first_where(observer => observer.second_code == code)?.code else code
}

fn Model.count_observers(self, reports: [Report]) -> Int {
  Set.of(reports.map(report => @person(report.observer))).size
}

fn Model.has_two_observers(self, reports: [Report]) -> Bool { @count_observers(reports) >= 2 }

fn is_outside(report: Report, range: Range, kind: Direction) -> Bool {
  sign = if kind is :outburst { measurement(report) } else { depth(report) }
  sign is some(seen) and beyond(range, kind, seen) >= 0.5
}

fn is_against(report: Report, range: Range, kind: Direction) -> Bool {
  sign = if kind is :outburst { depth(report) } else { measurement(report) }
  sign is some(seen) and beyond(range, kind, seen) < 0.5
}

fn Model.is_over(self, report: Report, month: [Report], listed: Range) -> Bool {
  Direction.all.any(kind => {
    is_outside(report, listed, kind)
      and @has_two_observers(
        month.filter(later => later.at > report.at and is_against(later, listed, kind))
      )
  })
}

fn Model.range(self, star: StarName) -> Range {
  listed = @roster.stars[star].listed
  month = @reports.filter(report => report.star == star and @now - report.at <= 720h)
  over = month.filter(report => {
    is_unusual = Direction.all.any(kind => is_outside(report, listed, kind))
    (is_unusual and 24h < @now - report.at <= 168h) or @is_over(report, month, listed)
  })

  past = month.filter(report => @now - report.at > 24h and not over.has(report))
  var bright = past.filter_map(measurement).filter(end => {
    @has_two_observers(past.filter(report => measurement(report) is some(seen) and seen <= end))
  })

  var faint = past.filter_map(depth).filter(end => {
    @has_two_observers(past.filter(report => depth(report) is some(seen) and seen >= end))
  })

  measured = past.filter(report => report.reading is :measured(_))
  has_few = @count_observers(measured) < 3
  reaches_outside =
    bright.any(end => end < listed.brightest) or faint.any(end => end > listed.faintest)
  if has_few or @has_two_observers(over) or reaches_outside {
    bright.push(listed.brightest)
    faint.push(listed.faintest)
  }

  Range { brightest: bright.sorted()[0], faintest: faint.sorted().reversed()[0] }
}

fn Model.is_spent(self, report: Report, kind: Direction) -> Bool {
  @ended.any(((star, was, at)) => star == report.star and was == kind and report.at <= at)
}

fn Model.stretched(self, case: OpenCase) -> Range {
  listed = @roster.stars[case.surprise.star].listed
  ends = [case.range.brightest, case.range.faintest, listed.brightest, listed.faintest].sorted()
  Range { brightest: ends[0], faintest: ends[3] }
}

fn Model.range_for(self, event: Running, report: Report) -> Range {
  if report.at > event.announced_at + 24h { @stretched(event.case) } else { event.case.range }
}

fn Model.sightings(self, event: Running) -> List<Report> {
  event.settled + @reports.filter(report => {
    report.star == event.case.surprise.star
      and report.at >= event.announced_at - 24h
      and is_outside(report, @range_for(event, report), event.case.kind)
      and not @is_spent(report, event.case.kind)
  })
}

fn Model.return_date(self, event: Running) -> Moment? {
  OpenCase { kind, surprise, .. } = event.case
  back = @reports.filter(report => {
    sign = if kind is :outburst { depth(report) } else { measurement(report) }
    report.star == surprise.star
      and @now - report.at <= 720h
      and report.at > event.announced_at + 5m
      and sign is some(seen)
      and beyond(@range_for(event, report), kind, seen) <= 0
  })

  sighted = @sightings(event)
  seconds = back.filter(b => back.any(a => {
    @has_two_observers([a, b]) and a.at <= b.at and not sighted.any(seen => a.at <= seen.at <= b.at)
  }))

  seconds.map(report => report.at).min()
}

fn Model.end(edit self, event: Running, reason: Str, ended: Moment) -> Text {
  OpenCase { kind, surprise, range, .. } = event.case
  sighted = @sightings(event).filter(report => report.at <= ended).sorted_by(report => report.at)
  is_alone = not @has_two_observers(sighted.filter(report => report.reading is :measured(_)))
  reached = sighted.filter_map(measurement).filter(level => {
    as_far = sighted.filter(report => {
      measurement(report) is some(seen) and beyond(range, kind, seen) >= beyond(range, kind, level)
    })

    @has_two_observers(as_far)
      or (is_alone and as_far.any(report => report.observer != as_far[0].observer))
  })

  peak = reached.max_by(level => beyond(range, kind, level)) else panic("two were announced")
  @running.retain(other => other != event)
  @ended.push((surprise.star, kind, ended))
  "{event.case.title()}: {reason}, after a peak of {peak.text().without_trailing_zeros()}"
    + ", seen from {sighted[0].at} to {sighted[sighted.size - 1].at}, ended {ended}"
}

fn Model.receive(edit self, upload: [Report]) -> List<Text> {
  usable = upload.filter(report => {
    @roster.stars.has(report.star) and -5m <= @now - report.at <= 720h
  })

  var fresh = List<Report>()
  for report in usable.sorted_by(one => usable.find_where(other => other.star == one.star) else 0) {
    if @reports.has(report) { continue }
    @reports.push(report)
    if @now - report.at <= 12h { fresh.push(report) }
  }

  var due = List<Text>()
  for event in copy @running {
    if @return_date(event) is some(ended) { due.push(@end(event, "returned", ended)) }
  }

  opened_before = @opened
  for report in fresh {
    event = @running.first_where(other => other.case.surprise.star == report.star)
    range = if event is some(running) { @stretched(running.case) } else { @range(report.star) }
    for kind in Direction.all { @screen(report, kind, range) }
  }

  @open = @open.filter(case => case.number <= opened_before or @outcome(case) != "lapsed, refuted")
  due
}

// Being in reach counts first, and then being later.
fn Model.rank(self, surprise: Report) -> (Bool, Moment) {
  is_in_reach = depth(surprise) is some(seen)
    and @roster.observers.any(observer => observer.reach >= seen + 0.5)
  (is_in_reach, surprise.at)
}

fn Model.screen(edit self, report: Report, kind: Direction, range: Range) {
  sign = if kind is :outburst { measurement(report) } else { depth(report) }
  is_surprise =
    sign is some(seen) and beyond(range, kind, seen) >= 1 and not @is_spent(report, kind)
  is_running = @running.any(event => {
    event.case.surprise.star == report.star and event.case.kind == kind
  })

  if @open.find_where(case => case.surprise.star == report.star and case.kind == kind) is some(at) {
    takes_over = is_surprise and @rank(report) > @rank(@open[at].surprise)
    edit case = @open[at]
    if takes_over { case = OpenCase { ..case, surprise: report, range } }

    for index, request in copy @asked {
      if request.case == @open[at].number and @person(request.code) == @person(report.observer) {
        @asked[index].has_replied = true
      }
    }
  } else if is_surprise and not is_running {
    @opened += 1
    @open.push(OpenCase { number: @opened, kind, surprise: report, range })
  }
}

fn OpenCase.title(self) -> Text { "case {@number} ({@surprise.star} {@kind})" }

fn Model.wait(edit self, gap: Duration) -> List<Text> {
  @now += gap
  var due = List<Text>()
  for case in replace(edit @open, []) {
    if @now - case.surprise.at > 24h {
      due.push("{case.title()}: lapsed, unconfirmed")
    } else if @settle(case) is some(closing) {
      due.push(closing)  // With no new reports, only an edit to a list brings this.
    } else {
      @open.push(case)
    }
  }

  @stretch_cases()
  for event in copy @running {
    latest = @sightings(event).map(report => report.at).max() else panic("two were announced")
    if @now - latest > 168h { due.push(@end(event, "lost", latest + 168h)) }
  }

  due
}

fn Model.widened(self, case: OpenCase) -> Range {
  whole = @stretched(case)
  if whole == @roster.stars[case.surprise.star].listed { case.range } else { whole }
}

fn Model.stretch_cases(edit self) {
  for index, case in copy @open {
    if @running.any(event => event.case.surprise.star == case.surprise.star) {
      @open[index].range = @stretched(case)
    }
  }
}

fn Model.restart_with(edit self, star: StarName, listed: Range) {
  for index, event in copy @running {
    forgotten = @sightings(event).filter(report => @now - report.at > 720h)
    @running[index].settled = Set.of(event.settled + forgotten).keys()
  }

  @roster.stars[star].listed = listed
  for index, case in copy @open { @open[index].range = @widened(case) }
  for index, event in copy @running { @running[index].case.range = @widened(event.case) }
  @stretch_cases()
}

// The desk chooses which pair to announce, so the model has to be told.
fn Model.note_pairs(edit self, given: [Notice]) {
  for sent in given {
    :announcement(Announcement { about, measurements }) = sent else continue
    edit event =
      @running.first_where(other => other.case.number == about.case) else panic("it runs")
    event.settled = [measurements.first, measurements.second]
  }
}

fn Model.outcome(self, case: OpenCase) -> Text? {
  today = @reports.filter(report => report.star == case.surprise.star and @now - report.at <= 24h)
  support = today.filter(report => not @is_spent(report, case.kind)).filter_map(report => {
    seen = try measurement(report)
    if beyond(case.range, case.kind, seen) >= 0.5 { (@person(report.observer), seen) } else { none }
  })

  surprises = support.filter(((_, seen)) => beyond(case.range, case.kind, seen) >= 1)
  if surprises.any(a => support.any(b => a.0 != b.0 and (a.1 - b.1).abs() <= 0.5)) {
    return "confirmed"
  }

  against = today.filter(report => {
    report.at >= case.surprise.at and is_against(report, case.range, case.kind)
  })

  if @has_two_observers(against) { "lapsed, refuted" } else { none }
}

// Counts the requests since the middle of the observer's latest day.
fn Model.asked_tonight(self, observer: Observer) -> Int {
  dawn = Duration.from_ms(observer.dark.until.ms_since_midnight())
  var dusk = Duration.from_ms(observer.dark.from.ms_since_midnight())
  if dusk < dawn { dusk += 24h }

  var midday = @now.round_down(24h) + (dawn + dusk) / 2
  while midday > @now { midday -= 24h }
  @asked.count(request => @person(request.code) == observer.code and request.at >= midday)
}

fn Model.may_ask(self, observer: Observer, case: OpenCase) -> Bool {
  Report { star, at, .. } = case.surprise
  (dusk, clock, dawn) = (observer.dark.from, time.time_of_day(@now), observer.dark.until)
  (dusk <= clock < dawn or dawn < dusk <= clock or clock < dawn < dusk)
    and sky.altitude(@roster.stars[star].position, observer.site, @now) >= 20.0
    and depth(case.surprise) is some(seen)
    and observer.reach >= seen + 0.5
    and @asked_tonight(observer) < observer.allowance
    and not @reports.any(
      sent => @person(sent.observer) == observer.code and sent.star == star and sent.at >= at
    )
    and not @asked.any(sent => {
      @person(sent.code) == observer.code and sent.case == case.number and @now - sent.at <= 24h
    })
}

fn Model.awaited(self, case: OpenCase) -> Int {
  @asked.count(sent => sent.case == case.number and not sent.has_replied and @now - sent.at < 45m)
}

fn Model.settle(edit self, case: OpenCase) -> Text? {
  outcome = try @outcome(case)
  if outcome == "confirmed" { @running.push(Running { case, announced_at: @now }) }
  "{case.title()}: {outcome}"
}

fn Model.review(edit self) -> List<Text> {
  var due = List<Text>()
  for case in replace(edit @open, []) {
    title = case.title()
    if @settle(case) is some(closing) {
      due.push(closing)
      continue
    }

    @open.push(case)
    while @awaited(case) < 3 {
      able = @roster.observers.filter(observer => @may_ask(observer, case))
      chosen = able.min_by(observer => @asked_tonight(observer)) else break
      @asked.push(Asked { code: chosen.code, case: case.number, at: @now })
      due.push("{title}: asked {chosen.code} about {case.surprise.line()} by {@now + 45m}")
    }
  }

  @stretch_cases()
  due
}

// An announcement may name any pair that would do, and the desk's claims cover that choice.
fn described(sent: Notice) -> Text {
  match sent {
    :request(request) => "{sent.summary()} about {request.surprise.line()} by {request.reply_by}"
    :announcement(_) | :lapse(_) => sent.summary().cut_text(" by ").0
    :ending(Ending { first_seen, last_seen, ended, .. }) => {
      "{sent.summary()}, seen from {first_seen} to {last_seen}, ended {ended}"
    }
  }
}

// The real desk and the model, which are given the same reports at the same times.
data Comparison { real: Desk = Desk.new(), model: Model }

// Moves the clock on, gives both the upload, and expects the same notices of both.
fn Comparison.step(edit self, now: Moment, upload: [Report]) -> List<Notice> {
  overdue = @model.wait(now - @model.now)
  due = overdue + @model.receive(upload) + @model.review()
  given = @real.handle(upload, @model.roster, now).notices
  expect given.map(described) == due
  given
}

// Reads the desk back from what it would have saved.
fn Comparison.restart(edit self) {
  @real = bytes.try_decode<Desk>(bytes.encode(@real)) else panic("a desk reads back")
}

// One star is northern, one rises and sets for everybody, and one is southern.
fn worldwide() -> Roster {
  stars = """
    name,ra,dec,brightest,faintest
    Z Cam,126.3,73.1,12,13.5
    U Gem,118.8,22.0,11,13
    VW Hyi,62.3,-71.3,12.5,13
    """

  observers = """
    {samples.observer_columns},second_code
    ann,52,0,18:00,06:00,16,3,ann-ccd
    bob,48,12,17:00,05:00,11,2,
    cy,38,-9,19:00,07:00,15,1,cy-ccd
    dee,45,-76,23:00,11:00,15.5,4,
    eve,60,25,15:30,06:30,14.5,2,
    fay,-34,151,10:00,18:00,16,1,
    gus,-30,25,19:00,03:00,12,2,
    hal,52,0,18:00,06:00,16,0,
    """

  Roster.new(roster.parse_stars(stars), roster.parse_observers(observers))
}

fn pick<T: Copy + Owned>(edit rng: random.Rng, choices: [T]) -> T {
  choices[rng.below(choices.size)]
}

// IVY and T CrB aren't listed.
const people: List<Text> = ["ann", "bob", "cy", "dee", "eve", "fay", "ivy", "ann-ccd", "cy-ccd"]
const star_names: List<Text> = ["Z Cam", "Z Cam", "U Gem", "U Gem", "VW Hyi", "VW Hyi", "T CrB"]

// Magnitudes come in halves and times in round numbers, so that they often fall on a limit.
// Nobody's equipment can check one that's over 15.5.
fn random_report(edit rng: random.Rng, now: Moment) -> Report {
  halves = if rng.below(2) == 0 { 25 + rng.below(2) } else { 19 + rng.below(15) }
  magnitude = "{halves / 2}.{halves % 2 * 5}0{Int(rng.below(8) == 0)}"
  reading = match rng.below(8) {
    0 => "unable"
    1 | 2 => "<{magnitude}"
    else => magnitude
  }

  ages = [-6m, -5m, 15m, 12h, 12h + 1s, 24h, 25h, 719h, 720h, 721h]
  age = if rng.below(3) == 0 { pick(edit rng, ages) } else { 0s }
  person = pick(edit rng, people)
  sighting(person, now - age, reading, pick(edit rng, star_names))
}

fn random_gap(edit rng: random.Rng) -> Duration {
  if rng.below(8) > 0 { return pick(edit rng, [0s, 1s, 15m, 15m, 45m - 1s, 45m, 3h]) }
  pick(edit rng, [12h, 21h, 24h, 144h, 168h, 700h])
}

// Returns the notices that both desks gave.
fn compare(seed: u32) -> List<Text> {
  var rng = random.new(seed), both = Comparison { model: Model { roster: worldwide() } }
  var upload = List<Report>(), given = List<Text>()
  for _ in 0..80 {
    now = both.model.now + random_gap(edit rng)

    // After a crash, the desk may get the last upload again.
    if rng.below(10) == 0 {
      both.restart()
    } else {
      size = rng.below(7)
      upload = List.filled_by(size, _ => random_report(edit rng, now))
    }

    given.append(both.step(now, upload).map(described))
  }

  given
}

test "a worldwide network gets exactly the notices that are due" (seed: u32) { _ = compare(seed) }

test "those runs reach every ending, star and observer" {
  var given = List<Text>()
  for seed in 0..60 { given.append(compare(u32(seed))) }

  endings = [": confirmed", "refuted", "unconfirmed"]
  for star in ["Z CAM", "U GEM", "VW HYI"] {
    for kind in Direction.all {
      about = given.filter(sent => sent.contains("({star} {kind})"))
      expect endings.all(ending => about.any(sent => sent.ends_with(ending)))
      expect [": returned", ": lost"].all(reason => about.any(sent => sent.contains(reason)))
    }
  }

  for code in "ANN BOB CY DEE EVE FAY GUS".words() {
    expect given.any(sent => sent.contains("asked {code} "))
  }
}

// Z Cam keeps to one level for weeks, so unlike the events above, these outlast the desk's 30 days
// of reports. Returns the endings that both desks gave.
fn compare_seasons(seed: u32) -> List<Ending> {
  var rng = random.new(seed), both = Comparison { model: Model { roster: worldwide() } }
  var level = 125, endings = List<Ending>()
  for _ in 0..100 {
    gap = if rng.below(30) == 0 { 168h } else { pick(edit rng, [5m, 24h, 48h, 72h]) }
    now = both.model.now + gap
    if rng.below(20) == 0 { level = pick(edit rng, [90, 125, 145]) }

    size = 1 + rng.below(4)
    upload = List.filled_by(size, _ => {
      if rng.below(15) == 0 {
        return Report { ..random_report(edit rng, now), star: "Z CAM" }
      }

      tenths = level + rng.below(10)
      age = pick(edit rng, [0s, 0s, 1h, 30h])
      sighting(pick(edit rng, people), now - age, from_tenths(tenths))
    })

    both.restart()
    given = both.step(now, upload)
    endings.append(given.filter_map(sent => if sent is :ending(ending) { ending } else { none }))
  }

  endings
}

test "a star that changes slowly gets exactly the notices that are due" (seed: u32) {
  _ = compare_seasons(seed)
}

test "those runs reach each ending of an event that lasted over 40 days" {
  var endings = List<Ending>()
  for seed in 0..30 { endings.append(compare_seasons(u32(seed))) }

  long = endings.filter(ending => ending.last_seen - ending.first_seen > 24h * 40)
  expect Set.of(long.map(ending => (ending.about.kind, ending.reason))).size == 4
}

// Z Cam wanders in and out of its listed range, which is often edited.
test "a list that's edited between runs brings exactly the notices that are due" (seed: u32) {
  var rng = random.new(seed), both = Comparison { model: Model { roster: worldwide() } }
  var level = 125
  for _ in 0..60 {
    if rng.below(6) == 0 {
      brightest = pick<Magnitude>(edit rng, [9, 12, 12.5])
      faintest = pick<Magnitude>(edit rng, [12.5, 13.5, 16])
      both.model.restart_with("Z CAM", Range { brightest, faintest })
    }

    now = both.model.now + pick(edit rng, [15m, 1h, 25h, 72h, 144h])
    if rng.below(6) == 0 { level = pick(edit rng, [90, 105, 125, 145]) }

    size = rng.below(4)
    upload = List.filled_by(size, _ => {
      tenths = level + rng.below(6)
      sighting(pick(edit rng, people), now, from_tenths(tenths))
    })

    given = both.step(now, upload)
    both.model.note_pairs(given)
  }
}

// Few codes report, so a pair of them is often one observer's.
test "second codes that change hands bring exactly the notices that are due" (seed: u32) {
  var rng = random.new(seed), level = 125
  var both = Comparison { model: Model { roster: samples.network("ann") } }
  lists: List<Text> = ["ann bob ccd", "ann:ccd bob", "ccd:ann bob", "ann bob:ccd", "ann:bob"]
  for _ in 0..100 {
    if rng.below(5) == 0 {
      both.model.roster = samples.network("{pick(edit rng, lists)} cy dee eve", allowance: 2)
      both.restart()
    }

    now = both.model.now + pick(edit rng, [1m, 15m, 15m, 1h, 23h, 144h])
    if rng.below(8) == 0 { level = pick(edit rng, [90, 125, 140]) }

    size = rng.below(3)
    upload = List.filled_by(size, _ => {
      tenths = level + rng.below(10)
      code = pick<Text>(edit rng, ["ann", "ccd", "bob"])
      sighting(code, now, from_tenths(tenths))
    })

    _ = both.step(now, upload)
  }
}
