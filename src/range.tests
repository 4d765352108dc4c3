import ./samples { known_codes, last_week, sightings, tonight }

const listed = Range { brightest: 11, faintest: 13 }

fn described(range: Range) -> Text {
  "{range.brightest.text().without_trailing_zeros()} to {range.faintest.text().without_trailing_zeros()}"
}

fn range_of(
  list: Str,
  age: Duration = last_week,
  later: Str = "",
  later_age: Duration = 0s,
) -> Text {
  reports = sightings(later, tonight - later_age) + sightings(list, tonight - age)
  described(reported_range(reports, known_codes, listed, tonight))
}

test "each end is the furthest that two observers reached" {
  expect range_of("ann 9, ann 9.8, bob 9.1, bob 9.6, cy 9.3") == "9.1 to 9.6"
}

test "one observer's slips don't widen the range" {
  expect range_of("ann 2, ann 2.1, ann 22, ann <22, bob 12, cy 12.2") == "12 to 12.2"
}

test "two codes are one observer" {
  expect range_of("ann 2, ccd 2.1, ann 22, ccd <22, bob 12, cy 12.2") == "12 to 12.2"
  expect range_of("ann 12, ccd 12, bob 12") == "11 to 13"
  expect range_of("ann 8, bob 8, cy 8", later: "ann 12, ccd 12") == "8 to 8"
  expect range_of("ann 8, ccd 8, bob 12, cy 12, dee 12", later: "ccd 12, bob 12") == "12 to 12"
}

test "with few observers, the reports can only widen the listed range" {
  expect range_of("") == "11 to 13"
  expect range_of("ann 8, ann 8.1") == "11 to 13"
  expect range_of("ann 8, bob 8.1, cy unable") == "8.1 to 13"
}

test "limits move only the faint end, and only if they're deep" {
  expect range_of("ann 12, bob 12, cy 12, dee <15, eve <14") == "12 to 14"
  expect range_of("ann 12, bob 12, cy 12, dee <6, eve <7") == "12 to 12"
  expect range_of("ann <6, bob <6, cy <6") == "11 to 13"
}

test "the range leaves out the last day, old notebooks and the future" {
  (level, youngest) = each((12, 24h + 1s), (8, 168h + 1s), (15, 168h + 1s))
  list = "ann {level}, bob {level}, cy {level}"
  expect range_of(list, each(youngest, 720h)) == "{level} to {level}"
  expect range_of(list, each(0s, youngest - 1s, 720h + 1s, 0s - 48h)) == "11 to 13"
}

// Three others saw 12, and these reports are that old.
fn range_with(list: Str, age: Duration) -> Text {
  range_of("dee 12, eve 12, fay 12", later: list, later_age: age)
}

test range_with {
  "ann 8, bob 8", 24h                    => "12 to 12"
  "ann 8, bob 8", 24h + 1s               => "11 to 13"
  "ann 8, bob 8", 168h                   => "11 to 13"
  "ann 8, bob 8", 168h + 1s              => "8 to 12"
  "ann 10.5, bob 10.5", 48h              => "11 to 13"
  "ann 10.501, bob 10.501", 48h          => "10.501 to 12"
  "ann 13.5, bob <13.5", 48h             => "11 to 13"
  "ann 13.499, bob <13.499", 48h         => "12 to 13.499"
  "ann <8, bob <8", 48h                  => "12 to 12"
  "ann 8, bob 15", 48h                   => "11 to 13"
  "ann 8, ccd 8", 48h                    => "12 to 12"
  "ann 8, bob 10.6", 48h                 => "12 to 12"
  "ann 8, bob 8, cy 13.1, gus 13.2", 48h => "11 to 13.1"
}

test "one observer's new reading and another's that's over bring back the listed range" {
  expect range_of("ann 8, dee 12, eve 12, fay 12", last_week, "bob 15, dee 12", 48h) == "11 to 13"
}

fn range_after(earlier: Str, later: Str) -> Text { range_of(earlier, later: later) }

test range_after {
  "ann 8, bob 8, cy 8", "ann 10.501, bob <10.501"           => "11 to 13"
  "ann 8, bob 8, cy 8", "ann 12, bob 10.5, cy <10.5"        => "8 to 8"
  "ann 8, bob 8, cy 8", "ann 12, ann 13, bob unable"        => "8 to 8"
  "ann 10.5, bob 10.5, cy 10.5", "ann 12, bob 12"           => "11 to 13"
  "ann 10.6, bob 10.6, cy 10.6", "ann 12, bob 12"           => "10.6 to 10.6"
  "ann 13.5, bob <13.5, cy <16", "ann 13.499, bob 8"        => "11 to 13"
  "ann 15, bob 15, cy 15", "ann 12, bob <9"                 => "15 to 15"
  "ann 8, bob 8, cy 10.7, dee 10.8", "ann 12, bob 12"       => "10.8 to 13"
  "ann 8, ann 9, bob 11.5, cy 12, dee 12", "ann 12, bob 12" => "12 to 12"
  "ann 8, eve 15, bob 12, cy 12, dee 12", "ann 12, bob 12"  => "11 to 13"
}

test "only later reports show that something is over, and not those from the future" {
  (outburst, quiet) = ("ann 8, bob 8, cy 8", "dee <11, eve <11")
  expect range_of(outburst, last_week, quiet, each(last_week - 1s, -5m)) == "11 to 13"
  expect range_of(outburst, last_week, quiet, last_week) == "8 to 11"
  expect range_of(outburst, last_week, quiet, -6m) == "8 to 8"
}

test "what's over brings back the listed range from tonight until it's 30 days old" {
  quiet = sightings("ann 12, bob 12, cy 12", tonight - 48h) + sightings("ann 12, bob 12", tonight)
  age = each(1s, 720h, 720h + 1s)
  range =
    recent_range(quiet + sightings("dee 8, eve 8", tonight - age), known_codes, listed, tonight)
  expect range == if age <= 720h { listed } else { Range { brightest: 12, faintest: 12 } }
}

fn judged_by(list: Str) -> Text {
  described(recent_range(sightings(list, tonight - last_week), known_codes, listed, tonight))
}

test judged_by {
  ""                                        => "11 to 13"
  "ann 8, bob 8, cy 8"                      => "8 to 13"
  "ann 10.999, bob 10.999, cy 10.999"       => "10.999 to 13"
  "ann 11, bob 11, cy 11"                   => "11 to 11"
  "ann 13, bob 13, cy 13"                   => "13 to 13"
  "ann 13.001, bob 13.001, cy 13.001"       => "11 to 13.001"
  "ann 8, bob 8, cy 15, dee 15"             => "8 to 15"
  "ann 8, bob 12, cy 12"                    => "12 to 12"
  "ann 12, bob 12, cy 12, dee <14, eve <14" => "11 to 14"
}

fn surprises(reading: Str) -> List<Direction> {
  parsed = Reading.parse(reading) else panic("that's a reading")
  Direction.all.filter(direction => listed.is_surprise(direction, parsed))
}

test surprises {
  "10"      => [:outburst]
  "10.001"  => []
  "13.999"  => []
  "14"      => [:fade]
  "<14"     => [:fade]
  "<13.999" => []
  "<5"      => []
  "unable"  => []
}

type Person = ann | bob | cy | dee

test "a range is never upside down" (readings: List<(Person, Reading)>) {
  at = tonight - each(48h, last_week)
  reports = readings.map(((person, reading)) => {
    Report { observer: ObserverCode(person.name), star: "SS CYG", at, reading }
  })

  range = recent_range(reports, known_codes, listed, tonight)
  expect range.brightest <= range.faintest
}
