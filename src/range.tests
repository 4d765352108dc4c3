import ./samples { sightings, tonight }

const listed = Range { brightest: 11, faintest: 13 }

fn range_of(list: Str, age: Duration = 48h) -> Text {
  range = recent_range(sightings(list, tonight - age), listed, tonight)
  "{range.brightest.text().without_trailing_zeros()} to {range.faintest.text().without_trailing_zeros()}"
}

test "each end is the furthest that two observers reached" {
  expect range_of("ann 9, ann 9.8, bob 9.1, bob 9.6, cy 9.3") == "9.1 to 9.6"
}

test "one observer's slips don't widen the range" {
  expect range_of("ann 2, ann 2.1, ann 22, ann <22, bob 12, cy 12.2") == "12 to 12.2"
}

test "with few observers, the reports can only widen the listed range" {
  expect range_of("") == "11 to 13"
  expect range_of("ann 8, ann 8.1") == "11 to 13"
  expect range_of("ann 8, bob 8.1, cy unable") == "8.1 to 13"
}

test "limits move only the faint end, and only if they're deep" {
  expect range_of("ann 12, bob 12, cy 12, dee <15, eve <14") == "12 to 14"
  expect range_of("ann 12, bob 12, cy 12, dee <6, eve <7") == "12 to 12"
  expect range_of("ann <6, bob <6, cy <6") == "11 to 13"
}

test "the range leaves out the last day, old notebooks and the future" {
  list = "ann 8, bob 8, cy 8"
  expect range_of(list, each(24h + 1s, 720h)) == "8 to 8"
  expect range_of(list, each(0s, 24h, 720h + 1s, 0s - 48h)) == "11 to 13"
}

fn surprises(reading: Str) -> List<Direction> {
  parsed = Reading.parse(reading) else panic("that's a reading")
  Direction.all.filter(direction => listed.is_surprise(direction, parsed))
}

test surprises {
  "10"      => [:outburst]
  "10.001"  => []
  "13.999"  => []
  "14"      => [:fade]
  "<14"     => [:fade]
  "<13.999" => []
  "<5"      => []
  "unable"  => []
}

type Person = ann | bob | cy | dee

test "a range is never upside down" (readings: List<(Person, Reading)>) {
  reports = readings.map(((person, reading)) => {
    Report { observer: ObserverCode(person.name), star: "SS CYG", at: tonight - 48h, reading }
  })

  range = recent_range(reports, listed, tonight)
  expect range.brightest <= range.faintest
}
