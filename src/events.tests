import ./range { Direction }
import ./samples { known_codes, sighting, tonight }

// Reads a list such as "ann 13 60, bob <14 90", with times in minutes after the announcement.
fn timeline(list: Str) -> List<Report> {
  list.split(',').filter_map(item => {
    [observer, reading, minutes] = item.words().list() else return none
    sighting(observer, tonight + 1m * (minutes.to_int() else panic("that's a number")), reading)
  })
}

fn announced(kind: Direction, last_end: Moment? = none) -> Event {
  range = Range { brightest: 12, faintest: 13.5 }
  pair = timeline(if kind is :outburst { "ann 10 -10, bob 10 0" } else { "ann 15 -10, bob 15 0" })
  measurements = evidence.find_confirmation(pair, known_codes, range, kind, last_end, tonight)
    else panic("they agree")
  about = Subject { case: 1, star: "Z CAM", kind }
  Event.new(Announcement { about, measurements }, range, none, last_end, tonight)
}

fn minutes(at: Moment) -> Int { (at - tonight).seconds() / 60 }

fn return_minute(kind: Direction, list: Str) -> Int? {
  announced(kind)
    .returned(timeline(list), known_codes, tonight + 1h)
    .map(ending => minutes(ending.ended))
}

test return_minute {
  :outburst, ""                                         => none
  :outburst, "cy 12 10, dee <12 20"                     => 20
  :outburst, "cy 12 10, dee 25 10"                      => 10
  :outburst, "cy 12 10, cy 13 20, dee unable 30"        => none
  :outburst, "cy 12 10, dee 11.999 20, eve <11.999 30"  => none
  :outburst, "ann 13 10, ccd 13 20"                     => none
  :outburst, "ann 13 10, ccd 13 20, cy 13 30"           => 30
  :outburst, "cy 13 5, dee 13 6"                        => none
  :outburst, "cy 13 6, dee 13 65"                       => 65
  :outburst, "cy 13 6, dee 13 66"                       => none
  :outburst, "eve 13 40, dee 13 30, cy 13 20, cy 13 10" => 30
  :outburst, "cy 13 10, dee 13 20, eve 11.5 10"         => none
  :outburst, "cy 13 10, dee 13 20, eve 11.5 20"         => none
  :outburst, "cy 13 10, dee 13 20, eve 11.5 15, cy 13 30" => 30
  :outburst, "cy 13 10, dee 13 20, eve 11.501 15, fay <9 15" => 20
  :outburst, "cy 13 10, dee 13 20, eve 9 9, eve 9 21"   => 20
  :fade, "cy 13.5 10, dee 9 20"                         => 20
  :fade, "cy 13.5 10, dee <9 20, eve 13.501 30"         => none
  :fade, "cy 13 10, dee 13 20, eve <14 15"              => none
}

fn described(ending: Ending?) -> Text {
  Ending { first_seen, last_seen, ended, peak, .. } = ending else return "running"
  "seen {minutes(first_seen)} to {minutes(last_seen)}, ended {minutes(ended)}, peak {peak}"
}

test "an event is lost once its latest sighting is over 7 days old" {
  reports = timeline("cy <14 60, dee 13.9 120, eve 13 180")
  expect announced(:fade).lost(reports, known_codes, tonight + 169h) is none
  expect described(
    announced(:fade).lost(reports, known_codes, tonight + each(169h + 1s, 24h * 9000))
  ) == "seen -10 to 60, ended 10140, peak 15"
}

test "an ending sums up the sightings from a day before the announcement until the end" {
  reports = timeline("cy 5 -1441, dee 8 -1440, eve 9 5, cy 13 10, dee 13 20, fay 5 21")
  expect described(announced(:outburst).returned(reports, known_codes, tonight + 1h))
    == "seen -1440 to 5, ended 20, peak 9"

  // Dee's belongs to the event before.
  expect described(announced(:outburst, tonight - 24h).returned(reports, known_codes, tonight + 1h))
    == "seen -10 to 5, ended 20, peak 10"
}

test "a return counts until it's 30 days old" {
  reports = timeline("cy 13 60, dee 13 120")
  expect announced(:outburst).returned(reports, known_codes, tonight + 721h) is not none
  expect announced(:outburst).returned(reports, known_codes, tonight + 721h + 1s) is none
}

test "sightings that have been forgotten still count, even if the clock is then set back" {
  var event = announced(:outburst)
  event.keep_old(timeline("cy 8 -60, dee 9 59, eve 7 60"), tonight + 721h)
  expect described(
    event.returned(timeline("cy 13 40, dee 13 60, eve 13 70"), known_codes, tonight + 2h)
  ) == "seen -60 to 59, ended 70, peak 9"
}

// The star is listed at 10 to 15, and the event's range is 12 to 13.5.
fn stretched_ending(kind: Direction, list: Str) -> Text {
  var event = announced(kind)
  expect event.follow_list(Range { brightest: 10, faintest: 15 })
  (reports, now) = (timeline(list), tonight + 240h)
  described(event.returned(reports, known_codes, now) else event.lost(reports, known_codes, now))
}

test stretched_ending {
  :fade, "cy 15 1440, dee 15 1441"          => "seen -10 to 1440, ended 11520, peak 15"
  :fade, "cy 15 1441, dee 15 1442"          => "seen -10 to 0, ended 1442, peak 15"
  :fade, "cy 13.6 1440, dee 13.6 1441"      => "seen -10 to 0, ended 10080, peak 15"
  :fade, "cy 15.001 1441, dee <15.499 1442" => "seen -10 to 0, ended 10080, peak 15"
  :fade, "cy <15.5 1441"                    => "seen -10 to 1441, ended 11521, peak 15"
  :outburst, "cy 10 1440, dee 10 1441"      => "seen -10 to 1440, ended 11520, peak 10"
  :outburst, "cy 10 1441, dee <10 1442"     => "seen -10 to 0, ended 1442, peak 10"
  :outburst, "cy 9.5 1441, dee 9.501 1442"  => "seen -10 to 1441, ended 11521, peak 10"
}
