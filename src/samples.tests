// Short ways to write the values that tests need.
import ./folders { Folders }
import ./owners { Owners }
import ./report { ObserverCode, Reading, Report, StarName }
import ./roster { Observer, Roster }

// 2027-01-07 at 21:00 UTC.
pub const tonight = Moment.from_seconds(1_799_355_600)

// The age of the reports that make up a star's recent range in these tests. It's 8 days, because a
// reading that's 0.5 magnitudes or more outside the listed range stays out of the recent one for 7.
pub const last_week = 192h

pub fn layout() -> Folders { Folders { top: "net" } }

// Writes 125 as the magnitude "12.5".
pub fn from_tenths(tenths: Int) -> Text { "{tenths / 10}.{tenths % 10}" }

pub fn sighting(observer: Str, at: Moment, reading: Str, star: Str = "Z CAM") -> Report {
  Report {
    observer: ObserverCode.parse(observer) else panic("that's a code"),
    star: StarName.parse(star) else panic("that's a name"),
    at,
    reading: Reading.parse(reading) else panic("that's a reading"),
  }
}

// Reads a list such as "ann 12.1, bob <14" as reports that were made at one time.
pub fn sightings(list: Str, at: Moment) -> List<Report> {
  list.split(',').filter_map(item => {
    [observer, reading] = item.words().list() else return none
    sighting(observer, at, reading)
  })
}

// Writes such a list as the lines of an upload, dated that long before the clock.
pub fn lines(list: Str, age: Duration = 0s) -> Text {
  at = (Clock.now() - age).round_down(1s)
  sightings(list, at).map(sent => "{sent.line()}\n").join("")
}

// Ann has a camera, whose code is CCD.
pub const known_codes = Owners { first_codes: Map.of_pairs([("CCD", "ANN")]) }

pub const observer_columns = "code,latitude,longitude,dark_from,dark_until,reach,allowance"

pub fn observer(line: Str) -> Observer {
  listed = roster.parse_observers("{observer_columns}\n{line}") catch e { panic("{e.message}") }
  listed[0]
}

// This star is circumpolar, so it's up all night for an observer in the north.
pub const star_list = "name,ra,dec,brightest,faintest\nZ Cam,126.3,73.1,12,13.5\n"

// Observers in England, where it's dark from 18:00 to 04:00. "ann:ccd" gives Ann a second code.
pub fn observer_list(codes: Str, allowance: Int = 3) -> Text {
  lines = codes.words().map(word => {
    (code, second_code) = word.cut(':')
    "{code},52,0,18:00,04:00,15,{allowance},{second_code else ""}\n"
  })

  "{observer_columns},second_code\n{lines.join("")}"
}

pub fn network(codes: Str, allowance: Int = 3) -> Roster {
  stars = roster.parse_stars(star_list) catch e { panic("{e.message}") }
  observers = roster.parse_observers(observer_list(codes, allowance)) catch e {
    panic("{e.message}")
  }

  Roster.new(stars, observers)
}
