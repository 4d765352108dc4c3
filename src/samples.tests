// Short ways to write the values that tests need.
import ./report { ObserverCode, Reading, Report, StarName }
import ./roster { Observer }

// 2027-01-07 at 21:00 UTC.
pub const tonight = Moment.from_seconds(1_799_355_600)

pub fn sighting(observer: Str, at: Moment, reading: Str, star: Str = "SS CYG") -> Report {
  Report {
    observer: ObserverCode.parse(observer) else panic("that's a code"),
    star: StarName.parse(star) else panic("that's a name"),
    at,
    reading: Reading.parse(reading) else panic("that's a reading"),
  }
}

// Reads a list such as "ann 12.1, bob <14" as reports that were made at one time.
pub fn sightings(list: Str, at: Moment) -> List<Report> {
  list.split(',').filter_map(item => {
    [observer, reading] = item.words().list() else return none
    sighting(observer, at, reading)
  })
}

pub const observer_columns = "code,latitude,longitude,dark_from,dark_until,reach,allowance"

pub fn observer(line: Str) -> Observer {
  listed = roster.parse_observers("{observer_columns}\n{line}") catch e { panic("{e.message}") }
  listed[0]
}
