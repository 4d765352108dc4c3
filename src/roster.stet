// The stars that are watched, and the observers who may be asked to look at them.
import csv
import time
import unicode
import ./owners { Owners }
import ./policy
import ./range { Range }
import ./report { Magnitude, ObserverCode, StarName }
import ./sky

pub data Star {
  position: sky.Position,
  listed: Range,  // Its range when it's quiet, as stars.csv gives it.
}

// These are in UTC, and may run past midnight.
pub data DarkHours { from: time.TimeOfDay, until: time.TimeOfDay }

pub data Observer {
  code: ObserverCode,  // Requests go to this one.
  second_code: ObserverCode?,
  site: sky.Site,
  dark: DarkHours,
  reach: Magnitude,  // The faintest star that their equipment can measure.
  allowance: Size,   // The most requests that they'll take in one night.
}

pub fn Observer.has_code(self, code: ObserverCode) -> Bool { @code == code or @second_code == code }

// Both lists, as they were read at startup.
pub type Roster {
  pub stars: Map<StarName, Star>,
  pub readonly observers: List<Observer>,
  pub readonly owners: Owners,
  best_reach: Magnitude?,
}
  // Two entries would give one person two allowances.
  claim is_listed_once(@observers)
  claim follows_list(@owners, @observers)
  claim every observer in @observers { @best_reach is some(best) and observer.reach <= best }
  claim @best_reach is none or any observer in @observers { observer.reach == @best_reach }

pub fn Roster.new(take stars: Map<StarName, Star>, take observers: List<Observer>) -> Roster {
  proved require is_listed_once(observers)

  best_reach = observers.max_by(observer => observer.reach)?.reach
  Roster { stars, owners: owners_of(observers), observers, best_reach }
}

// Whether both of an observer's codes are theirs, and no other code is given to anybody.
spec fn follows_list(owners: Owners, observers: [Observer]) -> Bool {
  has_all = every observer in observers {
    owners.owner(observer.code) == observer.code
      and if observer.second_code is some(second) { owners.owner(second) == observer.code }
  }

  has_all and every second, _ in owners.first_codes {
    any observer in observers { observer.second_code == second }
  }
}

// Two codes count as one observer just when they're on the same line of the list.
pub proof fn only_the_list_joins_codes(roster: Roster, one: ObserverCode, other: ObserverCode) {
  claim roster.owners.differ(one, other)
    == (one != other and every observer in roster.observers {
      not (observer.has_code(one) and observer.has_code(other))
    })
}

fn owners_of(observers: [Observer]) -> Owners {
  proved require is_listed_once(observers)

  claim follows_list(result, observers)

  var first_codes = Map<ObserverCode, ObserverCode>()
  for observer in observers {
    if observer.second_code is some(second) { first_codes[second] = observer.code }
  }

  Owners { first_codes }
}

// Whether anybody's equipment could measure a star that's about this bright.
pub fn Roster.reaches(self, magnitude: Magnitude) -> Bool {
  claim result == any observer in @observers { observer.reach - magnitude >= 0.5 }

  @best_reach is some(best) and is_deep_enough(best, magnitude)
}

fn is_deep_enough(reach: Magnitude, magnitude: Magnitude) -> Bool {
  reach >= magnitude + policy.tolerance
}

// Whether no code appears twice, in either column.
pub spec fn is_listed_once(observers: [Observer]) -> Bool {
  every i, one in observers {
    one.second_code != one.code and every j, other in observers {
      shares_second = one.second_code is some(second) and other.has_code(second)
      i == j or not (other.has_code(one.code) or shares_second)
    }
  }
}

const day_ms = 86_400_000

fn DarkHours.length_ms(self) -> Int {
  (@until.ms_since_midnight() - @from.ms_since_midnight()).floor_mod(day_ms)
}

pub fn DarkHours.contains(self, at: Moment) -> Bool {
  (at.ms() - @from.ms_since_midnight()).floor_mod(day_ms) < @length_ms()
}

// Numbers the observer's nights. One gives way to the next in the middle of their daylight, so that
// a seasonal change to their hours can't renew an allowance partway through a night.
pub fn DarkHours.night(self, at: Moment) -> Int {
  midday = @from.ms_since_midnight() - (day_ms - @length_ms()) / 2
  (at.ms() - midday).floor_div(day_ms)
}

// From dusk until dawn it's all one night, even if the date changes.
pub proof fn darkness_is_one_night(hours: DarkHours, dusk: Moment, later: Moment) {
  require dusk.ms().floor_mod(86_400_000) == hours.from.ms_since_midnight()
  require 0 <= later.ms() - dusk.ms() < 86_400_000 and hours.contains(later)

  claim hours.night(later) == hours.night(dusk)
}

// What observers are promised. It's written without `suits`, its helpers or the policy's numbers,
// so that a slip in any of those breaks a proof.
pub spec fn can_observe(observer: Observer, star: Star, magnitude: Magnitude, now: Moment) -> Bool {
  clock = now.ms().floor_mod(86_400_000)
  dusk = observer.dark.from.ms_since_midnight()
  dawn = observer.dark.until.ms_since_midnight()
  is_dark = if dusk <= dawn { dusk <= clock < dawn } else { dusk <= clock or clock < dawn }
  is_dark
    and observer.reach - magnitude >= 0.5
    and sky.altitude(star.position, observer.site, now) >= 20.0
}

// Whether the observer could measure the star right now, if it's about that bright.
pub fn Observer.suits(self, star: Star, magnitude: Magnitude, now: Moment) -> Bool {
  claim result == can_observe(self, star, magnitude, now)

  @dark.contains(now)
    and is_deep_enough(@reach, magnitude)
    and sky.altitude(star.position, @site, now) >= policy.min_altitude
}

type Latitude = F64 where -90.0 <= it <= 90.0, "must be from -90 to 90"
type Longitude = F64 where -180.0 <= it <= 180.0, "must be from -180 to 180"
type RightAscension = F64 where 0.0 <= it <= 360.0, "must be from 0 to 360"

data StarRow is csv.Csv {
  name: Text,
  ra: RightAscension,
  dec: Latitude,
  brightest: Magnitude,
  faintest: Magnitude,
}

data ObserverRow is csv.Csv {
  code: Text,
  latitude: Latitude,
  longitude: Longitude,
  dark_from: time.TimeOfDay,
  dark_until: time.TimeOfDay,
  reach: Magnitude,
  allowance: Size,
  second_code: Text?,
}

pub data BadList { message: Text }

fn rows<T: csv.Csv + Owned>(text: Str, optional_columns: [Str] = []) -> List<T> {
  for column in optional_columns { refuse_misspellings(text, column) }

  options = csv.RecordOptions { trim_cells: true, allow_missing: optional_columns }
  csv.decode<T>(text, ',', options) catch e { fail BadList { message: "{e}" } }
}

// Unknown columns are ignored, so nothing else would notice a slip in an optional one's heading.
fn refuse_misspellings(text: Str, column: Str) {
  header = csv.named_reader(text, ',') catch e { fail BadList { message: "{e}" } }
  for heading in header.names {
    if letters_of(heading) == letters_of(column) and heading.trim_chars(cell_padding) != column {
      fail BadList { message: "the column '{heading}' has to be spelled {column}" }
    }
  }
}

const cell_padding = ascii_set(" \t")  // This is what `trim_cells` removes.

fn letters_of(heading: Str) -> List<Char> {
  heading.lower_ascii().char_list().filter(c => unicode.is_letter(c))
}

pub fn parse_stars(text: Str) -> Map<StarName, Star> {
  var stars = Map<StarName, Star>()
  for row in rows<StarRow>(text) {
    name = StarName.parse(row.name) else fail BadList { message: "'{row.name}' isn't a valid name" }
    if stars.has(name) { fail BadList { message: "{name} is listed twice" } }
    if row.brightest > row.faintest {
      fail BadList { message: "{name}: brightest has to be the smaller magnitude" }
    }

    stars[name] = Star {
      position: sky.Position { right_ascension: row.ra, declination: row.dec },
      listed: Range { brightest: row.brightest, faintest: row.faintest },
    }
  }

  stars
}

// Reads a code that isn't yet taken, and takes it.
fn parse_new_code(text: Str, edit taken: Set<ObserverCode>) -> ObserverCode {
  code = ObserverCode.parse(text) else fail BadList { message: "'{text}' isn't a valid name" }
  if not taken.add(code) { fail BadList { message: "{code} is listed twice" } }
  code
}

pub fn parse_observers(text: Str) -> List<Observer> {
  claim if succeeds { is_listed_once(result) }

  var observers = List<Observer>(), taken = Set<ObserverCode>()
  for row in rows<ObserverRow>(text, optional_columns: ["second_code"]) {
    invariant is_listed_once(observers)
    invariant every entry in observers {
      taken.has(entry.code) and if entry.second_code is some(second) { taken.has(second) }
    }

    code = parse_new_code(row.code, edit taken)
    second_code = row.second_code.map(cell => parse_new_code(cell, edit taken))
    if row.dark_from == row.dark_until {
      fail BadList { message: "{code}: dark_from and dark_until have to differ" }
    }

    observers.push(Observer {
      code,
      second_code,
      site: sky.Site { latitude: row.latitude, longitude: row.longitude },
      dark: DarkHours { from: row.dark_from, until: row.dark_until },
      reach: row.reach,
      allowance: row.allowance,
    })
  }

  observers
}
