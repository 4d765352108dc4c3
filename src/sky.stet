// Where a star is in an observer's sky. All angles are in degrees.

pub data Position { right_ascension: F64, declination: F64 }

// North and east are positive.
pub data Site { latitude: F64, longitude: F64 }

// Noon on 2000-01-01, from which sidereal time is counted.
const j2000 = Moment.from_seconds(946_728_000)

// The star's height above the horizon. It ignores precession and refraction, which come to less
// than a degree.
pub fn altitude(star: Position, site: Site, at: Moment) -> F64 {
  days = (at - j2000).float_seconds() / 86_400.0
  sidereal_time = 280.460_618_37 + 360.985_647_366_29 * days + site.longitude
  hour_angle = (sidereal_time - star.right_ascension).to_radians()
  latitude = site.latitude.to_radians()
  declination = star.declination.to_radians()
  sine = latitude.sin() * declination.sin() + latitude.cos() * declination.cos() * hour_angle.cos()

  // Rounding can put the sine just past 1 for a star that's straight overhead.
  sine.clamp(-1.0, 1.0).asin().to_degrees()
}

// This is example 13.b in Meeus's Astronomical Algorithms: Venus from Washington on 1987-04-10.
test "matches a published altitude" {
  venus = Position { right_ascension: 347.3193, declination: -6.7199 }
  washington = Site { latitude: 38.9214, longitude: -77.0656 }
  expect (altitude(venus, washington, Moment.from_seconds(545_080_860)) - 15.1249).abs() < 0.01
}

test "the pole is as high as the observer's latitude" (hours: u16) {
  pole = Position { right_ascension: 0.0, declination: 90.0 }
  sydney = Site { latitude: -33.9, longitude: 151.2 }
  expect (altitude(pole, sydney, j2000 + 1h * hours) + 33.9).abs() < 0.001
}

// At midnight UTC on 2027-01-01, the sidereal time at Greenwich is 6 h 41.7 m, or 100.4 degrees.
test "a star that's overhead at one place is lower by the distance to another" {
  new_year = Moment.from_seconds(1_798_761_600)
  star = Position { right_ascension: 100.4 + 30.0, declination: 0.0 }
  (latitude, longitude, expected) =
    each((0.0, 30.0, 90.0), (0.0, -30.0, 30.0), (0.0, 150.0, -30.0), (-40.0, 30.0, 50.0))
  expect (altitude(star, Site { latitude, longitude }, new_year) - expected).abs() < 0.1
}
