// Where things are in the sky. The formulas are from Meeus, Astronomical Algorithms, 2nd edition,
// and angles are in degrees. They leave out refraction, and for stars also nutation, aberration and
// proper motion.

pub type Latitude = F64 where -90.0 <= it <= 90.0, "must be from -90 to 90"

// East of Greenwich is positive.
pub type Longitude = F64 where -180.0 <= it <= 180.0, "must be from -180 to 180"

pub data Place { latitude: Latitude, longitude: Longitude }
pub data Position { right_ascension: F64, declination: F64 }

const j2000_unix_seconds = 946_728_000.0
const days_per_century = 36_525.0
const sidereal_degrees_per_day = 360.985_647_366_29
const seconds_per_day = 86_400.0

fn days_since_j2000(moment: Moment) -> F64 {
  (F64(moment.ms()) / 1000.0 - j2000_unix_seconds) / seconds_per_day
}

fn sin(degrees: F64) -> F64 { degrees.to_radians().sin() }
fn cos(degrees: F64) -> F64 { degrees.to_radians().cos() }

// Returns the same direction as an angle from 0 to 360.
fn normalized(degrees: F64) -> F64 { degrees - 360.0 * (degrees / 360.0).floor() }

fn direction(x: F64, y: F64, z: F64) -> Position {
  Position {
    right_ascension: normalized(y.atan2(x).to_degrees()),
    declination: z.atan2((x * x + y * y).sqrt()).to_degrees(),
  }
}

// The mean sidereal time at Greenwich (Meeus 12.4).
fn sidereal_time(moment: Moment) -> F64 {
  days = days_since_j2000(moment)
  centuries = days / days_per_century
  normalized(280.460_618_37 + sidereal_degrees_per_day * days + 0.000_387_933 * centuries.powi(2))
}

// Converts a catalog's J2000 position to the equinox of the date (Meeus 21.3 and 21.4). By 2027 the
// two are up to 0.4° apart, which is 1% of an airmass of 2.
pub fn precessed(j2000: Position, moment: Moment) -> Position {
  t = days_since_j2000(moment) / days_per_century
  zeta = t * (2306.2181 + t * (0.30188 + t * 0.017998)) / 3600.0
  z = t * (2306.2181 + t * (1.09468 + t * 0.018203)) / 3600.0
  theta = t * (2004.3109 - t * (0.42665 + t * 0.041833)) / 3600.0

  x = cos(j2000.declination) * cos(j2000.right_ascension + zeta)
  y = cos(j2000.declination) * sin(j2000.right_ascension + zeta)
  north = sin(j2000.declination)
  tilted = direction(cos(theta) * x - sin(theta) * north, y, sin(theta) * x + cos(theta) * north)
  Position { ..tilted, right_ascension: normalized(tilted.right_ascension + z) }
}

// The Sun's apparent position, to about 0.01° (Meeus, chapter 25).
fn sun(moment: Moment) -> Position {
  t = days_since_j2000(moment) / days_per_century
  mean_longitude = 280.46646 + t * (36_000.76983 + t * 0.0003032)
  anomaly = 357.52911 + t * (35_999.05029 - t * 0.0001537)
  center = (1.914602 - t * 0.004817) * sin(anomaly)
    + (0.019993 - t * 0.000101) * sin(2.0 * anomaly)
    + 0.000289 * sin(3.0 * anomaly)
  node = 125.04 - 1934.136 * t
  longitude = mean_longitude + center - 0.00569 - 0.00478 * sin(node)
  obliquity = 23.439291 - 0.0130042 * t + 0.00256 * cos(node)
  direction(cos(longitude), cos(obliquity) * sin(longitude), sin(obliquity) * sin(longitude))
}

// The circle that a fixed position follows across one place's sky, from a starting moment on.
pub type Track { middle: F64, swing: F64, first_hour_angle: F64 }

pub fn Track.new(place: Place, position: Position, start: Moment) -> Track {
  Track {
    middle: sin(place.latitude) * sin(position.declination),
    swing: cos(place.latitude) * cos(position.declination),
    first_hour_angle: sidereal_time(start) + place.longitude - position.right_ascension,
  }
}

// The sine of the altitude, this many seconds after the start (Meeus 13.6).
pub fn Track.sine_of_altitude(self, second: Int) -> F64 {
  turned = F64(second) * (sidereal_degrees_per_day / seconds_per_day)
  @middle + @swing * cos(@first_hour_angle + turned)
}

// Whether the Sun's center is more than this many degrees below the horizon.
pub fn is_sun_below(place: Place, moment: Moment, depression: F64) -> Bool {
  Track(place, sun(moment), moment).sine_of_altitude(0) < -sin(depression)
}
