// The expected values are the worked examples in Meeus, Astronomical Algorithms.
import time

fn at(text: Str) -> Moment { time.parse(text) else panic("that's a time") }

fn expect_near(actual: Position, right_ascension: F64, declination: F64, tolerance: F64) {
  expect (actual.right_ascension - right_ascension).abs() < tolerance
  expect (actual.declination - declination).abs() < tolerance
}

test "sidereal time (example 12.b)" {
  expect (sidereal_time(at("1987-04-10T19:21:00Z")) - 128.737_873_4).abs() < 1e-6
}

test "Theta Persei is precessed to 2028 (example 21.b)" {
  j2000 = Position { right_ascension: 41.054063, declination: 49.227750 }
  expect_near(precessed(j2000, at("2028-11-13T04:33:36Z")), 41.547214, 49.348483, 2e-6)
}

test "the pole of 2000 is 0.557° from the pole of 2100" {
  pole = Position { right_ascension: 0.0, declination: 90.0 }
  expect (precessed(pole, at("2100-01-01T12:00:00Z")).declination - 89.4434).abs() < 1e-4
}

test "the Sun in October 1992 (example 25.a)" {
  expect_near(sun(at("1992-10-13T00:00:00Z")), 198.38083, -7.78507, 1e-4)
}

test "the altitude of Venus from Washington, by tracks that start earlier (example 13.b)" {
  washington = Place { latitude: 38.921389, longitude: -77.065556 }
  venus = Position { right_ascension: 347.319337, declination: -6.719892 }
  lead = each(0, 1, 3600, 86_400)
  track = Track(washington, venus, at("1987-04-10T19:21:00Z") - Duration.from_seconds(lead))

  // The book's answer includes nutation, which is 0.001° here.
  expect (track.sine_of_altitude(lead).asin().to_degrees() - 15.1249).abs() < 0.002
}

test "at a solstice's midnight the Sun is 15.1° below Greenwich's horizon" {
  greenwich = Place { latitude: 51.477, longitude: 0.0 }
  midnight = at("2027-06-22T00:02:00Z")
  expect is_sun_below(greenwich, midnight, 15.0)
  expect not is_sun_below(greenwich, midnight, 15.2)
}
