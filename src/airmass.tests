import time
import ./fixtures { j2000_noon, past_meridian }

fn track(latitude: sky.Latitude, hour_angle: F64, declination: F64) -> Track {
  Track(sky.Place { latitude, longitude: 0.0 }, past_meridian(hour_angle, declination), j2000_noon)
}

test "airmass is the secant of the zenith angle, rounded down" {
  expect at(track(50.0, 0.0, 49.0), 0) == 1.0
  expect at(track(50.0, 0.0, 5.0), 0) == 1.414
  expect at(track(50.0, 0.0, -9.999), 0) == 1.999
  expect at(track(50.0, 0.0, -10.001), 0) == 2.0
  expect at(track(50.0, 0.0, -39.0), 0) == 57.298
}

test "a target on or below the horizon has no airmass" {
  expect at(track(50.0, 0.0, each(-40.0, -40.1, -90.0)), 0) is none
  expect check(100.0, track(50.0, 0.0, -50.0), 7, 9) == :too_low(7)
}

test "a setting target is refused from the second that it reaches the limit" {
  // From the equator it's 60° from the zenith after a sixth of a sidereal day, or 14,360.7 s.
  setting = track(0.0, 0.0, 0.0)
  expect check(2.0, setting, 0, 14_360) == :worst(1.999)
  expect check(2.0, setting, 0, 14_361) == :too_low(14_361)
}

test "a rising target is worst at its first second" {
  expect check(2.0, track(0.0, -45.0, 0.0), 0, 3600) == :worst(1.414)
}

test "a target that passes beneath the pole is worst in the middle" {
  // It dips to 29° after two hours, and is above 30° at both ends.
  dipping = track(50.0, 150.0, 69.0)
  expect at(dipping, 0) is some(first) and first < 2.0
  expect at(dipping, 14_400) is some(last) and last < 2.0
  expect check(2.0, dipping, 0, 14_400) is :too_low(_)
  expect check(3.0, dipping, 0, 14_400) == :worst(2.062)
}

test "a target's windows are the longest stretches that pass the check" {
  expect windows(2.0, track(0.0, 0.0, 0.0), 36_000) == [Window { first: 0, last: 14_360 }]
  expect windows(2.0, track(50.0, 0.0, -50.0), 36_000).is_empty()

  dipping = track(50.0, 150.0, 69.0)
  [before, after] = windows(2.0, dipping, 36_000) else panic("the dip splits the night in two")
  expect before.first == 0 and after.last == 35_999
  expect check(2.0, dipping, 0, 35_999) == :too_low(before.last + 1)
  expect check(2.0, dipping, after.first, after.last) is :worst(_)
  expect check(2.0, dipping, after.first - 1, after.last) is :too_low(_)
}

test "a target that sets before it reaches a lax limit is refused as it sets" {
  // From the equator it sets after a quarter of a sidereal day, or 21,541.02 s.
  expect check(999_999.0, track(0.0, 0.0, 0.0), 21_000, 22_000) == :too_low(21_542)
}

type Hours = F64 where 0.0 <= it < 24.0
type Year = Int where 1900 <= it <= 2199

// The proofs say nothing of a call of `at` that panics, which it would for a sine that's NaN.
test "any catalog position has an airmass or has set, at any place and time" (
  place: sky.Place,
  hours: Hours,
  declination: sky.Latitude,
  year: Year,
  second: Second,
) {
  evening = time.Date { year, month: 1, day: 1 }
  dusk = Moment.epoch() + 8766h * (year - 1970)
  dark = night.Night { evening, place, dusk, dawn: night.day_seconds }
  followed = dark.track(sky.Position { right_ascension: hours * 15.0, declination })
  expect followed.sine_of_altitude(second).abs() < 1.000_001
  expect (at(followed, second) else 1.0) >= 1.0
}

test "a target at either pole has an airmass or has set" {
  (latitude, declination) = (each(90.0, -90.0), each(90.0, -90.0))
  expected: Airmass? = if latitude == declination { 1.0 } else { none }
  expect at(track(latitude, 0.0, declination), 0) == expected
}

test "a target that's exactly overhead is at airmass 1, however its sine rounds" {
  for degrees in -90..=90 { expect at(track(F64(degrees), 0.0, F64(degrees)), 0) == 1.0 }
}

test "the worst airmass from each start is what a check of every second finds" {
  // These rise past the limit, sink past it, set, and dip just past it beneath the pole.
  (limit, followed) = each(
    (Airmass.units(2000), track(0.0, -60.2, 0.0)),
    (Airmass.units(2000), track(0.0, 59.8, 0.0)),
    (Airmass.units(999_999_000), track(0.0, 89.8, 0.0)),
    (Airmass.units(572_958), track(50.0, 179.8, 40.1)),
    (Airmass.units(999_999_000), track(50.0, 179.8, 40.1)),
  )

  for span in [0, 1, 2, 3, 7, 8, 37, 99, 100, 101] {
    expected = List.filled_by(max(100 - span, 0), start => {
      if check(limit, followed, start, start + span) is :worst(worst) { some(worst) } else { none }
    })

    expect worst_by_start(limit, followed, span, 100) == expected
  }
}
