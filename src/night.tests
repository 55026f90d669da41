import tzdata

const kitt_peak = sky.Place { latitude: 31.9583, longitude: -111.5967 }

fn date(text: Str) -> Evening { time.Date.parse(text) else panic("that's a date") }
fn clocks(name: Str) -> zone.Zone { tzdata.load(name) else panic("that's a zone") }

fn hours(latitude: sky.Latitude, longitude: sky.Longitude, zone_name: Str, evening: Str) -> Text? {
  local = clocks(zone_name)
  night = try find(sky.Place { latitude, longitude }, 18.0, local, date(evening))
  "{local.format("%F %H:%M", night.dusk)} to {local.format("%F %H:%M", night.moment(night.dawn))}"
}

// The expected times were worked out apart, by the Astronomical Almanac's formula for the Sun.
test "a night begins on the evening of its date, on either side of the date line" {
  expect hours(31.9583, -111.5967, "America/Phoenix", "2027-01-07")
    == "2027-01-07 19:04 to 2027-01-08 06:01"
  expect hours(-31.2733, 149.0617, "Australia/Sydney", "2027-01-07")
    == "2027-01-07 21:49 to 2027-01-08 04:30"
  expect hours(1.87, -157.4, "Pacific/Kiritimati", "2027-01-07")
    == "2027-01-07 19:50 to 2027-01-08 05:20"
}

test "a night is dark from dusk to the second before dawn, and at neither side" {
  twilight = each(0.0, 12.0, 18.0)
  night = find(kitt_peak, twilight, clocks("America/Phoenix"), date("2027-06-21"))
    else panic("it gets dark in Arizona")
  expect not sky.is_sun_below(kitt_peak, night.moment(-1), twilight)
  expect every second in 0..night.dawn {
    sky.is_sun_below(kitt_peak, night.moment(second), twilight)
  }

  expect not sky.is_sun_below(kitt_peak, night.moment(night.dawn), twilight)
}

test "London has no astronomical night at midsummer" {
  expect hours(51.5, 0.0, "Europe/London", "2027-06-21") is none
}

test "a polar night runs from noon to noon" {
  expect hours(-90.0, 0.0, "UTC", "2027-06-21") == "2027-06-21 12:00 to 2027-06-22 12:00"
}

test "a few dark minutes before a noon twilight aren't taken for the night" {
  // The Sun is highest about 14 minutes after the mean Sun's noon, and only just reaches -18°.
  place = sky.Place { latitude: 87.678, longitude: 0.0 }
  midday = noon(place, clocks("UTC"), date("2027-01-19"))
  expect sky.is_sun_below(place, midday, 18.0)

  night = find(place, 18.0, clocks("UTC"), date("2027-01-19")) else panic("it's dark at noon")
  expect night.dusk > midday + 14m and night.dawn > 20 * 3600
}

test "tonight is yesterday's night until its dawn" {
  (now, expected) = each(
    ("2027-01-07T23:00:00-07:00", "2027-01-07"),
    ("2027-01-08T05:55:00-07:00", "2027-01-07"),
    ("2027-01-08T06:05:00-07:00", "2027-01-08"),
  )
  moment = time.parse(now) else panic("that's a time")
  expect tonight(kitt_peak, 18.0, clocks("America/Phoenix"), moment) == date(expected)
}

test "where the clocks keep UTC, tonight moves on at dawn, and not at their midnight" {
  // This night is from 10:49 to 17:30, all on its own date.
  siding_spring = sky.Place { latitude: -31.2733, longitude: 149.0617 }
  (now, expected) = each(
    ("2027-01-07T17:25:00Z", "2027-01-07"),
    ("2027-01-07T17:35:00Z", "2027-01-08"),
    ("2027-01-08T00:05:00Z", "2027-01-08"),
  )
  moment = time.parse(now) else panic("that's a time")
  expect tonight(siding_spring, 18.0, clocks("UTC"), moment) == date(expected)
}

test "whatever the clocks, tonight is a night until the second that it ends, and then the next" {
  place = sky.Place { latitude: 20.0, longitude: each(-180.0, -70.0, 60.0, 149.0) }
  local = clocks(each("UTC", "Pacific/Kiritimati", "Pacific/Honolulu"))
  night = find(place, 18.0, local, date("2027-12-31")) else panic("it gets dark in the tropics")
  expect tonight(place, 18.0, local, night.dusk) == date("2027-12-31")
  expect tonight(place, 18.0, local, night.moment(night.dawn - 1)) == date("2027-12-31")
  expect tonight(place, 18.0, local, night.moment(night.dawn)) == date("2028-01-01")
}

test "dates are from 1900 to 2199" {
  (text, is_allowed) =
    each(("1899-12-31", false), ("1900-01-01", true), ("2199-12-31", true), ("2200-01-01", false))
  day = time.Date.parse(text) else panic("that's a date")
  expect (Evening.of(day) is not none) == is_allowed
}
