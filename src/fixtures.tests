// The sites, catalogs, nights and stars that several modules' tests share.
import time
import ./catalog
import ./night
import ./site
import ./sky

pub const site_json: Str = embed "../example/site.json"
pub const catalog_csv: Str = embed "../example/catalog.csv"

// No setting here is the example's or a default, so a test can tell that each one was used.
pub const siding_spring_json = `
  {"name": "Siding Spring", "latitude": -31.2733, "longitude": 149.0617,
  "time_zone": "Australia/Sydney", "filters": ["g", "r"], "readout_seconds": 7,
  "airmass_limit": 1.5, "twilight_degrees": 12}
  `

pub fn kitt_peak() -> site.Site { site.parse(site_json) }
pub fn targets() -> catalog.Catalog { catalog.parse(catalog_csv) }

// The text of a catalog whose targets are all in one place, which is up at dusk.
pub fn catalog_of(names: [Text]) -> Text {
  "name,ra,dec\n" + names.map(name => "{name},01:00,+02:00\n").join("")
}

pub fn catalog_with(names: [Text]) -> catalog.Catalog { catalog.parse(catalog_of(names)) }

pub fn series(prefix: Str, first: Size, last: Size) -> List<Text> {
  List.filled_by(last - first + 1, i => "{prefix}{first + i}")
}

// A catalog of HD 1, HD 2 and so on.
pub fn numbered(size: Size) -> catalog.Catalog { catalog_with(series("HD ", 1, size)) }

pub fn night_of(observatory: site.Site, date: Str = "2027-01-07") -> night.Night {
  evening = time.Date.parse(date) else panic("that's a date")
  night.find(observatory.place(), observatory.twilight_degrees, observatory.clocks(), evening)
    else panic("it gets dark")
}

// Noon UTC on 2000-01-01. A catalog's positions are for this moment, so they need no precession.
pub const j2000_noon = Moment.from_seconds(946_728_000)

// The sidereal time at `j2000_noon` and longitude 0, which is the right ascension on the meridian.
const meridian = 280.460_618_37

// The position that's `hour_angle` degrees past the meridian at `j2000_noon` and longitude 0.
pub fn past_meridian(hour_angle: F64, declination: F64 = 0.0) -> sky.Position {
  sky.Position { right_ascension: meridian - hour_angle, declination }
}

// A night on the equator at longitude 0, whose dusk is `j2000_noon`. There a star on the celestial
// equator is at airmass 2 when it's 60° from the meridian, which is a little less than four hours.
pub fn equator_night(seconds: night.Second) -> night.Night {
  night.Night {
    evening: time.Date { year: 2000, month: 1, day: 1 },
    place: sky.Place { latitude: 0.0, longitude: 0.0 },
    dusk: j2000_noon,
    dawn: seconds,
  }
}
