// The example site and catalog, on a night in January.
import time
import ./catalog
import ./night
import ./site

pub const site_json: Str = embed "../example/site.json"
pub const catalog_csv: Str = embed "../example/catalog.csv"

// No setting here is the example's or a default, so a test can tell that each one was used.
pub const siding_spring_json = `
  {"name": "Siding Spring", "latitude": -31.2733, "longitude": 149.0617,
  "time_zone": "Australia/Sydney", "filters": ["g", "r"], "readout_seconds": 7,
  "airmass_limit": 1.5, "twilight_degrees": 12}
  `

pub fn kitt_peak() -> site.Site { site.parse(site_json) }
pub fn targets() -> catalog.Catalog { catalog.parse(catalog_csv) }

// The text of a catalog whose targets are all in one place, which is up at dusk.
pub fn catalog_of(names: [Text]) -> Text {
  "name,ra,dec\n" + names.map(name => "{name},01:00,+02:00\n").join("")
}

pub fn series(prefix: Str, first: Size, last: Size) -> List<Text> {
  List.filled_by(last - first + 1, i => "{prefix}{first + i}")
}

// A catalog of HD 1, HD 2 and so on.
pub fn numbered(size: Size) -> catalog.Catalog { catalog.parse(catalog_of(series("HD ", 1, size))) }

pub fn night_of(observatory: site.Site, date: Str = "2027-01-07") -> night.Night {
  evening = time.Date.parse(date) else panic("that's a date")
  night.find(observatory.place(), observatory.twilight_degrees, observatory.clocks(), evening)
    else panic("it gets dark")
}
