// The example site and catalog, on a night in January.
import time
import ./catalog
import ./night
import ./site

pub const site_json: Str = embed "../example/site.json"
pub const catalog_csv: Str = embed "../example/catalog.csv"

pub fn kitt_peak() -> site.Site { site.parse(site_json) }
pub fn targets() -> catalog.Catalog { catalog.parse(catalog_csv) }

pub fn night_of(observatory: site.Site, date: Str = "2027-01-07") -> night.Night {
  evening = time.Date.parse(date) else panic("that's a date")
  night.find(observatory.place(), 18.0, observatory.clocks(), evening) else panic("it gets dark")
}
