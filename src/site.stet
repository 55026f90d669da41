// An observatory's settings, read from JSON.
import json { Json }
import tzdata
import zone
import ./airmass
import ./night
import ./sequence
import ./sky

// Names and filters are printed, so they can't be allowed to control the terminal.
fn is_printable(text: Str) -> Bool { not text.char_list().any(c => c.is_unsafe_to_print()) }

// A filter is one word of a command.
fn is_word(text: Str) -> Bool {
  not text.is_empty() and is_printable(text) and not text.char_list().any(c => c.is_space())
}

fn is_zone(name: Str) -> Bool { tzdata.load(name) is not none }

type Name = Text where is_printable(it), "can't have control characters"
type Filter = Text where is_word(it), "must be one word"
type Filters = List<Filter> where not it.is_empty(), "can't be empty"
type ZoneName = Text where is_zone(it), "must be a time zone, such as America/Phoenix"

pub data Site {
  name: Name,
  latitude: sky.Latitude,
  longitude: sky.Longitude,
  time_zone: ZoneName,
  filters: Filters,
  readout_seconds: sequence.Gap,
  airmass_limit: airmass.Limit,
  twilight_degrees: night.Depression = 18.0,
}

Site is Json

pub fn parse(contents: [u8]) -> Site { json.decode_strict<Site>(contents) }

pub fn Site.place(self) -> sky.Place { sky.Place { latitude: @latitude, longitude: @longitude } }

pub fn Site.clocks(self) -> zone.Zone {
  tzdata.load(@time_zone) else panic("a ZoneName is in the database")
}
