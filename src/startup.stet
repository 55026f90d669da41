// Reads the files that the command line names, and opens an empty editor for the night.
import cli
import io
import ./catalog
import ./editor { Editor }
import ./night
import ./sequence { Sequence }
import ./site

// Edits one night's sequence of exposures. Type help in the editor for its commands.
pub data Options {
  site: cli.File,
  catalog: cli.File,
  date: night.Evening?,  // the date on which the night begins (default: tonight)
}

pub Options is cli.Cli {
  site as "SITE", catalog as "CATALOG", date as "--date YYYY-MM-DD"
}

pub data CannotStart { reason: Text }

fn read_file<T: Owned, E: Shown>(file: cli.File, parse: fn(Str) -> T fails E) -> T {
  text = io.read_text(file.path()) catch e { fail CannotStart { reason: e.unquoted() } }
  parse(text) catch e { fail CannotStart { reason: "{file.text()}: {e}" } }
}

pub fn open_editor(options: Options) -> Editor {
  observatory = read_file(options.site, text => site.parse(text))
  targets = read_file(options.catalog, text => catalog.parse(text))

  (place, twilight, clocks) =
    (observatory.place(), observatory.twilight_degrees, observatory.clocks())
  evening = options.date
    else night.tonight(place, twilight, clocks, Clock.now())
    else fail CannotStart { reason: "the computer's clock is wrong, so give a --date" }
  dark = night.find(place, twilight, clocks, evening) else fail CannotStart {
    reason: "the Sun isn't {twilight}° down at any time in the night of {evening}",
  }

  sequence = Sequence(dark, observatory.readout_seconds, []) catch _ {
    panic("an empty sequence fits any night")
  }

  Editor(observatory, targets, sequence)
}
