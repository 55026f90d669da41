# Night Sequence Editor

A line editor for one night's exposures at a small telescope. Exposures run back to back from dusk,
so an edit shifts all the later ones. The editor refuses any edit that would take a target to its
airmass limit, or run into morning twilight.

## Running it

    stet build -o tmp/nightseq
    tmp/nightseq example/site.json example/catalog.csv --date 2027-01-07

Without `--date` it plans tonight. Tab completes a command or a target, even from an abbreviation
such as `orineb`. Up and Ctrl-R recall earlier commands.

    Kitt Peak, night of 2027-01-07: dusk 19:04:32, morning twilight 06:01:10
    The sequence is empty.
    Type help for the commands. Tab completes a target's name.
    > add ngc7331 V 3 10m
    #  Start     End       Target    Filter  Count  Length  Airmass  Limit
    1  19:04:32  19:35:12  NGC 7331  V           3    600s    1.427  2.000
    10h 25m 58s left before twilight.
    > insert 1 M31 R 18 300
    Refused: NGC 7331, as number 2, would be at airmass 2.000 at 20:48:20. It has to stay under 2.000.

The Airmass column is each exposure's worst.

| Command | What it does |
|-|-|
| `add TARGET FILTER COUNT LENGTH [under AIRMASS]` | Adds COUNT frames at the end. LENGTH is one frame's, such as `90` (seconds) or `5m`. |
| `insert N TARGET FILTER COUNT LENGTH [under AIRMASS]` | Inserts them before number N. |
| `move N M` | Makes number N number M. |
| `delete N` | Deletes number N. This is refused if a later target wouldn't have risen yet. |
| `show` | Prints the sequence. |
| `export` | Prints it as `add` commands. |
| `find [NAME]` | Lists the best matches, and when each is under the site's limit. |
| `help`, `quit` | Ctrl-D quits too. |

The editor writes no files. To keep a sequence, copy what `export` prints, and later paste it or pipe
it in. With piped commands, the exit code is 1 if any was refused. It's 2 if the editor can't start.

## Your own site

Copy the two files in example/.

- **site.json** has the site's `name`, `latitude` and `longitude` (degrees, east positive),
  `time_zone`, `filters`, `readout_seconds` and usual `airmass_limit`. It may also have
  `twilight_degrees`, which is how far down the Sun has to be, from 0 to the usual 18.
- **catalog.csv** has the columns `name`, `ra` (`hh:mm:ss`) and `dec` (`±dd:mm:ss`), for J2000.

## How sure it is

**Proved,** for any sequence and edit, given the night's dusk and twilight and a target's airmass at
each second:
- The first exposure starts at dusk, and each later one exactly one readout gap after the one before
  it ends. No two overlap.
- Each is under its limit at every whole second from its start to its end, and the worst airmass
  that's kept for it is the highest of those.
- The last one ends before morning twilight.
- An insertion, move or deletion is accepted just when its positions exist and the result keeps
  those rules. It then makes that change to the list of exposures, and no other.
- A refused command leaves the sequence exactly as it was.

**Only tested:** the astronomy that gives dusk, twilight and airmass, which is compared with
textbook examples and with a separate calculation at six sites. So are reading the files and
commands, finding and completing names, the prompt, and all that's printed.
