# Night Sequence Editor

A line editor for one night's exposures at a small telescope. Exposures run back to back from dusk,
so an edit shifts all the later ones. The editor refuses any edit that would take a target to its
airmass limit, or run into morning twilight.

## Running it

    stet build -o tmp/nightseq
    tmp/nightseq example/site.json example/catalog.csv --date 2027-01-07

Without `--date` it plans tonight. Tab completes a command or a target, even from an abbreviation
such as `orineb`. If several names match, it fills in only a beginning that they all share, or else
lists up to 20, with the best first. Up and Ctrl-R recall earlier commands.

    Kitt Peak, night of 2027-01-07: dusk 19:04:32, morning twilight 06:01:10
    The sequence is empty.
    Type help for the commands. Tab completes a target's name.
    > add ngc7331 V 3 10m
    #  Start     End       Target    Filter  Count  Length  Airmass  Limit
    1  19:04:32  19:35:12  NGC 7331  V           3    600s    1.427  2.000
    10h 25m 58s left before twilight.
    > insert 1 M31 R 18 300
    Refused: NGC 7331, as number 2, would be at airmass 2.000 at 20:48:20. It has to stay under 2.000.

The Airmass column is each exposure's worst.

| Command | What it does |
|-|-|
| `add TARGET FILTER COUNT LENGTH [under AIRMASS]` | Adds COUNT frames at the end. LENGTH is one frame's, such as `90` (seconds) or `5m`. |
| `insert N TARGET FILTER COUNT LENGTH [under AIRMASS]` | Inserts them before number N. |
| `move N M` | Makes number N number M. |
| `delete N` | Deletes number N. This is refused if a later target wouldn't have risen yet. |
| `show` | Prints the sequence. |
| `export` | Prints it as `add` commands. |
| `find [NAME]` | Lists the best matches, and when each is under the site's limit. |
| `help`, `quit` | Ctrl-D quits too. |

Case and spaces count in a name only where they tell two of the catalog's targets apart. So `ngc891`
finds NGC 891, but `mu Cep` also finds MU Cep, a different star, if only that one is listed.

The editor writes no files. To keep a sequence, copy what `export` prints, and later paste it or pipe
it in. At a terminal, `quit` and Ctrl-D print that too, unless the sequence is empty. With piped
commands, the exit code is 1 if any was refused. It's 2 if the editor can't start.

To keep a log, put `| tee -i log` after the command. Whenever the output isn't a terminal, the editor
reads plain lines, so there's no `>` prompt, Tab or history. Without `-i`, Ctrl-C ends tee and so the
log. The editor then says so, and goes on with its replies on the screen alone.

## Your own site

Copy the two files in example/.

- **site.json** has the site's `name`, `latitude` and `longitude` (degrees, east positive),
  `time_zone`, `filters`, `readout_seconds` and usual `airmass_limit`. It may also have
  `twilight_degrees`, which is how far down the Sun has to be, from 0 to the usual 18.
- **catalog.csv** has the columns `name`, `ra` (`hh:mm:ss`) and `dec` (`±dd:mm:ss`), for J2000.

The first time you run it, check the dusk in the first line. A longitude with the wrong sign is
accepted, and shows only as a dusk at the wrong time.

## How sure it is

**Proved,** for any site, catalog, sequence and command:
- The first exposure starts at dusk, and each later one exactly one of the site's readout gaps after
  the one before it ends. No two overlap.
- Each is under its limit at every whole second from its start to its end, and the worst airmass
  that's kept for it is the highest of those. Its limit is the one that was typed, or else the site's.
- The last one ends before morning twilight. At every whole second of every exposure, the Sun is
  further down than the site's `twilight_degrees`.
- The search for a night finds the longest darkness in the 24 hours from its noon, if there's any.
- An `add`, `insert`, `move` or `delete` is accepted just when its target, filter and positions exist,
  and the result keeps those rules. It then makes that change to the list of exposures, and no other.
- A refused command leaves the sequence exactly as it was. So do `show`, `export`, `find`, `help` and
  a blank line, which are never refused once they've been read as such.
- When an edit is refused for airmass or twilight, the exposure that's blamed would break that rule.
  An overrun is worked out from the end of the whole sequence.
- An exact name finds its own target in the catalog. Any other name finds a target just when it's the
  same name as that one's and no other's, so the editor never picks one of two. A search for such a
  name gives its target first.
- The step that shortens Tab's list leaves at most 20 names. If they share a beginning that's longer
  than what was typed, so does every match that it was given. That it's given all the matches, and
  that the prompt fills in no more than the list shares, are only tested.
- The prompt, with its Tab and history, is only used when the output is a terminal.
- The stretches that are worked out for `find` are exactly the seconds of the night at which a target
  is under the limit that they're given.

**Where the proofs stop:**
- They take the altitude of the Sun and of a target from the astronomy, and say nothing of whether
  that's right, or of the instants between two whole seconds. From an altitude's sine on, the airmass
  is proved to be rounded down.
- They start from a command and files that have already been read, and end before the printing.
- They take from the code which spellings are the same name. That this ignores case and spaces and
  nothing else, so that `ngc891` is NGC 891, is only tested.
- They cover calls that return, and don't rule out a crash, which would lose the sequence. All that's
  proved about airmass assumes that `airmass.at` returns. It checks on every call that the altitude is
  a number, and panics if it isn't. That no catalog position causes this is only tested. The search for
  a night has a like check of the site's longitude.

**Only tested:** the astronomy, which is compared with textbook examples and with a separate
calculation at six sites. So are reading the files and commands, which night is tonight and which noon
a date's night follows, that `find` is given the site's limit, the rest of ranking and completing
names, the prompt, the exit codes, and all that's printed. That includes what's printed when you
leave, and that it makes the same sequence again.
