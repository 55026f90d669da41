# Night Sequence Editor

This is a line editor for an observer who is planning one night at a small telescope. You enter the
exposures that you want, and it works out their order and their times, or you can arrange them by hand.

Exposures run back to back from dusk, so an edit shifts all the later ones. Each has a limit on its
airmass, which is 1 overhead and grows as a target sinks. The editor refuses any edit that would take a
target to its limit, or run into morning twilight.

## Planning a night

Build the editor, and start it with a site and a catalog. Without `--date`, it plans tonight.

    stet build -o tmp/nightseq
    tmp/nightseq example/site.json example/catalog.csv --date 2027-01-07

Enter your exposures with `want`, the most important first, and then type `plan`. Each exposure has a
target, a filter, a count of frames and the length of one frame. You type what follows each `>`.

    Kitt Peak, night of 2027-01-07: dusk 19:04:32, morning twilight 06:01:10
    The sequence is empty.
    Type help for the commands. Tab completes a target's name.
    > want M42 V 3 300
    Waiting:
    #  Target  Filter  Count  Length  Limit  Can start
    1  M42     V           3    300s  2.000  19:35:39 to 01:54:11
    > want M51 V 6 600
    Waiting:
    #  Target  Filter  Count  Length  Limit  Can start
    1  M42     V           3    300s  2.000  19:35:39 to 01:54:11
    2  M51     V           6    600s  2.000  01:31:38 to 04:59:29
    > want M31 V 4 600
    Waiting:
    #  Target  Filter  Count  Length  Limit  Can start
    1  M42     V           3    300s  2.000  19:35:39 to 01:54:11
    2  M51     V           6    600s  2.000  01:31:38 to 04:59:29
    3  M31     V           4    600s  2.000  19:04:32 to 22:24:49
    > plan
    #  Start     End       Target  Filter  Count  Length  Airmass  Limit
    1  19:04:32  19:45:32  M31     V           4    600s    1.085  2.000
    2  19:45:52  20:01:32  M42     V           3    300s    1.893  2.000
    9h 59m 38s left before twilight.
    Waiting:
    #  Target  Filter  Count  Length  Limit  Can start
    1  M51     V           6    600s  2.000  01:31:38 to 04:59:29

The editor keeps two lists, the sequence and the waiting list. The Airmass column is each exposure's
worst. "Can start" gives every time at which that exposure could start, whatever else is planned, and
`want` is refused if there's none. The sequence never has idle time, so M51 goes on waiting until
others can fill the hours before it rises.

The same session goes on with two edits by hand, of which the second is refused. When you leave, the
editor prints both lists as commands. **It writes no files,** so copy those lines to keep your night.

    > insert 1 ngc7331 V 3 10m
    #  Start     End       Target    Filter  Count  Length  Airmass  Limit
    1  19:04:32  19:35:12  NGC 7331  V           3    600s    1.427  2.000
    2  19:35:32  20:16:32  M31       V           4    600s    1.138  2.000
    3  20:16:52  20:32:32  M42       V           3    300s    1.649  2.000
    9h 28m 38s left before twilight.
    > insert 1 M33 R 18 300
    Refused: NGC 7331, as number 2, would be at airmass 2.000 at 20:48:20. It has to stay under 2.000.
    > quit
    # Kitt Peak, night of 2027-01-07: dusk 19:04:32, morning twilight 06:01:10
    add NGC 7331 V 3 600 under 2.000
    add M31 V 4 600 under 2.000
    add M42 V 3 300 under 2.000
    want M51 V 6 600 under 2.000

## What to watch for

- **The Moon is ignored.** A target is accepted however close it is to a full Moon.
- **The sequence starts at dusk, even in the middle of a night.** Its first times may be over already,
  and a target that has since set is accepted with no warning.
- **Lines after a refusal still run, so their numbers may mean another exposure.** If you paste
  `insert 1 M42 V 1 60` and `delete 2`, and the first is refused, the second deletes what was number 2
  before. There's no undo.

## The commands

| Command | What it does |
|-|-|
| `add TARGET FILTER COUNT LENGTH [under AIRMASS]` | Adds COUNT frames at the end. LENGTH is one frame's, such as `90` (seconds) or `5m`. |
| `insert N TARGET FILTER COUNT LENGTH [under AIRMASS]` | Inserts them before number N. |
| `move N M` | Makes number N number M. |
| `delete N` | Deletes number N. This is refused if a later target wouldn't have risen yet. |
| `want TARGET FILTER COUNT LENGTH [under AIRMASS]` | Puts them at the end of the waiting list. |
| `unwant N` | Takes number N off the waiting list. |
| `plan` | Fits what's waiting into the sequence. |
| `readout SECONDS` | Sets the readout gap for the whole night. |
| `show` | Prints the sequence, and anything that's waiting. |
| `export` | Prints them as `add` and `want` commands, with a `readout` if that's needed. |
| `find [NAME]` | Lists the best matches, and when each is under the site's limit. |
| `help`, `quit` | Lists the commands, or leaves the editor. Ctrl-D leaves too. |

An exposure's limit is the one after `under`, or else the site's.

Case and spaces count in a name only where they tell two of the catalog's targets apart. So `ngc891`
finds NGC 891, but `mu Cep` also finds MU Cep, a different star, if only that one is listed.

### How `plan` chooses

`plan` puts waiting exposures before, between or after those in the sequence, which stay in their
order. Whatever it doesn't place goes on waiting. Of all the valid results, it chooses by these steps:

1. It places number 1 if any result does, then number 2 if any of those does, and so on.
2. It takes the lowest total of the Airmass column.
3. Where two results first differ, an exposure that was already in the sequence wins, or else the one
   that's higher on the waiting list.

At most 16 exposures can wait. `plan` is refused if the sequence already has more than 100, if nothing
is waiting, or if nothing can be placed. Its answer is exact, and comes inside 10 seconds. A list of
twelve took 0.03 s, and 16 among 100 in a polar night took about 1 s and 110 MB.

### Changing the readout time

`readout SECONDS` sets the gap between frames, and between one exposure and the next, for the whole
night from dusk on. SECONDS is from 0 to 86400, in plain digits. It applies to the exposures that you
have and to all later ones, until you give another. `help` gives the gap that's in force. The site's
file isn't changed, so a new editor starts with the gap that's in it.

The reply is the sequence with its new times. If anything is waiting, that list follows, with its times
for the new gap. `readout` doesn't run `plan`.

Like any edit, it's refused if the sequence would reach an airmass limit or run into twilight. That can
happen with a shorter gap too, if a target wouldn't have risen yet. The waiting list never stops it: an
exposure that no longer has a time to start goes on waiting, and its "Can start" is `not tonight`.

## Your own site

Copy the two files in example/.

- **site.json** has the site's `name`, `latitude` and `longitude` (degrees, east positive),
  `time_zone`, `filters`, `readout_seconds` and usual `airmass_limit`. It may also have
  `twilight_degrees`, which is how far below the horizon the Sun has to be. That's from 0 to 18, and is
  18 if you leave it out.
- **catalog.csv** has the columns `name`, `ra` (`hh:mm:ss`) and `dec` (`±dd:mm:ss`), for J2000.
  Nothing is converted, and **an unmarked position is taken as J2000.** If a column is headed `equinox`,
  each of its cells must be blank, `J2000`, `J2000.0`, `2000` or `2000.0`, or the editor doesn't start.
  Case and surrounding spaces don't count there. Other columns, `epoch` among them, are ignored.

The first time you run it, check the dusk in the first line. A longitude with the wrong sign is
accepted, and shows only as a dusk at the wrong time.

## Keeping your night

To keep both lists, copy what `export` prints, and later paste it or pipe it in. At any terminal,
`quit` and Ctrl-D print that too, unless both lists are empty, and exit with 0 even after a refusal.
With piped commands, the exit code is 1 if any was refused. It's 2 if the editor can't start.

To keep a log, put `| tee -i log` after the command that starts the editor. If tee ends, the editor
says so, and goes on with its replies on the screen alone.

SIGTERM and SIGHUP end the editor, with a status that isn't 0. At a terminal, it first finishes the
command that's running, and prints what `quit` would.

**A dropped connection can take the screen with it, and tee too,** so that there's nowhere to print
the lists. To guard against that, run the editor inside `tmux` or `screen` on the far machine, and
attach again afterward. Failing that, `export` now and then, and copy what it prints.

## Keys

At the `>` prompt, Tab completes a command or a target, even from an abbreviation such as `orineb`. If
several names match, it fills in only a beginning that they all share, or else lists up to 20, with the
best first. The list is only to be read, so no key picks from it. Up and Ctrl-R recall earlier commands.

Whenever the output isn't a terminal, as with tee, the editor reads plain lines, so there's no prompt,
Tab or history. A dumb terminal (`TERM=dumb`) has none of those either, whatever its greeting says.

At a terminal, neither Ctrl-C nor `Ctrl-\` ends the editor or tee, or drops a line that you've entered.
The keys have two limits:

- **Ctrl-C doesn't stop a slow start,** such as a wait for a catalog. SIGTERM does.
- **At the prompt, Ctrl-Space can be taken for Ctrl-D.** That happens only if you type it while the
  editor is suspended, or on an unfinished line before the editor is run. On an empty line the editor
  then leaves as it would for Ctrl-D, and the lines that you typed after it don't run.

## What is proved, and what is only tested

**These rules are proved** for any site, catalog, sequence and command.

*The sequence*
- The first exposure starts at dusk, and each later one exactly one readout gap after the one before
  it ends. No two overlap. The gap is the site's at first, and only an accepted `readout` changes it.
- Each exposure is under its limit at every whole second from its start to its end, and its worst
  airmass is the highest at those seconds. Its limit is the one that you typed, or else the site's.
- The last one ends before morning twilight. At every whole second of every exposure, the Sun is
  further down than the site's `twilight_degrees`.
- The search for a night finds the longest darkness in the 24 hours from its noon, if there's any.

*Changing it*
- An `add`, `insert`, `move` or `delete` is accepted just when its target, filter and numbers exist,
  and the result keeps the rules above. It makes that change and no other, and leaves the waiting list
  alone.
- A `readout` is accepted just when the sequence keeps those rules with the new gap. The sequence is
  then timed by that gap, and edits, `want` and `plan` go by it. It adds, drops, reorders and alters no
  exposure in either list.
- A refused command leaves both lists and the gap exactly as they were. So do `show`, `export`, `find`,
  `help` and a blank line, which are never refused if they're typed correctly.
- When a sequence fails the check for airmass or twilight, the check blames an exposure that does
  break that rule. For twilight, it also finds when the whole sequence would end. That the refusal you
  see passes this on, with the right airmass or overrun, is only tested.

*The waiting list*
- A `want` is accepted just when its target and filter exist, fewer than 16 are waiting, and it could
  start at some second. An `unwant` is accepted just when its number exists. Each makes just that
  change to the waiting list, and leaves the sequence alone.
- The times that are worked out for "Can start" are exactly the seconds at which the exposure could
  start, stay under its limit and end before twilight. Even one that shows `not tonight` could start
  after `readout 0`.
- `plan` loses, repeats and alters nothing. Each exposure ends up in just one of the two lists. Those
  that were in the sequence stay there in their order, and those that go on waiting keep theirs.
- `plan` gives the best valid result, by the three steps under "How `plan` chooses". So it
  never leaves an exposure waiting that could be placed along with all the higher ones that it placed.
- `plan` is refused just when nothing is waiting, the sequence has more than 100 exposures, or no valid
  result places anything.

*Names and the prompt*
- A name that's typed exactly as in the catalog finds that target. Any other spelling finds a target
  just when it's the same name as that one's and no other's, so the editor never picks one of two. A
  search puts the target that's found this way first.
- The times that are worked out for `find` are exactly the seconds of the night at which a target is
  under the limit. That the site's limit is the one used is only tested.
- Tab's list of targets has at most 20 names. If they share a beginning that's longer than what you
  typed, so does every match that was found. Finding the matches, and what's then put on your line, are
  only tested. So is that further Tabs fill in no more than a first one would.
- The prompt, with its Tab and history, is only used when the output is a terminal.

**The proofs have limits.**
- They trust the astronomy for how high a target is, and for whether the Sun is far enough down. That
  the airmass for that height is rounded down is proved.
- They say nothing of the instants between two whole seconds.
- They start from a command and files that have already been read, and end before the printing.
- They trust the code for which spellings are the same name. That it ignores case and spaces and
  nothing else, so that `ngc891` is NGC 891, is only tested.
- They don't rule out a crash, which would lose both lists. Without the prompt, it would also leave
  Ctrl-C off until you run `stty sane`. The editor checks each altitude, and the site's longitude, as it
  uses them, and crashes if one isn't a number. That no catalog or site causes this is only tested.

**The rest is only tested,** as are the jobs that are named above.
- The astronomy is compared with textbook examples, and with a separate calculation at six sites.
- Tests check which night is tonight, and which noon a date's night follows.
- They check how the files and commands are read, including a catalog's equinox.
- They try the ranking and completing of names, the prompt, the signals and the exit codes.
- They check what's printed, including that `help` and "Can start" use the gap that's in force.
- They check that what's exported, or printed when you leave, makes both lists again with the same gap.
- They time `plan`.

To run the proofs and the tests, use `stet prove --thorough` and `stet test --thorough --scripts`.
NOTES.md has the rules that must always hold, and the finer ones that this page leaves out.
