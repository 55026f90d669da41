# Reviews

## 2027-01-07, at 8a6a1e7
One bug, in Tab. I found no wrong time or airmass, no panic, and no command that loses an exposure.

### Bug: a second Tab fills in a target that wasn't typed
- **Input.** At a terminal, with the example site, a catalog of TOI-1000 to TOI-5999 and
  `--date 2027-01-07`, type `add TOI-2` and press Tab twice, as bash users do to see the choices.
- **The right answer.** The line stays `add TOI-2`. Rule 8 in NOTES.md says that Tab never fills in
  anything that rules out a match, and README.md says that it fills in only what all the matches share.
- **What it did.** The first Tab listed 20 names. The second made the line `add TOI-2000`, which rules
  out 999 matches. Typing `V 1 60` and Enter then added TOI-2000. With the example catalog,
  `add ngc 2` and two Tabs gives `add NGC 253`, and rules out NGC 2403.

The name is highlighted in the list, more Tabs go on through it, and Esc puts the line back. No page
mentions any of that. If the owner wants to choose from the list this way, rule 8 needs an exception.

### For the owner to decide
I tried each of these. None breaks a written rule, but each could hurt an observer.
- **Both lists are lost if the editor is ended from outside.** SIGHUP, which a dropped SSH connection
  sends, and SIGTERM end it without printing the export. So does `Ctrl-\` at a dumb terminal or with
  `| tee -i log`, where it prints a stack trace. At the prompt that key does nothing.
- **A file that's cut short in its last number is accepted.** Without its last five bytes, the example
  catalog has Vega at `+38:4`, which is 0.7° too far south. An exported `add M31 V 4 600 under 1.500`
  that's cut to `add M31 V 4 60` gives 60 s frames with the site's limit.
- **Nothing is allowed for the Moon, slewing or changing filters.** `find m44` on 2027-01-22 gives
  nearly nine hours, with no word of the full Moon beside it.
- **`readout` can leave a waiting exposure with no time to start,** which is the question in NOTES.md.
  After `readout 5`, `want NGC 253 V 30 30` and `readout 20`, it shows `not tonight`, and is still exported.
- **A Ctrl-D that's typed before the first prompt is lost,** though the lines typed ahead of it run.
- **Already settled by the owner, and unchanged:** `add mu Cep` plans MU Cep if only that one is listed,
  a longitude with the wrong sign shifts every time (dusk at 04:12:03 at Kitt Peak), and a polar night
  is cut at noon.

### What I tried
- 233 nights at 13 sites, each with 50 random commands, including `want`, `plan` and `readout`. They had
  clock changes, the date line, polar nights and dates up to 2150. The times and airmasses of all 1,093
  final rows matched a separate calculation, and every export made both lists again. For Casablanca I
  had to give that calculation the program's UTC offset, since its zone data was older (2025b to 2026f).
- The edges of counts, lengths, limits, gaps, positions, dates and the site's settings. Catalogs with a
  byte-order mark, stray quotes, odd headings, and names that look like commands or like each other.
- Bad UTF-8, a line of 3 MB, files through a link or a pipe, a full disk, and the editor piped into itself.
- In tmux: Tab with Greek, accented and Chinese names, history, pastes, typing ahead, Ctrl-C, Ctrl-Z,
  a tiny window, a dumb terminal and tee.
- Sizes: a paste of 1,300 exposures took 2 s, 5,000 piped ones 8 s, and `plan` with 16 among 100 took 0.5 s.

## 2027-01-07, a second look, at 219b243
One new bug, a small one, in Ctrl-C. The code hasn't changed since the review above, so its bug is still
open too. I found no wrong time or airmass, no panic and no slow case.

### Bug: with tee or at a dumb terminal, Ctrl-C drops the rest of a running paste
- **Input.** At a terminal, start the editor with the example files, `--date 2027-01-07` and
  `| tee -i log`, as README.md suggests. Paste these 119 lines at once: `add Polaris V 1 60` 100 times,
  `want Polaris R N 60` for each N from 1 to 16, `plan`, `add M81 B 1 60` and `add M82 B 1 60`. Press
  Ctrl-C about 0.3 s later, while `plan` is running, and then Ctrl-D.
- **The right answer.** The export has 118 exposures, and ends with M81 and M82. NOTES.md says that at a
  terminal, Ctrl-C never "stops a command or a paste that's already running". The same keys at the
  prompt do give M81 and M82, and so does this paste with no Ctrl-C.
- **What it did.** The export has 116, without M81 and M82. Nothing was refused, and nothing says that
  lines were dropped. `TERM=dumb` without tee does the same. Pressed after 0.05 s, Ctrl-C left 108, and
  in a paste of 1,000 `add` lines it dropped the last 133.

An ordinary night's paste is over too soon for this, and what had already run is kept. If the owner
accepts it, that line of NOTES.md should promise this only at the prompt.

### For the owner to decide
I tried each of these. None breaks a written rule, and none is in the list above.
- **In the middle of a night, a target that has set is accepted.** At Siding Spring at 01:57, without
  `--date`, `add NGC 253 V 1 600` is given 21:49:22 and airmass 1.363. It had passed the limit at
  23:20:34. Nothing says that those times are over, and there's no way to start from now, as after cloud.
- **Lines after a refusal still run, and their numbers may then mean another exposure.** After
  `add M31 V 1 60` and `add M33 V 1 60`, the lines `insert 1 M42 V 1 60` and `delete 2` are meant to
  replace M31. Sent together, the first is refused, and the second deletes M33. There's no undo.
- **An export isn't checked against the editor that it's given to.** One for 2027-01-07 is retimed for
  2027-01-08 with no word that its heading names another night. One made with the site's gap has no
  `readout` line, so given back after `readout 5`, it keeps 5 s. Given twice, it adds again what fits.
- **Piping a saved night in and typing on loses the protection of a terminal.** With
  `cat saved - | nightseq …`, Ctrl-C ends the editor and prints no export.
- **With a second program after tee, the export can be lost.** With `| tee -i log | cat`, Ctrl-C and then
  Ctrl-D leave it neither on the screen nor in the log, with no warning.
- **A catalog's `equinox` column is ignored like any other.** M42's position for B1950, marked as that,
  is read as J2000. `find` then has it under the limit from 19:33:18, over two minutes too soon.
- **Two ditto marks in an ignored column hide a row.** If the notes of M31 and of M33, on the next row,
  are each `"`, the catalog is accepted without M33. That's how CSV reads them.
- **With `twilight_degrees` at 0, the Sun is still in view at dusk.** Refraction and the Sun's size are
  left out, so at Kitt Peak dusk is 17:33:31, and sunset (0.833° down) is 17:37:54.

### What I tried
- Tonight, with no `--date`, at 300 random sites, most with clocks hours away from the Sun, and with four
  twilight angles. Each date, dusk and dawn matched a separate calculation, to its margin of 25 s.
- 3,000 single Tabs on a real terminal, in five catalogs, after pieces of names, swapped words, extra
  spaces, other cases and split accents. None ruled out a match. Nor did a Tab after editing a listed line.
- 150 sessions of 1,500 random keys, with history, search, undo, pastes and bad bytes, in windows down to
  3 columns or 1 row. Each ended with 0, and exported the exposure that it began with.
- Ctrl-Z with `bg` and `fg`, starting in the background, resizing under Tab's list, no controlling
  terminal, redirected standard error, closed input, and pastes with tabs and no-break spaces.
- Commands with a byte-order mark or CR LF, lengths such as `1m30` and `5M`, the largest limit through
  `export`, repeated or null settings, and catalogs as a spreadsheet saves them.
- A catalog of 2.5 million targets loaded in 2 s. Tab, `find` and a refused name each took under 1.5 s more.
