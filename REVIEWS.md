# Reviews

## 2027-01-07, at 8a6a1e7
One bug, in Tab. I found no wrong time or airmass, no panic, and no command that loses an exposure.

### Bug: a second Tab fills in a target that wasn't typed
- **Input.** At a terminal, with the example site, a catalog of TOI-1000 to TOI-5999 and
  `--date 2027-01-07`, type `add TOI-2` and press Tab twice, as bash users do to see the choices.
- **The right answer.** The line stays `add TOI-2`. Rule 8 in NOTES.md says that Tab never fills in
  anything that rules out a match, and README.md says that it fills in only what all the matches share.
- **What it did.** The first Tab listed 20 names. The second made the line `add TOI-2000`, which rules
  out 999 matches. Typing `V 1 60` and Enter then added TOI-2000. With the example catalog,
  `add ngc 2` and two Tabs gives `add NGC 253`, and rules out NGC 2403.

The name is highlighted in the list, more Tabs go on through it, and Esc puts the line back. No page
mentions any of that. If the owner wants to choose from the list this way, rule 8 needs an exception.

### For the owner to decide
I tried each of these. None breaks a written rule, but each could hurt an observer.
- **Both lists are lost if the editor is ended from outside.** SIGHUP, which a dropped SSH connection
  sends, and SIGTERM end it without printing the export. So does `Ctrl-\` at a dumb terminal or with
  `| tee -i log`, where it prints a stack trace. At the prompt that key does nothing.
- **A file that's cut short in its last number is accepted.** Without its last five bytes, the example
  catalog has Vega at `+38:4`, which is 0.7° too far south. An exported `add M31 V 4 600 under 1.500`
  that's cut to `add M31 V 4 60` gives 60 s frames with the site's limit.
- **Nothing is allowed for the Moon, slewing or changing filters.** `find m44` on 2027-01-22 gives
  nearly nine hours, with no word of the full Moon beside it.
- **`readout` can leave a waiting exposure with no time to start,** which is the question in NOTES.md.
  After `readout 5`, `want NGC 253 V 30 30` and `readout 20`, it shows `not tonight`, and is still exported.
- **A Ctrl-D that's typed before the first prompt is lost,** though the lines typed ahead of it run.
- **Already settled by the owner, and unchanged:** `add mu Cep` plans MU Cep if only that one is listed,
  a longitude with the wrong sign shifts every time (dusk at 04:12:03 at Kitt Peak), and a polar night
  is cut at noon.

### What I tried
- 233 nights at 13 sites, each with 50 random commands, including `want`, `plan` and `readout`. They had
  clock changes, the date line, polar nights and dates up to 2150. The times and airmasses of all 1,093
  final rows matched a separate calculation, and every export made both lists again. For Casablanca I
  had to give that calculation the program's UTC offset, since its zone data was older (2025b to 2026f).
- The edges of counts, lengths, limits, gaps, positions, dates and the site's settings. Catalogs with a
  byte-order mark, stray quotes, odd headings, and names that look like commands or like each other.
- Bad UTF-8, a line of 3 MB, files through a link or a pipe, a full disk, and the editor piped into itself.
- In tmux: Tab with Greek, accented and Chinese names, history, pastes, typing ahead, Ctrl-C, Ctrl-Z,
  a tiny window, a dumb terminal and tee.
- Sizes: a paste of 1,300 exposures took 2 s, 5,000 piped ones 8 s, and `plan` with 16 among 100 took 0.5 s.
