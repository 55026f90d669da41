# Notes

## Rules that must always hold
1. My first exposure starts at dusk, and each later one starts exactly one readout gap after the one
   before it ends, so none overlap.
2. Every exposure stays under its airmass limit from its first second to its last.
3. My last exposure ends before morning twilight.
4. A command that's refused leaves my sequence, my waiting list and the gap exactly as they were.
5. An edit that keeps these rules is accepted, and does what I asked and nothing else.
6. The worst airmass that I'm shown is the worst of the whole exposure.
7. I never get a target that I didn't name.
8. No number of Tabs fills in anything that rules out a target that matched what I'd typed.
9. What's exported, or printed when I leave a terminal, given to a new editor for the same site,
   catalog and night, makes exactly the sequence and the waiting list that I had, with the same times.
10. `plan` loses, repeats and alters nothing. Each exposure ends up in just one of the two lists, and
    those that I'd already sequenced keep their order. It never leaves an exposure waiting that some
    valid result would place along with all the higher ones that it placed.
11. `readout` never adds, drops, reorders or alters an exposure in either list. Once it's accepted,
    every time and airmass that I'm shown is worked out with the new gap.
12. A position that's marked with another equinox is never used as J2000.
13. At a terminal, no key ends the editor without printing what I had, or silently drops a line that
    I'd already entered.

## Other rules
These are the ones that neither SPEC.md nor README.md gives.

### The night and the sky
- A night is the longest dark stretch from its date's mean solar noon to the next. A polar night is
  cut at those noons, which are still called dusk and morning twilight. If there's no darkness, the
  editor doesn't start.
- "Tonight" is the night that's under way until its morning twilight, and then the next one, whatever
  time zone the site keeps.
- Dates are from 1900 to 2199, since the formulas are fitted to the centuries around 2000.
- Times are by the site's clocks, and name their zone on a night when the clocks change.
- Airmass is the secant of the zenith angle, with no refraction, so it errs on the high side. It's
  printed rounded down to three decimals, and `plan` totals it as it's printed. An airmass equal to
  the limit is too high.
- Catalog positions are precessed to the night, and are otherwise fixed, so planets can't be planned.
- A catalog with no targets, a repeated name or heading, or a bad row is refused whole. A plain number
  isn't a position, since it could be in hours or degrees.

### Commands
- Lengths are whole seconds. An exposure ends with its last frame, so 3 frames of 60 s with a gap of
  10 s take 200 s, and the last readout may run into twilight. Nothing is allowed for slewing or
  changing filters.
- A command needs a target's whole name. A partial one is refused with suggestions, so that M3 is
  never taken for M31.
- A filter has to be one of the site's, in the same case, since r and R are different filters.
- `want` is read, checked and completed as `add` is, and allows repeats.
- `find` gives the 20 best matches, and a whole name's own target comes first, as it does for Tab.
- The waiting list is always printed by `want`, `unwant` and `plan`. Otherwise it's printed only by
  `show`, `readout` and `export`, and only if anything is waiting.
- `export` has a `readout` line before the `add` lines if the gap isn't the site's. If something that's
  waiting can't start with that gap, the `want` lines come first, after `readout 0`.
- Blank lines and lines that begin with # are skipped. Each line of a paste is a command of its own.
- Refusals go to standard output with the other replies.

### At a terminal
- **Tab** always does what a first Tab would on that line, for commands' names too. So does Shift-Tab
  straight after a Tab, though otherwise it does nothing. Any other key closes the list. Once a line
  has a whole name and a filter, Tab only offers names that begin with both. If filling those in would
  rule out another match, the line stays, and that match is listed after them.
- **Keys** that are typed while the editor is starting, or running a command or a paste, take effect
  when that's done, even Ctrl-C, Ctrl-D and Ctrl-Z. Ctrl-C drops the line that's being typed, and
  without the prompt, so do `Ctrl-\` and Ctrl-Z.
- **Leaving** by `quit` or Ctrl-D asks nothing, and prints the export even straight after an `export`.
  With piped commands it prints nothing. After SIGTERM or SIGHUP, lines that haven't begun aren't run.
  The editor then has 10 seconds to print the export, and ends without it if the output is stuck.
- History lasts for one session.
- When the output goes through another program, such as tee, every line starts at the screen's left
  edge, and that program gets the replies as plain text.
