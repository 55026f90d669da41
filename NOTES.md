# Notes

## Open questions
None.

## Rules that must always hold
1. My first exposure starts at dusk, and each later one starts exactly one readout gap after the one
   before it ends, so none overlap.
2. Every exposure stays under its airmass limit from its first second to its last.
3. My last exposure ends before morning twilight.
4. A command that's refused leaves my sequence, my waiting list and the gap exactly as they were.
5. An edit that keeps these rules is accepted, and does what I asked and nothing else.
6. The worst airmass that I'm shown is the worst of the whole exposure.
7. I never get a target that I didn't name.
8. No number of Tabs fills in anything that rules out a target that matched what I'd typed.
9. What's exported, or printed when I leave a terminal, given to a new editor for the same site,
   catalog and night, makes exactly the sequence and the waiting list that I had, with the same times.
10. `plan` never leaves an exposure waiting that some valid result would place along with all the
    higher ones that it placed.
11. `plan` loses, repeats and alters nothing. Each exposure ends up in just one of the two lists, and
    those that I'd already sequenced keep their order.
12. Once `readout` is accepted, every time and airmass that I'm shown is worked out with the new gap.
13. `readout` never adds, drops, reorders or alters an exposure in either list.
14. A position that's marked with another equinox is never used as J2000.
15. At a terminal, no key ends the editor without printing what I had, or silently drops a line that
    I'd already entered.

## Other rules
- There's a readout between the frames of one exposure, so 3 frames of 60 s with a gap of 10 s take
  200 s. The last frame's readout may run into twilight.
- Each exposure has its own airmass limit, which is the site's unless the observer gives another.
- Twilight is when the Sun is 18° below the horizon, unless the site says otherwise.
- Lengths and the gap are whole seconds.
- A `readout` that leaves a waiting exposure no time to start is accepted. That exposure goes on
  waiting, and shows `not tonight`.
- `export` has a `readout` line before the `add` lines if the gap isn't the site's. If something that's
  waiting can't start with that gap, the `want` lines come first, after `readout 0`.
- Airmass is the secant of the zenith angle, with no refraction, so it errs on the high side. It's
  printed rounded down to three decimals. An airmass equal to the limit is too high.
- Catalog positions are precessed to the night, and are otherwise fixed, so planets can't be planned.
  Nothing is allowed for slewing or changing filters.
- A night is the longest dark stretch from its date's mean solar noon to the next. A polar night is
  cut at those noons, which are still called dusk and morning twilight. If there's no darkness, the
  editor doesn't start.
- A longitude with the wrong sign is accepted, since it can't always be told from a right one.
- "Tonight" is the night that's under way until its morning twilight, and then the next one, whatever
  time zone the site keeps.
- Dates are from 1900 to 2199, since the formulas are fitted to the centuries around 2000.
- Times are by the site's clocks, and name their zone on a night when the clocks change.
- A command needs a target's whole name. Case and spaces count only where they tell two of the
  catalog's targets apart, and then each has to be typed exactly. A partial name is refused with
  suggestions, so that M3 is never taken for M31.
- A filter has to be one of the site's, in the same case, since r and R are different filters.
- A catalog with no targets, a repeated name or heading, or a bad row is refused whole. A plain number
  isn't a position, since it could be in hours or degrees.
- `find` gives the 20 best matches. A whole name's own target comes first, as it does for Tab.
- Tab completes a single match in full. Of several, it fills in only a beginning that they all share,
  however many they are. Otherwise the line stays, and it lists at most 20, with the best first.
- Every Tab does what a first Tab would on that line, for commands' names too. Shift-Tab does the same
  straight after a Tab, and otherwise nothing. Any other key closes the list.
- Once a line has a whole name and a filter, Tab only offers names that begin with both. If filling
  those in would rule out another match, the line stays, and that match is listed after them.
- `want` is read, checked and completed as `add` is, and allows repeats.
- `plan` totals the airmasses as they're printed, so a difference that isn't shown is a tie.
- What `plan` doesn't place goes on waiting, in its order. `delete` doesn't send an exposure back.
- `want`, `unwant` and `plan` always print the waiting list, and `show`, `readout` and `export` do if
  anything is waiting. `add`, `insert`, `move` and `delete` neither change nor print it.
- Blank lines and lines that begin with # are skipped. Each line of a paste is a command of its own.
- Refusals go to standard output with the other replies.
- At a terminal, Ctrl-C drops the line that's being typed, and never stops a command or a paste that's
  already running. Without the prompt, `Ctrl-\` and Ctrl-Z drop that line too. History lasts for one
  session.
- At any terminal, keys that are typed while a command or a paste is running, Ctrl-D and Ctrl-Z among
  them, take effect when it's done.
- Keys that are typed while the editor is starting take effect when it has started, so Ctrl-C doesn't
  stop a slow start. At the prompt, a Ctrl-Space that can't be told from Ctrl-D is taken for one. That's
  only if it's typed while the editor is suspended, or on an unfinished line before it's run.
- At any terminal, `quit` and Ctrl-D ask nothing. Unless both lists are empty, they first print what
  `export` would, even straight after an export. With piped commands they print nothing.
- At a terminal, lines that haven't begun aren't run after SIGTERM or SIGHUP. The editor has 10 seconds
  to print the export, and ends without it if the output is stuck.
- A dumb terminal exits with 0 as any other does, even after a refusal.
- When the output goes through another program, such as tee, every line starts at the screen's left
  edge, and that program gets the replies as plain text.
