# Notes

## Open questions
- **Is there a readout between the frames of one exposure?** The spec puts the gap between
  exposures, and doesn't say what a count does to the time. A camera has to read out every frame, so
  3 frames of 60 s with a gap of 10 s take 200 s here. The last frame's readout may run into
  twilight.
- **Where does an exposure's airmass limit come from?** The spec says "its limit", but doesn't list
  one among an exposure's parts. Here each exposure has its own, which is the site's unless the
  observer gives another.
- **Which twilight?** Astronomical, with the Sun 18° below the horizon, unless the site says
  otherwise.
- **Are whole seconds enough?** Lengths and the gap are whole seconds, so a frame of 0.5 s can't be
  planned.
- **Should case and spaces count in a name?** They don't, so that `ngc891` works. But if the catalog
  has only MU Cep, then `add mu Cep` plans that star, which is a different one. The table shows the
  catalog's spelling.
- **Should leaving ask first?** `quit` and Ctrl-D end the editor at once, and a sequence that wasn't
  exported has to be typed again.
- **Should a polar night be cut at noon?** It is here, and the cut is called dusk and morning twilight
  although the sky is still dark.
- **Should Tab look past its 20 best matches?** It fills in what those share. So with a full NGC
  catalog, `add N` becomes `add NGC`, even if the North America Nebula is listed too.

## Rules that must always hold
1. My first exposure starts at dusk, and each later one starts exactly one readout gap after the one
   before it ends, so none overlap.
2. Every exposure stays under its airmass limit from its first second to its last.
3. My last exposure ends before morning twilight.
4. An edit that's refused leaves my sequence exactly as it was.
5. An edit that keeps these rules is accepted, and does what I asked and nothing else.
6. The worst airmass that I'm shown is the worst of the whole exposure.
7. I never get a target that I didn't name.

## Other rules
- Airmass is the secant of the zenith angle, with no refraction, so it errs on the high side. It's
  printed rounded down to three decimals. An airmass equal to the limit is too high.
- Catalog positions are precessed to the night, and are otherwise fixed, so planets can't be planned.
  Nothing is allowed for the Moon, slewing or changing filters.
- A night is the longest dark stretch from its date's mean solar noon to the next. A polar night is
  cut at those noons. If there's no darkness, the editor doesn't start.
- "Tonight" is the night that's under way until its morning twilight, and then the next one, whatever
  time zone the site keeps. Even in the middle of a night, the sequence starts at dusk.
- Dates are from 1900 to 2199, since the formulas are fitted to the centuries around 2000.
- Times are by the site's clocks, and name their zone on a night when the clocks change.
- A command needs a target's whole name. Case and spaces don't count, but where two names differ only
  in those, each has to be typed exactly. A partial name is refused with suggestions, so that M3 is
  never taken for M31.
- A filter has to be one of the site's, in the same case, since r and R are different filters.
- A catalog with no targets, a repeated name or heading, or a bad row is refused whole. A plain number
  isn't a position, since it could be in hours or degrees. Other columns are ignored.
- Tab and `find` give the 20 best matches. A whole name's own target comes first.
- Once a line has a whole name and a filter, Tab only offers names that begin with both.
- Blank lines and lines that begin with # are skipped. Each line of a paste is a command of its own.
- Refusals go to standard output with the other replies, and later lines still run.
- At a terminal, Ctrl-C drops the line that's being typed. It never ends the editor, or stops a
  command or a paste that's already running. History lasts for one session.
