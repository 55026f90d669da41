# Notes

## Open questions
- **Is there a readout between the frames of one exposure?** The spec puts the gap between
  exposures, and doesn't say what a count does to the time. A camera has to read out every frame, so
  3 frames of 60 s with a gap of 10 s take 200 s here. The last frame's readout may run into
  twilight.
- **Where does an exposure's airmass limit come from?** The spec says "its limit", but doesn't list
  one among an exposure's parts. Here each exposure has its own, which is the site's unless the
  observer gives another.
- **Which twilight?** Astronomical, with the Sun 18° below the horizon, unless the site says
  otherwise.
- **Are whole seconds enough?** Lengths and the gap are whole seconds, so a frame of 0.5 s can't be
  planned.

## Rules that must always hold
1. My first exposure starts at dusk, and each later one starts exactly one readout gap after the one
   before it ends, so none overlap.
2. Every exposure stays under its airmass limit from its first second to its last.
3. My last exposure ends before morning twilight.
4. An edit that's refused leaves my sequence exactly as it was.
5. An edit that keeps these rules is accepted, and does what I asked and nothing else.
6. The worst airmass that I'm shown is the worst of the whole exposure.
7. I never get a target that I didn't name.
