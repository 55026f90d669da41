// How much air a target is seen through, compared with looking straight up.
import ./night { Second }
import ./sky { Track }

pub type Airmass = Decimal(3)

// No target is ever under an airmass of 1.
pub type Limit = Airmass where it > 1, "must be above 1"

// Nearer the horizon than this, which is 0.2 arcseconds, a target counts as set.
const lowest_sine = 1e-6

// Returns the secant of the zenith angle, or none if the target isn't above the horizon. It's
// rounded down, so that it's under a limit just when the unrounded number is.
fn from_sine(sine: F64) -> Airmass? {
  claim if sine <= 0.0 { result is none }
  claim if result is some(airmass) { airmass >= 1 }
  claim if lowest_sine <= sine <= 1.0 {
    result is some(airmass) and F64(airmass.units) <= 1000.0 / sine < F64(airmass.units) + 1.0
  }

  if sine < lowest_sine { return none }
  thousandths = (1000.0 / sine).floor().to_int() else panic("a track's sines are finite")

  // At the zenith, rounding can take a sine just past 1.
  Airmass.units(max(thousandths, 1000))
}

pub fn at(track: Track, second: Int) -> Airmass? { from_sine(track.sine_of_altitude(second)) }

pub spec fn is_under(limit: Airmass, track: Track, second: Second) -> Bool {
  at(track, second) is some(airmass) and airmass < limit
}

pub spec fn stays_under(limit: Airmass, track: Track, first: Second, last: Second) -> Bool {
  every second in first..=last { is_under(limit, track, second) }
}

pub spec fn is_worst(worst: Airmass, track: Track, first: Second, last: Second) -> Bool {
  (every second in first..=last { at(track, second) is some(airmass) and airmass <= worst })
    and (any second in first..=last { at(track, second) == worst })
}

// `too_low` has the first second at which the target isn't under the limit.
pub type Verdict = worst(Airmass) | too_low(Second)

// Looks at every second from `first` to `last`. The two ends aren't enough, since a target that
// passes beneath the pole is lowest in between.
pub fn check(limit: Airmass, track: Track, first: Second, last: Second) -> Verdict {
  require first <= last

  claim (result is :worst(_)) == stays_under(limit, track, first, last)
  claim if result is :worst(worst) { is_worst(worst, track, first, last) }
  claim if result is :too_low(second) {
    first <= second <= last
      and not is_under(limit, track, second)
      and every earlier in first..second { is_under(limit, track, earlier) }
  }

  var worst = at(track, first) else return :too_low(first)
  for second in first..last + 1 {
    airmass = at(track, second) else return :too_low(second)
    if airmass >= limit { return :too_low(second) }
    worst = max(worst, airmass)
  }

  :worst(worst)
}

// Whether this is the worst airmass from `first` to `last`, or none for a target that's too low.
pub spec fn is_verdict(
  worst: Airmass?,
  limit: Airmass,
  track: Track,
  first: Second,
  last: Second,
) -> Bool {
  match worst {
    some(highest) => highest < limit
      and stays_under(limit, track, first, last)
      and is_worst(highest, track, first, last)
    none => not stays_under(limit, track, first, last)
  }
}

fn if_under(limit: Airmass, airmass: Airmass) -> Airmass? {
  if airmass < limit { airmass } else { none }
}

// Returns the worst airmass over `span` seconds from each start that lets them finish before `end`.
// It's none where the target doesn't stay under the limit. This is what `check` finds, in about
// log2(span) steps for each start.
pub fn worst_by_start(limit: Airmass, track: Track, span: Size, end: Second) -> List<Airmass?> {
  claim result.size == max(end - span, 0)
  claim every start, worst in result { is_verdict(worst, limit, track, start, start + span) }

  if span >= end { return [] }

  // Each entry covers its own second and the `covered` after it. The limit stands for "too low".
  var worst = List.filled_by(end, second => min(at(track, second) else limit, limit)), covered = 0
  while covered < span {
    invariant 0 <= covered <= span and worst.size == end - covered
    invariant every start, entry in worst {
      is_verdict(if_under(limit, entry), limit, track, start, start + covered)
    }

    step = min(covered + 1, span - covered)

    worst = List.filled_by(worst.size - step, start => max(worst[start], worst[start + step]))
    covered += step
  }

  worst.map(airmass => if_under(limit, airmass))
}

pub data Window { first: Second, last: Second }

pub spec fn Window.has(self, second: Int) -> Bool { @first <= second <= @last }

// Whether the windows have just the seconds before `end` at which the target is under the limit.
pub spec fn are_exact(found: [Window], limit: Airmass, track: Track, end: Second) -> Bool {
  (every window in found {
    window.first <= window.last < end and stays_under(limit, track, window.first, window.last)
  })
    and every second in 0..end {
      if is_under(limit, track, second) {
        any window in found { window.has(second) }
      }
    }
}

// Whether the windows are in order, and no two could be joined.
pub spec fn are_apart(found: [Window]) -> Bool {
  every i in 1..found.size { found[i - 1].last + 1 < found[i].first }
}

// Returns each stretch before `end` in which the target is under the limit.
pub fn windows(limit: Airmass, track: Track, end: Second) -> List<Window> {
  claim are_exact(result, limit, track, end) and are_apart(result)

  var found = List<Window>()
  for second in 0..end {
    if not (at(track, second) is some(airmass) and airmass < limit) { continue }

    if edit found.last() is some(open) and open.last == second - 1 {
      open.last = second
    } else {
      found.push(Window { first: second, last: second })
    }
  }

  found
}

proof fn any_two_are_apart(found: [Window], earlier: Size, later: Size) {
  require are_apart(found) and every window in found { window.first <= window.last }
  require earlier < later < found.size
  claim found[earlier].last + 1 < found[later].first

  if earlier < later - 1 { any_two_are_apart(found, earlier, later - 1) }
}

// A window is only ever ended by `end`, or by the target being too low.
pub proof fn none_ends_early(found: [Window], limit: Airmass, track: Track, end: Second) {
  require are_exact(found, limit, track, end) and are_apart(found)
  claim every window in found {
    window.last + 1 == end or not is_under(limit, track, window.last + 1)
  }

  prove every i, window in found {
    every j, other in found { not other.has(window.last + 1) }
  } by {
    if i < j { any_two_are_apart(found, i, j) }
  }
}
