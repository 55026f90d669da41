// A night's exposures, back to back from dusk. Only this module can make or change a Sequence.
import ./airmass { Airmass, Window }
import ./night { Night, Second, day_seconds }
import ./sky

// Nothing larger could fit in a night.
pub type Count = Int where 1 <= it <= day_seconds, "must be from 1 to 86400"
pub type Length = Int where 1 <= it <= day_seconds, "must be from 1 to 86400"
pub type Gap = Int where 0 <= it <= day_seconds, "must be from 0 to 86400"

pub data Target { name: Text, j2000: sky.Position }

// `count` frames of `length` seconds each.
pub data Exposure {
  target: Target,
  filter: Text,
  count: Count,
  length: Length,
  limit: airmass.Limit,
}

// How long it keeps the camera busy, counting the last frame's readout.
pub fn Exposure.with_readouts(self, gap: Gap) -> Int { @count * (@length + gap) }

// An exposure with its times, and its highest airmass between them.
pub data Slot { exposure: Exposure, start: Second, end: Second, worst: Airmass }

// Indexes count from 0. After a move, the exposure is at index `to`.
pub type Edit = insert(at: Size, Exposure) | move(from: Size, to: Size) | delete(at: Size)

// `end` and `second` are times in the sequence that the edit would have made. `end` is when all of
// it would end, which may be several exposures after the first to reach twilight.
pub type Refusal =
  | no_such_index(Size)
  | past_twilight(index: Size, Exposure, end: Int)
  | too_low(index: Size, Exposure, second: Second)

// From the start of the first frame to the end of the last, with a readout between each two.
pub spec fn duration(exposure: Exposure, gap: Gap) -> Int {
  exposure.count * exposure.length + (exposure.count - 1) * gap
}

spec fn is_back_to_back(slots: [Slot], gap: Gap) -> Bool {
  (slots.is_empty() or slots[0].start == 0)
    and (every i in 1..slots.size { slots[i].start == slots[i - 1].end + gap })
    and (every slot in slots { slot.end == slot.start + duration(slot.exposure, gap) })
}

spec fn is_well_placed(slot: Slot, night: Night) -> Bool {
  track = night.track(slot.exposure.target.j2000)
  airmass.stays_under(slot.exposure.limit, track, slot.start, slot.end)
    and airmass.is_worst(slot.worst, track, slot.start, slot.end)
}

pub type Sequence {
  pub readonly night: Night,
  pub readonly gap: Gap,
  pub readonly slots: List<Slot>,
}
  claim is_back_to_back(@slots, @gap)
  claim every slot in @slots { is_well_placed(slot, @night) }
  claim every slot in @slots { slot.end < @night.dawn }

// When the exposure at this index would start.
pub spec fn start_of(exposures: [Exposure], index: Int, gap: Gap) -> Int {
  exposures[..index].sum(exposure => duration(exposure, gap) + gap)
}

pub spec fn fits_at(exposure: Exposure, start: Int, night: Night, gap: Gap) -> Bool {
  end = start + duration(exposure, gap)
  0 <= start <= end < night.dawn
    and airmass.stays_under(exposure.limit, night.track(exposure.target.j2000), start, end)
}

pub spec fn fits(exposures: [Exposure], night: Night, gap: Gap) -> Bool {
  every i, exposure in exposures { fits_at(exposure, start_of(exposures, i, gap), night, gap) }
}

pub spec fn Exposure.can_start(self, night: Night, gap: Gap) -> Bool {
  opaque
  any start in 0..night.dawn { fits_at(self, start, night, gap) }
}

proof fn has_a_start(exposure: Exposure, start: Int, night: Night, gap: Gap) {
  require fits_at(exposure, start, night, gap)
  claim exposure.can_start(night, gap)

  prove any second in 0..night.dawn { fits_at(exposure, second, night, gap) }
}

// From the same start it ends no later, so it only takes seconds that were already good.
pub proof fn can_start_with_no_gap(exposure: Exposure, night: Night, gap: Gap) {
  require exposure.can_start(night, gap)
  claim exposure.can_start(night, 0)
}

// Returns each stretch of seconds at which the exposure could start, whatever else is planned.
pub fn Exposure.start_times(self, night: Night, gap: Gap) -> List<Window> {
  claim every start in 0..night.dawn {
    fits_at(self, start, night, gap) == any window in result { window.has(start) }
  }

  claim every window in result { window.first <= window.last < night.dawn }
  claim airmass.are_apart(result)
  claim result.is_empty() != @can_start(night, gap)

  span = @with_readouts(gap) - gap
  track = night.track(@target.j2000)
  windows = airmass.windows(@limit, track, night.dawn)
  proof airmass.none_ends_early(windows, @limit, track, night.dawn)
  prove span == duration(self, gap)

  var starts = List<Window>()
  for i, window in windows {
    invariant airmass.are_apart(starts)
    invariant every found in starts { found.first <= found.last and found.last + span < night.dawn }
    invariant every found in starts { i > 0 and found.last <= windows[i - 1].last }
    invariant every found in starts {
      airmass.stays_under(@limit, track, found.first, found.last + span)
    }

    invariant every done in windows[..i] {
      if done.last - span >= done.first {
        any found in starts { found.first == done.first and found.last == done.last - span }
      }
    }

    if window.last - span >= window.first {
      starts.push(Window { ..window, last: window.last - span })
    }
  }

  prove every start in 0..night.dawn {
    if fits_at(self, start, night, gap) {
      any found in starts { found.has(start) }
    }
  } by {
    prove airmass.is_under(@limit, track, start)
    prove every window in windows {
      if window.has(start) { start + span <= window.last }
    }
  }

  prove starts.is_empty() or @can_start(night, gap) by {
    if not starts.is_empty() { has_a_start(self, starts[0].first, night, gap) }
  }

  starts
}

// Lays the exposures out from dusk, or fails with the first one that doesn't fit.
pub fn Sequence.new(night: Night, gap: Gap, exposures: [Exposure]) -> Sequence {
  claim succeeds == fits(exposures, night, gap)
  claim if succeeds {
    identical(result.slots.map(slot => slot.exposure), exposures)
      and identical(result.night, night)
      and result.gap == gap
  }

  // What a refusal tells the observer is true of the sequence that was asked for.
  claim if fails Refusal.past_twilight(index, exposure, end) {
    index < exposures.size
      and identical(exposure, exposures[index])
      and start_of(exposures, index, gap) + duration(exposure, gap) >= night.dawn
      and end == start_of(exposures, exposures.size, gap) - gap
  }

  claim if fails Refusal.too_low(index, exposure, second) {
    index < exposures.size
      and identical(exposure, exposures[index])
      and 0 <= second - start_of(exposures, index, gap) <= duration(exposure, gap)
      and not airmass.is_under(exposure.limit, night.track(exposure.target.j2000), second)
  }

  var slots = List<Slot>(), start = 0
  for index, exposure in exposures {
    end = start + exposure.with_readouts(gap) - gap
    if end >= night.dawn {
      last_end = exposures.sum(planned => planned.with_readouts(gap)) - gap
      fail Refusal.past_twilight(index, exposure, last_end)
    }

    match airmass.check(exposure.limit, night.track(exposure.target.j2000), start, end) {
      :worst(worst) => slots.push(Slot { exposure, start, end, worst })
      :too_low(second) => fail Refusal.too_low(index, exposure, second)
    }

    start = end + gap
  }

  Sequence { night, gap, slots }
}

pub fn Sequence.exposures(self) -> List<Exposure> { @slots.map(slot => slot.exposure) }

spec fn is_in_range(change: Edit, size: Int) -> Bool {
  match change {
    :insert(at, _) => at <= size
    :move(from, to) => from < size and to < size
    :delete(at) => at < size
  }
}

pub spec fn edited(exposures: [Exposure], change: Edit) -> [Exposure] {
  if not is_in_range(change, exposures.size) { return exposures }
  match change {
    :insert(at, exposure) => exposures[..at] + [exposure] + exposures[at..]
    :move(from, to) => {
      others = exposures.without(from)
      others[..to] + [exposures[from]] + others[to..]
    }
    :delete(at) => exposures.without(at)
  }
}

fn rearrange(edit exposures: List<Exposure>, change: Edit) {
  claim succeeds == is_in_range(change, old exposures.size)
  claim identical(exposures, edited(old exposures, change))

  match change {
    :insert(at, exposure) => {
      if at > exposures.size { fail Refusal.no_such_index(at) }
      exposures.insert(at, exposure)
    }
    :move(from, to) => {
      if from >= exposures.size { fail Refusal.no_such_index(from) }
      if to >= exposures.size { fail Refusal.no_such_index(to) }
      moved = exposures.remove(from)
      exposures.insert(to, moved)
    }
    :delete(at) => {
      if at >= exposures.size { fail Refusal.no_such_index(at) }
      _ = exposures.remove(at)
    }
  }
}

// Whether the edit's positions exist, and its result keeps the rules.
pub spec fn Sequence.allows(self, change: Edit) -> Bool {
  is_in_range(change, @slots.size) and fits(edited(@exposures(), change), @night, @gap)
}

// Even a deletion can be refused, since it pulls later exposures to before their targets rise.
pub fn Sequence.apply(edit self, change: Edit) {
  claim succeeds == (old self).allows(change)
  claim if succeeds { identical(@exposures(), edited(old @exposures(), change)) }
  claim if fails { identical(self, old self) }
  claim identical(@night, old @night) and @gap == old @gap

  var exposures = @exposures()
  rearrange(edit exposures, change)
  self = Sequence(@night, @gap, exposures)
}

// The telescope is never asked for two exposures at once, whichever two they are.
pub proof fn none_overlap(sequence: Sequence, earlier: Size, later: Size) {
  require earlier < later < sequence.slots.size
  claim sequence.slots[earlier].end + sequence.gap <= sequence.slots[later].start

  if earlier < later - 1 { none_overlap(sequence, earlier, later - 1) }
}
