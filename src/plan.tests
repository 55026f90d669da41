import random
import ./fixtures { equator_night, past_meridian }
import ./sequence { Target }

// Near airmass 2, a star's airmass there changes by 0.001 in about 4 s.
const two_minutes = equator_night(120)

// How far past the meridian each star is at dusk. Two rise in the night, and two set.
const hour_angles: List<F64> = [-60.25, -60.05, -59.0, 0.0, 59.0, 59.7, 59.9]

// Its name is its index in the two lists together, so that no two are the same.
fn drawn_exposure(edit rng: random.Rng, index: Size) -> Exposure {
  j2000 = past_meridian(hour_angles[rng.below(hour_angles.size)])
  Exposure {
    target: Target { name: "{index}", j2000 },
    filter: "V",
    count: 1 + rng.below(2),
    length: 1 + rng.below(24),
    limit: if rng.below(3) == 0 { 2.01 } else { 2.0 },
  }
}

// A slow model: every valid sequence that begins with `start`, and goes on with all that's `kept`.
// They come in the order that breaks a tie: where two first differ, a kept exposure comes first, or
// else the one that's higher on the waiting list.
fn results(start: Sequence, kept: [Exposure], waiting: [Exposure]) -> List<Sequence> {
  var found: List<Sequence> = if kept.is_empty() { [start] } else { [] }
  for i, next in kept.first_items(1) + waiting {
    longer = Sequence(start.night, start.gap, start.exposures() + [next]) catch _ { continue }
    rest = if i == 0 and not kept.is_empty() { kept[1..] } else { kept }
    found.append(results(longer, rest, waiting.filter(other => other != next)))
  }

  found
}

fn model(before: Sequence, waiting: [Exposure]) -> Sequence {
  var left = results(Sequence(before.night, before.gap, []), before.exposures(), waiting)
  for exposure in waiting {
    placing = left.filter(result => result.exposures().has(exposure))
    if not placing.is_empty() { left = placing }
  }

  left.min_by(result => result.slots.sum(slot => slot.worst.units)) else panic("`before` is one")
}

test "the plan is the one that's found by laying out every order" (seed: u32) {
  var rng = random.new(seed)
  for gap in [0, 1, 7] {
    var before = Sequence(two_minutes, gap, []), waiting = List<Exposure>()
    for _ in 0..rng.below(5) {
      before.apply(
        :insert(before.slots.size, drawn_exposure(edit rng, before.slots.size))
      ) catch _ {}
    }

    for i in 0..1 + rng.below(5) {
      waiting.push(drawn_exposure(edit rng, before.slots.size + i))
    }

    expected = model(before, waiting)
    if expected.slots == before.slots {
      expect make(before, waiting) fails Refusal.nothing_fits
    } else {
      planned = make(before, waiting)
      expect planned.sequence.slots == expected.slots
      expect planned.waiting == waiting.filter(exposure => not expected.exposures().has(exposure))
    }
  }
}

fn overhead(length: sequence.Length) -> Exposure {
  j2000 = past_meridian(0.0)
  Exposure { target: Target { name: "Z", j2000 }, filter: "V", count: 1, length, limit: 2.0 }
}

test "a sequence of 100 exposures can be planned, and one of 101 can't" {
  hundred = Sequence(two_minutes, 0, List.filled(100, overhead(1)))
  longer = make(hundred, [overhead(1)]).sequence
  expect longer.slots.size == 101
  expect make(longer, [overhead(1)]) fails Refusal.too_many_kept
}

test "a planned exposure may end a second before twilight, with its readout after it" {
  before = Sequence(two_minutes, 10, [overhead(50)])
  expect make(before, [overhead(60), overhead(59)]).waiting == [overhead(60)]
}

test "of several exposures that are the same, those that don't fit go on waiting" {
  planned = make(Sequence(two_minutes, 0, [overhead(50)]), List.filled(3, overhead(50)))
  expect planned.sequence.slots.size == 2 and planned.waiting == [overhead(50), overhead(50)]
}
