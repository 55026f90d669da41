// Fits waiting exposures into a sequence.
part proofs/plan

import ./airmass { Airmass }
import ./night { Night }
import ./search { Job, Problem, is_merge, is_preferred, max_kept, max_waiting }
import ./sequence { Exposure, Gap, Sequence }

pub type Refusal = nothing_waiting | too_many_kept | nothing_fits

pub fn Refusal.message(self) -> Text {
  match self {
    :nothing_waiting => "nothing is waiting. Use want to put an exposure on the waiting list."
    :too_many_kept => "the sequence has more than {max_kept} exposures, which is too many to plan."
    :nothing_fits => "nothing that's waiting can be placed. "
      + "With no idle time, every order breaks an airmass limit or runs into twilight."
  }
}

// `order` says where each of the sequence's exposures came from. Those that were already in it are
// numbered from 0, and then those that were waiting.
pub data Plan { sequence: Sequence, waiting: List<Exposure>, order: List<Size> }

// Whether `after` has all of `before` in its order and some of what's waiting, each once and
// unaltered. Any Sequence keeps the rules, so these are the valid results that `make` chooses from.
pub spec fn is_result(
  after: Sequence,
  order: [Size],
  before: Sequence,
  waiting: [Exposure],
) -> Bool {
  exposures = before.exposures() + waiting
  identical(after.night, before.night)
    and after.gap == before.gap
    and is_merge(order, before.slots.size, exposures.size)
    and after.slots.size == order.size
    and every i, index in order { identical(after.slots[i].exposure, exposures[index]) }
}

// The waiting exposures that aren't in the order, in their own order.
pub spec fn unplaced(waiting: [Exposure], order: [Size], kept: Size) -> [Exposure] {
  claim result.size <= waiting.size
  claim every left in result {
    any exposure in waiting { identical(left, exposure) }
  }

  last = waiting.last() else return []
  earlier = unplaced(waiting[..waiting.size - 1], order, kept)
  if any index in order { index == kept + waiting.size - 1 } { earlier } else { earlier + [last] }
}

pub spec fn total_airmass(sequence: Sequence) -> Int {
  sequence.slots.sum(slot => slot.worst.units)
}

// A job's cost is its entry in the Airmass column, in thousandths.
fn to_job(exposure: Exposure, night: Night, gap: Gap) -> Job {
  claim is_job_for(result, exposure, night, gap)

  busy = exposure.with_readouts(gap)
  track = night.track(exposure.target.j2000)
  worst = airmass.worst_by_start(exposure.limit, track, busy - gap, night.dawn)
  Job { busy, costs: worst.map(entry => entry.map(highest => u32(highest.units))) }
}

// Returns the two lists as they are once the best choice of waiting exposures has been placed.
pub fn make(before: Sequence, waiting: [Exposure]) -> Plan {
  require waiting.size <= max_waiting

  // Nothing is lost, repeated or altered, and something is placed.
  claim if succeeds {
    is_result(result.sequence, result.order, before, waiting)
      and identical(result.waiting, unplaced(waiting, result.order, before.slots.size))
      and any index in result.order { index >= before.slots.size }
  }

  // No valid result is better.
  claim if succeeds {
    every other: Sequence, order: List<Size> {
      if is_result(other, order, before, waiting) {
        is_preferred(
          result.order,
          order,
          total_airmass(other) - total_airmass(result.sequence),
          before.slots.size,
          before.slots.size + waiting.size,
        )
      }
    }
  }

  // It's refused only for a reason that's true. The 100 is README.md's limit. It's written out so
  // that a slip in `max_kept` would break this claim.
  claim (fails Refusal.nothing_waiting) == waiting.is_empty()
  claim (fails Refusal.too_many_kept) == (not waiting.is_empty() and before.slots.size > 100)
  claim if fails Refusal.nothing_fits {
    every other: Sequence, order: List<Size> {
      if is_result(other, order, before, waiting) {
        every index in order { index < before.slots.size }
      }
    }
  }

  kept = before.slots.size
  if waiting.is_empty() { fail Refusal.nothing_waiting }
  if kept > max_kept { fail Refusal.too_many_kept }

  exposures = before.exposures() + waiting
  jobs = exposures.map(exposure => to_job(exposure, before.night, before.gap))
  problem = Problem { jobs, kept }
  prove is_problem_for(problem, before, waiting)
  prove every other: Sequence, other_order: List<Size> {
    if is_result(other, other_order, before, waiting) {
      problem.allows(other_order) and problem.total_cost(other_order) == total_airmass(other)
    }
  } by {
    result_is_allowed(problem, other, other_order, before, waiting)
  }

  found = problem.best_order()

  // The sequence as it stands is one allowed order, so the search finds some order.
  proof leaving_it_is_allowed(problem, before, waiting)
  prove found is not none
  order = found else panic("the sequence is valid as it stands")
  if order.all(index => index < kept) {
    prove every other: Sequence, other_order: List<Size> {
      if is_result(other, other_order, before, waiting) {
        every placed in other_order { placed < kept }
      }
    } by {
      places_nothing(problem, order, other_order)
    }

    fail Refusal.nothing_fits
  }

  arranged = order.map(index => exposures[index])

  // An order that the search allows keeps the sequence's rules, so laying it out can't fail.
  proof allowed_order_fits(problem, order, arranged, before, waiting)
  prove sequence.fits(arranged, before.night, before.gap)
  planned = Sequence(before.night, before.gap, arranged) catch _ {
    panic("the search only starts an exposure where it fits")
  }

  prove is_result(planned, order, before, waiting)

  var left = List<Exposure>()
  for index, exposure in waiting {
    invariant identical(left, unplaced(waiting[..index], order, kept))

    prove identical(waiting[..index + 1][..index], waiting[..index])
    if not order.has(kept + index) { left.push(exposure) }
  }

  Plan { sequence: planned, waiting: left, order }
}
