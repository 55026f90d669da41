// Fits waiting exposures into a sequence.
import ./airmass
import ./night { Night }
import ./search { Job, Problem, max_kept, max_waiting }
import ./sequence { Exposure, Gap, Sequence }

pub type Refusal = nothing_waiting | too_many_kept | nothing_fits

pub fn Refusal.message(self) -> Text {
  match self {
    :nothing_waiting => "nothing is waiting. Use want to put an exposure on the waiting list."
    :too_many_kept => "the sequence has more than {max_kept} exposures, which is too many to plan."
    :nothing_fits => "nothing that's waiting can be placed. "
      + "With no idle time, every order breaks an airmass limit or runs into twilight."
  }
}

pub data Plan { sequence: Sequence, waiting: List<Exposure> }

// A job's cost is its entry in the Airmass column, in thousandths.
fn to_job(exposure: Exposure, night: Night, gap: Gap) -> Job {
  busy = exposure.with_readouts(gap)
  track = night.track(exposure.target.j2000)
  worst = airmass.worst_by_start(exposure.limit, track, busy - gap, night.dawn)
  Job { busy, costs: worst.map(entry => entry.map(highest => u32(highest.units))) }
}

// Returns the two lists as they are once the best choice of waiting exposures has been placed.
pub fn make(before: Sequence, waiting: [Exposure]) -> Plan {
  require waiting.size <= max_waiting

  kept = before.slots.size
  if waiting.is_empty() { fail Refusal.nothing_waiting }
  if kept > max_kept { fail Refusal.too_many_kept }

  exposures = before.exposures() + waiting
  jobs = exposures.map(exposure => to_job(exposure, before.night, before.gap))
  order = Problem { jobs, kept }.best_order() else panic("the sequence is valid as it stands")
  if order.size == kept { fail Refusal.nothing_fits }

  planned = Sequence(before.night, before.gap, order.map(index => exposures[index])) catch _ {
    panic("the search only starts an exposure where it fits")
  }

  var left = List<Exposure>()
  for index, exposure in waiting {
    if not order.has(kept + index) { left.push(exposure) }
  }

  Plan { sequence: planned, waiting: left }
}
