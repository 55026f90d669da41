// Why the search's orders are just the valid results, and their costs are the Airmass column.
part of plan

spec fn is_job_for(job: Job, exposure: Exposure, night: Night, gap: Gap) -> Bool {
  opaque
  span = sequence.duration(exposure, gap)
  track = night.track(exposure.target.j2000)
  job.busy == span + gap
    and job.costs.size == max(night.dawn - span, 0)
    and every start, cost in job.costs {
      airmass.is_verdict(
        cost.map(units => Airmass.units(units)),
        exposure.limit,
        track,
        start,
        start + span,
      )
    }
}

spec fn is_problem_for(problem: Problem, before: Sequence, waiting: [Exposure]) -> Bool {
  exposures = before.exposures() + waiting
  problem.kept == before.slots.size
    and problem.jobs.size == exposures.size
    and every i, job in problem.jobs { is_job_for(job, exposures[i], before.night, before.gap) }
}

proof fn slot_has_cost(job: Job, after: Sequence, i: Size) {
  require i < after.slots.size and is_job_for(job, after.slots[i].exposure, after.night, after.gap)
  claim job.busy == after.slots[i].end + after.gap - after.slots[i].start
  claim after.slots[i].start < job.costs.size
    and job.costs[after.slots[i].start] is some(cost)
    and cost == after.slots[i].worst.units
}

proof fn prefix_agrees(problem: Problem, after: Sequence, order: [Size], size: Size) {
  require size <= order.size == after.slots.size
  require every i, index in order {
    index < problem.jobs.size
      and is_job_for(problem.jobs[index], after.slots[i].exposure, after.night, after.gap)
  }

  claim if size < order.size { problem.time(order[..size]) == after.slots[size].start }
  claim problem.total_cost(order[..size]) == after.slots[..size].sum(slot => slot.worst.units)

  if size > 0 {
    last = size - 1
    prefix_agrees(problem, after, order, last)
    slot_has_cost(problem.jobs[order[last]], after, last)
  }
}

proof fn result_is_allowed(
  problem: Problem,
  after: Sequence,
  order: [Size],
  before: Sequence,
  waiting: [Exposure],
) {
  require is_problem_for(problem, before, waiting) and is_result(after, order, before, waiting)
  claim problem.allows(order) and problem.total_cost(order) == total_airmass(after)

  prefix_agrees(problem, after, order, order.size)
  prove order[..order.size] == order
  prove every i, index in order { problem.cost_after(order[..i], index) is not none } by {
    prefix_agrees(problem, after, order, i)
    slot_has_cost(problem.jobs[index], after, i)
  }
}

proof fn leaving_it_is_allowed(problem: Problem, before: Sequence, waiting: [Exposure]) {
  require is_problem_for(problem, before, waiting)
  claim any order: List<Size> { problem.allows(order) }

  order: List<Size> = List.filled_by(problem.kept, i => i)
  prove every i in 1..order.size { order[..i][i - 1] == i - 1 }
  prove is_merge(order, problem.kept, problem.jobs.size)
  result_is_allowed(problem, before, order, before, waiting)
}

proof fn allowed_order_fits(
  problem: Problem,
  order: [Size],
  arranged: [Exposure],
  before: Sequence,
  waiting: [Exposure],
) {
  require is_problem_for(problem, before, waiting) and problem.allows(order)
  require arranged.size == order.size
  require every i, index in order {
    identical(arranged[i], (before.exposures() + waiting)[index])
  }

  claim sequence.fits(arranged, before.night, before.gap)

  (night, gap) = (before.night, before.gap)
  prove every i, index in order { is_job_for(problem.jobs[index], arranged[i], night, gap) }
  prove every i, index in order {
    problem.jobs[index].busy == sequence.duration(arranged[i], gap) + gap
  }

  prove every i, exposure in arranged {
    sequence.fits_at(exposure, sequence.start_of(arranged, i, gap), night, gap)
  } by {
    prove problem.cost_after(order[..i], order[i]) is not none
  }
}

proof fn places_nothing(problem: Problem, best: [Size], other: [Size]) {
  require problem.allows(other)
    and is_preferred(
      best,
      other,
      problem.total_cost(other) - problem.total_cost(best),
      problem.kept,
      problem.jobs.size,
    )
  require every index in best { index < problem.kept }
  claim every index in other { index < problem.kept }

  prove every i in 0..other.size { other[i] < problem.kept } by {
    prove other[i] < problem.jobs.size and other.has(other[i])
  }
}
