// Finds the best order for jobs that run back to back from second 0.
//
// With no idle time, which jobs are done fixes when the next one starts, whatever their order was.
// So each such state is scored just once, and there are at most (max_kept + 1) × 2^max_waiting.
part proofs/search

pub const max_kept = 100
pub const max_waiting = 16

// `costs` has an entry for each second at which the job may start, and the next job starts `busy`
// seconds later.
pub data Job { busy: Size, costs: List<u32?> }

fn Job.cost(self, start: Int) -> u32? { try @costs.get(start) }

// The first `kept` jobs all have to run, in their order. The others are waiting, with the most
// important first, and may run anywhere or not at all. An order is a list of indexes of `jobs`.
pub data Problem { jobs: List<Job>, kept: Size }
  where kept <= max_kept and kept <= jobs.size <= kept + max_waiting

// Whether the job is new, and doesn't jump ahead of another kept one.
pub spec fn may_follow(done: [Size], job: Size, kept: Size) -> Bool {
  not done.has(job) and (not 0 < job < kept or done.has(job - 1))
}

// Whether the order has all the kept jobs in their order, and any of the others at most once.
pub spec fn is_merge(order: [Size], kept: Size, size: Size) -> Bool {
  (every i, job in order { job < size and may_follow(order[..i], job, kept) })
    and every job in 0..kept { order.has(job) }
}

pub spec fn Problem.time(self, done: [Size]) -> Int { done.sum(job => @jobs.get(job)?.busy else 0) }

pub spec fn Problem.cost_after(self, done: [Size], job: Size) -> u32? {
  start = @time(done)
  if job < @jobs.size and 0 <= start < @jobs[job].costs.size {
    @jobs[job].costs[start]
  } else {
    none
  }
}

pub spec fn Problem.total_cost(self, order: [Size]) -> Int {
  claim 0 <= result <= order.size * (1 << 32)

  last = order.last() else return 0
  done = order[..order.size - 1]
  @total_cost(done) + (@cost_after(done, last) else 0)
}

pub spec fn Problem.allows(self, order: [Size]) -> Bool {
  is_merge(order, @kept, @jobs.size)
    and every i, job in order { @cost_after(order[..i], job) is not none }
}

// Whether `chosen` wins or draws against `other`, by the three steps in turn. `saving` is how much
// lower its total cost is.
pub spec fn is_preferred(
  chosen: [Size],
  other: [Size],
  saving: Int,
  kept: Size,
  size: Size,
) -> Bool {
  // It has each job that the other places along with all the higher ones that it has.
  (every job in kept..size {
    if other.has(job)
        and every higher in kept..job { not chosen.has(higher) or other.has(higher) } {
      chosen.has(job)
    }
  })
    and if every job in kept..size { chosen.has(job) == other.has(job) } {
      saving > 0
        or (saving == 0 and every i in 0..min(chosen.size, other.size) {
          if chosen[..i] == other[..i] { chosen[i] <= other[i] }
        })
    }
}

// `next` is the first kept job that isn't done, and `left` has a bit for each waiting job that
// isn't.
data State { next: Size, left: Size }

// A higher job has a higher bit, so leaving it out counts for more than all the lower ones.
fn Problem.bit(self, job: Size) -> Size {
  require @kept <= job < @jobs.size

  1 << (@jobs.size - 1 - job)
}

fn Problem.first_state(self) -> State { State { next: 0, left: (1 << (@jobs.size - @kept)) - 1 } }

fn Problem.is_ready(self, state: State, job: Size) -> Bool {
  if job < @kept { job == state.next } else { (state.left & @bit(job)) != 0 }
}

fn Problem.after(self, state: State, job: Size) -> State {
  if job < @kept {
    State { ..state, next: state.next + 1 }
  } else {
    State { ..state, left: state.left - @bit(job) }
  }
}

// An order's score is the `left` that it ends with times this, plus its costs. The lowest is best.
// The costs of `max_kept + max_waiting` jobs never add up to this much, so they only decide between
// orders that place the same jobs.
const left_weight = 1 << 39
const impossible = 1 << 60

// A row has the best score that can be had from each `left`, for one `next`.
type Row = List<Int>

// The best score if the job runs now. `later` is the row for when another kept job is done.
fn Problem.score_with(self, job: Size, state: State, start: Int, row: [Int], later: [Int]) -> Int {
  proved require job < @jobs.size and @has_state(state)
  claim result == @via(job, state, start, row, later)

  if not @is_ready(state, job) { return impossible }
  cost = @jobs[job].cost(start) else return impossible
  Int(cost) + if job < @kept { later[state.left] } else { row[@after(state, job).left] }
}

// How long the waiting jobs that aren't in `left` took.
fn Problem.time_placed(self, left: Size) -> Int {
  claim result == @busy_placed(left)

  var total = 0
  for job in @kept..@jobs.size {
    if (left & @bit(job)) == 0 { total += @jobs[job].busy }
  }

  total
}

// Placing a job lowers `left`, so each entry only needs those before it.
fn Problem.row(self, next: Size, times_placed: [Int], later: [Int]) -> Row {
  proved require next <= @kept and times_placed.size == @sets()
  proved require every left, time in times_placed { time == @busy_placed(left) }
  proved require every score in later { score >= 0 }
  claim @is_row(result, next, later)

  time_kept = @jobs[..next].sum(job => job.busy)
  var row = Row()
  for left, time_placed in times_placed {
    invariant row.size == left and every score in row { score >= 0 }

    // Each entry is the best of its state's moves, given the entries before it.
    invariant every done, score in row {
      @is_best(score, State { next, left: done }, row[..done], later)
    }

    (state, start) = (State { next, left }, time_kept + time_placed)
    var best = if next == @kept {
      left * left_weight
    } else {
      min(@score_with(next, state, start, row, later), impossible)
    }

    prove start == @start_of(state)
    for job in @kept..@jobs.size {
      invariant @is_best_before(job, best, state, row, later)

      best = min(best, @score_with(job, state, start, row, later))
    }

    row.push(best)
  }

  row
}

// Returns the row for each `next`, and then an empty one.
fn Problem.rows(self) -> List<Row> {
  claim @is_solved(result)

  times_placed = List.filled_by(@first_state().left + 1, left => @time_placed(left))
  var rows = List.filled(@kept + 2, Row())
  for next in reverse 0..@kept + 1 {
    invariant rows.size == @kept + 2 and rows[@kept + 1].is_empty()

    rows[next] = @row(next, times_placed, rows[next + 1])
  }

  rows
}

// Returns the order that places the first waiting job if any does, then the second, and so on. Of
// those it has the lowest total cost, and then the lower index where two first differ. It's none if
// no order runs all the kept jobs.
pub fn Problem.best_order(self) -> List<Size>? {
  claim if result is some(order) { @allows(order) }
  claim every other: List<Size> {
    if @allows(other) {
      result is some(order)
        and is_preferred(order, other, @total_cost(other) - @total_cost(order), @kept, @jobs.size)
    }
  }

  rows = @rows()
  var state = @first_state(), start = 0, order = List<Size>()
  if rows[0][state.left] == impossible {
    prove every other: List<Size> { not @allows(other) } by {
      if @allows(other) { is_possible(self, rows, other) }
    }

    return none
  }

  while @best_job(state, start, rows[state.next], rows[state.next + 1]) is some(job) {
    invariant state == @state_after(order) and start == @time(order)
    invariant @is_best_so_far(rows, order)

    proof best_goes_on(self, rows, order, job)
    order.push(job)
    state = @after(state, job)
    start += @jobs[job].busy
  }

  proof best_ends(self, rows, order)
  prove every other: List<Size> {
    if @allows(other) {
      is_preferred(order, other, @total_cost(other) - @total_cost(order), @kept, @jobs.size)
    }
  } by {
    best_is_preferred(self, rows, order, other)
  }

  order
}

// The first job that leads to the state's best score, or none if it's best to stop.
fn Problem.best_job(self, state: State, start: Int, row: [Int], later: [Int]) -> Size? {
  proved require @has_state(state)
  claim @is_first_best(result, state, start, row, later)

  for job in 0..@jobs.size {
    if @score_with(job, state, start, row, later) == row[state.left] { return job }
  }

  none
}
