// Finds the best order for jobs that run back to back from second 0.
//
// With no idle time, which jobs are done fixes when the next one starts, whatever their order was.
// So each such state is scored just once, and there are at most 101 × 2^16 of them.

pub const max_kept = 100
pub const max_waiting = 16

// `costs` has an entry for each second at which the job may start, and the next job starts `busy`
// seconds later.
pub data Job { busy: Size, costs: List<u32?> }

fn Job.cost(self, start: Int) -> u32? { try @costs.get(start) }

// The first `kept` jobs all have to run, in their order. The others are waiting, with the most
// important first, and may run anywhere or not at all. An order is a list of indexes of `jobs`.
pub data Problem { jobs: List<Job>, kept: Size }
  where kept <= max_kept and kept <= jobs.size <= kept + max_waiting

// `next` is the first kept job that isn't done, and `left` has a bit for each waiting job that
// isn't.
data State { next: Size, left: Size }

// A higher job has a higher bit, so leaving it out counts for more than all the lower ones.
fn Problem.bit(self, job: Size) -> Size { 1 << (@jobs.size - 1 - job) }

fn Problem.first_state(self) -> State { State { next: 0, left: (1 << (@jobs.size - @kept)) - 1 } }

fn Problem.is_ready(self, state: State, job: Size) -> Bool {
  if job < @kept { job == state.next } else { (state.left & @bit(job)) != 0 }
}

fn Problem.after(self, state: State, job: Size) -> State {
  if job < @kept {
    State { ..state, next: state.next + 1 }
  } else {
    State { ..state, left: state.left - @bit(job) }
  }
}

// An order's score is the `left` that it ends with times this, plus its costs. The lowest is best.
// No 116 costs add up to this much, so they only decide between orders that place the same jobs.
const left_weight = 1 << 39
const impossible = 1 << 60

// A row has the best score that can be had from each `left`, for one `next`.
type Row = List<Int>

// The best score if the job runs now. `later` is the row for when another kept job is done.
fn Problem.score_with(self, job: Size, state: State, start: Int, row: [Int], later: [Int]) -> Int {
  if not @is_ready(state, job) { return impossible }
  cost = @jobs[job].cost(start) else return impossible
  Int(cost) + if job < @kept { later[state.left] } else { row[@after(state, job).left] }
}

// How long the waiting jobs that aren't in `left` took.
fn Problem.time_placed(self, left: Size) -> Int {
  var total = 0
  for job in @kept..@jobs.size {
    if (left & @bit(job)) == 0 { total += @jobs[job].busy }
  }

  total
}

// Placing a job lowers `left`, so each entry only needs those before it.
fn Problem.row(self, next: Size, times_placed: [Int], later: [Int]) -> Row {
  time_kept = @jobs[..next].sum(job => job.busy)
  var row = Row()
  for left, time_placed in times_placed {
    (state, start) = (State { next, left }, time_kept + time_placed)
    var best = if next == @kept {
      left * left_weight
    } else {
      min(@score_with(next, state, start, row, later), impossible)
    }

    for job in @kept..@jobs.size { best = min(best, @score_with(job, state, start, row, later)) }

    row.push(best)
  }

  row
}

// Returns the row for each `next`, and then an empty one.
fn Problem.rows(self) -> List<Row> {
  times_placed = List.filled_by(@first_state().left + 1, left => @time_placed(left))
  var rows = List.filled(@kept + 2, Row())
  for next in reverse 0..@kept + 1 { rows[next] = @row(next, times_placed, rows[next + 1]) }
  rows
}

// Returns the order that places the first waiting job if any does, then the second, and so on. Of
// those it has the lowest total cost, and then the lower index where two first differ. It's none if
// no order runs all the kept jobs.
pub fn Problem.best_order(self) -> List<Size>? {
  rows = @rows()
  var state = @first_state(), start = 0, order = List<Size>()
  if rows[0][state.left] == impossible { return none }

  while @best_job(state, start, rows[state.next], rows[state.next + 1]) is some(job) {
    order.push(job)
    state = @after(state, job)
    start += @jobs[job].busy
  }

  order
}

// The first job that leads to the state's best score, or none if it's best to stop.
fn Problem.best_job(self, state: State, start: Int, row: [Int], later: [Int]) -> Size? {
  for job in 0..@jobs.size {
    if @score_with(job, state, start, row, later) == row[state.left] { return job }
  }

  none
}
