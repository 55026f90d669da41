// Why `best_order` is the best. No step lowers an order's cost so far plus the score of its state,
// so the first state's score is a bound on every order's. The order that's chosen meets that bound.
part of search

spec fn Problem.sets(self) -> Int { 1 << (@jobs.size - @kept) }

spec fn Problem.has_state(self, state: State) -> Bool {
  state.next <= @kept and state.left < @sets()
}

spec fn has_bit(set: Size, at: Int) -> Bool { 0 <= at < max_waiting and (set & (1 << at)) != 0 }

spec fn Problem.waits(self, left: Size, job: Int) -> Bool { has_bit(left, @jobs.size - 1 - job) }

spec fn Problem.is_done(self, state: State, job: Int) -> Bool {
  if job < @kept { job < state.next } else { not @waits(state.left, job) }
}

// What the bits of `left` mean. It has up to `max_waiting` of them, which have to fit in a u16.

proof fn all_bits(count: Size) {
  require count <= max_waiting
  claim every at in 0..max_waiting { has_bit((1 << count) - 1, at) == (at < count) } by bits
}

proof fn bit_cleared(set: u16, at: Size) {
  require at < max_waiting and has_bit(set, at)
  claim 1 << at <= set by bits
  claim every other in 0..max_waiting {
    has_bit(set - (1 << at), other) == (other != at and has_bit(set, other))
  } by bits
}

proof fn higher_bit_wins(a: u16, b: u16, at: Size) {
  require at < max_waiting and has_bit(a, at) and not has_bit(b, at)
  require every higher in 0..max_waiting {
    if higher > at and has_bit(b, higher) { has_bit(a, higher) }
  }

  claim b < a by bits
}

proof fn same_bits(a: u16, b: u16) {
  require every at in 0..max_waiting { has_bit(a, at) == has_bit(b, at) }
  claim a == b by bits
}

proof fn no_higher_bits(set: u16, count: Size) {
  require count <= max_waiting and set < 1 << count
  claim every at in 0..max_waiting {
    if has_bit(set, at) { at < count }
  } by bits
}

// When a state's next job starts.

spec fn Problem.busy_if_placed(self, left: Size, job: Int) -> Int {
  if 0 <= job < @jobs.size and not @waits(left, job) { @jobs[job].busy } else { 0 }
}

spec fn Problem.busy_placed(self, left: Size) -> Int {
  range_list(@kept, @jobs.size).sum(job => @busy_if_placed(left, job))
}

spec fn Problem.start_of(self, state: State) -> Int {
  opaque
  @jobs.first_items(state.next).sum(job => job.busy) + @busy_placed(state.left)
}

// What the rows hold.

spec fn Problem.can_run(self, state: State, job: Int) -> Bool {
  0 <= job < @jobs.size and if job < @kept { job == state.next } else { @waits(state.left, job) }
}

spec fn Problem.moved(self, state: State, job: Int) -> State {
  claim if @has_state(state) { @has_state(result) }

  if not @has_state(state) or not @can_run(state, job) { return state }
  if job < @kept { return State { ..state, next: state.next + 1 } }
  proof bit_cleared(u16(state.left), @jobs.size - 1 - job)
  State { ..state, left: state.left - (1 << (@jobs.size - 1 - job)) }
}

spec fn Problem.via(self, job: Int, state: State, start: Int, row: [Int], later: [Int]) -> Int {
  if not @can_run(state, job) or not 0 <= start < @jobs[job].costs.size { return impossible }
  cost = @jobs[job].costs[start] else return impossible
  cost + ((if job < @kept { later } else { row }).get(@moved(state, job).left) else impossible)
}

// Whether the score is the lowest of giving up, stopping and running a job that's before `end`.
spec fn Problem.is_best_before(
  self,
  end: Int,
  score: Int,
  state: State,
  row: [Int],
  later: [Int],
) -> Bool {
  start = @start_of(state)
  stopped = if state.next == @kept { state.left * left_weight } else { impossible }
  0 <= score <= stopped
    and (every job in 0..end { score <= @via(job, state, start, row, later) })
    and (score == stopped or any job in 0..end { score == @via(job, state, start, row, later) })
}

spec fn Problem.is_best(self, score: Int, state: State, row: [Int], later: [Int]) -> Bool {
  opaque
  @is_best_before(@jobs.size, score, state, row, later)
}

spec fn Problem.is_row(self, row: [Int], next: Size, later: [Int]) -> Bool {
  row.size == @sets()
    and (every score in row { score >= 0 })
    and every left, score in row { @is_best(score, State { next, left }, row[..left], later) }
}

spec fn Problem.is_solved(self, rows: [Row]) -> Bool {
  rows.size == @kept + 2
    and every next in 0..@kept + 1 { @is_row(rows[next], next, rows[next + 1]) }
}

spec fn score_of(rows: [Row], state: State) -> Int {
  if state.next < rows.size { rows[state.next].get(state.left) else impossible } else { impossible }
}

spec fn Problem.is_first_best(
  self,
  found: Size?,
  state: State,
  start: Int,
  row: [Int],
  later: [Int],
) -> Bool {
  score = row.get(state.left) else impossible
  (every job in 0..(found else @jobs.size) { @via(job, state, start, row, later) != score })
    and if found is some(job) {
      job < @jobs.size and @via(job, state, start, row, later) == score
    }
}

proof fn score_is_best(problem: Problem, rows: [Row], state: State) {
  require problem.is_solved(rows) and problem.has_state(state)
  claim problem.is_best_before(
    problem.jobs.size,
    score_of(rows, state),
    state,
    rows[state.next],
    rows[state.next + 1],
  )

  row = rows[state.next]
  later = rows[state.next + 1]
  prove problem.is_best(row[state.left], state, row[..state.left], later)
}

// How states follow an order.

spec fn Problem.state_after(self, done: [Size]) -> State {
  claim @has_state(result)

  last = done.last() else return State { next: 0, left: @sets() - 1 }
  @moved(@state_after(done[..done.size - 1]), last)
}

spec fn Problem.can_follow(self, done: [Size], job: Size) -> Bool {
  may_follow(done, job, @kept) and @cost_after(done, job) is not none
}

spec fn Problem.can_begin(self, done: [Size]) -> Bool {
  every i, job in done { @can_follow(done[..i], job) }
}

spec fn Problem.describes(self, state: State, done: [Size]) -> Bool {
  @start_of(state) == @time(done)
    and every job in 0..@jobs.size { @is_done(state, job) == done.has(job) }
}

proof fn one_move(problem: Problem, state: State, job: Size) {
  require problem.has_state(state) and problem.can_run(state, job)
  claim every other in 0..problem.jobs.size {
    problem.is_done(problem.moved(state, job), other)
      == (other == job or problem.is_done(state, other))
  }

  claim problem.start_of(problem.moved(state, job))
    == problem.start_of(state) + problem.jobs[job].busy

  if job >= problem.kept {
    bit_cleared(u16(state.left), problem.jobs.size - 1 - job)
    left = problem.moved(state, job).left
    prove every other in problem.kept..problem.jobs.size {
      problem.waits(left, other) == (other != job and problem.waits(state.left, other))
    }

    sum_differs_at(
      range_list(problem.kept, problem.jobs.size),
      job - problem.kept,
      other => problem.busy_if_placed(state.left, other),
      other => problem.busy_if_placed(left, other),
    )
  }
}

proof fn state_describes(problem: Problem, done: [Size]) {
  require problem.can_begin(done)
  claim problem.describes(problem.state_after(done), done)

  if done.last() is some(last) {
    before = done[..done.size - 1]
    state_describes(problem, before)
    one_move(problem, problem.state_after(before), last)
  } else {
    all_bits(problem.jobs.size - problem.kept)
  }
}

// The lowest score of any order that begins like this.
spec fn Problem.bound(self, rows: [Row], done: [Size]) -> Int {
  @total_cost(done) + score_of(rows, @state_after(done))
}

spec fn Problem.score(self, order: [Size]) -> Int {
  @state_after(order).left * left_weight + @total_cost(order)
}

spec fn Problem.via_after(self, rows: [Row], done: [Size], job: Size) -> Int {
  state = @state_after(done)
  if rows.size != @kept + 2 { return impossible }
  @via(job, state, @time(done), rows[state.next], rows[state.next + 1])
}

proof fn one_step(problem: Problem, rows: [Row], done: [Size], job: Size) {
  require problem.is_solved(rows) and problem.can_begin(done) and job < problem.jobs.size
  claim problem.via_after(rows, done, job) >= score_of(rows, problem.state_after(done))
  claim if problem.can_follow(done, job) {
    problem.bound(rows, done + [job])
      == problem.total_cost(done) + problem.via_after(rows, done, job)
  } else {
    problem.via_after(rows, done, job) == impossible
  }

  state = problem.state_after(done)
  state_describes(problem, done)
  score_is_best(problem, rows, state)
}

proof fn bounds_score(problem: Problem, rows: [Row], order: [Size], size: Size) {
  require problem.is_solved(rows) and problem.allows(order) and size <= order.size
  claim problem.bound(rows, order[..size]) <= problem.score(order)
  decreases order.size - size

  done = order[..size]
  if size < order.size {
    one_step(problem, rows, done, order[size])
    bounds_score(problem, rows, order, size + 1)
  } else {
    state_describes(problem, order)
    state = problem.state_after(order)

    score_is_best(problem, rows, state)
  }
}

proof fn cost_is_small(problem: Problem, order: [Size]) {
  require problem.allows(order)
  claim problem.total_cost(order) < left_weight

  pigeonhole_in_range(order, job => job, 0, problem.jobs.size)
}

proof fn is_possible(problem: Problem, rows: [Row], order: [Size]) {
  require problem.is_solved(rows) and problem.allows(order)
  claim problem.bound(rows, []) <= problem.score(order) < impossible

  bounds_score(problem, rows, order, 0)
  cost_is_small(problem, order)
}

// The order that's chosen.

// Whether any lower job after `done` would raise the bound.
spec fn Problem.is_lowest(self, rows: [Row], done: [Size], job: Size) -> Bool {
  opaque
  every lower in 0..job {
    if @can_follow(done, lower) { @bound(rows, done + [lower]) > @bound(rows, []) }
  }
}

spec fn Problem.is_best_so_far(self, rows: [Row], done: [Size]) -> Bool {
  @can_begin(done)
    and @bound(rows, done) == @bound(rows, []) < impossible
    and every i, job in done { @is_lowest(rows, done[..i], job) }
}

spec fn Problem.is_chosen(self, rows: [Row], done: [Size], found: Size?) -> Bool {
  state = @state_after(done)
  @is_solved(rows)
    and @is_best_so_far(rows, done)
    and @is_first_best(found, state, @time(done), rows[state.next], rows[state.next + 1])
}

proof fn best_goes_on(problem: Problem, rows: [Row], done: [Size], job: Size) {
  require problem.is_chosen(rows, done, job)
  claim problem.is_best_so_far(rows, done + [job])
  claim problem.can_run(problem.state_after(done), job)
  claim problem.state_after(done + [job]) == problem.moved(problem.state_after(done), job)
  claim problem.time(done + [job]) == problem.time(done) + problem.jobs[job].busy

  prove every lower in 0..job {
    if problem.can_follow(done, lower) {
      problem.bound(rows, done + [lower]) > problem.bound(rows, [])
    }
  } by {
    one_step(problem, rows, done, lower)
  }

  prove every i in 0..=done.size { (done + [job])[..i] == done[..i] }
}

proof fn best_ends(problem: Problem, rows: [Row], order: [Size]) {
  require problem.is_chosen(rows, order, none)
  claim problem.allows(order) and problem.score(order) == problem.bound(rows, [])

  state = problem.state_after(order)
  state_describes(problem, order)
  score_is_best(problem, rows, state)
}

proof fn left_is_unplaced(problem: Problem, order: [Size]) {
  require problem.allows(order)
  claim every at in 0..max_waiting {
    has_bit(problem.state_after(order).left, at)
      == (at < problem.jobs.size - problem.kept and not order.has(problem.jobs.size - 1 - at))
  }

  state_describes(problem, order)
  state = problem.state_after(order)
  no_higher_bits(u16(state.left), problem.jobs.size - problem.kept)
}

proof fn best_is_preferred(problem: Problem, rows: [Row], best: [Size], other: [Size]) {
  require problem.is_solved(rows) and problem.is_best_so_far(rows, best)
  require problem.allows(best) and problem.score(best) == problem.bound(rows, [])
  require problem.allows(other)
  claim is_preferred(
    best,
    other,
    problem.total_cost(other) - problem.total_cost(best),
    problem.kept,
    problem.jobs.size,
  )

  (kept, size) = (problem.kept, problem.jobs.size)
  (left, other_left) = (u16(problem.state_after(best).left), u16(problem.state_after(other).left))
  is_possible(problem, rows, other)
  cost_is_small(problem, other)
  left_is_unplaced(problem, best)
  left_is_unplaced(problem, other)

  prove every job in kept..size {
    if other.has(job) and every higher in kept..job { not best.has(higher) or other.has(higher) } {
      best.has(job)
    }
  } by {
    if not best.has(job) { higher_bit_wins(left, other_left, size - 1 - job) }
  }

  if every job in kept..size { best.has(job) == other.has(job) } { same_bits(left, other_left) }

  prove every i in 0..min(best.size, other.size) {
    if best[..i] == other[..i] and other[i] < best[i] { problem.score(best) < problem.score(other) }
  } by {
    prove problem.is_lowest(rows, best[..i], best[i])
    bounds_score(problem, rows, other, i + 1)
  }
}
