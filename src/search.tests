import random

// A job that costs the same at any start from `first` to `last`.
fn job(busy: Size, first: Size, last: Size, cost: u32 = 1) -> Job {
  Job { busy, costs: List.filled_by(last + 1, start => if start < first { none } else { cost }) }
}

fn best(kept: Size, jobs: List<Job>) -> List<Size>? { Problem { jobs, kept }.best_order() }

test "a higher job outranks all the lower ones together, whatever it costs" {
  expect best(0, [job(9, 0, 0, u32.max_value()), job(1, 0, 1, 0), job(1, 0, 1, 0)]) == [0]
}

test "lower jobs fill the time until a higher one can start" {
  expect best(0, [job(1, 5, 5), job(4, 0, 9), job(2, 0, 2), job(3, 0, 2)]) == [2, 3, 0, 1]
  expect best(0, [job(1, 5, 5), job(4, 0, 9)]) == [1]
}

test "kept jobs all run, in their order" {
  expect best(2, [job(1, 0, 9), job(5, 0, 9), job(1, 5, 5)]) == [0, 1]
  expect best(1, [job(1, 0, 0), job(1, 0, 0)]) == [0]
  expect best(1, [job(1, 3, 3), job(2, 0, 0)]) is none
}

test "a tie goes to a kept job, and then to the higher one" {
  expect best(2, List.filled(5, job(1, 0, 9))) == [0, 1, 2, 3, 4]
}

// A slow model: every valid order that begins with this one.
fn all_orders(problem: Problem, order: List<Size>, start: Int) -> List<List<Size>> {
  done = order.count(index => index < problem.kept)
  var found: List<List<Size>> = if done == problem.kept { [order] } else { [] }
  for index, next in problem.jobs {
    if order.has(index) or done < index < problem.kept { continue }
    if start < next.costs.size and next.costs[start] is not none {
      found.append(all_orders(problem, order + [index], start + next.busy))
    }
  }

  found
}

fn total_cost(problem: Problem, order: [Size]) -> Int {
  var start = 0, total = 0
  for index in order {
    total += problem.jobs[index].costs[start] else panic("the order is valid")
    start += problem.jobs[index].busy
  }

  total
}

// Takes the three steps one at a time.
fn model(problem: Problem) -> List<Size>? {
  var orders = all_orders(problem, [], 0)
  for index in problem.kept..problem.jobs.size {
    if orders.any(order => order.has(index)) { orders.retain(order => order.has(index)) }
  }

  lowest = try orders.map(order => total_cost(problem, order)).min()
  orders.filter(order => total_cost(problem, order) == lowest).min()
}

// Few lengths and costs, so that there are many ties, and gaps anywhere among the starts.
test "the best order is the one that's found by trying them all" (seed: u32) {
  var rng = random.new(seed)
  for _ in 0..20 {
    kept = rng.below(4)
    var jobs = List<Job>()
    for _ in 0..kept + rng.below(6) {
      var costs = List<u32?>()
      for _ in 0..4 + rng.below(14) {
        costs.push(if rng.below(4) == 0 { none } else { u32(rng.below(3)) })
      }

      jobs.push(Job { busy: 1 + rng.below(4), costs })
    }

    problem = Problem { jobs, kept }
    expect problem.best_order() == model(problem)
  }
}
