// Puts jobs in order, with the most stable first wherever their dependencies leave a choice.

pub data Job {
  // A job with a higher number changes more often.
  volatility: Int,
  // The indexes of the jobs that have to come first.
  waits_for: List<Int>,
}

// Each of these jobs waits for the next, and the last waits for the first.
pub data Cycle { jobs: List<Int> }

// Returns the jobs' indexes in the order that they should run. Ties keep the order of the list.
//
// Always taking the most stable job that's ready is enough: for each volatility, all the work that
// can be done without a more volatile job then comes before the first such job.
pub fn schedule(jobs: [Job]) -> List<Int> fails Cycle {
  claim if succeeds { has_each_once(result, jobs.size) }
  claim if succeeds {
    every at, job in result { is_ready(jobs[job], result[..at]) }
  }

  claim if succeeds {
    every at, job in result { is_most_stable(jobs, job, result[..at]) }
  }

  claim if fails cycle { is_cycle(jobs, cycle.jobs) }

  var order = List<Int>(), is_done = List.filled(jobs.size, false)
  for _ in 0..jobs.size {
    invariant every job in 0..jobs.size { is_done[job] == order.has(job) }

    next = most_stable_ready(jobs, is_done) else fail find_cycle(jobs, is_done)

    is_done[next] = true
    order.push(next)
  }

  order
}

fn most_stable_ready(jobs: [Job], is_done: [Bool]) -> Int? {
  require is_done.size == jobs.size

  claim is_best_choice(jobs, is_done, result, jobs.size)

  var best: Int? = none
  for index, job in jobs {
    if is_done[index] { continue }
    if best is some(other) and jobs[other].volatility <= job.volatility { continue }
    if job.waits_for.all(other => is_done.get(other) == true) { best = index }
  }

  best
}

// When no job is ready, each that's left waits for another that's left, so following them has to
// come back to one.
fn find_cycle(jobs: [Job], is_done: [Bool]) -> Cycle {
  claim is_cycle(jobs, result.jobs)

  var trail = List<Int>()
  var current = is_done.find(false) else panic("a job is left")
  for _ in 0..=jobs.size {
    invariant every at in 1..trail.size { is_waiting(jobs, trail[at - 1], trail[at]) }
    invariant if trail.last() is some(last) { is_waiting(jobs, last, current) }

    if trail.find(current) is some(start) { return Cycle { jobs: trail[start..] } }
    trail.push(current)
    waiting = jobs.get(current) else panic("a job only waits for jobs in the list")
    current = waiting.waits_for.first_where(other => is_done.get(other) != true)
      else panic("no job is ready")
  }

  panic("a trail that's longer than the list has a repeat")
}

// Jobs that only wait for earlier ones have no cycle.
pub proof fn cycle_has_a_forward_wait(jobs: [Job], cycle: [Int]) {
  require is_cycle(jobs, cycle)

  claim any index, job in jobs {
    any other in job.waits_for { other >= index }
  }

  if every index, job in jobs {
    every other in job.waits_for { other < index }
  } {
    prove every at in 0..cycle.size { cycle[at] <= cycle[0] }
  }
}

pub spec fn has_each_once(order: [Int], count: Int) -> Bool {
  order.size == count and (every job in order { 0 <= job < count }) and every at in 0..order.size {
    every earlier in 0..at { order[earlier] != order[at] }
  }
}

pub spec fn is_ready(job: Job, done: [Int]) -> Bool {
  every other in job.waits_for { done.has(other) }
}

// No job that could have run in place of `chosen` changes less often than it.
pub spec fn is_most_stable(jobs: [Job], chosen: Int, done: [Int]) -> Bool {
  0 <= chosen < jobs.size and every index, job in jobs {
    if not done.has(index) and is_ready(job, done) { jobs[chosen].volatility <= job.volatility }
  }
}

pub spec fn is_cycle(jobs: [Job], cycle: [Int]) -> Bool {
  cycle.size > 0
    and is_waiting(jobs, cycle[cycle.size - 1], cycle[0])
    and every at in 1..cycle.size { is_waiting(jobs, cycle[at - 1], cycle[at]) }
}

spec fn is_waiting(jobs: [Job], job: Int, other: Int) -> Bool {
  0 <= job < jobs.size and jobs[job].waits_for.has(other)
}

// The choice is the most stable of the first `count` jobs that can start, if any can.
spec fn is_best_choice(jobs: [Job], is_done: [Bool], choice: Int?, count: Int) -> Bool {
  (choice is not some(chosen) or can_start(jobs, is_done, chosen)) and every index in 0..count {
    if can_start(jobs, is_done, index) {
      choice is some(chosen) and jobs[chosen].volatility <= jobs[index].volatility
    }
  }
}

spec fn can_start(jobs: [Job], is_done: [Bool], index: Int) -> Bool {
  0 <= index < jobs.size
    and is_done.get(index) == false
    and every other in jobs[index].waits_for { is_done.get(other) == true }
}
