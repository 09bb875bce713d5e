fn job(volatility: Int, waits_for: [Int] = []) -> Job { Job { volatility, waits_for } }

expect schedule([]) == []

test "stable jobs go first, and ties keep their order" {
  expect schedule([job(2), job(0), job(1), job(0)]) == [1, 3, 2, 0]
}

test "a stable job that has to wait runs as soon as it can" {
  expect schedule([job(3), job(3), job(0, [0]), job(1)]) == [3, 0, 2, 1]
}

test "a cycle names just the jobs that are on it" {
  expect schedule([job(0, [1]), job(0, [3, 2]), job(0, [1]), job(0)]) fails Cycle { jobs: [1, 2] }
}

const pairs = [(0, 1), (0, 2), (0, 3), (1, 2), (1, 3), (2, 3)]

// How many jobs stay cached when every job of at least this volatility changes.
fn kept(jobs: [Job], order: [Int], volatility: Int) -> Int {
  order.find_where(index => jobs[index].volatility >= volatility) else order.size
}

fn is_allowed(jobs: [Job], order: [Int]) -> Bool {
  every at, index in order { jobs[index].waits_for.all(other => order[..at].has(other)) }
}

fn orders_of_four() -> List<List<Int>> {
  List
    .filled_by(256, n => List.filled_by(4, place => (n >> (2 * place)) % 4))
    .filter(order => Set.of(order).size == 4)
}

test "no allowed order of four jobs keeps more of the cache" {
  orders = orders_of_four()
  for edges in 0..64 {
    for levels in 0..81 {
      var jobs = List.filled_by(4, index => job(levels / 3.pow(index) % 3))
      for bit, (first, second) in pairs {
        if (edges >> bit) % 2 == 1 { jobs[first].waits_for.push(second) }
      }

      chosen = schedule(jobs)
      expect is_allowed(jobs, chosen)
      for order in orders.filter(order => is_allowed(jobs, order)) {
        expect [1, 2].all(level => kept(jobs, chosen, level) >= kept(jobs, order, level))
      }
    }
  }
}
