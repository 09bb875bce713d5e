// Works out from their paths which tasks wait for which, and puts them in order.
import ./location { Location }
import ./problem { Problem }
import ./schedule { Job, cycle_has_a_forward_wait, has_each_once, is_cycle, schedule }
import ./task { Task }

// Returns the tasks' indexes in the order that they should run.
pub fn running_order(tasks: [Task]) -> List<Int> fails Problem {
  claim if succeeds { keeps_dependencies(tasks, result) }
  claim if succeeds { puts_stable_first(tasks, result) }

  // Only a supplier that's listed late can cause a refusal, and the cycle that's named is real.
  claim if fails {
    any reader in 0..tasks.size {
      any writer in reader + 1..tasks.size { supplies(tasks, writer, reader) }
    }
  }

  claim if fails problem {
    problem.reason is :cycle(names) and names_a_cycle(tasks, names)
  }

  var jobs = List<Job>()
  for index, task in tasks {
    invariant every at, job in jobs {
      job.volatility == Int(tasks[at].changes) and are_predecessors(tasks, at, job.waits_for)
    }

    jobs.push(Job { volatility: Int(task.changes), waits_for: predecessors(tasks, index) })
  }

  schedule(jobs) catch cycle {
    proof cycle_has_a_forward_wait(jobs, cycle.jobs)
    fail Problem { place: :project, reason: :cycle(cycle.jobs.map(job => name_of(tasks, job))) }
  }
}

fn name_of(tasks: [Task], job: Int) -> Text {
  (tasks.get(job) else panic("there's a job for each task")).name
}

// The tasks that have to run before the one at `index`.
fn predecessors(tasks: [Task], index: Size) -> List<Int> {
  require index < tasks.size

  claim are_predecessors(tasks, index, result)

  task = tasks[index]
  var found = List<Int>()
  for other_index, other in tasks {
    is_first = if other_index < index {
      // The second case keeps this task from overwriting what the other has yet to read.
      other.affects(task) or (task.affects(other) and not is_awaited(tasks, other_index, task))
    } else {
      other_index > index and is_awaited(tasks, index, other)
    }

    if is_first { found.push(other_index) }
  }

  found
}

// Whether `writer`, which is listed later, supplies the task at `index` with something that nothing
// has written by then. A task that edits a path in place starts from what's there, and doesn't
// wait.
fn is_awaited(tasks: [Task], index: Size, writer: Task) -> Bool {
  require index < tasks.size

  claim result == any path in tasks[index].reads {
    is_written(writer, path) and is_missing(tasks, index, path)
  }

  reader = tasks[index]
  reader.reads.any(
    path => writer.writes_to(path)
      and not reader.writes.any(own => own.contains(path))
      and not reader.files.any(file => file.destination.overlaps(path))
      and not tasks[..index].any(earlier => earlier.writes_to(path))
  )
}

pub spec fn keeps_dependencies(tasks: [Task], order: [Int]) -> Bool {
  has_each_once(order, tasks.size)
    // A task comes after those that supply its inputs.
    and (every at, reader in order {
      every writer in 0..tasks.size {
        if supplies(tasks, writer, reader) { order[..at].has(writer) }
      }
    })
    // Tasks that write overlapping paths keep their order.
    and (every at, second in order {
      every first in 0..second {
        if share_a_path(tasks[first].writes, tasks[second].writes) { order[..at].has(first) }
      }
    })
    // Nor does a task pass one that it makes any other difference to, except to supply it.
    and every at, task in order { can_follow(tasks, task, order[..at]) }
}

// No task goes next while one that changes less often could.
pub spec fn puts_stable_first(tasks: [Task], order: [Int]) -> Bool {
  every at, chosen in order {
    0 <= chosen < tasks.size and every other, task in tasks {
      if not order[..at].has(other) and can_follow(tasks, other, order[..at]) {
        Int(tasks[chosen].changes) <= Int(task.changes)
      }
    }
  }
}

spec fn can_follow(tasks: [Task], index: Int, done: [Int]) -> Bool {
  every other in 0..tasks.size {
    if must_precede(tasks, other, index) { done.has(other) }
  }
}

spec fn are_predecessors(tasks: [Task], index: Int, found: [Int]) -> Bool {
  can_follow(tasks, index, found) and every other in found { must_precede(tasks, other, index) }
}

// These are the only reasons that one task waits for another.
spec fn must_precede(tasks: [Task], first: Int, second: Int) -> Bool {
  supplies(tasks, first, second)
    or (0 <= first < second < tasks.size
      and (tasks[first].affects(tasks[second])
        or (tasks[second].affects(tasks[first]) and not supplies(tasks, second, first))))
}

spec fn names_a_cycle(tasks: [Task], names: [Text]) -> Bool {
  names.size > 0
    and waits_by_name(tasks, names[names.size - 1], names[0])
    and every at in 1..names.size { waits_by_name(tasks, names[at - 1], names[at]) }
}

spec fn waits_by_name(tasks: [Task], name: Str, other_name: Str) -> Bool {
  any index, task in tasks {
    any other_index, other in tasks {
      task.name == name and other.name == other_name and must_precede(tasks, other_index, index)
    }
  }
}

spec fn share_a_path(some_paths: [Location], other_paths: [Location]) -> Bool {
  any one in some_paths {
    any other in other_paths { one.contains(other) or other.contains(one) }
  }
}

// An input is supplied by the earlier tasks that write any of it. If there are none, and the reader
// doesn't provide it for itself, it's supplied by the later ones.
spec fn supplies(tasks: [Task], writer: Int, reader: Int) -> Bool {
  0 <= writer < tasks.size
    and 0 <= reader < tasks.size
    and writer != reader
    and any path in tasks[reader].reads {
      is_written(tasks[writer], path) and (writer < reader or is_missing(tasks, reader, path))
    }
}

spec fn is_written(task: Task, path: Location) -> Bool {
  any own in task.writes { own.contains(path) or path.contains(own) }
}

spec fn is_missing(tasks: [Task], reader: Int, path: Location) -> Bool {
  0 <= reader < tasks.size
    and (every earlier in tasks[..reader] { not is_written(earlier, path) })
    and (every own in tasks[reader].writes { not own.contains(path) })
    and every file in tasks[reader].files { not file.destination.overlaps(path) }
}
