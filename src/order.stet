// Works out from their paths which tasks wait for which, and puts them in order.
import ./location { Location }
import ./problem { Problem }
import ./schedule { Job, has_each_once, schedule }
import ./task { Task }

// Returns the tasks' indexes in the order that they should run.
pub fn running_order(tasks: [Task]) -> List<Int> fails Problem {
  claim if succeeds { has_each_once(result, tasks.size) }

  // A task comes after those that supply its inputs.
  claim if succeeds {
    every at, reader in result {
      every writer in 0..tasks.size {
        if supplies(tasks, writer, reader) { result[..at].has(writer) }
      }
    }
  }

  // Tasks that write overlapping paths keep their order.
  claim if succeeds {
    every at, second in result {
      every first in 0..second {
        if share_a_path(tasks[first].writes, tasks[second].writes) { result[..at].has(first) }
      }
    }
  }

  var jobs = List<Job>()
  for index, task in tasks {
    invariant every at, job in jobs { has_predecessors(tasks, at, job.waits_for) }

    jobs.push(Job { volatility: Int(task.changes), waits_for: predecessors(tasks, index) })
  }

  schedule(jobs) catch cycle {
    fail Problem { place: :project, reason: :cycle(cycle.jobs.map(job => name_of(tasks, job))) }
  }
}

fn name_of(tasks: [Task], job: Int) -> Text {
  (tasks.get(job) else panic("there's a job for each task")).name
}

// The tasks that have to run before the one at `index`.
fn predecessors(tasks: [Task], index: Size) -> List<Int> {
  require index < tasks.size

  claim has_predecessors(tasks, index, result)

  task = tasks[index]
  var found = List<Int>()
  for other_index, other in tasks {
    is_first = if other_index < index {
      // The second case keeps this task from overwriting what the other has yet to read.
      other.affects(task) or (task.affects(other) and not is_awaited(tasks, other_index, task))
    } else {
      other_index > index and is_awaited(tasks, index, other)
    }

    if is_first { found.push(other_index) }
  }

  found
}

// Whether `writer`, which is listed later, supplies the task at `index` with something that nothing
// has written by then. A task that edits a path in place starts from what's there, and doesn't
// wait.
fn is_awaited(tasks: [Task], index: Size, writer: Task) -> Bool {
  require index < tasks.size

  reader = tasks[index]
  reader.reads.any(
    path => writer.writes_to(path)
      and not reader.writes.any(own => own.contains(path))
      and not reader.files.any(file => file.destination.overlaps(path))
      and not tasks[..index].any(earlier => earlier.writes_to(path))
  )
}

spec fn has_predecessors(tasks: [Task], index: Int, found: [Int]) -> Bool {
  every other in 0..tasks.size {
    if must_precede(tasks, other, index) { found.has(other) }
  }
}

spec fn must_precede(tasks: [Task], first: Int, second: Int) -> Bool {
  supplies(tasks, first, second)
    or (0 <= first < second < tasks.size
      and share_a_path(tasks[first].writes, tasks[second].writes))
}

spec fn share_a_path(some_paths: [Location], other_paths: [Location]) -> Bool {
  any one in some_paths {
    any other in other_paths { one.contains(other) or other.contains(one) }
  }
}

// An input is supplied by the earlier tasks that write any of it. If there are none, and the reader
// doesn't provide it for itself, it's supplied by the later ones.
spec fn supplies(tasks: [Task], writer: Int, reader: Int) -> Bool {
  0 <= writer < tasks.size
    and 0 <= reader < tasks.size
    and writer != reader
    and any path in tasks[reader].reads {
      is_written(tasks[writer], path) and (writer < reader or is_missing(tasks, reader, path))
    }
}

spec fn is_written(task: Task, path: Location) -> Bool {
  any own in task.writes { own.contains(path) or path.contains(own) }
}

spec fn is_missing(tasks: [Task], reader: Int, path: Location) -> Bool {
  0 <= reader < tasks.size
    and (every earlier in tasks[..reader] { not is_written(earlier, path) })
    and (every own in tasks[reader].writes { not own.contains(path) })
    and every file in tasks[reader].files { not file.destination.overlaps(path) }
}
