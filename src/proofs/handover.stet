// What holds partway through deriving a builder's handovers, and how each task keeps that true.
part of handover

// These are right for the first `count` tasks.
spec fn are_made(tasks: [Placed], builder: Int, made: [Handover], count: Int) -> Bool {
  (every at in 0..count { finds_its_inputs(tasks, builder, made, at) })
    and (every handover in made {
      handover.before < count and is_called_for(tasks, builder, handover)
    })
    and are_in_order(made)
}

spec fn are_waiting(tasks: [Placed], builder: Int, waiting: [Output], now: Int) -> Bool {
  are_nested_in_order(waiting)
    and every output in waiting { is_waiting(tasks, builder, output, now) }
}

// The oldest is first, and none is inside a newer one.
spec fn are_nested_in_order(waiting: [Output]) -> Bool {
  are_oldest_first(waiting) and every outer in waiting {
    every inner in waiting {
      if outer.path.contains(inner.path) { outer.after <= inner.after }
    }
  }
}

spec fn are_oldest_first(outputs: [Output]) -> Bool {
  every at, output in outputs {
    every earlier in 0..at { outputs[earlier].after <= output.after }
  }
}

spec fn can_follow(made: [Handover], waiting: [Output]) -> Bool {
  every handover in made {
    every output in waiting { may_precede(handover.transfer.output(), output) }
  }
}

// Each output of the first `count` tasks that the builder has yet to use is copied, or is waiting.
spec fn are_all_kept(
  tasks: [Placed],
  builder: Int,
  made: [Handover],
  waiting: [Output],
  count: Int,
) -> Bool {
  every at, placed in tasks {
    every path in placed.task.writes {
      if at < count and is_elsewhere(placed, builder) and is_wanted(tasks, builder, path, count) {
        is_kept(made, waiting, at, path)
      }
    }
  }
}

spec fn is_kept(made: [Handover], waiting: [Output], at: Int, path: Location) -> Bool {
  (any handover in made { covers(handover.transfer.output(), at, path) })
    or any output in waiting { covers(output, at, path) }
}

spec fn is_wanted(tasks: [Placed], builder: Int, path: Location, start: Int) -> Bool {
  any at, placed in tasks {
    at >= start and placed.runs_in(builder) and placed.task.touches(path)
  }
}

spec fn stand_for(now: [Output], before: [Output]) -> Bool {
  every earlier in before {
    any output in now { covers(output, earlier.after, earlier.path) }
  }
}

spec fn is_all_written(
  written: [Location],
  tasks: [Placed],
  builder: Int,
  count: Int,
  made: [Handover],
) -> Bool {
  every file: Location {
    (any path in written { path.contains(file) })
      == is_in_builder(file, tasks, builder, count, made)
  }
}

spec fn adds(before: [Handover], now: [Handover], outputs: [Output], at: Int) -> Bool {
  now.size == before.size + outputs.size
    and before.is_prefix_of(now)
    and every index, output in outputs {
      now[before.size + index].transfer.output() == output and now[before.size + index].before == at
    }
}

proof fn after_own_task(
  tasks: [Placed],
  builder: Int,
  at: Int,
  before: [Handover],
  waiting: [Output],
  made: [Handover],
) {
  require 0 <= at < tasks.size and tasks[at].runs_in(builder)
  require are_made(tasks, builder, before, at)
  require are_waiting(tasks, builder, waiting, at) and can_follow(before, waiting)
  require are_all_kept(tasks, builder, before, waiting, at)
  require adds(before, made, waiting.filter(output => tasks[at].task.touches(output.path)), at)

  spec left = waiting.filter(output => not tasks[at].task.touches(output.path))

  claim are_made(tasks, builder, made, at + 1)
  claim are_waiting(tasks, builder, left, at + 1) and can_follow(made, left)
  claim are_all_kept(tasks, builder, made, left, at + 1)

  task = tasks[at].task
  needed = waiting.filter(output => task.touches(output.path))
  prove are_oldest_first(needed) and are_oldest_first(left)
  prove every handover in before { made.has(handover) }
  prove every index, handover in made {
    if index < before.size {
      handover == before[index]
    } else {
      handover.before == at and handover.transfer.output() == needed[index - before.size]
    }
  }

  prove every handover in made {
    before.has(handover) or (handover.before == at and needed.has(handover.transfer.output()))
  }

  prove every output in needed {
    any handover in made { handover.transfer.output() == output }
  }

  prove every outer: Location {
    every inner: Location {
      if outer.contains(inner) and task.touches(inner) { task.touches(outer) }
    }
  } by {
    touches_all_above(task, outer, inner)
  }

  prove are_in_order(made)
  prove every handover in made {
    handover.before <= at and is_called_for(tasks, builder, handover)
  }

  prove every done in 0..at { finds_its_inputs(tasks, builder, made, done) }
  prove finds_its_inputs(tasks, builder, made, at)
}

proof fn touches_all_above(task: Task, outer: Location, inner: Location) {
  require outer.contains(inner) and task.touches(inner)

  claim task.touches(outer)
}

proof fn after_other_task(
  tasks: [Placed],
  builder: Int,
  at: Int,
  made: [Handover],
  before: [Output],
  waiting: [Output],
) {
  require 0 <= at < tasks.size
    and are_all_kept(tasks, builder, made, before, at)
    and stand_for(waiting, before)
  require every path in tasks[at].task.writes {
    if is_wanted(tasks, builder, path, at + 1) {
      any output in waiting { covers(output, at, path) }
    }
  }

  claim are_all_kept(tasks, builder, made, waiting, at + 1)
}
