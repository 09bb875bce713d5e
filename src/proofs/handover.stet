// What holds partway through deriving a builder's handovers, and how each task keeps that true.
part of handover

// These are right for the first `count` tasks.
spec fn are_made(tasks: [Placed], builder: Int, made: [Handover], count: Int) -> Bool {
  (every at in 0..count { finds_its_inputs(tasks, builder, made, at) })
    and (every handover in made {
      handover.before < count and is_called_for(tasks, builder, handover)
    })
    and are_in_order(made)
}

spec fn are_waiting(tasks: [Placed], builder: Int, waiting: [Transfer], now: Int) -> Bool {
  are_nested_in_order(waiting)
    and every transfer in waiting { is_waiting(tasks, builder, transfer, now) }
}

// The oldest is first, and none is inside a newer one.
spec fn are_nested_in_order(waiting: [Transfer]) -> Bool {
  are_oldest_first(waiting) and every outer in waiting {
    every inner in waiting {
      if outer.path.contains(inner.path) { outer.after <= inner.after }
    }
  }
}

spec fn are_oldest_first(transfers: [Transfer]) -> Bool {
  every at, transfer in transfers {
    every earlier in 0..at { transfers[earlier].after <= transfer.after }
  }
}

spec fn can_follow(made: [Handover], waiting: [Transfer]) -> Bool {
  every handover in made {
    every transfer in waiting { may_precede(handover.transfer, transfer) }
  }
}

// Each output of the first `count` tasks that the builder has yet to use is copied, or is waiting.
spec fn are_all_kept(
  tasks: [Placed],
  builder: Int,
  made: [Handover],
  waiting: [Transfer],
  count: Int,
) -> Bool {
  every at, placed in tasks {
    every path in placed.task.writes {
      if at < count and is_elsewhere(placed, builder) and is_wanted(tasks, builder, path, count) {
        is_kept(made, waiting, at, path)
      }
    }
  }
}

spec fn is_kept(made: [Handover], waiting: [Transfer], at: Int, path: Location) -> Bool {
  (any handover in made { covers(handover.transfer, at, path) })
    or any transfer in waiting { covers(transfer, at, path) }
}

spec fn is_wanted(tasks: [Placed], builder: Int, path: Location, start: Int) -> Bool {
  any at, placed in tasks {
    at >= start and placed.runs_in(builder) and placed.task.touches(path)
  }
}

spec fn stand_for(now: [Transfer], before: [Transfer]) -> Bool {
  every earlier in before {
    any transfer in now { covers(transfer, earlier.after, earlier.path) }
  }
}

spec fn is_all_written(
  written: [Location],
  tasks: [Placed],
  builder: Int,
  count: Int,
  made: [Handover],
) -> Bool {
  every file: Location {
    (any path in written { path.contains(file) })
      == is_in_builder(file, tasks, builder, count, made)
  }
}

spec fn adds(before: [Handover], now: [Handover], transfers: [Transfer], at: Int) -> Bool {
  now.size == before.size + transfers.size
    and before.is_prefix_of(now)
    and every index, transfer in transfers {
      now[before.size + index].transfer == transfer and now[before.size + index].before == at
    }
}

proof fn after_own_task(
  tasks: [Placed],
  builder: Int,
  at: Int,
  before: [Handover],
  waiting: [Transfer],
  made: [Handover],
) {
  require 0 <= at < tasks.size and tasks[at].runs_in(builder)
  require are_made(tasks, builder, before, at)
  require are_waiting(tasks, builder, waiting, at) and can_follow(before, waiting)
  require are_all_kept(tasks, builder, before, waiting, at)
  require adds(before, made, waiting.filter(transfer => tasks[at].task.touches(transfer.path)), at)

  spec left = waiting.filter(transfer => not tasks[at].task.touches(transfer.path))

  claim are_made(tasks, builder, made, at + 1)
  claim are_waiting(tasks, builder, left, at + 1) and can_follow(made, left)
  claim are_all_kept(tasks, builder, made, left, at + 1)

  task = tasks[at].task
  needed = waiting.filter(transfer => task.touches(transfer.path))
  prove are_oldest_first(needed) and are_oldest_first(left)
  prove every handover in before { made.has(handover) }
  prove every index, handover in made {
    if index < before.size {
      handover == before[index]
    } else {
      handover.before == at and handover.transfer == needed[index - before.size]
    }
  }

  prove every handover in made {
    before.has(handover) or (handover.before == at and needed.has(handover.transfer))
  }

  prove every transfer in needed {
    any handover in made { handover.transfer == transfer }
  }

  prove every outer: Location {
    every inner: Location {
      if outer.contains(inner) and task.touches(inner) { task.touches(outer) }
    }
  } by {
    touches_all_above(task, outer, inner)
  }

  prove are_in_order(made)
  prove every handover in made {
    handover.before <= at and is_called_for(tasks, builder, handover)
  }

  prove every done in 0..at { finds_its_inputs(tasks, builder, made, done) }
  prove finds_its_inputs(tasks, builder, made, at)
}

proof fn touches_all_above(task: Task, outer: Location, inner: Location) {
  require outer.contains(inner) and task.touches(inner)

  claim task.touches(outer)
}

proof fn after_other_task(
  tasks: [Placed],
  builder: Int,
  at: Int,
  made: [Handover],
  before: [Transfer],
  waiting: [Transfer],
) {
  require 0 <= at < tasks.size
    and are_all_kept(tasks, builder, made, before, at)
    and stand_for(waiting, before)
  require every path in tasks[at].task.writes {
    if is_wanted(tasks, builder, path, at + 1) {
      any transfer in waiting { covers(transfer, at, path) }
    }
  }

  claim are_all_kept(tasks, builder, made, waiting, at + 1)
}
