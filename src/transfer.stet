// Derives the copies from the builders to the final stage.
//
// They all follow one running order. In the final stage, a task that ran only in builders is
// replaced by a copy of what it wrote, as that was just after it ran. If a later task of the same
// builder writes there too, before the final stage has used it or another builder has written any
// of it, one copy does for both.
import ./location { Location }
import ./placement { Placed }

pub data Transfer {
  path: Location,
  // The position of the build task that it follows, and whose builder it's from.
  after: Int,
}

// Returns the transfers in the order that they're made.
pub fn derive_transfers(tasks: [Placed], build_only: [Location]) -> List<Transfer> {
  claim every transfer in result { not is_marked(transfer.path, build_only) }
  claim is_all_delivered(tasks, tasks.size, build_only, result)
  claim every transfer in result { is_called_for(tasks, transfer) }
  claim are_in_order(result)

  // A transfer is open until a task in the final stage touches it.
  var settled = List<Transfer>(), open = List<Transfer>()
  for at, placed in tasks {
    // Neither list ever has a marked path.
    invariant every transfer in settled { not is_marked(transfer.path, build_only) }
    invariant every transfer in open { not is_marked(transfer.path, build_only) }
    invariant every transfer in open { is_open(tasks, transfer, at) }
    invariant every transfer in settled { is_called_for(tasks, transfer) }
    invariant every transfer in open { is_called_for(tasks, transfer) }
    invariant is_all_delivered(tasks, at, build_only, settled + open)

    if placed.is_in_final {
      settled.append(open.filter(transfer => placed.task.touches(transfer.path)))
      open.retain(transfer => not placed.task.touches(transfer.path))
      continue
    }

    for index, path in placed.task.writes {
      invariant every transfer in open { not is_marked(transfer.path, build_only) }
      invariant every transfer in open { is_open(tasks, transfer, at + 1) }
      invariant every transfer in open { is_called_for(tasks, transfer) }
      invariant is_all_delivered(tasks, at, build_only, settled + open)
      invariant every done in placed.task.writes[..index] {
        is_marked(done, build_only) or any transfer in open { delivers(tasks, transfer, at, done) }
      }

      if is_marked(path, build_only) { continue }

      spec before = open
      absorb(edit open, tasks, path, at)

      // A transfer that was absorbed is replaced by one that delivers as much.
      proof still_delivered(tasks, at, build_only, settled, before, open)
    }
  }

  (settled + open).sorted_by(transfer => transfer.after)
}

// Adds a transfer that covers `path`, in place of those that it can stand for.
fn absorb(edit open: List<Transfer>, tasks: [Placed], path: Location, after: Int) {
  claim any added in open { added.after == after and added.path.contains(path) }
  claim every before in old open {
    open.has(before)
      or any added in open { added.after == after and added.path.contains(before.path) }
  }

  claim every now in open {
    (old open).has(now)
      or (now.after == after
        and (now.path == path or any before in old open {
          before.path == now.path and is_one_builders(tasks, now.path, before.after, after)
        }))
  }

  outer = open.first_where(
    transfer => transfer.path.contains(path)
      and is_one_builders(tasks, transfer.path, transfer.after, after)
  )?.path else path

  open.retain(transfer => not outer.contains(transfer.path))
  open.push(Transfer { path: outer, after })
}

// Whether the tasks at `first` and `last`, and all between that write any of the path, are copied
// from one builder. Otherwise the last one's builder may lack what another wrote there.
fn is_one_builders(tasks: [Placed], path: Location, first: Int, last: Int) -> Bool {
  // The claims on transfers call this too. What they need is that the builder missed no write.
  claim if result and tasks.get(last)?.home() is some(builder) {
    every at, placed in tasks {
      if first <= at <= last and (any own in placed.task.writes { own.overlaps(path) }) {
        placed.runs_in(builder)
      }
    }
  }

  if not (0 <= first <= last < tasks.size) { return false }
  home = tasks[last].home()
  tasks[first].home() == home
    and tasks[first..=last].all(placed => placed.home() == home or not placed.task.writes_to(path))
}

pub fn is_marked(path: Location, build_only: [Location]) -> Bool {
  // The claims on delivery call this too, and would say nothing if it marked too much.
  claim result == any marked in build_only { marked.contains(path) }

  build_only.any(marked => marked.contains(path))
}

// The paths to take out of the builder before the copy is made.
pub fn Transfer.exclusions(self, build_only: [Location]) -> List<Location> {
  claim every marked in build_only { result.has(marked) == @path.contains(marked) }

  build_only.filter(marked => @path.contains(marked))
}

// The paths to clear in the final stage before the copy is made. A COPY only adds and replaces,
// so it would leave the files that the build has since deleted.
pub fn Transfer.stale_paths(self, tasks: [Placed], earlier: [Transfer]) -> List<Location> {
  claim @is_cleared_by(result, tasks, earlier)

  var written = earlier.map(transfer => transfer.path)
  for at, placed in tasks {
    invariant every file: Location {
      (any path in written { path.contains(file) })
        == is_in_final_stage(file, tasks, min(at, @after), earlier)
    }

    if at < @after and placed.is_in_final { written.extend(placed.task.writes) }
  }

  @parts_within(written)
}

// The parts of these paths that the copy goes over.
pub fn Transfer.parts_within(self, written: [Location]) -> List<Location> {
  claim every file: Location {
    (any path in result { path.contains(file) })
      == (@path.contains(file) and any path in written { path.contains(file) })
  }

  if written.any(path => path.contains(@path)) { return [@path] }
  Set.of(written.filter(path => @path.contains(path))).keys()
}

// These paths cover just what the final stage may have written where the copy goes.
pub spec fn Transfer.is_cleared_by(
  self,
  paths: [Location],
  tasks: [Placed],
  earlier: [Transfer],
) -> Bool {
  opaque
  every file: Location {
    (any path in paths { path.contains(file) })
      == (@path.contains(file) and is_in_final_stage(file, tasks, @after, earlier))
  }
}

// One of these transfers may have put the file there, or one of the first `count` tasks.
spec fn is_in_final_stage(
  file: Location,
  tasks: [Placed],
  count: Int,
  transfers: [Transfer],
) -> Bool {
  (any transfer in transfers { transfer.path.contains(file) }) or any at, placed in tasks {
    at < count and placed.is_in_final and any path in placed.task.writes { path.contains(file) }
  }
}

// It follows a task, and copies a path that was written by then in builders alone. No other builder
// has written any of it since.
pub spec fn is_called_for(tasks: [Placed], transfer: Transfer) -> Bool {
  0 <= transfer.after < tasks.size and any at, placed in tasks {
    at <= transfer.after
      and not placed.is_in_final
      and placed.task.writes.has(transfer.path)
      and is_one_builders(tasks, transfer.path, at, transfer.after)
  }
}

pub spec fn are_in_order(transfers: [Transfer]) -> Bool {
  every at, transfer in transfers {
    every earlier in 0..at { transfers[earlier].after <= transfer.after }
  }
}

// All that the first `count` tasks wrote in builders alone is delivered, unless it's marked.
pub spec fn is_all_delivered(
  tasks: [Placed],
  count: Int,
  build_only: [Location],
  transfers: [Transfer],
) -> Bool {
  every at, placed in tasks {
    every path in placed.task.writes {
      if at < count and not placed.is_in_final and not is_marked(path, build_only) {
        any transfer in transfers { delivers(tasks, transfer, at, path) }
      }
    }
  }
}

// The transfer covers a path that was written at `at`, and is made after that, but before any later
// task in the final stage touches the path.
spec fn delivers(tasks: [Placed], transfer: Transfer, at: Int, path: Location) -> Bool {
  transfer.path.contains(path)
    and at <= transfer.after < tasks.size
    and is_untouched(tasks, path, at, transfer.after + 1)
}

spec fn is_untouched(tasks: [Placed], path: Location, start: Int, end: Int) -> Bool {
  every at, placed in tasks {
    if start <= at < end and placed.is_in_final { not placed.task.touches(path) }
  }
}

spec fn is_open(tasks: [Placed], transfer: Transfer, now: Int) -> Bool {
  transfer.after < now and is_untouched(tasks, transfer.path, transfer.after, now)
}

proof fn still_delivered(
  tasks: [Placed],
  at: Int,
  build_only: [Location],
  settled: [Transfer],
  before: [Transfer],
  now: [Transfer],
) {
  require 0 <= at < tasks.size and is_all_delivered(tasks, at, build_only, settled + before)
  require every transfer in before { is_open(tasks, transfer, at + 1) }
  require every transfer in before {
    now.has(transfer)
      or any added in now { added.after == at and added.path.contains(transfer.path) }
  }

  claim is_all_delivered(tasks, at, build_only, settled + now)

  prove every written_at, placed in tasks {
    every path in placed.task.writes {
      if (settled + before).any(transfer => delivers(tasks, transfer, written_at, path)) {
        any transfer in settled + now { delivers(tasks, transfer, written_at, path) }
      }
    }
  } by {
    if before.first_where(transfer => delivers(tasks, transfer, written_at, path))
        is some(transfer) {
      prove is_untouched(tasks, path, transfer.after, at + 1)
      prove is_untouched(tasks, path, written_at, at + 1)
      prove any other in now { delivers(tasks, other, written_at, path) }
    }
  }
}
