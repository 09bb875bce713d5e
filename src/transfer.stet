// Derives the copies from the builders to the final stage.
//
// They all follow one running order. In the final stage, a task that ran only in builders is
// replaced by a copy of what it wrote, as that was just after it ran. If a later task of the same
// builder writes there too, before the final stage has used it or another builder has written any
// of it, one copy does for both.
import ./location { Location }
import ./placement { Placed }

// What a builder has at a path, just after one of its tasks.
pub data Output {
  path: Location,
  // The position of that task.
  after: Int,
}

// A copy of an output, into the final stage or another builder.
pub data Transfer {
  path: Location,
  after: Int,
  // The paths to clear first. A COPY only adds and replaces, so it would leave the files that the
  // build has since deleted.
  cleared: List<Location>,
}

// Returns the transfers in the order that they're made.
pub fn derive_transfers(tasks: [Placed], build_only: [Location]) -> List<Transfer> {
  claim are_transfers_for(tasks, build_only, result)

  outputs = outputs_to_ship(tasks, build_only)

  // `written` has the earlier copies, and then the writes of the first `count` tasks that are in
  // the final stage. That's the order in which a recipe lists the paths to clear.
  var transfers = List<Transfer>(), written = List<Location>(), count = 0
  for index, output in outputs {
    invariant transfers.map(transfer => transfer.output()) == outputs[..index]
    invariant is_all_written(written, tasks, count, transfers) and are_cleared_for(tasks, transfers)

    for at in count..output.after {
      invariant is_all_written(written, tasks, at, transfers)

      if tasks[at].is_in_final { written.extend(tasks[at].task.writes) }
    }

    count = output.after
    transfers.push(output.copied_over(written))
    written.insert(index, output.path)
  }

  transfers
}

fn outputs_to_ship(tasks: [Placed], build_only: [Location]) -> List<Output> {
  claim every output in result { not is_marked(output.path, build_only) }
  claim is_all_delivered(tasks, tasks.size, build_only, result)
  claim every output in result { is_called_for(tasks, output) }
  claim are_in_order(result)

  // An output is open until a task in the final stage touches it.
  var settled = List<Output>(), open = List<Output>()
  for at, placed in tasks {
    // Neither list ever has a marked path.
    invariant every output in settled { not is_marked(output.path, build_only) }
    invariant every output in open { not is_marked(output.path, build_only) }
    invariant every output in open { is_open(tasks, output, at) }
    invariant every output in settled { is_called_for(tasks, output) }
    invariant every output in open { is_called_for(tasks, output) }
    invariant is_all_delivered(tasks, at, build_only, settled + open)

    if placed.is_in_final {
      settled.append(open.filter(output => placed.task.touches(output.path)))
      open.retain(output => not placed.task.touches(output.path))
      continue
    }

    for index, path in placed.task.writes {
      invariant every output in open { not is_marked(output.path, build_only) }
      invariant every output in open { is_open(tasks, output, at + 1) }
      invariant every output in open { is_called_for(tasks, output) }
      invariant is_all_delivered(tasks, at, build_only, settled + open)
      invariant every done in placed.task.writes[..index] {
        is_marked(done, build_only) or any output in open { delivers(tasks, output, at, done) }
      }

      if is_marked(path, build_only) { continue }

      spec before = open
      absorb(edit open, tasks, path, at)

      // An output that was absorbed is replaced by one that delivers as much.
      proof still_delivered(tasks, at, build_only, settled, before, open)
    }
  }

  (settled + open).sorted_by(output => output.after)
}

// Adds an output that covers `path`, in place of those that it can stand for.
fn absorb(edit open: List<Output>, tasks: [Placed], path: Location, after: Int) {
  claim any added in open { added.after == after and added.path.contains(path) }
  claim every before in old open {
    open.has(before)
      or any added in open { added.after == after and added.path.contains(before.path) }
  }

  claim every now in open {
    (old open).has(now)
      or (now.after == after
        and (now.path == path or any before in old open {
          before.path == now.path and is_one_builders(tasks, now.path, before.after, after)
        }))
  }

  outer = open.first_where(
    output => output.path.contains(path)
      and is_one_builders(tasks, output.path, output.after, after)
  )?.path else path

  open.retain(output => not outer.contains(output.path))
  open.push(Output { path: outer, after })
}

// Whether the tasks at `first` and `last`, and all between that write any of the path, are copied
// from one builder. Otherwise the last one's builder may lack what another wrote there.
fn is_one_builders(tasks: [Placed], path: Location, first: Int, last: Int) -> Bool {
  // The claims on transfers call this too. What they need is that the builder missed no write.
  claim if result and tasks.get(last)?.home() is some(builder) {
    every at, placed in tasks {
      if first <= at <= last and (any own in placed.task.writes { own.overlaps(path) }) {
        placed.runs_in(builder)
      }
    }
  }

  if not (0 <= first <= last < tasks.size) { return false }
  home = tasks[last].home()
  tasks[first].home() == home
    and tasks[first..=last].all(placed => placed.home() == home or not placed.task.writes_to(path))
}

pub fn is_marked(path: Location, build_only: [Location]) -> Bool {
  // The claims on delivery call this too, and would say nothing if it marked too much.
  claim result == any marked in build_only { marked.contains(path) }

  build_only.any(marked => marked.contains(path))
}

// The copy of this output into a stage that may already have written these paths.
pub fn Output.copied_over(self, written: [Location]) -> Transfer {
  claim result.output() == self
  claim every file: Location {
    (any path in result.cleared { path.contains(file) })
      == (@path.contains(file) and any path in written { path.contains(file) })
  }

  var cleared = Set<Location>()
  for path in written {
    if not path.overlaps(@path) { continue }
    if path.contains(@path) {
      return Transfer { path: @path, after: @after, cleared: [@path] }
    }

    cleared.add(path)
  }

  Transfer { path: @path, after: @after, cleared: cleared.keys() }
}

// The paths to take out of the builder before the copy is made.
pub fn Transfer.exclusions(self, build_only: [Location]) -> List<Location> {
  claim every marked in build_only { result.has(marked) == @path.contains(marked) }

  build_only.filter(marked => @path.contains(marked))
}

pub spec fn Transfer.output(self) -> Output { Output { path: @path, after: @after } }

// The final stage gets no marked path, and all the rest of what the builders write, in time for its
// tasks.
pub spec fn are_transfers_for(
  tasks: [Placed],
  build_only: [Location],
  transfers: [Transfer],
) -> Bool {
  outputs = transfers.map(transfer => transfer.output())
  (every transfer in transfers { not is_marked(transfer.path, build_only) })
    and is_all_delivered(tasks, tasks.size, build_only, outputs)
    and (every transfer in transfers { is_called_for(tasks, transfer.output()) })
    and are_in_order(outputs)
    and are_cleared_for(tasks, transfers)
}

spec fn are_cleared_for(tasks: [Placed], transfers: [Transfer]) -> Bool {
  every at, transfer in transfers { clears_what_was_there(tasks, transfers[..at], transfer) }
}

// It clears just what the final stage may have written where the copy goes.
spec fn clears_what_was_there(tasks: [Placed], earlier: [Transfer], transfer: Transfer) -> Bool {
  opaque
  every file: Location {
    (any path in transfer.cleared { path.contains(file) })
      == (transfer.path.contains(file) and is_in_final_stage(file, tasks, transfer.after, earlier))
  }
}

spec fn is_all_written(
  written: [Location],
  tasks: [Placed],
  count: Int,
  transfers: [Transfer],
) -> Bool {
  every file: Location {
    (any path in written { path.contains(file) })
      == is_in_final_stage(file, tasks, count, transfers)
  }
}

// One of these transfers may have put the file there, or one of the first `count` tasks.
spec fn is_in_final_stage(
  file: Location,
  tasks: [Placed],
  count: Int,
  transfers: [Transfer],
) -> Bool {
  (any transfer in transfers { transfer.path.contains(file) }) or any at, placed in tasks {
    at < count and placed.is_in_final and any path in placed.task.writes { path.contains(file) }
  }
}

// It follows a task, and is of a path that was written by then in builders alone. No other builder
// has written any of it since.
spec fn is_called_for(tasks: [Placed], output: Output) -> Bool {
  0 <= output.after < tasks.size and any at, placed in tasks {
    at <= output.after
      and not placed.is_in_final
      and placed.task.writes.has(output.path)
      and is_one_builders(tasks, output.path, at, output.after)
  }
}

spec fn are_in_order(outputs: [Output]) -> Bool {
  every at, output in outputs {
    every earlier in 0..at { outputs[earlier].after <= output.after }
  }
}

// All that the first `count` tasks wrote in builders alone is delivered, unless it's marked.
spec fn is_all_delivered(
  tasks: [Placed],
  count: Int,
  build_only: [Location],
  outputs: [Output],
) -> Bool {
  every at, placed in tasks {
    every path in placed.task.writes {
      if at < count and not placed.is_in_final and not is_marked(path, build_only) {
        any output in outputs { delivers(tasks, output, at, path) }
      }
    }
  }
}

// The output covers a path that was written at `at`, and is copied after that, but before any later
// task in the final stage touches the path.
spec fn delivers(tasks: [Placed], output: Output, at: Int, path: Location) -> Bool {
  output.path.contains(path)
    and at <= output.after < tasks.size
    and is_untouched(tasks, path, at, output.after + 1)
}

spec fn is_untouched(tasks: [Placed], path: Location, start: Int, end: Int) -> Bool {
  every at, placed in tasks {
    if start <= at < end and placed.is_in_final { not placed.task.touches(path) }
  }
}

spec fn is_open(tasks: [Placed], output: Output, now: Int) -> Bool {
  output.after < now and is_untouched(tasks, output.path, output.after, now)
}

proof fn still_delivered(
  tasks: [Placed],
  at: Int,
  build_only: [Location],
  settled: [Output],
  before: [Output],
  now: [Output],
) {
  require 0 <= at < tasks.size and is_all_delivered(tasks, at, build_only, settled + before)
  require every output in before { is_open(tasks, output, at + 1) }
  require every output in before {
    now.has(output) or any added in now { added.after == at and added.path.contains(output.path) }
  }

  claim is_all_delivered(tasks, at, build_only, settled + now)

  prove every written_at, placed in tasks {
    every path in placed.task.writes {
      if (settled + before).any(output => delivers(tasks, output, written_at, path)) {
        any output in settled + now { delivers(tasks, output, written_at, path) }
      }
    }
  } by {
    if before.first_where(output => delivers(tasks, output, written_at, path)) is some(output) {
      prove is_untouched(tasks, path, output.after, at + 1)
      prove is_untouched(tasks, path, written_at, at + 1)
      prove any other in now { delivers(tasks, other, written_at, path) }
    }
  }
}
