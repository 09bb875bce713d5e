// Derives the copies into one builder from the others.
//
// An output waits until a task in the builder uses it, so that the work before that stays cached.
// It's then copied whole, as it was just after its own task.
part proofs/handover

import ./location { Location }
import ./placement { Placed }
import ./task { Task }
import ./transfer { Output, Transfer }

pub data Handover {
  transfer: Transfer,
  // The position of the task that it's made for.
  before: Int,
}

// Returns the handovers in the order that they're made.
pub fn derive_handovers(tasks: [Placed], builder: Int) -> List<Handover> {
  claim are_handovers_for(tasks, builder, result)

  users = List.filled_by(tasks.size, at => at).filter(at => tasks[at].runs_in(builder))
  prove every at, placed in tasks {
    if placed.runs_in(builder) { users.has(at) }
  } by {
    prove List.filled_by(tasks.size, own => own)[at] == at
  }

  var made = List<Handover>(), waiting = List<Output>(), written = List<Location>()
  for at, placed in tasks {
    invariant are_made(tasks, builder, made, at)
    invariant are_waiting(tasks, builder, waiting, at) and can_follow(made, waiting)
    invariant are_all_kept(tasks, builder, made, waiting, at)
    invariant is_all_written(written, tasks, builder, at, made)
      and are_cleared_for(tasks, builder, made)

    spec (made_before, waiting_before) = (made, waiting)
    if placed.runs_in(builder) {
      needed = waiting.filter(output => placed.task.touches(output.path))
      hand_over(edit made, edit written, needed, proof_only(tasks), builder, at)
      waiting.retain(output => not placed.task.touches(output.path))
      written.extend(placed.task.writes)
      proof after_own_task(tasks, builder, at, made_before, waiting_before, made)
    } else if placed.is_in_build() {
      for index, path in placed.task.writes {
        invariant are_waiting(tasks, builder, waiting, at + 1) and can_follow(made, waiting)
        invariant stand_for(waiting, waiting_before)
        invariant every done in placed.task.writes[..index] {
          if is_wanted(tasks, builder, done, at + 1) {
            any output in waiting { covers(output, at, done) }
          }
        }

        // With many builders, it would be slow to keep every output waiting for each of them.
        if users.any(user => user > at and tasks[user].task.touches(path)) {
          offer(edit waiting, path, at)
        }
      }

      proof after_other_task(tasks, builder, at, made, waiting_before, waiting)
    }
  }

  made
}

// Makes these copies for the task at `at`. `written` is all that the builder may have been given or
// have written.
fn hand_over(
  edit made: List<Handover>,
  edit written: List<Location>,
  outputs: [Output],
  tasks: ProofOnly<List<Placed>>,
  builder: Int,
  at: Int,
) {
  proved require is_all_written(written, tasks, builder, at, made)
    and are_cleared_for(tasks, builder, made)

  claim is_all_written(written, tasks, builder, at, made) and are_cleared_for(tasks, builder, made)
  claim adds(old made, made, outputs, at)

  for output in outputs {
    invariant is_all_written(written, tasks, builder, at, made)
      and are_cleared_for(tasks, builder, made)

    handover = Handover { transfer: output.copied_over(written), before: at }
    made.push(handover)
    written.push(output.path)
  }
}

// An output takes the place of the older ones inside it, which its own builder was given first. If
// one of those were copied after it, that would overwrite newer work.
fn offer(edit waiting: List<Output>, path: Location, after: Int) {
  proved require are_nested_in_order(waiting) and every output in waiting { output.after <= after }

  claim are_nested_in_order(waiting) and stand_for(waiting, old waiting)
  claim any output in waiting { covers(output, after, path) }
  claim every output in waiting {
    (old waiting).has(output) or output == Output { path, after }
  }

  if waiting.any(output => output.after == after and output.path.contains(path)) { return }
  waiting.retain(output => not path.contains(output.path))
  waiting.push(Output { path, after })
}

pub spec fn are_handovers_for(tasks: [Placed], builder: Int, handovers: [Handover]) -> Bool {
  (every at in 0..tasks.size { finds_its_inputs(tasks, builder, handovers, at) })
    and (every handover in handovers { is_called_for(tasks, builder, handover) })
    and are_in_order(handovers)
    and are_cleared_for(tasks, builder, handovers)
}

// If the builder runs the task at `at`, then each output from elsewhere that the task uses has been
// copied in by then, from its own task or a later one.
spec fn finds_its_inputs(tasks: [Placed], builder: Int, handovers: [Handover], at: Int) -> Bool {
  user = tasks.get(at) else return true
  not user.runs_in(builder) or every written_at, writer in tasks {
    every path in writer.task.writes {
      if written_at < at and is_elsewhere(writer, builder) and user.task.touches(path) {
        any handover in handovers {
          handover.before <= at and covers(handover.transfer.output(), written_at, path)
        }
      }
    }
  }
}

spec fn is_elsewhere(placed: Placed, builder: Int) -> Bool {
  placed.is_in_build() and not placed.runs_in(builder)
}

spec fn covers(output: Output, written_at: Int, path: Location) -> Bool {
  written_at <= output.after and output.path.contains(path)
}

// It copies a whole output from elsewhere, just before the builder's first task since then that
// uses it. So it overwrites nothing that the builder's own tasks wrote later.
spec fn is_called_for(tasks: [Placed], builder: Int, handover: Handover) -> Bool {
  is_waiting(tasks, builder, handover.transfer.output(), handover.before)
    and tasks.get(handover.before) is some(user)
    and user.runs_in(builder)
    and user.task.touches(handover.transfer.path)
}

spec fn is_waiting(tasks: [Placed], builder: Int, output: Output, now: Int) -> Bool {
  0 <= output.after < now
    and tasks.get(output.after) is some(writer)
    and is_elsewhere(writer, builder)
    and writer.task.writes.has(output.path)
    and every at, placed in tasks {
      if output.after < at < now and placed.runs_in(builder) {
        not placed.task.touches(output.path)
      }
    }
}

// They follow the running order, and none overwrites a newer copy.
spec fn are_in_order(handovers: [Handover]) -> Bool {
  every at, handover in handovers {
    every earlier in 0..at {
      handovers[earlier].before <= handover.before
        and may_precede(handovers[earlier].transfer.output(), handover.transfer.output())
    }
  }
}

spec fn may_precede(first: Output, second: Output) -> Bool {
  first.after <= second.after or not first.path.overlaps(second.path)
}

spec fn are_cleared_for(tasks: [Placed], builder: Int, handovers: [Handover]) -> Bool {
  every at, handover in handovers {
    clears_what_was_there(tasks, builder, handovers[..at], handover)
  }
}

// It clears just what the builder's tasks or earlier copies may have written there.
spec fn clears_what_was_there(
  tasks: [Placed],
  builder: Int,
  earlier: [Handover],
  handover: Handover,
) -> Bool {
  opaque
  every file: Location {
    (any path in handover.transfer.cleared { path.contains(file) })
      == (handover.transfer.path.contains(file)
        and is_in_builder(file, tasks, builder, handover.before, earlier))
  }
}

spec fn is_in_builder(
  file: Location,
  tasks: [Placed],
  builder: Int,
  count: Int,
  handovers: [Handover],
) -> Bool {
  (any handover in handovers { handover.transfer.path.contains(file) }) or any at, placed in tasks {
    at < count
      and placed.runs_in(builder)
      and any path in placed.task.writes { path.contains(file) }
  }
}
