// Decides which stage runs each task.
import ./location { Location }
import ./task { Task }

// What a `build` task writes is copied to the final stage. A task that the build needs, but that's
// fit for the final stage, runs in `both`. It may install a library or add a user, and copying what
// it declared would leave out the rest of what that takes.
pub table Placement | is_in_build: Bool | is_in_final: Bool {
  build             | true              | false
  both              | true              | true
  final             | false             | true
}

// No task is left out of both stages.
claim every placement: Placement { placement.is_in_build or placement.is_in_final }

pub data Placed { task: Task, placement: Placement }

// The tasks have to be in their running order, which both stages keep.
pub fn place(tasks: [Task], build_only: [Location]) -> List<Placed> {
  claim result.size == tasks.size and every at, placed in result { placed.task == tasks[at] }

  // No task in the final stage reads or writes a path that's for building only.
  claim every placed in result {
    if placed.placement.is_in_final { stays_clear(placed.task, build_only) }
  }

  claim every placed in result {
    not (placed.task.needs_build_image and placed.placement.is_in_final)
  }

  claim build_has_what_it_needs(result)

  var placed = tasks.map(task => Placed { task, placement: :final })
  for at in reverse 0..tasks.size {
    placed[at].placement = placement_of(tasks[at], placed[at + 1..], build_only)
  }

  placed
}

fn placement_of(task: Task, later: [Placed], build_only: [Location]) -> Placement {
  if task.needs_build_image or build_only.any(path => task.touches(path)) { return :build }
  if not later.any(other => other.placement.is_in_build and task.affects(other.task)) {
    return :final
  }

  // There's no use in copying files to the final stage if they'd all be replaced.
  is_replaced = task.commands.is_empty() and task.writes.all(path => is_built(path, later))
  if is_replaced { :build } else { :both }
}

fn is_built(path: Location, later: [Placed]) -> Bool {
  later.any(other => other.placement == :build and other.task.writes.any(own => own.contains(path)))
}

pub spec fn stays_clear(task: Task, build_only: [Location]) -> Bool {
  every marked in build_only {
    not marked.contains(task.setting.directory)
      and (every path in task.reads { not marked.contains(path) and not path.contains(marked) })
      and every path in task.writes { not marked.contains(path) and not path.contains(marked) }
  }
}

// The build stage runs every task that one of its own depends on.
pub spec fn build_has_what_it_needs(tasks: [Placed]) -> Bool {
  every at in 0..tasks.size {
    every later in at + 1..tasks.size {
      if tasks[later].placement.is_in_build and tasks[at].task.affects(tasks[later].task) {
        tasks[at].placement.is_in_build
      }
    }
  }
}
