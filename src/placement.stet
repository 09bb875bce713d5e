// Decides which builders run each task, and whether the final stage does.
import ./builder { main_builder }
import ./location { Location }
import ./task { Task }

// `builders` are those that run the task, in order. If the final stage doesn't run it too, what it
// writes is copied there. A task that a builder needs, but that's fit for the final stage, runs in
// both. It may install a library or add a user, and copying what it declared would leave out the
// rest of what that takes.
pub data Placed { task: Task, builders: List<Int>, is_in_final: Bool }
  where is_in_final or builders.size > 0  // No task is left out of every stage.

pub fn Placed.is_in_build(self) -> Bool { @builders.size > 0 }

pub fn Placed.runs_in(self, builder: Int) -> Bool { @builders.has(builder) }

// The builder that the task's outputs are copied from.
pub fn Placed.home(self) -> Int? { @builders.first() }

// The tasks have to be in their running order, which every builder and the final stage keep.
pub fn place(tasks: [Task], build_only: [Location]) -> List<Placed> {
  claim result.size == tasks.size and every at, placed in result { placed.task == tasks[at] }

  // No task in the final stage reads or writes a path that's for building only.
  claim every placed in result {
    if placed.is_in_final { stays_clear(placed.task, build_only) }
  }

  claim every at in 0..result.size {
    has_the_right_builders(result[at], result[at + 1..], build_only)
  }

  // No task runs in a builder that none names, apart from the main one.
  claim every placed in result {
    every builder in placed.builders { is_known(builder, tasks) }
  }

  var placed = tasks.map(task => only_in_final(task))
  for at in reverse 0..tasks.size {
    // A task's place depends only on the later ones, which are settled by now.
    invariant every done in at..tasks.size {
      has_the_right_builders(placed[done], placed[done + 1..], build_only)
    }

    placed[at] = place_before(tasks[at], placed[at + 1..], build_only)
  }

  placed
}

fn place_before(task: Task, later: [Placed], build_only: [Location]) -> Placed {
  claim result.task == task and has_the_right_builders(result, later, build_only)
  claim if result.is_in_final { stays_clear(task, build_only) }
  claim every builder in result.builders {
    builder == main_builder
      or builder == task.builder
      or any other in later { other.runs_in(builder) }
  }

  if task.builder is some(builder) { return only_in(builder, task) }

  uses_mark = build_only.any(path => task.touches(path))
  if task.needs_build_image or (uses_mark and not task.commands.is_empty()) {
    return only_in(main_builder, task)
  }

  builders = builders_that_need(task, later)
  prove if builders.size > 0 { is_needed_in(builders[0], task, later) }
  if builders.is_empty() {
    return if uses_mark { only_in(main_builder, task) } else { only_in_final(task) }
  }

  // There's no use in copying files to the final stage if they'd all be replaced.
  is_replaced = task.commands.is_empty() and task.writes.all(path => is_built(path, later))
  Placed { task, builders, is_in_final: not uses_mark and not is_replaced }
}

fn only_in(builder: Int, task: Task) -> Placed {
  Placed { task, builders: [builder], is_in_final: false }
}

fn only_in_final(task: Task) -> Placed { Placed { task, builders: [], is_in_final: true } }

fn builders_that_need(task: Task, later: [Placed]) -> List<Int> {
  claim every builder: Int { result.has(builder) == is_needed_in(builder, task, later) }

  var found = Set<Int>()
  for at, other in later {
    invariant every builder: Int {
      found.has(builder) == is_needed_in(builder, task, later[..at])
    }

    if other.builders.any(builder => not found.has(builder)) and task.affects(other.task) {
      found.extend(other.builders)
    }
  }

  found.keys().sorted()
}

fn is_built(path: Location, later: [Placed]) -> Bool {
  later.any(other => not other.is_in_final and other.task.writes.any(own => own.contains(path)))
}

pub spec fn stays_clear(task: Task, build_only: [Location]) -> Bool {
  every marked in build_only {
    not marked.contains(task.setting.directory)
      and (every path in task.reads { not marked.contains(path) and not path.contains(marked) })
      and every path in task.writes { not marked.contains(path) and not path.contains(marked) }
  }
}

// A task runs only in the builder that it names, or only in the main one if it needs that image.
// Any other runs just where a later task depends on it, or in the main builder rather than nowhere.
pub spec fn has_the_right_builders(
  placed: Placed,
  later: [Placed],
  build_only: [Location],
) -> Bool {
  opaque
  Placed { task, builders, is_in_final } = placed
  if task.builder is some(named) { return builders == [named] and not is_in_final }

  is_only_in_main = builders == [main_builder] and not is_in_final
  uses_mark = any marked in build_only { task.touches(marked) }
  if task.needs_build_image or (uses_mark and task.commands.size > 0) { return is_only_in_main }

  if every builder: Int { not is_needed_in(builder, task, later) } {
    return if uses_mark { is_only_in_main } else { builders.is_empty() }
  }

  every builder: Int { builders.has(builder) == is_needed_in(builder, task, later) }
}

spec fn is_needed_in(builder: Int, task: Task, later: [Placed]) -> Bool {
  any other in later { other.runs_in(builder) and task.affects(other.task) }
}

spec fn is_known(builder: Int, tasks: [Task]) -> Bool {
  builder == main_builder or any task in tasks { task.builder == builder }
}
