// Checks a project, and decides the order of its steps, where each runs, and what's copied and
// cleared between them. layout.stet then divides that work among the stages of a Dockerfile.
import ./builder { Builder, are_builders_of, find_builder, main_builder, read_builders }
import ./declared { Project }
import ./handover { Handover, are_handovers_for, derive_handovers }
import ./image { check_image, is_same_image }
import ./location { Location }
import ./order { keeps_dependencies, puts_stable_first, running_order }
import ./placement { Placed, has_the_right_builders, place, stays_clear }
import ./problem { Problem }
import ./setting { Setting }
import ./task { Task, are_read_from, read_tasks }
import ./transfer { Transfer, are_transfers_for, derive_transfers, is_marked }
import ./words { check_command }

pub type Plan {
  pub readonly builders: List<Builder>,
  pub readonly run_image: Text,
  pub readonly build_only: List<Location>,
  // These are in their running order.
  pub readonly tasks: List<Placed>,
  // The copies into the final stage, and those into each builder.
  pub readonly transfers: List<Transfer>,
  pub readonly handovers: List<List<Handover>>,
  pub readonly launch_setting: Setting,
  pub readonly launch_command: List<Text>,
  // The tasks as they were listed, and the place in that list of each one in `tasks`.
  listed: ProofOnly<List<Task>>,
  order: ProofOnly<List<Int>>,
}
  claim keeps_dependencies(@listed, @order) and puts_stable_first(@listed, @order)
  claim @tasks.size == @order.size
    and every at, placed in @tasks { @listed.get(@order[at]) == placed.task }

  claim main_builder < @builders.size
  claim every at in 0..@tasks.size {
    has_the_right_builders(@tasks[at], @tasks[at + 1..], @build_only)
  }
  claim every placed in @tasks {
    every builder in placed.builders { 0 <= builder < @builders.size }
  }

  // The final stage neither makes nor copies a path that's for building only.
  claim every placed in @tasks {
    if placed.is_in_final { stays_clear(placed.task, @build_only) }
  }

  claim every transfer in @transfers {
    every marked in @build_only { not marked.contains(transfer.path) }
  }

  claim not is_marked(@launch_setting.directory, @build_only)

  // If all the images are one, and none is set up, no marked path is clear of every step's outputs.
  claim if every builder in @builders {
    builder.setup.is_empty() and is_same_image(builder.image, @run_image)
  } {
    are_all_written(@build_only, @tasks)
  }

  // The final stage gets all the rest of what the builders write, in time for its steps.
  claim are_transfers_for(@tasks, @build_only, @transfers)

  // Each builder gets what its tasks use from the others.
  claim @handovers.size == @builders.size
    and every builder, own in @handovers { are_handovers_for(@tasks, builder, own) }

pub fn Plan.of(project: Project) -> Plan fails Problem {
  claim if succeeds { result.is_for(project) }

  builders = read_builders(project)
  check_image(:project, project.run_image)
  build_only = project.build_only.map(read_mark)

  launch = project.launch
  launch_setting = Setting.read(:launch, launch.user, launch.directory, launch.environment)
  check_launch(launch_setting, launch.command, build_only)

  listed = read_tasks(project.steps, builders)
  order = running_order(listed)
  tasks = place(order.map(index => listed[index]), build_only)
  prove every task in listed {
    if task.builder is some(index) { 0 <= index < builders.size }
  }

  prove every placed in tasks {
    every builder in placed.builders { 0 <= builder < builders.size }
  }

  check_root_is_not_copied(tasks)
  if builders.all(builder => builder.starts_as(project.run_image)) {
    check_marks_are_written(tasks, build_only)
  }

  Plan {
    handovers: List.filled_by(builders.size, builder => derive_handovers(tasks, builder)),
    builders,
    run_image: project.run_image,
    transfers: derive_transfers(tasks, build_only),
    build_only,
    tasks,
    launch_setting,
    launch_command: launch.command,
    listed: proof_only(listed),
    order: proof_only(order),
  }
}

// The builder of this name, or the main one for none.
pub fn Plan.builder_named(self, name: Str?) -> Int fails Problem {
  claim if succeeds { 0 <= result < @builders.size }

  find_builder(:project, @builders, name else return main_builder)
}

fn read_mark(path: Str) -> Location fails Problem {
  claim if succeeds { result.is_at([], path) }

  Location.absolute(path) catch fault {
    fail Problem { place: :project, reason: :bad_path(path, fault) }
  }
}

fn check_launch(setting: Setting, command: [Text], build_only: [Location]) fails Problem {
  claim if succeeds and command.first() is some(program) and program.has('/') {
    setting.directory.follow(program) is some(path) and not is_marked(path, build_only)
  }

  check_command(:launch, command)

  var needed: List<Location> = [setting.directory]

  // A program with no slash in its name is looked for in PATH, which isn't known here.
  if command.first() is some(program) and program.has('/') {
    path = setting.directory.follow(program)
      else fail Problem { place: :launch, reason: :bad_path(program, :above_top) }
    needed.push(path)
  }

  if needed.first_where(path => is_marked(path, build_only)) is some(path) {
    fail Problem { place: :launch, reason: :needs_build_only(path.path()) }
  }
}

fn check_root_is_not_copied(tasks: [Placed]) fails Problem {
  for placed in tasks {
    if not placed.is_in_final and placed.task.writes.any(path => path.is_root()) {
      fail Problem { place: :step(placed.task.name), reason: :copies_whole_image }
    }
  }
}

// What no step writes can only have come with a builder, so a final stage that starts just as they
// all do would have it too.
fn check_marks_are_written(tasks: [Placed], build_only: [Location]) fails Problem {
  claim succeeds == are_all_written(build_only, tasks)

  for marked in build_only {
    if not tasks.any(placed => placed.task.writes_to(marked)) {
      fail Problem { place: :project, reason: :comes_with_run_image(marked.path()) }
    }
  }
}

spec fn are_all_written(paths: [Location], tasks: [Placed]) -> Bool {
  every path in paths {
    any placed in tasks {
      any own in placed.task.writes { own.overlaps(path) }
    }
  }
}

// The plan's steps, marks, builders, run image and launch are the ones that the project declared.
pub spec fn Plan.is_for(self, project: Project) -> Bool {
  launch = project.launch
  are_read_from(@listed, project.steps, @builders)
    and @build_only.size == project.build_only.size
    and (every at, marked in @build_only { marked.is_at([], project.build_only[at]) })
    and are_builders_of(@builders, project)
    and @run_image == project.run_image
    and @launch_setting.is_read_from(launch.user, launch.directory, launch.environment)
    and @launch_command == launch.command
}
