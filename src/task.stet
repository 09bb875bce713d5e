// A step that has been checked, and the questions that the planner asks about its paths.
import ./argument { Argument, can_be_taken, check_arguments }
import ./builder { Builder, find_builder }
import ./declared { Frequency, Step }
import ./location { Location }
import ./problem { Place, Problem }
import ./setting { Setting }
import ./variable { check_not_reserved }
import ./words { check_command, check_name }

pub data ContextFile {
  source: Location,
  destination: Location,
  // Whether the destination names a folder to copy into, and not the exact path for the source.
  is_into_folder: Bool,
}

pub data Task {
  name: Text,
  changes: Frequency,
  files: List<ContextFile>,
  commands: List<Text>,
  reads: List<Location>,
  // This includes the destinations of `files`.
  writes: List<Location>,
  setting: Setting,
  arguments: List<Argument>,
  needs_build_image: Bool,
  // The builder that the step names, if it does.
  builder: Int?,
}

const account_files: List<Location> = [
  Location.root().follow("etc/passwd") else panic("it's below the root"),
  Location.root().follow("etc/group") else panic("it's below the root"),
]

pub fn read_tasks(steps: [Step], builders: [Builder] = []) -> List<Task> fails Problem {
  claim if succeeds { are_read_from(result, steps, builders) }

  var tasks = List<Task>(), names = Set<Text>()
  for step in steps {
    if names.has(step.name) {
      fail Problem { place: :step(step.name), reason: :repeated_name }
    }

    names.add(step.name)
    tasks.push(Task.read(step, builders))
  }

  tasks
}

pub fn Task.read(step: Step, builders: [Builder] = []) -> Task fails Problem {
  claim if succeeds {
    result.is_read_from(step) and result.names_builder_of(step, builders)
  }

  place = Place.step(step.name)
  check_name(place, step.name)
  if step.files.is_empty() and step.commands.is_empty() {
    fail Problem { place, reason: :nothing_to_do }
  }

  check_command(place, step.commands)
  setting = Setting.read(place, step.user, step.directory, step.environment)
  arguments = step.arguments.map(((name, default)) => Argument { name, default })
  check_arguments(place, arguments, setting.environment)
  for argument in arguments { check_not_reserved(place, argument.name) }
  for variable in setting.environment { check_not_reserved(place, variable.name) }

  files = step.files.map(
    ((source, destination)) => read_file(place, setting.directory, source, destination)
  )

  Task {
    name: step.name,
    changes: step.changes,
    commands: step.commands,
    reads: step.reads.map(path => locate(place, setting.directory, path)),
    writes: files.map(file => file.destination)
      + step.writes.map(path => locate(place, setting.directory, path)),
    files,
    setting,
    arguments,
    needs_build_image: step.needs_build_image,
    builder: if step.builder is some(name) { find_builder(place, builders, name) } else { none },
  }
}

fn read_file(place: Place, directory: Location, source: Str, destination: Str) -> ContextFile
    fails Problem {
  claim if succeeds { result.is_read_from(directory, source, destination) }

  from = locate_source(place, source)
  to = locate(place, directory, destination)

  // A Location has dropped these endings, so they're looked for in what the caller wrote.
  is_spelled_as_folder = ["/", "/.", "/.."].any(ending => destination.ends_with(ending))
  ContextFile {
    source: from,
    destination: to,
    is_into_folder: is_spelled_as_folder or to.contains(directory),
  }
}

fn locate(place: Place, directory: Location, path: Str) -> Location fails Problem {
  claim if succeeds { result.is_at(directory.names(), path) }

  directory.resolve(path) catch fault { fail Problem { place, reason: :bad_path(path, fault) } }
}

fn locate_source(place: Place, path: Str) -> Location fails Problem {
  Location.in_context(path) catch fault { fail Problem { place, reason: :bad_path(path, fault) } }
}

// A task with no commands ignores its arguments.
pub fn Task.arguments_in_use(self) -> List<Argument> {
  if @commands.is_empty() { [] } else { @arguments }
}

pub fn Task.writes_to(self, path: Location) -> Bool { @writes.any(own => own.overlaps(path)) }

// Whether the task could notice a change to `path`, or could change it. Besides what it declares,
// a task needs its directory to exist, and its user to have an account.
pub fn Task.touches(self, path: Location) -> Bool {
  @writes_to(path)
    or @reads.any(own => own.overlaps(path))
    or path.contains(@setting.directory)
    or (not @setting.is_root() and account_files.any(file => file.overlaps(path)))
}

// Whether what this task writes makes a difference to `other`, if this one runs first.
pub fn Task.affects(self, other: Task) -> Bool { @writes.any(path => other.touches(path)) }

// The claims about order and stages share those three questions with the code, so here each is
// answered again, in terms of single files.
pub proof fn questions_are_about_files(task: Task, path: Location, other: Task) {
  claim task.writes_to(path) == any file: Location { path.contains(file) and may_write(task, file) }
  claim task.touches(path) == any file: Location { path.contains(file) and may_use(task, file) }
  claim task.affects(other) == any file: Location { may_write(task, file) and may_use(other, file) }
}

spec fn may_write(task: Task, file: Location) -> Bool {
  any own in task.writes { own.contains(file) }
}

spec fn may_use(task: Task, file: Location) -> Bool {
  is_root = task.setting.user == "root" or task.setting.user == "0"
  is_account =
    file.folder_path().starts_with("/etc/passwd/") or file.folder_path().starts_with("/etc/group/")
  may_write(task, file)
    or (any own in task.reads { own.contains(file) })
    or file == task.setting.directory
    or (is_account and not is_root)
}

pub spec fn are_read_from(tasks: [Task], steps: [Step], builders: [Builder]) -> Bool {
  tasks.size == steps.size and every at, task in tasks {
    task.is_read_from(steps[at]) and task.names_builder_of(steps[at], builders)
  }
}

pub spec fn Task.names_builder_of(self, step: Step, builders: [Builder]) -> Bool {
  index = @builder else return step.builder is none
  step.builder is not none and 0 <= index < builders.size and builders[index].name == step.builder
}

// The task has all that the step declared, and nothing else. Its paths start from its directory.
pub spec fn Task.is_read_from(self, step: Step) -> Bool {
  opaque
  directory = @setting.directory
  @name == step.name
    and @changes == step.changes
    and @commands == step.commands
    and @arguments.map(argument => (argument.name, argument.default)) == step.arguments
    and can_be_taken(@arguments, @setting.environment)
    and @needs_build_image == step.needs_build_image
    and @setting.is_read_from(step.user, step.directory, step.environment)
    and @files.size == step.files.size
    and (every at, file in @files {
      file.is_read_from(directory, step.files[at].0, step.files[at].1)
    })
    and are_at(@reads, directory, step.reads)
    and @files.map(file => file.destination).is_prefix_of(@writes)
    and are_at(@writes[@files.size..], directory, step.writes)
}

spec fn are_at(locations: [Location], directory: Location, paths: [Text]) -> Bool {
  locations.size == paths.size
    and every at, location in locations { location.is_at(directory.names(), paths[at]) }
}

spec fn ContextFile.is_read_from(self, directory: Location, source: Str, destination: Str) -> Bool {
  @source.is_at([], source)
    and @destination.is_at(directory.names(), destination)
    and @is_into_folder
      == (destination.ends_with("/")
        or destination.ends_with("/.")
        or destination.ends_with("/..")
        or @destination.contains(directory))
}
