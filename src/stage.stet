// One stage of a Dockerfile: its instructions, and their text.
import ./location { Location }
import ./quoting { copy_arguments, docker_word, json_array, shell_script }
import ./setting { Setting }
import ./task { ContextFile, Task }

// There's no ENV here, so one step's variables can't reach another.
type Instruction =
  // A blank line and a comment.
  | heading(Text)
  | user(Text)
  | directory(Location)
  // A program and its arguments, with the setting that it's meant to run in.
  | run(Setting, List<Text>)
  // A file from the build context, and its owner unless that's root.
  | copy_file(ContextFile, Text?)
  // A stage's name, a path in that stage, and where it goes in this one.
  | copy_from(Text, Location, Location)

// `user` and `directory` are none until the stage sets them, since its base may have any.
pub type Stage {
  base: Text,
  pub readonly name: Text,
  instructions: List<Instruction> = [],
  user: Text? = none,
  directory: Location? = none,
}
  claim @user == user_after(@instructions) and @directory == directory_after(@instructions)

  // Each command runs as its own user, and in its own directory.
  claim every at, instruction in @instructions {
    if instruction is :run(setting, _) {
      user_after(@instructions[..at]) == setting.user
        and directory_after(@instructions[..at]) == setting.directory
    }
  }

pub fn Stage.new(base: Str, name: Str) -> Stage { Stage { base, name } }

pub fn Stage.is_empty(self) -> Bool { @instructions.is_empty() }

pub fn Stage.add_heading(edit self, title: Str) { @instructions.push(:heading(title)) }

pub fn Stage.add_task(edit self, task: Task) {
  @add_heading(task.name)
  owner = if task.setting.is_root() { none } else { some(task.setting.user) }
  for file in task.files { @instructions.push(:copy_file(file, owner)) }

  if not task.commands.is_empty() {
    @run(task.setting, ["/bin/sh", "-c", shell_script(task.setting.environment, task.commands)])
  }
}

pub fn Stage.copy_from(edit self, stage: Str, source: Location, destination: Location) {
  @instructions.push(:copy_from(stage, source, destination))
}

pub fn Stage.remove(edit self, paths: [Location]) {
  if paths.is_empty() { return }

  var command: List<Text> = ["rm", "-rf"]
  for path in paths { command.push(path.path()) }
  @run(as_root(Location.root()), command)
}

// WORKDIR makes a folder without needing any program in the image.
pub fn Stage.make_folder(edit self, folder: Location) { @enter(as_root(folder)) }

fn as_root(directory: Location) -> Setting { Setting { user: "root", directory, environment: [] } }

fn Stage.run(edit self, setting: Setting, command: [Text]) {
  @enter(setting)
  @instructions.push(:run(setting, command))
}

// The user comes first, so that it owns the directory if Docker has to create it.
fn Stage.enter(edit self, setting: Setting) {
  claim @user == setting.user and @directory == setting.directory

  if @user != setting.user {
    @instructions.push(:user(setting.user))
    @user = setting.user
  }

  if @directory != setting.directory {
    @instructions.push(:directory(setting.directory))
    @directory = setting.directory
  }
}

pub fn Stage.text(self) -> Text {
  "FROM {@base} AS {@name}\n" + @instructions.map(instruction => "{line(instruction)}\n").join("")
}

// The stage's text, followed by the instructions that say how a container starts.
pub fn Stage.text_with_launch(take self, setting: Setting, command: [Text]) -> Text {
  @add_heading("How a container starts")
  @enter(setting)

  var text = @text()
  for (name, value) in setting.environment { text.add("ENV {name}={docker_word(value)}\n") }

  // A CMD would only be passed as arguments, if the run image has an entry point of its own.
  if not command.is_empty() { text.add("ENTRYPOINT {json_array(command)}\n") }
  text
}

fn line(instruction: Instruction) -> Text {
  match instruction {
    :heading(title) => "\n# {title}"
    :user(user) => "USER {user}"
    :directory(directory) => "WORKDIR {docker_word(directory.path())}"
    :run(_, command) => "RUN {json_array(command)}"
    :copy_file(file, owner) => {
      flag = owner.map(user => "--chown={user} ") else ""
      source = if file.source.is_root() { "." } else { file.source.path().trim_prefix("/") }

      // Without the slash, Docker gives a file the name of a folder that doesn't exist yet.
      destination = if file.is_into_folder {
        file.destination.folder_path()
      } else {
        file.destination.path()
      }

      "COPY {flag}{copy_arguments(source, destination)}"
    }
    :copy_from(stage, source, destination) =>
      "COPY --from={stage} {copy_arguments(source.path(), destination.path())}"
  }
}

spec fn user_after(instructions: [Instruction]) -> Text? {
  last = try instructions.last()
  if last is :user(user) { user } else { user_after(instructions[..instructions.size - 1]) }
}

spec fn directory_after(instructions: [Instruction]) -> Location? {
  last = try instructions.last()
  if last is :directory(directory) {
    directory
  } else {
    directory_after(instructions[..instructions.size - 1])
  }
}
