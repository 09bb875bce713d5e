// Turns a stage's work into instructions, and those into text.
import ./argument { Aliases, Argument, alias_of }
import ./clearing { clearing_operands }
import ./location { Location }
import ./quoting { copy_arguments, docker_word, json_array }
import ./script { Script }
import ./setting { Setting }
import ./stage { Stage, StageName, StagedTransfer, Work, directory_of }
import ./task { ContextFile, Task }
import ./variable { Variable }

type Instruction =
  // A blank line and a comment.
  | heading(Text)
  | user(Text)
  | directory(Location)
  // Gives the argument's alias to every later RUN, here and in the stages that start from this one.
  | argument(Argument)
  | run(Program)
  // A file from the build context, and its owner unless that's root.
  | copy_file(ContextFile, Text?)
  // A stage, a path in that stage, and where it goes in this one.
  | copy_from(StageName, Location, Location)
  // A container's variables and command. No other has an ENV, which would reach every later step.
  | start(List<Variable>, List<Text>)

type Program = script(Script) | remove(List<Location>) | clear(StagedTransfer)

// `user` and `directory` are none until the stage sets them, since its base may have any.
type Writer {
  instructions: List<Instruction> = [],
  user: Text? = none,
  directory: Location? = none,
}
  claim @user == user_after(@instructions) and @directory == directory_after(@instructions)

pub fn recipe_text(stages: [Stage], aliases: Aliases) -> Text {
  var texts = List<Text>(), scopes = Map<StageName, List<Text>>()
  if not aliases.is_empty() { texts.push(aliases_text(aliases)) }
  for stage in stages {
    var in_scope: List<Text> = match stage.base {
      :image(_) => []
      :stage(name) => copy (scopes.get(name) else panic("a stage comes after its base"))
    }

    texts.push(stage_text(stage, aliases, edit in_scope))
    scopes[stage.name] = in_scope
  }

  texts.join("\n")
}

// Declaring a name again replaces its default, and never a value that was given for the build.
fn aliases_text(aliases: Aliases) -> Text {
  var text = "# Build arguments, each with the alias that carries it to its steps\n"
  for argument, alias in aliases {
    Argument { name, default } = argument
    text.add("ARG {name}={docker_word(default)}\nARG {alias}=\"${name}\"\n")
  }

  text
}

// `in_scope` has the aliases that a RUN is given.
fn stage_text(stage: Stage, aliases: Aliases, edit in_scope: List<Text>) -> Text {
  var text = "FROM {stage.base} AS {stage.name}\n"
  for instruction in instructions_for(stage.work) {
    if instruction is :argument(argument) { in_scope.push_unique(alias_of(argument, aliases)) }
    text.add(text_of(instruction, aliases, in_scope))
  }

  text
}

fn instructions_for(all_work: [Work]) -> List<Instruction> {
  // They do all that was asked, in order, and nothing else. Each step's commands run with its own
  // arguments and variables, as its own user and in its own directory, whatever came before.
  claim actions_in(result) == all_work.flat_map(actions_for)

  // WORKDIR makes its folder, so there's none that the work didn't call for.
  claim every folder: Location {
    if result.has(:directory(folder)) {
      any work in all_work { directory_of(work) == folder }
    }
  }

  var writer = Writer {}
  for work in all_work { writer.add(work) }

  writer.instructions
}

fn Writer.add(edit self, work: Work) {
  claim @has_added(old self, actions_for(work), directory_of(work))

  match work {
    :comment(title) => @instructions.push(:heading(title))
    :setup(commands) => @run_as_root(:script(Script { commands }))
    :step(task) => @add_task(task)
    :transfer(staged) => {
      StagedTransfer { transfer, source, .. } = staged
      if not transfer.cleared.is_empty() { @run_as_root(:clear(staged)) }
      @instructions.push(:copy_from(source, transfer.path, transfer.path))
    }
    :removal(paths) => @run_as_root(:remove(paths))
    // WORKDIR makes a folder without needing any program in the image.
    :new_folder(folder) => @enter("root", folder)
    :unpacking(source, folder) => @instructions.push(:copy_from(source, folder, Location.root()))
    :launch(setting, command) => {
      @instructions.push(:heading("How a container starts"))
      @enter(setting.user, setting.directory)
      @instructions.push(:start(setting.environment, command))
    }
  }
}

fn Writer.add_task(edit self, task: Task) {
  claim @has_added(old self, actions_of_step(task), task.setting.directory)

  setting = task.setting
  @instructions.push(:heading(task.name))
  owner = if setting.is_root() { none } else { some(setting.user) }
  for at, file in task.files {
    invariant @has_added(
      old self,
      task.files[..at].map(done => Action.copying(:copy_file(done, owner))),
      none,
    )

    @instructions.push(:copy_file(file, owner))
  }

  if not task.commands.is_empty() {
    @enter(setting.user, setting.directory)
    @declare(task.arguments)
    script = Script {
      arguments: task.arguments,
      environment: setting.environment,
      commands: task.commands,
    }

    @instructions.push(:run(:script(script)))
  }
}

fn Writer.declare(edit self, arguments: [Argument]) {
  claim @user == old @user and @directory == old @directory
  claim @has_added(old self, arguments.map(argument => Action.declaring(argument)), none)

  for argument in arguments { @instructions.push(:argument(argument)) }
}

fn Writer.run_as_root(edit self, program: Program) {
  claim @has_added(old self, [as_root(program)], Location.root())

  @enter("root", Location.root())
  @instructions.push(:run(program))
}

// The user comes first, so that it owns the directory if Docker has to create it.
fn Writer.enter(edit self, user: Str, directory: Location) {
  claim @user == user and @directory == directory
  claim @has_added(old self, [], directory)

  if @user != user {
    @instructions.push(:user(user))
    @user = user
  }

  if @directory != directory {
    @instructions.push(:directory(directory))
    @directory = directory
  }
}

fn text_of(instruction: Instruction, aliases: Aliases, in_scope: [Text]) -> Text {
  match instruction {
    :heading(title) => "\n# {title}\n"
    :user(user) => "USER {user}\n"
    :directory(directory) => "WORKDIR {docker_word(directory.path())}\n"
    :argument(argument) => "ARG {alias_of(argument, aliases)}\n"
    :run(program) => "RUN {operands_of(program, aliases, in_scope)}\n"
    :copy_file(file, owner) => {
      flag = owner.map(user => "--chown={user} ") else ""
      source = if file.source.is_root() { "." } else { file.source.path().trim_prefix("/") }

      // Without the slash, Docker gives a file the name of a folder that doesn't exist yet.
      destination = if file.is_into_folder {
        file.destination.folder_path()
      } else {
        file.destination.path()
      }

      "COPY {flag}{copy_arguments(source, destination)}\n"
    }
    :copy_from(stage, source, destination) =>
      "COPY --from={stage} {copy_arguments(source.path(), destination.path())}\n"
    :start(environment, command) => {
      var text = ""
      for own in environment { text.add("ENV {own.name}={docker_word(own.value)}\n") }

      // A CMD would only be passed as arguments, if the run image has an entry point of its own.
      if not command.is_empty() { text.add("ENTRYPOINT {json_array(command)}\n") }
      text
    }
  }
}

fn operands_of(program: Program, aliases: Aliases, in_scope: [Text]) -> Text {
  match program {
    :script(script) => json_array(["/bin/sh", "-c", script.shell_text(aliases, in_scope)])
    :remove(paths) => json_array(["rm", "-rf"] + paths.map(path => "{path.path()}"))
    :clear(staged) => clearing_operands(staged)
  }
}

// An instruction that does something, with the USER and WORKDIR that it's under if they matter.
spec type Action = under(Text?, Location?, Instruction) | copying(Instruction) | declaring(Argument)

spec fn actions_for(work: Work) -> [Action] {
  match work {
    :comment(_) | :new_folder(_) => []
    :setup(commands) => [as_root(:script(Script { commands }))]
    :step(task) => actions_of_step(task)
    :transfer(staged) => {
      StagedTransfer { transfer, source, .. } = staged
      copying = Action.copying(:copy_from(source, transfer.path, transfer.path))
      if transfer.cleared.is_empty() { [copying] } else { [as_root(:clear(staged)), copying] }
    }
    :removal(paths) => [as_root(:remove(paths))]
    :unpacking(source, folder) => [:copying(:copy_from(source, folder, Location.root()))]
    :launch(setting, command) => [
      :under(setting.user, setting.directory, :start(setting.environment, command)),
    ]
  }
}

spec fn actions_of_step(task: Task) -> [Action] {
  Setting { user, directory, environment } = task.setting
  owner = if user == "root" or user == "0" { none } else { some(user) }
  copies = task.files.map(file => Action.copying(:copy_file(file, owner)))
  if task.commands.is_empty() { return copies }

  script = Script { arguments: task.arguments, environment, commands: task.commands }
  copies
    + task.arguments.map(argument => Action.declaring(argument))
    + [:under(user, directory, :run(:script(script)))]
}

spec fn as_root(program: Program) -> Action { :under("root", Location.root(), :run(program)) }

// Reads the instructions as Docker does, where a USER or a WORKDIR holds until the next.
spec fn actions_in(instructions: [Instruction]) -> [Action] {
  last = instructions.last() else return []
  before = instructions[..instructions.size - 1]
  match last {
    :heading(_) | :user(_) | :directory(_) => actions_in(before)
    :copy_file(_, _) | :copy_from(_, _, _) => actions_in(before) + [:copying(last)]
    :argument(argument) => actions_in(before) + [:declaring(argument)]
    :run(_) | :start(_, _) =>
      actions_in(before) + [:under(user_after(before), directory_after(before), last)]
  }
}

// The new instructions take just these actions, and enter no other directory than this.
spec fn Writer.has_added(self, before: Writer, actions: [Action], directory: Location?) -> Bool {
  actions_in(@instructions) == actions_in(before.instructions) + actions
    and every folder: Location {
      if @instructions.has(:directory(folder)) {
        before.instructions.has(:directory(folder)) or directory == folder
      }
    }
}

spec fn user_after(instructions: [Instruction]) -> Text? {
  last = try instructions.last()
  if last is :user(user) { user } else { user_after(instructions[..instructions.size - 1]) }
}

spec fn directory_after(instructions: [Instruction]) -> Location? {
  last = try instructions.last()
  if last is :directory(directory) {
    directory
  } else {
    directory_after(instructions[..instructions.size - 1])
  }
}
