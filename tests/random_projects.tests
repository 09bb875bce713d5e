// Makes small random projects, whose steps often overlap.
import random
import recipe { Builder, Frequency, Launch, Project, Recipe, Step }
import ./toy_docker { is_under }

// There are only a few, so that steps often overlap.
pub const folders: List<Text> = [
  "/a", "/a/x", "/a/x/x", "/a/y", "/ab", "/b", "/b/x", "/c", "/d", "/etc/passwd",
]

// A command may also declare one of these, which it writes as a single file.
pub const lone_files: List<Text> = ["/a/x/out", "/c/out"]

pub const tool = "/b/tool"
pub const context_files: List<Text> = ["p/file", "p/x/file", "q/file", "q/my file", "unused/file"]

const first_commands: List<Text> = ["configure", "make"]
const variables: List<Text> = ["MODE", "CC", "LANG", "GROUPS"]

fn pick(edit rng: random.Rng, items: [Text]) -> Text { items[rng.below(items.size)] }

// The absolute path that a step means, or none if it climbs above the root.
pub fn meant_by(step: Step, path: Str) -> Text? {
  whole = if path.starts_with("/") { "{path}" } else { "{step.directory}/{path}" }
  var names = List<Str>()
  for name in whole.split('/') {
    if name == ".." { _ = try names.pop() } else if name != "" and name != "." { names.push(name) }
  }

  "/{names.join("/")}"
}

pub fn target_of(step: Step, destination: Str) -> Text {
  meant_by(step, destination) else panic("{destination} is above the root")
}

// A file or a folder, and either its exact path or any way to name a folder for it to go in.
fn random_copy(edit rng: random.Rng, step: Step) -> (Text, Text) {
  source = pick(edit rng, ["p", "p/x", "q", "p/file", "q/file", "q/my file"])
  folder = pick(edit rng, folders)
  if rng.chance(0.5) {
    return (source, if context_files.has(source) { "{folder}/renamed" } else { folder })
  }

  spellings: List<Text> = [
    "{folder}/",
    "{folder}/.",
    "{folder}/y/..",
    "x/",
    ".",
    "./",
    "..",
    step.directory,
  ]

  // A copy to / is refused, since these projects all mark a path.
  (source, pick(edit rng, spellings.filter(path => meant_by(step, path) is some(to) and to != "/")))
}

fn random_variables(edit rng: random.Rng, owner: Str) -> List<(Text, Text)> {
  rng.sample(variables, rng.below(4)).map(name => (name, "{owner}.{name}"))
}

// It may have the same user or directory as the last step.
fn random_launch(edit rng: random.Rng) -> Launch {
  Launch {
    command: rng.sample(first_commands, rng.below(3)),
    user: pick(edit rng, ["app", "root", "ann"]),
    directory: pick(edit rng, ["/srv", "/", "/work"]),
    environment: random_variables(edit rng, "launch"),
  }
}

fn random_step(edit rng: random.Rng, name: Str) -> Step {
  var step = Step {
    name,
    changes: Frequency.all[rng.below(Frequency.all.size)],
    user: pick(edit rng, ["root", "root", "root", "ann", "bob"]),
    directory: pick(edit rng, ["/", "/", "/work", "/a/x"]),
    needs_build_image: rng.chance(0.15),
  }

  if rng.chance(0.4) {
    step.files = List.filled_by(1 + rng.below(2), _ => random_copy(edit rng, step))
  }

  if step.files.is_empty() or rng.chance(0.3) {
    step.commands = rng.sample(first_commands, rng.below(3)) + ["run {name}"]
    step.reads = rng.sample(folders + lone_files + [tool], rng.below(3))
    step.writes = rng.sample(folders + lone_files, rng.below(3))
    if rng.chance(0.4) { step.environment = random_variables(edit rng, name) }
  }

  step
}

pub fn outputs(step: Step) -> List<Text> {
  step.writes + step.files.map(file => target_of(step, file.1))
}

pub fn overlap(one: Str, other: Str) -> Bool { is_under(one, other) or is_under(other, one) }

fn is_written(path: Str, steps: [Step]) -> Bool {
  steps.any(step => outputs(step).any(own => overlap(own, path)))
}

// A step may read what only later ones write, and steps may wait for each other.
pub fn project_in_any_order(seed: Int) -> Project {
  var rng = random.new(seed)
  steps = List.filled_by(rng.below(12), index => random_step(edit rng, "s{index}"))
  Project {
    build_image: "tools",
    run_image: "slim",
    build_only: rng.sample(folders + lone_files, rng.below(3)) + [tool],
    steps,
    launch: random_launch(edit rng),
  }
}

// The steps are listed in a working order: none reads what only a later one writes.
pub fn random_project(seed: Int) -> Project {
  var project = project_in_any_order(seed)
  edit steps = project.steps
  for at in 0..steps.size {
    steps[at].reads = steps[at].reads.filter(
      path => is_written(path, steps[..at]) or not is_written(path, steps[at + 1..])
    )
  }

  project
}

// Two are named like stages, and one like a step.
pub const builder_names: List<Text> = ["build", "final", "s1"]

// The same project with up to three more builders, which some of its steps name.
pub fn with_builders(take project: Project, seed: Int) -> Project {
  var rng = random.new(seed + 1_000_000)
  names = rng.sample(builder_names, 1 + rng.below(3))
  for name in names {
    setup: List<Text> = if rng.chance(0.5) { ["setup"] } else { [] }
    project.builders.push(Builder { name, image: pick(edit rng, ["tools", "more-tools"]), setup })
  }

  if rng.chance(0.5) { project.build_setup = ["setup"] }
  for edit step in project.steps {
    if rng.chance(if step.commands.is_empty() { 0.2 } else { 0.5 }) {
      step.builder = pick(edit rng, names)
    }
  }

  project
}

// Some are also the names of variables, and one is much like another's alias.
pub const argument_names: List<Text> = ["VERSION", "MODE", "LANG", "UID", "RECIPE_ARG_VERSION_1"]

const value_pieces: List<Text> = [
  "dev",
  " ",
  "\t",
  "'",
  `"`,
  `\`,
  "$MODE",
  "#",
  "=",
  "-",
  " && ",
  "é",
  "`",
]

fn random_value(edit rng: random.Rng) -> Text {
  List.filled_by(rng.below(4), _ => pick(edit rng, value_pieces)).join("")
}

// The same project, with arguments for some of its steps.
pub fn with_arguments(take project: Project, seed: Int) -> Project {
  var rng = random.new(seed + 2_000_000)
  for edit step in project.steps {
    if rng.chance(0.6) { continue }

    free = argument_names.filter(name => step.environment.all(variable => variable.0 != name))
    step.arguments = rng.sample(free, 1 + rng.below(2)).map(name => (name, random_value(edit rng)))
  }

  project
}

// Values for some of the arguments. Unlike a default, one may have a line break.
pub fn random_given(seed: Int) -> Map<Text, Text> {
  var rng = random.new(seed + 3_000_000)
  names = rng.sample(argument_names, rng.below(4))
  Map.of(names, name => (name, random_value(edit rng) + pick(edit rng, ["", "", "\n"])))
}

// Another way to write a plain path, which starts from the root or from `directory`.
fn respell(edit rng: random.Rng, path: Str, directory: Str? = none) -> Text {
  var spelling = "/", rest = path
  if directory is some(start) and rng.chance(0.6) {
    if start != "/" and is_under(path, start) {
      (spelling, rest) = ("./", path[start.size..])
    } else {
      spelling = "../".repeat(start.trim_suffix("/").count("/"))
    }
  }

  for name in rest.split('/').filter(name => not name.is_empty()) {
    spelling.add(pick(edit rng, ["", "", "./", ".//", "x/../", "b/.../../../"]))
    spelling.add("{name}/")
  }

  spelling.add(pick(edit rng, ["", "", ".", "y/.."]))
  if spelling.size > 1 and rng.chance(0.5) { spelling.trim_suffix("/") } else { spelling }
}

// The same project, with its paths written in other ways. The package is given this one and the
// model the plain one, so that they can't share a mistake in reading them.
pub fn respelled(take project: Project, seed: Int) -> Project {
  var rng = random.new(seed)
  for edit mark in project.build_only { mark = respell(edit rng, mark) }
  project.launch.directory = respell(edit rng, project.launch.directory)
  for edit step in project.steps {
    for edit path in step.reads { path = respell(edit rng, path, step.directory) }
    for edit path in step.writes { path = respell(edit rng, path, step.directory) }
    for edit file in step.files { file.0 = respell(edit rng, file.0).trim_prefix("/") }
    step.directory = respell(edit rng, step.directory)
  }

  project
}

test "the random projects reach each kind of stage and copy" {
  texts = List.filled_by(300, seed => Recipe.of(random_project(seed)).dockerfile())
  for sign in ["AS build-3", "-trimmed", "/.recipe-empty"] {
    expect texts.count(text => text.contains(sign)) >= 30
  }

  expect texts.count(text => text.cut_text("AS final").1?.contains("RUN --mount") == true) >= 30
}

test "the random projects with builders pass work between them, and clear for it" {
  texts =
    List.filled_by(1000, seed => Recipe.of(with_builders(random_project(seed), seed)).dockerfile())
  builds = texts.map(text => "{text.cut_text("AS final").0}")
  for sign in [
    "COPY --from=build-b",
    "COPY --from=build ",
    "from=more-tools,",
    "-setup,",
    "-b2-trimmed",
  ] {
    expect builds.count(text => text.contains(sign)) >= 20
  }
}

test "the random projects spell their reads, writes and marks in each way" {
  projects = List.filled_by(300, seed => respelled(random_project(seed), seed))
  steps = projects.flat_map(project => project.steps)
  (reads, writes) = (steps.flat_map(step => step.reads), steps.flat_map(step => step.writes))
  for paths in [reads, writes, projects.flat_map(project => project.build_only)] {
    for sign in ["//", "/./", "/../"] { expect paths.count(path => path.contains(sign)) >= 30 }
    for end in ["/", "/.", "/.."] { expect paths.count(path => path.ends_with(end)) >= 30 }
  }

  for start in ["a", "./", "../"] {
    expect [reads, writes].all(paths => paths.count(path => path.starts_with(start)) >= 30)
  }
}
