// Builds random projects from their recipes, and compares each with running its steps as they're
// listed, in one image. A command's output depends on all that it can see, and it also deletes some
// of the files and folders that it may write.
import fnv
import random
import recipe { Frequency, Launch, Problem, Project, Recipe, Step }
import ./toy_docker { File, Files, Image, Tree, build, is_under, name_of }

// There are only a few, so that steps often overlap.
const folders: List<Text> = [
  "/a", "/a/x", "/a/x/x", "/a/y", "/ab", "/b", "/b/x", "/c", "/d", "/etc/passwd",
]

// A command may also declare one of these, which it writes as a single file.
const lone_files: List<Text> = ["/a/x/out", "/c/out"]

const tool = "/b/tool"
const context_files: List<Text> = ["p/file", "p/x/file", "q/file", "q/my file", "unused/file"]

fn pick(edit rng: random.Rng, items: [Text]) -> Text { items[rng.below(items.size)] }

// The absolute path that a step means, or none if it climbs above the root.
fn meant_by(step: Step, path: Str) -> Text? {
  whole = if path.starts_with("/") { "{path}" } else { "{step.directory}/{path}" }
  var names = List<Str>()
  for name in whole.split('/') {
    if name == ".." { _ = try names.pop() } else if name != "" and name != "." { names.push(name) }
  }

  "/{names.join("/")}"
}

fn target_of(step: Step, destination: Str) -> Text {
  meant_by(step, destination) else panic("{destination} is above the root")
}

// A file or a folder, and either its exact path or any way to name a folder for it to go in.
fn random_copy(edit rng: random.Rng, step: Step) -> (Text, Text) {
  source = pick(edit rng, ["p", "p/x", "q", "p/file", "q/file", "q/my file"])
  folder = pick(edit rng, folders)
  if rng.chance(0.5) {
    return (source, if context_files.has(source) { "{folder}/renamed" } else { folder })
  }

  spellings: List<Text> = [
    "{folder}/",
    "{folder}/.",
    "{folder}/y/..",
    "x/",
    ".",
    "./",
    "..",
    step.directory,
  ]

  // A copy to / is refused, since these projects all mark a path.
  (source, pick(edit rng, spellings.filter(path => meant_by(step, path) is some(to) and to != "/")))
}

fn random_step(edit rng: random.Rng, name: Str) -> Step {
  var step = Step {
    name,
    changes: Frequency.all[rng.below(Frequency.all.size)],
    user: pick(edit rng, ["root", "root", "root", "ann", "bob"]),
    directory: pick(edit rng, ["/", "/", "/work", "/a/x"]),
    needs_build_image: rng.chance(0.15),
  }

  if rng.chance(0.4) {
    step.files = List.filled_by(1 + rng.below(2), _ => random_copy(edit rng, step))
  }

  if step.files.is_empty() or rng.chance(0.3) {
    step.commands = ["run {name}"]
    step.reads = rng.sample(folders + lone_files + [tool], rng.below(3))
    step.writes = rng.sample(folders + lone_files, rng.below(3))
    if rng.chance(0.3) { step.environment = [("MODE", name)] }
  }

  step
}

fn outputs(step: Step) -> List<Text> {
  step.writes + step.files.map(file => target_of(step, file.1))
}

fn is_written(path: Str, steps: [Step]) -> Bool {
  steps.any(step => outputs(step).any(own => is_under(own, path) or is_under(path, own)))
}

// The steps are listed in a working order: none reads what only a later one writes.
fn random_project(seed: Int) -> Project {
  var rng = random.new(seed)
  var steps = List.filled_by(rng.below(12), index => random_step(edit rng, "s{index}"))
  for at in 0..steps.size {
    steps[at].reads = steps[at].reads.filter(
      path => is_written(path, steps[..at]) or not is_written(path, steps[at + 1..])
    )
  }

  Project {
    build_image: "tools",
    run_image: "slim",
    build_only: rng.sample(folders + lone_files, rng.below(3)) + [tool],
    steps,
    launch: Launch { user: "app", directory: "/srv" },
  }
}

// Another way to write a plain path, which starts from the root or from `directory`.
fn respell(edit rng: random.Rng, path: Str, directory: Str? = none) -> Text {
  var spelling = "/", rest = path
  if directory is some(start) and rng.chance(0.6) {
    if start != "/" and is_under(path, start) {
      (spelling, rest) = ("./", path[start.size..])
    } else {
      spelling = "../".repeat(start.trim_suffix("/").count("/"))
    }
  }

  for name in rest.split('/').filter(name => not name.is_empty()) {
    spelling.add(pick(edit rng, ["", "", "./", ".//", "x/../", "b/.../../../"]))
    spelling.add("{name}/")
  }

  spelling.add(pick(edit rng, ["", "", ".", "y/.."]))
  if spelling.size > 1 and rng.chance(0.5) { spelling.trim_suffix("/") } else { spelling }
}

// The same project, with its paths written in other ways. The package is given this one and the
// model the plain one, so that they can't share a mistake in reading them.
fn respelled(take project: Project, seed: Int) -> Project {
  var rng = random.new(seed)
  for edit mark in project.build_only { mark = respell(edit rng, mark) }
  project.launch.directory = respell(edit rng, project.launch.directory)
  for edit step in project.steps {
    for edit path in step.reads { path = respell(edit rng, path, step.directory) }
    for edit path in step.writes { path = respell(edit rng, path, step.directory) }
    for edit file in step.files { file.0 = respell(edit rng, file.0).trim_prefix("/") }
    step.directory = respell(edit rng, step.directory)
  }

  project
}

fn run_script(steps: [Step], script: Str, user: Str, directory: Str, edit tree: Tree) -> u64 {
  step = steps.first_where(step => script.ends_with("run {step.name}")) else panic("no such step")
  accounts: List<Text> = if user == "root" { [] } else { ["/etc/passwd"] }
  visible = step.reads + outputs(step) + accounts

  // Any other folder may have been made on the way to something else, which no step declares.
  empty_folders = tree.folders.keys()
    .filter(path => name_of(path) == "empty" and visible.any(own => is_under(path, own)))
    .sorted()

  saw = fnv.hash_64("{script} as {user} in {directory} {empty_folders}", tree.digest(visible))
  made = File { contents: saw, owner: user }
  for folder in folders.filter(folder => step.writes.any(own => is_under(folder, own))) {
    match (fnv.hash_64(folder, saw) >> 20) % 5 {
      0 => tree.remove(folder)
      1 => {}
      2 => tree.make_folder("{folder}/empty")
      else => tree.put("{folder}/made", made)
    }
  }

  // README.md asks that each output exists after its step.
  for path in step.writes {
    if lone_files.has(path) { tree.put(path, made) } else { tree.make_folder(path) }
  }

  saw
}

fn build_image_tree() -> Tree { Tree.of(Map.of_pairs([(tool, File { contents: 1 })])) }

fn context(changed: Str = "") -> Files {
  Map.of(context_files, path => (path, File { contents: fnv.hash_64("{path} {path == changed}") }))
}

fn docker_build(project: Project, dockerfile: Str, changed: Str = "") -> Image {
  var images = Map<Text, Image>()
  images["tools"] = Image { tree: build_image_tree(), key: 1 }
  images["slim"] = Image { key: 2 }
  build(dockerfile, images, context(changed), (script, user, directory, edit tree) => {
    run_script(project.steps, script, user, directory, edit tree)
  })
}

// Puts a step's files where it says that they go, by README.md's rule and not by Docker's.
fn copy_in(step: Step, edit tree: Tree) {
  for (source, destination) in step.files {
    target = target_of(step, destination)
    names_a_folder =
      ["/", "/.", "/.."].any(end => destination.ends_with(end)) or is_under(step.directory, target)
    for path, file in context() {
      if not is_under(path, source) { continue }

      inside = if path == source and names_a_folder { name_of(path) } else { path[source.size..] }
      tree.put(target_of(step, "{target}/{inside}"), File { ..file, owner: step.user })
    }
  }
}

// Returns what the steps wrote, and what each step's commands saw.
fn run_as_listed(steps: [Step]) -> (Tree, Map<Text, u64>) {
  var tree = build_image_tree(), saw = Map<Text, u64>()
  for step in steps {
    copy_in(step, edit tree)
    if not step.commands.is_empty() {
      exports = step.environment.map(((name, value)) => "export {name}={value} && ").join("")
      script = "{exports}run {step.name}"
      saw[step.name] = run_script(steps, script, step.user, step.directory, edit tree)
    }
  }

  (tree, saw)
}

fn is_marked(project: Project, path: Str) -> Bool {
  project.build_only.any(marked => is_under(path, marked))
}

// A folder that's made on the way to a step's directory, the launch's, or an output.
fn is_on_the_way(project: Project, folder: Str) -> Bool {
  is_under(project.launch.directory, folder)
    or project.steps.any(
      step => is_under(step.directory, folder)
        or outputs(step).any(path => path != folder and is_under(path, folder))
    )
}

test "the image is what the listed order gives, and no layer ever has a marked path" {
  for seed in 0..3000 {
    project = random_project(seed)
    image = docker_build(project, Recipe.of(respelled(project, seed)).dockerfile())
    (written, saw) = run_as_listed(project.steps)

    var shipped = copy written
    for marked in project.build_only { shipped.remove(marked) }
    expect image.tree.files == shipped.files
    expect not image.ever_had.any(path => is_marked(project, path))

    // No folder is lost, unless it only led to a marked path, and none that was deleted comes back.
    for folder in shipped.folders.difference(image.tree.folders) {
      expect project.build_only.any(marked => is_under(marked, folder))
    }

    for folder in image.tree.folders.difference(shipped.folders) {
      expect is_on_the_way(project, folder)
    }

    expect image.user == "app" and image.directory == "/srv"

    // Every step ran, and in each stage it had the right inputs, user, directory and variables.
    expect project.steps.all(step => image.layers.any(layer => layer.step == step.name))
    for name, expected in saw {
      runs = image.layers.filter(layer => layer.step == name).filter_map(layer => layer.saw)
      expect not runs.is_empty() and runs.all(seen => seen == expected)
    }
  }
}

test "how a path is spelled makes no difference to the recipe" (seed: Int) {
  project = random_project(seed)
  expect Recipe.of(respelled(project, seed)).dockerfile() == Recipe.of(project).dockerfile()
}

test "however a destination is spelled, a copy is where it says, and leaves the step's directory" {
  names: List<Text> = ["", ".", "..", "...", "a", "a.", "x"]
  destination = each("", "/", "/a/", "../") + each(names) + each("", "/") + each(names)
  step = Step {
    name: "s",
    changes: :daily,
    files: [(each("p", "p/file", "q/my file"), destination)],
    directory: each("/", "/a", "/a/x"),
    needs_build_image: each(false, true),
  }

  launch = Launch { user: "app", directory: step.directory }
  project = Project { build_image: "tools", run_image: "slim", steps: [step], launch }
  target = if destination.is_empty() { none } else { meant_by(step, destination) }
  if target is none {
    expect Recipe.of(project) fails Problem { reason: :bad_path(_, _), .. }
  } else if target == "/" and step.needs_build_image {
    expect Recipe.of(project) fails Problem { reason: :copies_whole_image, .. }
  } else {
    var tree = Tree {}
    copy_in(step, edit tree)

    // The toy stops at the launch's WORKDIR if a file has taken its place.
    expect docker_build(project, Recipe.of(project).dockerfile()).tree.files == tree.files
  }
}

test "the steps that a file is said to repeat are those that miss the cache" {
  for seed in 3000..4000 {
    project = random_project(seed)
    planned = Recipe.of(respelled(project, seed))
    text = planned.dockerfile()
    cache = Set.of(docker_build(project, text).layers.map(layer => layer.key))
    for file in context_files {
      missed = docker_build(project, text, file).layers.filter(layer => not cache.has(layer.key))
      expect Set.of(planned.repeated_by(file)) == Set.of(missed.map(layer => layer.step))
    }
  }
}

test "the random projects reach each kind of stage and copy" {
  texts = List.filled_by(300, seed => Recipe.of(random_project(seed)).dockerfile())
  for sign in ["AS build-3", "-trimmed", "/.recipe-empty"] {
    expect texts.count(text => text.contains(sign)) >= 30
  }

  expect texts.count(text => text.cut_text("AS final").1?.contains(`"rm"`) == true) >= 30
}

test "the random projects spell their reads, writes and marks in each way" {
  projects = List.filled_by(300, seed => respelled(random_project(seed), seed))
  steps = projects.flat_map(project => project.steps)
  (reads, writes) = (steps.flat_map(step => step.reads), steps.flat_map(step => step.writes))
  for paths in [reads, writes, projects.flat_map(project => project.build_only)] {
    for sign in ["//", "/./", "/../"] { expect paths.count(path => path.contains(sign)) >= 30 }
    for end in ["/", "/.", "/.."] { expect paths.count(path => path.ends_with(end)) >= 30 }
  }

  for start in ["a", "./", "../"] {
    expect [reads, writes].all(paths => paths.count(path => path.starts_with(start)) >= 30)
  }
}
