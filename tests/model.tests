// Builds random projects from their recipes, and compares each with running its steps as they're
// listed, in one image. A command's output depends on all that it can see, and it also deletes some
// of the files that it may write.
import fnv
import random
import recipe { Frequency, Launch, Project, Recipe, Step }
import ./toy_docker { File, Files, Image, build, copy_files, digest, is_under }

// There are only a few, so that steps often overlap.
const folders: List<Text> = [
  "/a", "/a/x", "/a/x/x", "/a/y", "/ab", "/b", "/b/x", "/c", "/d", "/etc/passwd",
]

const tool = "/b/tool"
const context_files: List<Text> = ["p/file", "p/x/file", "q/file", "unused/file"]

fn pick(edit rng: random.Rng, items: [Text]) -> Text { items[rng.below(items.size)] }

fn random_step(edit rng: random.Rng, name: Str) -> Step {
  var step = Step {
    name,
    changes: Frequency.all[rng.below(Frequency.all.size)],
    user: pick(edit rng, ["root", "root", "root", "ann", "bob"]),
    directory: pick(edit rng, ["/", "/", "/work", "/a/x"]),
    needs_build_image: rng.chance(0.15),
  }

  if rng.chance(0.4) {
    step.files = [(pick(edit rng, ["p", "p/x", "q"]), pick(edit rng, folders))]
  }

  if step.files.is_empty() or rng.chance(0.3) {
    step.commands = ["run {name}"]
    step.reads = rng.sample(folders + [tool], rng.below(3))
    step.writes = rng.sample(folders, rng.below(3))
    if rng.chance(0.3) { step.environment = [("MODE", name)] }
  }

  step
}

fn outputs(step: Step) -> List<Text> { step.writes + step.files.map(file => file.1) }

fn is_written(path: Str, steps: [Step]) -> Bool {
  steps.any(step => outputs(step).any(own => is_under(own, path) or is_under(path, own)))
}

// The steps are listed in a working order: none reads what only a later one writes.
fn random_project(seed: Int) -> Project {
  var rng = random.new(seed)
  var steps = List.filled_by(rng.below(12), index => random_step(edit rng, "s{index}"))
  for at in 0..steps.size {
    steps[at].reads = steps[at].reads.filter(
      path => is_written(path, steps[..at]) or not is_written(path, steps[at + 1..])
    )
  }

  Project {
    build_image: "tools",
    run_image: "slim",
    build_only: rng.sample(folders, rng.below(3)) + [tool],
    steps,
    launch: Launch { user: "app", directory: "/srv" },
  }
}

fn run_script(steps: [Step], script: Str, user: Str, directory: Str, edit files: Files) -> u64 {
  step = steps.first_where(step => script.ends_with("run {step.name}")) else panic("no such step")
  accounts: List<Text> = if user == "root" { [] } else { ["/etc/passwd"] }
  seen = digest(files, step.reads + outputs(step) + accounts)
  saw = fnv.hash_64("{script} as {user} in {directory}", seen)
  for folder in folders.filter(folder => step.writes.any(own => is_under(folder, own))) {
    match (fnv.hash_64(folder, saw) >> 20) % 4 {
      0 => files.retain((path, _) => not is_under(path, folder))
      1 => {}
      else => files["{folder}/made"] = File { contents: saw, owner: user }
    }
  }

  saw
}

fn build_image_files() -> Files { Map.of_pairs([(tool, File { contents: 1 })]) }

fn context(changed: Str = "") -> Files {
  Map.of(context_files, path => (path, File { contents: fnv.hash_64("{path} {path == changed}") }))
}

fn docker_build(project: Project, dockerfile: Str, changed: Str = "") -> Image {
  var images = Map<Text, Image>()
  images["tools"] = Image { files: build_image_files(), key: 1 }
  images["slim"] = Image { key: 2 }
  build(dockerfile, images, context(changed), (script, user, directory, edit files) => {
    run_script(project.steps, script, user, directory, edit files)
  })
}

// Returns the files at the end, and what each step's commands saw.
fn run_as_listed(steps: [Step]) -> (Files, Map<Text, u64>) {
  var files = build_image_files(), saw = Map<Text, u64>()
  for step in steps {
    for (source, destination) in step.files {
      copy_files(context(), source, edit files, destination, step.user)
    }

    if not step.commands.is_empty() {
      exports = step.environment.map(((name, value)) => "export {name}={value} && ").join("")
      script = "{exports}run {step.name}"
      saw[step.name] = run_script(steps, script, step.user, step.directory, edit files)
    }
  }

  (files, saw)
}

fn is_marked(project: Project, path: Str) -> Bool {
  project.build_only.any(marked => is_under(path, marked))
}

test "the image is what the listed order gives, and no layer ever has a marked path" {
  for seed in 0..3000 {
    project = random_project(seed)
    image = docker_build(project, Recipe.of(project).dockerfile())
    (files, saw) = run_as_listed(project.steps)

    var shipped = copy files
    shipped.retain((path, _) => not is_marked(project, path))
    expect image.files == shipped
    expect not image.ever_had.any(path => is_marked(project, path))
    expect image.user == "app" and image.directory == "/srv"

    // Every step ran, and in each stage it had the right inputs, user, directory and variables.
    expect project.steps.all(step => image.layers.any(layer => layer.step == step.name))
    for name, expected in saw {
      runs = image.layers.filter(layer => layer.step == name).filter_map(layer => layer.saw)
      expect not runs.is_empty() and runs.all(seen => seen == expected)
    }
  }
}

test "the steps that a file is said to repeat are those that miss the cache" {
  for seed in 3000..4000 {
    project = random_project(seed)
    planned = Recipe.of(project)
    text = planned.dockerfile()
    cache = Set.of(docker_build(project, text).layers.map(layer => layer.key))
    for file in context_files {
      missed = docker_build(project, text, file).layers.filter(layer => not cache.has(layer.key))
      expect Set.of(planned.repeated_by(file)) == Set.of(missed.map(layer => layer.step))
    }
  }
}

test "the random projects reach each kind of stage and copy" {
  texts = List.filled_by(300, seed => Recipe.of(random_project(seed)).dockerfile())
  for sign in ["AS build-3", "-trimmed", "/.recipe-empty"] {
    expect texts.count(text => text.contains(sign)) >= 30
  }

  expect texts.count(text => text.cut_text("AS final").1?.contains(`"rm"`) == true) >= 30
}
