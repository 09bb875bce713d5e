// Builds random projects from their recipes, and compares each with running its steps as they're
// listed, in one image. A command's output depends on all that it can see, and it also deletes some
// of the files and folders that it may write, and gives an owner to some that it makes.
import fnv
import random
import recipe { Launch, Problem, Project, Recipe, Step }
import ./listing { working_order }
import ./random_projects {
  argument_names, project_in_any_order, context_files, folders, lone_files, meant_by, outputs,
  overlap, random_given, random_project, respelled, target_of, tool, with_arguments, with_builders,
}
import ./toy_builds { Host, file_from, files_at }
import ./toy_docker { File, Files, Image, Script, Tree, Variables, build, is_under, name_of }

// The name of each file that comes with the run image. No command depends on one, since the build
// stage wouldn't have it.
const native = "native"

// The name of a step that replaces its outputs with files, whatever they were.
const packer = "pack"

// What every image comes with. A step may have a variable or an argument of the same name.
const base_variables: Variables = Map.of_pairs([("LANG", "the image's")])

fn run_script(steps: [Step], script: Script, user: Str, directory: Str, edit tree: Tree) -> u64 {
  if script == Script { variables: base_variables, commands: "setup" } { return 0 }

  step = steps.first_where(step => script.commands.ends_with("run {step.name}"))
    else panic("no such step")
  accounts: List<Text> = if user == "root" { [] } else { ["/etc/passwd"] }
  visible = step.reads + outputs(step) + accounts

  // Any other folder may have been made on the way to something else, which no step declares.
  empty_folders = tree.folders.keys()
    .filter(path => name_of(path) == "empty" and visible.any(own => is_under(path, own)))
    .sorted()

  inputs = Tree { files: tree.files.filter((path, _) => name_of(path) != native) }
  variables = script.variables.map((name, value) => (name, value)).sorted()
  saw = fnv.hash_64(
    "{script.commands} with {variables} as {user} in {directory} {empty_folders}",
    inputs.digest(visible),
  )
  made = File { contents: saw, owner: user }
  if step.name == packer {
    for path in step.writes {
      tree.remove(path)
      tree.put(path, made)
    }

    return saw
  }

  // A copy can't delete what came with the builder that it's into, so with several the tool stays.
  kept = if steps.any(own => own.builder is not none) { tree.files.get(tool) } else { none }
  for folder in folders.filter(folder => step.writes.any(own => is_under(folder, own))) {
    match (fnv.hash_64(folder, saw) >> 20) % 5 {
      0 => tree.remove(folder)
      1 => {}
      2 => tree.make_folder("{folder}/empty")
      3 => tree.put("{folder}/made", made)
      else => {
        tree.put("{folder}/made", made)

        // The owner is named after the step, so that the image shows who gave it.
        tree.owners[folder] = step.name
      }
    }
  }

  if kept is some(file) { tree.put(tool, file) }

  // README.md asks that each output exists after its step.
  for path in step.writes {
    if lone_files.has(path) { tree.put(path, made) } else { tree.make_folder(path) }
  }

  saw
}

// The run image has a file of its own in a few of the folders that steps write, unless they're
// marked.
fn random_run_files(project: Project, seed: Int) -> List<Text> {
  var rng = random.new(-1 - seed)
  homes = rng.sample(folders, 1 + rng.below(5)).filter(folder => not is_marked(project, folder))
  homes.map(folder => "{folder}/{native}")
}

fn context(changed: Str? = none) -> Files {
  var files = files_at(context_files)
  if changed is some(path) { files[path] = file_from("an edit") }
  files
}

fn docker_build(
  project: Project,
  dockerfile: Str,
  changed: Str? = none,
  run_files: List<Text> = [],
  given: Variables = Map(),
) -> Image {
  host = Host {
    image_files: [("tools", [tool]), ("more-tools", [tool]), ("slim", run_files)],
    base_variables,
  }

  images = host.images_for(project)
  build(dockerfile, images, context(changed), (script, user, directory, edit tree) => {
    run_script(project.steps, script, user, directory, edit tree)
  }, given)
}

// Puts a step's files where it says that they go, by README.md's rule and not by Docker's.
fn copy_in(step: Step, edit tree: Tree) {
  for (source, destination) in step.files {
    target = target_of(step, destination)
    names_a_folder =
      ["/", "/.", "/.."].any(end => destination.ends_with(end)) or is_under(step.directory, target)
    for path, file in context() {
      if not is_under(path, source) { continue }

      inside = if path == source and names_a_folder { name_of(path) } else { path[source.size..] }
      landing = target_of(step, "{target}/{inside}")
      tree.put(landing, File { ..file, owner: step.user })

      // The folders inside the source replace the owners of any that were there.
      tree.owners.retain((folder, _) => not is_under(landing, folder) or is_under(target, folder))
    }
  }
}

// Returns what the steps left, and what each step's commands saw. Only a step that's in the final
// stage can delete one of the run image's files.
fn run_as_listed(
  steps: [Step],
  run_files: List<Text>,
  final_steps: [Text],
  given: Variables,
) -> (Tree, Map<Text, u64>) {
  var tree = Tree.of(files_at([tool] + run_files)), saw = Map<Text, u64>()
  for step in steps {
    natives = tree.files.filter((path, _) => name_of(path) == native)
    copy_in(step, edit tree)
    if not step.commands.is_empty() {
      var variables = copy base_variables
      for (name, value) in step.environment { variables[name] = value }
      for (name, value) in step.arguments { variables[name] = given.get(name) else value }

      script = Script { variables, commands: step.commands.join(" && ") }
      saw[step.name] = run_script(steps, script, step.user, step.directory, edit tree)
    }

    if not final_steps.has(step.name) {
      for path, file in natives { tree.put(path, file) }
    }
  }

  (tree, saw)
}

fn is_marked(project: Project, path: Str) -> Bool {
  project.build_only.any(marked => is_under(path, marked))
}

// WORKDIR makes a step's directory or the launch's, and the folders above it.
fn leads_to_a_directory(project: Project, folder: Str) -> Bool {
  is_under(project.launch.directory, folder)
    or project.steps.any(step => not step.commands.is_empty() and is_under(step.directory, folder))
}

// Builds the project's recipe, and compares that with running its steps in the given order.
pub fn check_image(
  project: Project,
  in_order: [Step],
  seed: Int,
  run_files: List<Text> = [],
  given: Variables = Map(),
) {
  planned = Recipe.of(respelled(project, seed))
  image = docker_build(project, planned.dockerfile(), run_files: run_files, given: given)
  (written, saw) = run_as_listed(in_order, run_files, planned.final_steps(), given)

  var shipped = copy written
  for marked in project.build_only { shipped.remove(marked) }
  expect image.tree.files == shipped.files
  expect not image.ever_had.any(path => is_marked(project, path))

  // No folder is lost, unless it only led to a marked path, and none that was deleted comes back.
  for folder in shipped.folders.difference(image.tree.folders) {
    expect project.build_only.any(marked => is_under(marked, folder))
  }

  for folder in image.tree.folders.difference(shipped.folders) {
    expect leads_to_a_directory(project, folder) or run_files.any(path => is_under(path, folder))
  }

  // A folder has the owner that the final stage gave it, until a step deletes it or gives another.
  for folder, giver in shipped.owners {
    if planned.final_steps().has(giver) { expect image.tree.owners.get(folder) == giver }
  }

  expect project.launch == Launch {
    command: image.entry_point,
    user: image.user,
    directory: image.directory,
    environment: image.environment,
  }

  // Every step ran, and in each stage it had the right inputs, user, directory and variables.
  expect project.steps.all(step => image.layers.any(layer => layer.step == step.name))
  for name, expected in saw {
    runs = image.layers.filter(layer => layer.step == name).filter_map(layer => layer.saw)
    expect not runs.is_empty() and runs.all(seen => seen == expected)
  }
}

test "the image is what the listed order gives, and no layer ever has a marked path" {
  for seed in 0..3000 {
    project = random_project(seed)
    check_image(project, project.steps, seed)
  }
}

test "the run image's own files stay, unless a step in the final stage deletes them" {
  for seed in 0..3000 {
    project = random_project(seed)
    check_image(project, project.steps, seed, random_run_files(project, seed))
  }
}

test "the image is the same, and each step sees the same, if the steps are spread over builders" {
  for seed in 0..3000 {
    project = with_builders(random_project(seed), seed)
    check_image(project, project.steps, seed)
    check_image(project, project.steps, seed, random_run_files(project, seed))
  }
}

test "each step finds its own arguments and no other's, wherever it runs" {
  for seed in 0..2000 {
    plain = random_project(seed)
    project = with_arguments(if seed % 2 == 0 { plain } else { with_builders(plain, seed) }, seed)
    check_image(project, project.steps, seed, random_run_files(project, seed), random_given(seed))
  }
}

// The files that the setup made, in the builder whose index is in /builder.
fn own_files(tree: Tree, seed: Int) -> List<Text> {
  marker = tree.files.get("/builder") else return []
  var rng = random.new(seed * 4 + Int(marker.contents))
  rng.sample(folders, 3).map(folder => "{folder}/{native}")
}

test "a copy between builders never removes what came with the one that it's into" {
  for seed in 0..2000 {
    var project = with_builders(random_project(seed), seed)
    project.build_setup = ["setup 0"]
    for at, edit builder in project.builders { builder.setup = ["setup {at + 1}"] }

    (text, images) = (Recipe.of(project).dockerfile(), Host {}.images_for(project))
    image = build(text, images, context(), (script, user, directory, edit tree) => {
      lost_count = own_files(tree, seed).count(path => not tree.files.has(path))
      if script.commands.strip_prefix("setup ")?.to_u64() is some(index) {
        tree.put("/builder", File { contents: index })
      } else {
        _ = run_script(project.steps, script, user, directory, edit tree)
      }

      // The commands themselves leave them in place.
      for path in own_files(tree, seed) { tree.put(path, File { contents: 2 }) }
      u64(lost_count)
    })

    expect image.layers.filter_map(layer => layer.saw).all(lost_count => lost_count == 0)
  }
}

// README.md's two limits on a file that takes a folder's place.
fn is_beyond_replacing(folder: Str, project: Project, run_files: [Text]) -> Bool {
  names = Recipe.of(project).final_steps()
  final_steps = project.steps.filter(step => names.has(step.name))
  is_worked_in =
    final_steps.any(step => not step.commands.is_empty() and is_under(step.directory, folder))
  is_declared = final_steps.flat_map(outputs).any(path => overlap(path, folder))
  run_files.any(path => is_under(path, folder)) or (is_worked_in and not is_declared)
}

test "a build step's file takes the place of any folder, within the two limits" {
  var checked_count = 0
  for seed in 0..3000 {
    var project = random_project(seed)
    folder = folders[seed % folders.size]
    project.steps.push(Step {
      name: packer,
      changes: :daily,
      commands: ["run {packer}"],
      writes: [folder],
      needs_build_image: true,
    })

    run_files = random_run_files(project, seed)
    if working_order(project.steps) == project.steps
        and not is_beyond_replacing(folder, project, run_files) {
      check_image(project, project.steps, seed, run_files)
      checked_count += 1
    }
  }

  expect checked_count >= 1000
}

test "with suppliers listed late, the image is what it would be if they were moved ahead" {
  var checked_count = 0
  for seed in 0..10_000 {
    project = project_in_any_order(seed)
    if working_order(project.steps) is some(in_order) and in_order != project.steps {
      check_image(project, in_order, seed)
      checked_count += 1
    }
  }

  expect checked_count >= 1000
}

test "how a path is spelled makes no difference to the recipe" (seed: Int) {
  project = random_project(seed)
  expect Recipe.of(respelled(project, seed)).dockerfile() == Recipe.of(project).dockerfile()
}

test "however a destination is spelled, a copy is where it says, and leaves the step's directory" {
  names: List<Text> = ["", ".", "..", "...", "a", "a.", "x"]
  destination = each("", "/", "/a/", "../") + each(names) + each("", "/") + each(names)
  step = Step {
    name: "s",
    changes: :daily,
    files: [(each("p", "p/file", "q/my file"), destination)],
    directory: each("/", "/a", "/a/x"),
    needs_build_image: each(false, true),
  }

  launch = Launch { user: "app", directory: step.directory }
  project = Project { build_image: "tools", run_image: "slim", steps: [step], launch }
  target = if destination.is_empty() { none } else { meant_by(step, destination) }
  if target is none {
    expect Recipe.of(project) fails Problem { reason: :bad_path(_, _), .. }
  } else if target == "/" and step.needs_build_image {
    expect Recipe.of(project) fails Problem { reason: :copies_whole_image, .. }
  } else {
    var tree = Tree {}
    copy_in(step, edit tree)

    // The toy stops at the launch's WORKDIR if a file has taken its place.
    expect docker_build(project, Recipe.of(project).dockerfile()).tree.files == tree.files
  }
}

fn check_repeats(project: Project, seed: Int) {
  planned = Recipe.of(respelled(project, seed))
  text = planned.dockerfile()
  cache = Set.of(docker_build(project, text).layers.map(layer => layer.key))
  var missed_for_any = Set<Text>()
  for file in context_files {
    missed = docker_build(project, text, file).layers.filter(layer => not cache.has(layer.key))
    expect Set.of(planned.repeated_by(file)) == Set.of(missed.map(layer => layer.step))
    missed_for_any.extend(missed.map(layer => layer.step))
  }

  // It can hide any of them from Docker, or stop hiding it.
  expect Set.of(planned.repeated_by(".dockerignore")) == missed_for_any
}

test "the steps that a file is said to repeat are those that miss the cache" {
  for seed in 3000..4000 {
    check_repeats(random_project(seed), seed)

    project = project_in_any_order(seed)
    if working_order(project.steps) is some(in_order) and in_order != project.steps {
      check_repeats(project, seed)
    }
  }
}

test "with several builders too, the steps that are said to repeat are those that miss the cache" {
  for seed in 4000..5000 {
    check_repeats(with_builders(random_project(seed), seed), seed)
  }
}

// All that a caller can ask, apart from the text.
fn answers_for(project: Project) -> List<List<Text>> {
  planned = Recipe.of(project)
  var answers: List<List<Text>> = [
    planned.final_steps(),
    planned.build_steps(),
    planned.copied_paths(),
    planned.steps_in(),
    planned.paths_copied_into(),
  ]
  for builder in project.builders {
    answers += [planned.steps_in(builder.name), planned.paths_copied_into(builder.name)]
  }

  answers + context_files.map(file => planned.repeated_by(file))
}

test "arguments change neither the order, nor where a step runs, nor what a file repeats" {
  for seed in 5000..5500 {
    plain = with_builders(random_project(seed), seed)
    expect answers_for(with_arguments(plain, seed)) == answers_for(plain)
    check_repeats(with_arguments(plain, seed), seed)
  }
}

// With nothing marked and no builder named, the final stage runs every step in the one order.
fn running_order(project: Project) -> List<Text> {
  steps = project.steps.map(step => Step { ..step, builder: none, needs_build_image: false })
  Recipe.of(Project { ..project, steps, build_only: [] }).final_steps()
}

test "another value repeats the steps that take it, and none before the first of them" {
  var spared_count = 0
  for seed in 6000..7000 {
    project = with_arguments(with_builders(random_project(seed), seed), seed)
    (text, order) = (Recipe.of(project).dockerfile(), running_order(project))
    given = random_given(seed)
    cache = Set.of(docker_build(project, text, given: given).layers.map(layer => layer.key))
    for name in argument_names {
      var changed = copy given
      changed[name] = "another"

      takers = project.steps
        .filter(step => not step.commands.is_empty() and step.arguments.any(own => own.0 == name))
        .map(step => step.name)
      earlier = order[..order.find_where(own => takers.has(own)) else order.size]
      for layer in docker_build(project, text, given: changed).layers {
        if takers.has(layer.step) and layer.script is not none { expect not cache.has(layer.key) }
        if earlier.has(layer.step) { expect cache.has(layer.key) }
      }

      if not takers.is_empty() { spared_count += earlier.size }
    }
  }

  expect spared_count >= 1000
}
