// The model for random projects, which runs their steps as they're listed, in one image. A
// command's output depends on all that it can see, and it also deletes some of the files and
// folders that it may write, and gives an owner to some that it makes.
import fnv
import random
import recipe { Launch, Project, Recipe, Step }
import ./random_projects { context_files, folders, lone_files, outputs, respelled, target_of, tool }
import ./toy_builds { Host, file_from, files_at }
import ./toy_docker { File, Files, Image, Script, Tree, Variables, build, is_under, name_of }

// The name of each file that comes with the run image. No command depends on one, since the build
// stage wouldn't have it.
pub const native = "native"

// The name of a step that replaces its outputs with files, whatever they were.
pub const packer = "pack"

// What every image comes with. A step may have a variable or an argument of the same name.
const base_variables: Variables = Map.of_pairs([("LANG", "the image's")])

pub fn run_script(
  steps: [Step],
  script: Script,
  user: Str,
  directory: Str,
  edit tree: Tree,
) -> u64 {
  if script == Script { variables: base_variables, commands: "setup" } { return 0 }

  step = steps.first_where(step => script.commands.ends_with("run {step.name}"))
    else panic("no such step")
  accounts: List<Text> = if user == "root" { [] } else { ["/etc/passwd"] }
  visible = step.reads + outputs(step) + accounts

  // Any other folder may have been made on the way to something else, which no step declares.
  empty_folders = tree.folders.keys()
    .filter(path => name_of(path) == "empty" and visible.any(own => is_under(path, own)))
    .sorted()

  inputs = Tree { files: tree.files.filter((path, _) => name_of(path) != native) }
  variables = script.variables.map((name, value) => (name, value)).sorted()
  saw = fnv.hash_64(
    "{script.commands} with {variables} as {user} in {directory} {empty_folders}",
    inputs.digest(visible),
  )
  made = File { contents: saw, owner: user }
  if step.name == packer {
    for path in step.writes {
      tree.remove(path)
      tree.put(path, made)
    }

    return saw
  }

  // A copy can't delete what came with the builder that it's into, so with several the tool stays.
  kept = if steps.any(own => own.builder is not none) { tree.files.get(tool) } else { none }
  for folder in folders.filter(folder => step.writes.any(own => is_under(folder, own))) {
    match (fnv.hash_64(folder, saw) >> 20) % 5 {
      0 => tree.remove(folder)
      1 => {}
      2 => tree.make_folder("{folder}/empty")
      3 => tree.put("{folder}/made", made)
      else => {
        tree.put("{folder}/made", made)

        // The owner is named after the step, so that the image shows who gave it.
        tree.owners[folder] = step.name
      }
    }
  }

  if kept is some(file) { tree.put(tool, file) }

  // README.md asks that each output exists after its step.
  for path in step.writes {
    if lone_files.has(path) { tree.put(path, made) } else { tree.make_folder(path) }
  }

  saw
}

// The run image has a file of its own in a few of the folders that steps write, unless they're
// marked.
pub fn random_run_files(project: Project, seed: Int) -> List<Text> {
  var rng = random.new(-1 - seed)
  homes = rng.sample(folders, 1 + rng.below(5)).filter(folder => not is_marked(project, folder))
  homes.map(folder => "{folder}/{native}")
}

pub fn context(changed: Str? = none) -> Files {
  var files = files_at(context_files)
  if changed is some(path) { files[path] = file_from("an edit") }
  files
}

pub fn docker_build(
  project: Project,
  dockerfile: Str,
  changed: Str? = none,
  run_files: List<Text> = [],
  given: Variables = Map(),
) -> Image {
  host = Host {
    image_files: [("tools", [tool]), ("more-tools", [tool]), ("slim", run_files)],
    base_variables,
  }

  images = host.images_for(project)
  build(dockerfile, images, context(changed), (script, user, directory, edit tree) => {
    run_script(project.steps, script, user, directory, edit tree)
  }, given)
}

// Puts a step's files where it says that they go, by README.md's rule and not by Docker's.
pub fn copy_in(step: Step, edit tree: Tree) {
  for (source, destination) in step.files {
    target = target_of(step, destination)
    names_a_folder =
      ["/", "/.", "/.."].any(end => destination.ends_with(end)) or is_under(step.directory, target)
    for path, file in context() {
      if not is_under(path, source) { continue }

      inside = if path == source and names_a_folder { name_of(path) } else { path[source.size..] }
      landing = target_of(step, "{target}/{inside}")
      tree.put(landing, File { ..file, owner: step.user })

      // The folders inside the source replace the owners of any that were there.
      tree.owners.retain((folder, _) => not is_under(landing, folder) or is_under(target, folder))
    }
  }
}

// Returns what the steps left, and what each step's commands saw. Only a step that's in the final
// stage can delete one of the run image's files.
fn run_as_listed(
  steps: [Step],
  run_files: List<Text>,
  final_steps: [Text],
  given: Variables,
) -> (Tree, Map<Text, u64>) {
  var tree = Tree.of(files_at([tool] + run_files)), saw = Map<Text, u64>()
  for step in steps {
    natives = tree.files.filter((path, _) => name_of(path) == native)
    copy_in(step, edit tree)
    if not step.commands.is_empty() {
      var variables = copy base_variables
      for (name, value) in step.environment { variables[name] = value }
      for (name, value) in step.arguments { variables[name] = given.get(name) else value }

      script = Script { variables, commands: step.commands.join(" && ") }
      saw[step.name] = run_script(steps, script, step.user, step.directory, edit tree)
    }

    if not final_steps.has(step.name) {
      for path, file in natives { tree.put(path, file) }
    }
  }

  (tree, saw)
}

fn is_marked(project: Project, path: Str) -> Bool {
  project.build_only.any(marked => is_under(path, marked))
}

// WORKDIR makes a step's directory or the launch's, and the folders above it.
fn leads_to_a_directory(project: Project, folder: Str) -> Bool {
  is_under(project.launch.directory, folder)
    or project.steps.any(step => not step.commands.is_empty() and is_under(step.directory, folder))
}

// Builds the project's recipe, and compares that with running its steps in the given order.
pub fn check_against_model(
  project: Project,
  in_order: [Step],
  seed: Int,
  run_files: List<Text> = [],
  given: Variables = Map(),
) {
  planned = Recipe.of(respelled(project, seed))
  image = docker_build(project, planned.dockerfile(), run_files: run_files, given: given)
  (written, saw) = run_as_listed(in_order, run_files, planned.final_steps(), given)

  var shipped = copy written
  for marked in project.build_only { shipped.remove(marked) }
  expect image.tree.files == shipped.files
  expect not image.ever_had.any(path => is_marked(project, path))

  // No folder is lost, unless it only led to a marked path, and none that was deleted comes back.
  for folder in shipped.folders.difference(image.tree.folders) {
    expect project.build_only.any(marked => is_under(marked, folder))
  }

  for folder in image.tree.folders.difference(shipped.folders) {
    expect leads_to_a_directory(project, folder) or run_files.any(path => is_under(path, folder))
  }

  // A folder has the owner that the final stage gave it, until a step deletes it or gives another.
  for folder, giver in shipped.owners {
    if planned.final_steps().has(giver) { expect image.tree.owners.get(folder) == giver }
  }

  expect project.launch == Launch {
    command: image.entry_point,
    user: image.user,
    directory: image.directory,
    environment: image.environment,
  }

  // Every step ran, and in each stage it had the right inputs, user, directory and variables.
  expect project.steps.all(step => image.layers.any(layer => layer.step == step.name))
  for name, expected in saw {
    runs = image.layers.filter(layer => layer.step == name).filter_map(layer => layer.saw)
    expect not runs.is_empty() and runs.all(seen => seen == expected)
  }
}
