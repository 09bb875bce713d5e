// Builds random projects in the toy Docker, and compares each image with the model's.
import random
import recipe { Launch, Problem, Project, Recipe, Step }
import ./listing { working_order }
import ./model {
  check_against_model, context, copy_in, docker_build, native, packer, random_run_files, run_script,
}
import ./random_projects {
  folders, meant_by, outputs, overlap, project_in_any_order, random_given, random_project,
  respelled, with_arguments, with_builders,
}
import ./toy_builds { Host }
import ./toy_docker { File, Tree, build, is_under }

test "the image is what the listed order gives, and no layer ever has a marked path" {
  for seed in 0..3000 {
    project = random_project(seed)
    check_against_model(project, project.steps, seed)
  }
}

test "the run image's own files stay, unless a step in the final stage deletes them" {
  for seed in 0..3000 {
    project = random_project(seed)
    check_against_model(project, project.steps, seed, random_run_files(project, seed))
  }
}

test "the image is the same, and each step sees the same, if the steps are spread over builders" {
  for seed in 0..3000 {
    project = with_builders(random_project(seed), seed)
    check_against_model(project, project.steps, seed)
    check_against_model(project, project.steps, seed, random_run_files(project, seed))
  }
}

test "each step finds its own arguments and no other's, wherever it runs" {
  for seed in 0..2000 {
    plain = random_project(seed)
    project = with_arguments(if seed % 2 == 0 { plain } else { with_builders(plain, seed) }, seed)
    check_against_model(
      project,
      project.steps,
      seed,
      random_run_files(project, seed),
      random_given(seed),
    )
  }
}

// The files that the setup made, in the builder whose index is in /builder.
fn own_files(tree: Tree, seed: Int) -> List<Text> {
  marker = tree.files.get("/builder") else return []
  var rng = random.new(seed * 4 + Int(marker.contents))
  rng.sample(folders, 3).map(folder => "{folder}/{native}")
}

test "a copy between builders never removes what came with the one that it's into" {
  for seed in 0..2000 {
    var project = with_builders(random_project(seed), seed)
    project.build_setup = ["setup 0"]
    for at, edit builder in project.builders { builder.setup = ["setup {at + 1}"] }

    (text, images) = (Recipe.of(project).dockerfile(), Host {}.images_for(project))
    image = build(text, images, context(), (script, user, directory, edit tree) => {
      lost_count = own_files(tree, seed).count(path => not tree.files.has(path))
      if script.commands.strip_prefix("setup ")?.to_u64() is some(index) {
        tree.put("/builder", File { contents: index })
      } else {
        _ = run_script(project.steps, script, user, directory, edit tree)
      }

      // The commands themselves leave them in place.
      for path in own_files(tree, seed) { tree.put(path, File { contents: 2 }) }
      u64(lost_count)
    })

    expect image.layers.filter_map(layer => layer.saw).all(lost_count => lost_count == 0)
  }
}

// README.md's two limits on a file that takes a folder's place.
fn is_beyond_replacing(folder: Str, project: Project, run_files: [Text]) -> Bool {
  names = Recipe.of(project).final_steps()
  final_steps = project.steps.filter(step => names.has(step.name))
  is_worked_in =
    final_steps.any(step => not step.commands.is_empty() and is_under(step.directory, folder))
  is_declared = final_steps.flat_map(outputs).any(path => overlap(path, folder))
  run_files.any(path => is_under(path, folder)) or (is_worked_in and not is_declared)
}

test "a build step's file takes the place of any folder, within the two limits" {
  var checked_count = 0
  for seed in 0..3000 {
    var project = random_project(seed)
    folder = folders[seed % folders.size]
    project.steps.push(Step {
      name: packer,
      changes: :daily,
      commands: ["run {packer}"],
      writes: [folder],
      needs_build_image: true,
    })

    run_files = random_run_files(project, seed)
    if working_order(project.steps) == project.steps
        and not is_beyond_replacing(folder, project, run_files) {
      check_against_model(project, project.steps, seed, run_files)
      checked_count += 1
    }
  }

  expect checked_count >= 1000
}

test "with suppliers listed late, the image is what it would be if they were moved ahead" {
  var checked_count = 0
  for seed in 0..10_000 {
    project = project_in_any_order(seed)
    if working_order(project.steps) is some(in_order) and in_order != project.steps {
      check_against_model(project, in_order, seed)
      checked_count += 1
    }
  }

  expect checked_count >= 1000
}

test "how a path is spelled makes no difference to the recipe" (seed: Int) {
  project = random_project(seed)
  expect Recipe.of(respelled(project, seed)).dockerfile() == Recipe.of(project).dockerfile()
}

test "however a destination is spelled, a copy is where it says, and leaves the step's directory" {
  names: List<Text> = ["", ".", "..", "...", "a", "a.", "x"]
  destination = each("", "/", "/a/", "../") + each(names) + each("", "/") + each(names)
  step = Step {
    name: "s",
    changes: :daily,
    files: [(each("p", "p/file", "q/my file"), destination)],
    directory: each("/", "/a", "/a/x"),
    needs_build_image: each(false, true),
  }

  launch = Launch { user: "app", directory: step.directory }
  project = Project { build_image: "tools", run_image: "slim", steps: [step], launch }
  target = if destination.is_empty() { none } else { meant_by(step, destination) }
  if target is none {
    expect Recipe.of(project) fails Problem { reason: :bad_path(_, _), .. }
  } else if target == "/" and step.needs_build_image {
    expect Recipe.of(project) fails Problem { reason: :copies_whole_image, .. }
  } else {
    var tree = Tree {}
    copy_in(step, edit tree)

    // The toy stops at the launch's WORKDIR if a file has taken its place.
    expect docker_build(project, Recipe.of(project).dockerfile()).tree.files == tree.files
  }
}
