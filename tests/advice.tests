// Follows the advice in README.md, and checks that it gives what it promises.
import json
import recipe { Frequency, Project, Recipe, Step }
import ../src/examples { copying, making, project_of, step }
import ./listing { working_order }
import ./model { check_against_model }
import ./random_projects { folders, outputs, overlap, project_in_any_order, with_builders }
import ./toy_builds { Host }
import ./toy_docker { is_under }

const readme: Str = embed "../README.md"

// The step that README.md gives for owning /app.
pub fn advised_owning_step() -> Step {
  text = readme.cut_text(`Step { name: "own", changes: :`).1 else panic("README.md has the step")
  (changes, rest) = text.cut_text(" }`").0.cut_text(`, directory: "/app", commands: `)
  Step {
    name: "own",
    changes: Frequency.from_name(changes) else panic("can't read {changes}"),
    directory: "/app",
    commands: json.decode<List<Text>>(rest else ""),
  }
}

// It may have late suppliers and several builders. It's none if it has a cycle.
fn any_project(seed: Int) -> Project? {
  plain = project_in_any_order(seed)
  _ = try working_order(plain.steps)
  if seed % 2 == 0 { plain } else { with_builders(plain, seed) }
}

fn final_stage_of(planned: Recipe) -> Text {
  planned.dockerfile().cut_text(" AS final\n").1 else panic("there's a final stage")
}

test "the step for an owner runs in the final stage, after all else that makes a user or a file" {
  var checked_count = 0
  for seed in 0..3000 {
    var project = any_project(seed) else continue
    folder = folders[seed / 2 % folders.size]
    if project.build_only.any(marked => is_under(folder, marked)) { continue }

    project.steps.push(Step { ..advised_owning_step(), directory: folder })
    planned = Recipe.of(project)
    expect planned.final_steps().last() == "own" and not planned.build_steps().has("own")

    after: Text = final_stage_of(planned).cut_text("# own\n").1 else panic("it has the step")
    expect after.lines().all(line => not line.starts_with("COPY") or line.ends_with("-empty /"))
    checked_count += 1
  }

  expect checked_count >= 1000
}

// README.md's rule for a run image with no shell.
fn for_no_shell(take project: Project) -> Project {
  for edit step in project.steps { step.needs_build_image = true }
  project
}

// The files in the final image, which has to be built with no RUN.
fn files_without_a_shell(steps: List<Step>) -> List<Text> {
  project = for_no_shell(Project { ..project_of(steps), run_image: "gcr.io/distroless/static" })
  expect not final_stage_of(Recipe.of(project)).contains("\nRUN ")

  host = Host { context: ["robots.txt", "app.conf", "LICENSE"] }
  host.image_of(project).tree.files.keys().sorted()
}

test "the rule for no shell covers a file that's copied in between two build steps" {
  steps = [
    step("site", writes: ["/app"], commands: ["touch /app/www/index.html"]),
    copying("robots", [("robots.txt", "/app/www/robots.txt")]),
    making("server", ["/app/bin/server"]),
  ]

  expect files_without_a_shell(steps)
    == ["/app/bin/server", "/app/www/index.html", "/app/www/robots.txt"]
}

test "the rule for no shell covers a file that's copied in with another, and then edited" {
  files: List<(Text, Text)> = [("app.conf", "/etc/app.conf"), ("LICENSE", "/LICENSE")]
  steps = [copying("conf", files), making("edit", ["/etc/app.conf"], reads: ["/etc/app.conf"])]

  expect files_without_a_shell(steps) == ["/LICENSE", "/etc/app.conf"]
}

// README.md's limit for several builders.
fn keeps_builders_apart(project: Project) -> Bool {
  project.steps.all(step => {
    shipped =
      outputs(step).filter(path => not project.build_only.any(marked => is_under(path, marked)))
    elsewhere = project.steps.filter(other => other.builder != step.builder).flat_map(outputs)
    not shipped.any(path => elsewhere.any(other => overlap(path, other)))
  })
}

test "with the rule for no shell, the final stage has no RUN, and the image has every output" {
  var single_count = 0, several_count = 0
  for seed in 0..6000 {
    project = for_no_shell(any_project(seed) else continue)
    if not keeps_builders_apart(project) { continue }

    planned = Recipe.of(project)
    expect not final_stage_of(planned).contains("\nRUN ")
    check_against_model(project, working_order(project.steps) else panic("it has no cycle"), seed)

    builders = Set.of(project.steps.map(step => step.builder else ""))
    if builders.size > 1 { several_count += 1 } else { single_count += 1 }
  }

  expect single_count >= 1000 and several_count >= 300
}
