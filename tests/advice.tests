// Follows the advice in README.md, and checks that it gives what it promises.
import json
import recipe { Frequency, Project, Recipe, Step }
import ./listing { working_order }
import ./random_projects { folders, project_in_any_order, with_builders }
import ./toy_docker { is_under }

const readme: Str = embed "../README.md"

// The step that README.md gives for owning /app.
pub fn advised_owning_step() -> Step {
  text = readme.cut_text(`Step { name: "own", changes: :`).1 else panic("README.md has the step")
  (changes, rest) = text.cut_text(" }`").0.cut_text(`, directory: "/app", commands: `)
  Step {
    name: "own",
    changes: Frequency.from_name(changes) else panic("can't read {changes}"),
    directory: "/app",
    commands: json.decode<List<Text>>(rest else ""),
  }
}

// It may have late suppliers and several builders. It's none if it has a cycle.
fn any_project(seed: Int) -> Project? {
  plain = project_in_any_order(seed)
  _ = try working_order(plain.steps)
  if seed % 2 == 0 { plain } else { with_builders(plain, seed) }
}

fn final_stage_of(planned: Recipe) -> Text {
  planned.dockerfile().cut_text(" AS final\n").1 else panic("there's a final stage")
}

test "the step for an owner runs in the final stage, after all else that makes a user or a file" {
  var checked_count = 0
  for seed in 0..3000 {
    var project = any_project(seed) else continue
    folder = folders[seed / 2 % folders.size]
    if project.build_only.any(marked => is_under(folder, marked)) { continue }

    project.steps.push(Step { ..advised_owning_step(), directory: folder })
    planned = Recipe.of(project)
    expect planned.final_steps().last() == "own" and not planned.build_steps().has("own")

    after: Text = final_stage_of(planned).cut_text("# own\n").1 else panic("it has the step")
    expect after.lines().all(line => not line.starts_with("COPY") or line.ends_with("-empty /"))
    checked_count += 1
  }

  expect checked_count >= 1000
}
