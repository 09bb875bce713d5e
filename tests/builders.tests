// Projects with several builders, as a caller sees them.
import recipe { Builder, Launch, Project, Recipe, Step }

const web = Builder { name: "web", image: "node:22" }

fn project_of(steps: [Step], build_only: List<Text> = []) -> Project {
  Project {
    build_image: "golang:1.23",
    builders: [web],
    run_image: "debian:13-slim",
    build_only,
    steps,
    launch: Launch { user: "nobody" },
  }
}

// Unless it's given commands, it makes a file at each path that it writes.
fn step(
  name: Str,
  reads: List<Text> = [],
  writes: List<Text> = [],
  commands: List<Text> = [],
) -> Step {
  made = if commands.is_empty() { writes.map(path => "touch {path}") } else { commands }
  Step { name, changes: :daily, reads, writes, commands: ["run {name}"] + made }
}

fn in_web(step: Step) -> Step { Step { ..step, builder: "web" } }

fn refusal(project: Project) -> Text {
  _ = Recipe.of(project) catch problem { return "{problem}" }
  "accepted"
}

test "a step can't name a builder that isn't declared" {
  name = each("wbe", "Web", "")
  expect refusal(project_of([Step { ..step("bundle"), builder: name }]))
    == "in step \"bundle\", no builder is named \"{name}\""
}

test "a builder needs a name of its own, on one line" {
  expect refusal(Project { ..project_of([]), builders: [web, web] })
    == `in builder "web", the name is also an earlier builder's`

  name = each("", " ", "a\nRUN b")
  expect refusal(Project { ..project_of([]), builders: [Builder { ..web, name }] })
    == "in builder \"{name}\", the name is blank or has a control character"

  expect refusal(project_of([in_web(step("web"))])) == "accepted"
}

test "a builder's image can't carry anything else into the recipe" {
  image = each("node 22", "", "--platform", "node\nRUN x")
  expect refusal(Project { ..project_of([]), builders: [Builder { ..web, image }] })
    == "in builder \"web\", \"{image}\" isn't the name of an image"
}

test "a marked path that no step writes is refused only if every builder has the run image" {
  (build_image, image) = (each("debian:13-slim", "gcc"), each("library/debian:13-slim", "gcc"))
  project = Project {
    ..project_of([], ["/usr/bin/gcc"]),
    build_image,
    builders: [Builder { ..web, image }],
  }

  expect (refusal(project) == "accepted") == (build_image == "gcc" or image == "gcc")
}
