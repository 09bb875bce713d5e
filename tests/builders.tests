// Projects with several builders, as a caller sees them.
import recipe { Builder, Launch, Problem, Project, Recipe, Step }

const web = Builder { name: "web", image: "node:22" }

fn project_of(steps: [Step], build_only: List<Text> = []) -> Project {
  Project {
    build_image: "golang:1.23",
    builders: [web],
    run_image: "debian:13-slim",
    build_only,
    steps,
    launch: Launch { user: "nobody" },
  }
}

// Unless it's given commands, it makes a file at each path that it writes.
fn step(
  name: Str,
  reads: List<Text> = [],
  writes: List<Text> = [],
  commands: List<Text> = [],
) -> Step {
  made = if commands.is_empty() { writes.map(path => "touch {path}") } else { commands }
  Step { name, changes: :daily, reads, writes, commands: ["run {name}"] + made }
}

fn in_web(step: Step) -> Step { Step { ..step, builder: "web" } }

fn in_main(step: Step) -> Step { Step { ..step, needs_build_image: true } }

fn copying(name: Str, source: Str, destination: Str) -> Step {
  Step { name, changes: :daily, files: [(source, destination)] }
}

// A front end that's built into `site`, and a server that also reads `embedded`.
fn product(site: Str = "/srv/www", embedded: List<Text> = []) -> Project {
  steps = [
    Step {
      ..in_web(step("web deps", writes: ["/web/node_modules"])),
      files: [("web/package.json", "/web/package.json")],
    },
    copying("web sources", "web/src", "/web/src"),
    in_web(step("web build", ["/web"], [site])),
    Step { ..step("server deps", writes: ["/go/pkg"]), files: [("go.mod", "/src/go.mod")] },
    Step {
      ..step("server build", ["/src", "/go/pkg"] + embedded, ["/srv/server"]),
      files: [("cmd", "/src/cmd")],
    },
  ]

  project_of(steps, ["/web", "/src", "/go"])
}

fn refusal(project: Project) -> Text {
  _ = Recipe.of(project) catch problem { return "{problem}" }
  "accepted"
}

test "a step can't name a builder that isn't declared" {
  name = each("wbe", "Web", "")
  expect refusal(project_of([Step { ..step("bundle"), builder: name }]))
    == "in step \"bundle\", no builder is named \"{name}\""
}

test "a builder needs a name of its own, on one line" {
  expect refusal(Project { ..project_of([]), builders: [web, web] })
    == `in builder "web", the name is also an earlier builder's`

  name = each("", " ", "a\nRUN b")
  expect refusal(Project { ..project_of([]), builders: [Builder { ..web, name }] })
    == "in builder \"{name}\", the name is blank or has a control character"

  expect refusal(project_of([in_web(step("web"))])) == "accepted"
}

test "a builder's image can't carry anything else into the recipe" {
  image = each("node 22", "", "--platform", "node\nRUN x")
  expect refusal(Project { ..project_of([]), builders: [Builder { ..web, image }] })
    == "in builder \"web\", \"{image}\" isn't the name of an image"
}

test "a marked path that no step writes is refused only if every builder has the run image" {
  (build_image, image) = (each("debian:13-slim", "gcc"), each("library/debian:13-slim", "gcc"))
  project = Project {
    ..project_of([], ["/usr/bin/gcc"]),
    build_image,
    builders: [Builder { ..web, image }],
  }

  expect (refusal(project) == "accepted") == (build_image == "gcc" or image == "gcc")
}

test "a builder's step can't write the root" {
  expect Recipe.of(project_of([in_web(step("install", writes: ["/"]))])) fails Problem {
    place: :step("install"),
    reason: :copies_whole_image,
  }
}

test "asking about an unknown builder fails" {
  name = each("wbe", "")
  expect Recipe.of(product()).steps_in(name) fails Problem { reason: :unknown_builder(_), .. }
}

test "each builder runs its own steps, and the files that they need" {
  planned = Recipe.of(product())
  expect planned.steps_in("web") == ["web deps", "web sources", "web build"]
  expect planned.steps_in() == ["server deps", "server build"]
  expect planned.build_steps() == planned.steps_in("web") + planned.steps_in()
  expect planned.final_steps() == []
}

test "a step that names a builder runs nowhere else, whoever depends on it" {
  library = Step {
    ..in_web(step("library", writes: ["/lib"])),
    needs_build_image: each(false, true),
  }

  planned = Recipe.of(project_of([library, in_main(step("link", ["/lib"])), step("use", ["/lib"])]))
  expect planned.steps_in("web") == ["library"]
  expect planned.steps_in() == ["link"] and planned.final_steps() == ["use"]
}

test "commands that use a marked path run in the main builder, whoever depends on them" {
  steps = [step("generate", writes: ["/src/api"]), in_web(step("bundle", ["/src/api"]))]
  planned = Recipe.of(project_of(steps, ["/src"]))
  expect planned.steps_in() == ["generate"] and planned.steps_in("web") == ["bundle"]
}

test "a step that two builders depend on runs in both, and is one of the build's steps" {
  steps = [
    step("keys", writes: ["/keys"]),
    Step { ..copying("schema", "api", "/src/api"), reads: ["/keys"] },
    in_web(step("client", ["/src/api"])),
    in_main(step("server", ["/src/api"])),
  ]

  planned = Recipe.of(project_of(steps, ["/src"]))
  expect planned.steps_in("web") == ["keys", "schema", "client"]
  expect planned.steps_in() == ["keys", "schema", "server"]
  expect planned.build_steps() == ["keys", "schema", "client", "server"]
  expect planned.final_steps() == ["keys"]
}

test "marked files that nothing depends on go to the main builder" {
  planned = Recipe.of(project_of([copying("notes", "doc", "/src"), in_web(step("lint"))], ["/src"]))
  expect planned.steps_in() == ["notes"] and planned.steps_in("web") == ["lint"]
}
