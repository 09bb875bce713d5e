// Projects with several builders, as a caller sees them.
import recipe { Builder, Problem, Project, Recipe, Step }
import ../src/examples { copying, in_main, making, project_of, refusal, step }
import ./toy_builds { Host }

const web = Builder { name: "web", image: "node:22" }

fn with_web(steps: [Step], build_only: List<Text> = []) -> Project {
  Project {
    ..project_of(steps, build_only),
    build_image: "golang:1.23",
    builders: [web],
    run_image: "debian:13-slim",
  }
}

fn in_web(own: Step) -> Step { Step { ..own, builder: "web" } }

// A front end that's built into `site`, and a server that also reads `embedded`.
fn product(site: Str = "/srv/www", embedded: List<Text> = []) -> Project {
  steps = [
    Step {
      ..in_web(making("web deps", ["/web/node_modules"])),
      files: [("web/package.json", "/web/package.json")],
    },
    copying("web sources", [("web/src", "/web/src")]),
    in_web(making("web build", [site], reads: ["/web"])),
    Step { ..making("server deps", ["/go/pkg"]), files: [("go.mod", "/src/go.mod")] },
    Step {
      ..making("server build", ["/srv/server"], reads: ["/src", "/go/pkg"] + embedded),
      files: [("cmd", "/src/cmd")],
    },
  ]

  with_web(steps, ["/web", "/src", "/go"])
}

const host = Host {
  context: ["web/package.json", "web/src/a.ts", "go.mod", "cmd/main.go", "bin/old"],
  image_files: [
    ("golang:1.23", ["/usr/local/go/bin/go"]),
    ("node:22", ["/usr/local/bin/node"]),
    ("python:3.12-slim", ["/usr/local/bin/python"]),
  ],
}

fn files_of(project: Project) -> List<Text> { host.image_of(project).tree.files.keys().sorted() }

test "a step can't name a builder that isn't declared" {
  name = each("wbe", "Web", "")
  expect refusal(with_web([Step { ..step("bundle"), builder: name }]))
    == "in step \"bundle\", no builder is named \"{name}\""
}

test "a builder needs a name of its own, on one line" {
  expect refusal(Project { ..with_web([]), builders: [web, web] })
    == `in builder "web", the name is also an earlier builder's`

  name = each("", " ", "a\nRUN b")
  expect refusal(Project { ..with_web([]), builders: [Builder { ..web, name }] })
    == "in builder \"{name}\", the name is blank or has a control character"

  expect refusal(with_web([in_web(step("web"))])) == "accepted"
}

test "a builder's image can't carry anything else into the recipe" {
  image = each("node 22", "", "--platform", "node\nRUN x")
  expect refusal(Project { ..with_web([]), builders: [Builder { ..web, image }] })
    == "in builder \"web\", \"{image}\" isn't the name of an image"
}

test "a marked path that no step writes is refused only if every builder has the run image" {
  (build_image, image) = (each("debian:13-slim", "gcc"), each("library/debian:13-slim", "gcc"))
  project = Project {
    ..with_web([], ["/usr/bin/gcc"]),
    build_image,
    builders: [Builder { ..web, image }],
  }

  expect (refusal(project) == "accepted") == (build_image == "gcc" or image == "gcc")
}

test "a builder's step can't write the root" {
  expect Recipe.of(with_web([in_web(making("install", ["/"]))])) fails Problem {
    place: :step("install"),
    reason: :copies_whole_image,
  }
}

test "asking about an unknown builder fails" {
  name = each("wbe", "")
  planned = Recipe.of(product())
  expect planned.steps_in(name) fails Problem { reason: :unknown_builder(_), .. }
  expect planned.paths_copied_into(name) fails Problem { reason: :unknown_builder(_), .. }
}

test "each builder runs its own steps, and the files that they need" {
  planned = Recipe.of(product())
  expect planned.steps_in("web") == ["web deps", "web sources", "web build"]
  expect planned.steps_in() == ["server deps", "server build"]
  expect planned.build_steps() == planned.steps_in("web") + planned.steps_in()
  expect planned.final_steps() == []
}

test "a step that names a builder runs nowhere else, whoever depends on it" {
  library = Step { ..in_web(making("library", ["/lib"])), needs_build_image: each(false, true) }

  planned = Recipe.of(with_web([
    library,
    in_main(step("link", reads: ["/lib"])),
    step("use", reads: ["/lib"]),
  ]))
  expect planned.steps_in("web") == ["library"]
  expect planned.steps_in() == ["link"] and planned.final_steps() == ["use"]
}

test "commands that use a marked path run in the main builder, whoever depends on them" {
  steps = [making("generate", ["/src/api"]), in_web(step("bundle", reads: ["/src/api"]))]
  planned = Recipe.of(with_web(steps, ["/src"]))
  expect planned.steps_in() == ["generate"] and planned.steps_in("web") == ["bundle"]
}

test "a step that two builders depend on runs in both, and is one of the build's steps" {
  steps = [
    making("keys", ["/keys"]),
    Step { ..copying("schema", [("api", "/src/api")]), reads: ["/keys"] },
    in_web(step("client", reads: ["/src/api"])),
    in_main(step("server", reads: ["/src/api"])),
  ]

  planned = Recipe.of(with_web(steps, ["/src"]))
  expect planned.steps_in("web") == ["keys", "schema", "client"]
  expect planned.steps_in() == ["keys", "schema", "server"]
  expect planned.build_steps() == ["keys", "schema", "client", "server"]
  expect planned.final_steps() == ["keys"]
}

test "marked files that nothing depends on go to the main builder" {
  planned =
    Recipe.of(with_web([copying("notes", [("doc", "/src")]), in_web(step("lint"))], ["/src"]))
  expect planned.steps_in() == ["notes"] and planned.steps_in("web") == ["lint"]
}

test "each builder ships its own outputs and has its own cache, even with the same image" {
  project = Project {
    ..product(),
    builders: [Builder { ..web, image: each("node:22", "golang:1.23") }],
  }

  expect files_of(project) == ["/srv/server", "/srv/www"]

  planned = Recipe.of(project)
  expect planned.copied_paths() == ["/srv/www", "/srv/server"]
  expect planned.paths_copied_into("web") == [] and planned.paths_copied_into() == []
  expect planned.repeated_by("web/package.json") == ["web deps", "web sources", "web build"]
  expect planned.repeated_by("cmd/main.go") == ["server build"]
}

test "every step runs, a builder with none is left out, and a builder may have any name" {
  (site, lint, spare) = each(
    ("web", "lint", "spare"),
    ("final", "build", "debian:13-slim"),
    ("build-b2", "Web é $x", "web é $x"),
  )

  steps = [
    making("account", ["/etc/passwd"]),
    Step { ..making("site", ["/srv/www"]), builder: site, user: "app" },
    in_main(making("server", ["/srv/server"])),
    Step { ..step("check"), builder: lint },
  ]

  builders: List<Builder> = [
    Builder { ..web, name: site },
    Builder { ..web, name: lint },
    Builder { name: spare, image: "ruby:3" },
  ]

  project = Project { ..with_web(steps), builders }
  planned = Recipe.of(project)
  expect planned.steps_in(site) == ["account", "site"] and planned.final_steps() == ["account"]
  expect planned.steps_in() == ["server"] and planned.steps_in(lint) == ["check"]
  expect planned.steps_in(spare) == []

  image = host.image_of(project)
  expect image.tree.files.keys() == ["/etc/passwd", "/srv/www", "/srv/server"]
  expect image.layers.map(layer => layer.step) == ["account", "account", "site", "server", "check"]

  lines = planned.dockerfile().lines()
  expect lines.filter_map(line => line.strip_prefix("# In the builder ")) == [site, lint]
  expect lines.filter(line => line.starts_with("FROM")) == [
    "FROM node:22 AS build-b1",
    "FROM golang:1.23 AS build",
    "FROM node:22 AS build-b2",
    "FROM debian:13-slim AS final",
  ]
}

test "a builder's image that's named like a stage isn't taken for one" {
  image = each("build", "build-b1", "final")
  steps = [in_main(making("server", ["/a"])), in_web(making("site", ["/b"]))]
  project = Project { ..with_web(steps), builders: [Builder { ..web, image }] }
  expect Recipe.of(project).dockerfile().contains("FROM {image}:latest AS build-b1\n")
}

test "the final image has what each builder wrote in one folder, less what's marked" {
  steps = [
    in_web(step("a", writes: ["/out"], commands: ["touch /out/a"])),
    in_web(making("b", ["/out/b"])),
    in_main(making("c", ["/out/c"])),
  ]

  expect files_of(with_web(steps)) == ["/out/a", "/out/b", "/out/c"]
  expect files_of(with_web(steps + [in_web(making("d", ["/out/d"]))]))
    == ["/out/a", "/out/b", "/out/c", "/out/d"]

  image = host.image_of(with_web(steps, ["/out/a"]))
  expect image.tree.files.keys() == ["/out/b", "/out/c"] and not image.ever_had.has("/out/a")
}

test "a builder's setup installs a tool that doesn't ship, though all the images are one" {
  python = "python:3.12-slim"
  native = Builder { name: "native", image: python, setup: ["touch /usr/bin/gcc"] }
  compile = Step { ..making("compile", ["/opt/venv"], reads: ["/usr/bin/gcc"]), builder: "native" }
  project = Project {
    ..with_web([compile], ["/usr/bin/gcc"]),
    build_image: python,
    builders: [native],
    run_image: python,
  }

  expect Recipe.of(project).copied_paths() == ["/opt/venv"]
  expect files_of(project) == ["/opt/venv", "/usr/local/bin/python"]

  bare = Project { ..project, builders: [Builder { ..native, setup: [] }] }
  expect Recipe.of(bare) fails Problem { reason: :comes_with_run_image("/usr/bin/gcc"), .. }
  expect refusal(Project { ..bare, build_setup: native.setup }) == "accepted"
}

test "setup commands run first, as root in the root, and only in a builder that has steps" {
  compile = Step { ..in_main(making("compile", ["/out"])), user: "app", directory: "/src" }
  project = Project {
    ..with_web([compile]),
    build_setup: ["apt-get update", "apt-get install gcc"],
    builders: [Builder { ..web, setup: ["corepack enable"] }],
  }

  expect Recipe.of(project).dockerfile().starts_with("""
    FROM golang:1.23 AS build-setup

    # Set up the main builder
    USER root
    WORKDIR /
    RUN ["/bin/sh", "-c", "apt-get update && apt-get install gcc"]

    FROM build-setup AS build

    # compile
    USER app
    WORKDIR /src
    RUN ["/bin/sh", "-c", "touch /out"]

    FROM debian:13-slim AS final
    """)
}

test "what a setup makes leaves only inside a declared output" {
  setup: List<Text> = [
    "touch /opt/tool",
    "touch /opt/key",
    "touch /lib/a",
    "touch /.recipe-empty/b",
  ]
  steps = [
    in_web(step("pack", writes: ["/opt"], commands: ["touch /opt/app"])),
    in_web(step("check")),
  ]
  project = Project { ..with_web(steps, ["/opt/key"]), builders: [Builder { ..web, setup }] }
  expect host.image_of(project).ever_had == Set.of(["/opt", "/opt/app", "/opt/tool"])
}

test "a setup command can't have a zero byte" {
  setup: List<Text> = ["a\0b"]
  expect refusal(Project { ..with_web([]), builders: [Builder { ..web, setup }] })
    == `in builder "web", a command has a zero byte`
  expect refusal(Project { ..with_web([]), build_setup: setup })
    == "in the project, a command has a zero byte"
}

test "a marked output is copied into the builder that reads it, and no further" {
  project = product("/web/dist", ["/web/dist"])
  planned = Recipe.of(project)
  expect planned.paths_copied_into() == ["/web/dist"] and planned.paths_copied_into("web") == []
  expect planned.copied_paths() == ["/srv/server"]
  expect host.image_of(project).ever_had == Set.of(["/srv", "/srv/server"])
  expect planned.repeated_by("web/src/a.ts") == ["web sources", "web build", "server build"]

  expect planned.dockerfile().contains("""
    RUN ["/bin/sh", "-c", "touch /go/pkg"]

    # Built by web build
    COPY --from=build-b1 /web/dist /web/dist

    # server build
    """)

  // The server's builder depends on the other, so nothing else has to keep that from being skipped.
  expect not planned.dockerfile().contains(".recipe-empty")
}

const report =
  in_web(step("report", reads: ["/out"], writes: ["/report"], commands: ["note /out /report"]))

test "work passes back and forth, and what was deleted stays deleted" {
  project = with_web([
    in_web(step("make", writes: ["/out"], commands: ["touch /out/a", "touch /out/b"])),
    in_main(step("change", writes: ["/out"], commands: ["rm /out/a", "touch /out/c"])),
    report,
  ])

  expect files_of(project) == ["/out/b", "/out/c", "/report/b", "/report/c"]

  planned = Recipe.of(project)
  expect planned.paths_copied_into() == ["/out"] and planned.paths_copied_into("web") == ["/out"]
}

test "a step finds a marked file in another builder's output, though the final stage doesn't" {
  make = in_main(step("make", writes: ["/out"], commands: ["touch /out/a", "touch /out/key"]))
  image = host.image_of(with_web([make, report], ["/out/key"]))
  expect image.tree.files.keys() == ["/out/a", "/report/a", "/report/key"]
  expect not image.ever_had.has("/out/key")
}

test "clearing keeps what came with a builder's image and its setup" {
  bin = "/usr/local/bin"
  tools = copying("tools", [("bin", bin)])
  change = in_main(step("change", writes: [bin], commands: ["rm {bin}/old", "touch {bin}/gen"]))
  look = in_web(step("look", reads: [bin], writes: ["/report"], commands: ["note {bin} /report"]))

  // Shipping this cuts the builder, so that it goes on from a stage that has the old file.
  early = in_web(making("early", ["/early"], reads: [bin]))
  is_cut = each(false, true)
  steps: List<Step> = if is_cut { [tools, early, change, look] } else { [tools, change, look] }
  project = Project {
    ..with_web(steps, [bin]),
    builders: [Builder { ..web, setup: ["touch {bin}/pnpm"] }],
  }

  expect files_of(project).filter(path => path != "/early")
    == ["/report/gen", "/report/node", "/report/pnpm"]
}

test "a step can't delete a file that came with another builder's image" {
  bin = "/usr/local/bin"
  tidy = in_main(step("tidy", writes: [bin], commands: ["touch {bin}/gen", "rm {bin}/node"]))
  look = in_web(step("look", reads: [bin], writes: ["/report"], commands: ["note {bin} /report"]))
  steps = [in_web(step("first", writes: [bin], commands: ["touch {bin}/a"])), tidy, look]
  expect files_of(with_web(steps, [bin])) == ["/report/a", "/report/gen", "/report/node"]
}

test "a file from one builder takes the place of a folder in another" {
  steps = [
    in_web(making("seed", ["/out/data/a"])),
    in_main(step("pack", writes: ["/out/data"], commands: ["rm /out/data", "touch /out/data"])),
    report,
  ]

  expect files_of(with_web(steps)) == ["/out/data", "/report/data"]
}

test "what's copied into a builder isn't shipped in the recipe's own empty folder" {
  steps = [
    in_main(making("odd", ["/.recipe-empty/a"])),
    in_web(step("check", reads: ["/.recipe-empty"])),
  ]
  expect host.image_of(with_web(steps, ["/.recipe-empty"])).ever_had.is_empty()
}
