import ./declared { Launch, Step }
import ./examples { built, copying, marked_project, refusal, step }

test "steps are ordered, then placed, and then their outputs are copied" {
  plan = Plan.of(marked_project([
    built("compile", ["/app"]),
    copying("code", [("code", "/src")]),
    step("fonts", :rarely),
  ]))

  expect plan.tasks.map(placed => placed.task.name) == ["fonts", "code", "compile"]
  expect plan.tasks.map(placed => placed.is_in_build()) == [false, true, true]
  expect plan.tasks.map(placed => placed.is_in_final) == [true, false, false]
  expect plan.transfers == [Transfer { path: Location.absolute("/app"), after: 2, cleared: [] }]
}

test "an image's name can't carry anything else into the recipe" {
  image = each("", "debian AS x", "debian\nRUN x", "--platform", "$BASE")
  expect Plan.of(Project { ..marked_project([]), build_image: image }) fails Problem {
    reason: :bad_image(_),
    ..,
  }

  expect Plan.of(Project { ..marked_project([]), run_image: image }) fails Problem {
    reason: :bad_image(_),
    ..,
  }
}

test "a mark has to be absolute" {
  expect Plan.of(Project { ..marked_project([]), build_only: ["src"] }) fails Problem {
    place: :project,
    reason: :bad_path("src", :not_absolute),
  }
}

test "a container can't start from a path that's for building only" {
  launch = each(
    Launch { user: "app", directory: "/src/run" },
    Launch { user: "app", command: ["/src/run"] },
    Launch { user: "app", command: ["../src/run"], directory: "/app" },
  )

  expect Plan.of(Project { ..marked_project([]), launch }) fails Problem {
    place: :launch,
    reason: :needs_build_only("/src/run"),
  }
}

test "nor can it get there by climbing above the root" {
  launch = Launch { user: "app", command: ["../../src/run"], directory: "/app" }
  expect Plan.of(Project { ..marked_project([]), launch }) fails Problem {
    place: :launch,
    reason: :bad_path("../../src/run", :above_top),
  }
}

test "the launch's variables fit on one line" {
  launch = Launch { user: "app", environment: [("A", each("a\nUSER root", "a\rb"))] }
  expect Plan.of(Project { ..marked_project([]), launch }) fails Problem {
    place: :launch,
    reason: :bad_variable("A"),
  }
}

test "the whole build image is never copied" {
  expect Plan.of(marked_project([built("install", ["/"])])) fails Problem {
    place: :step("install"),
    reason: :copies_whole_image,
  }
}

test "a marked tool can't come in with the run image" {
  project = Project { ..marked_project([copying("code", [("code", "/src")])]), run_image: "gcc" }
  expect Plan.of(Project { ..project, build_only: ["/src"] }).transfers.is_empty()
  expect Plan.of(Project { ..project, build_only: ["/src", "/usr/bin/gcc"] }) fails Problem {
    place: :project,
    reason: :comes_with_run_image("/usr/bin/gcc"),
  }
}

test "nor can it if a step only reads it, works in it or has its account in it" {
  only = step("only", :daily, writes: ["/out"])
  (marked, listed) = each(
    ("/usr/bin/gcc", Step { ..only, reads: ["/usr/bin/gcc"] }),
    ("/usr/bin/gcc", Step { ..only, reads: ["/usr"] }),
    ("/usr/lib/gcc", Step { ..only, directory: "/usr/lib/gcc" }),
    ("/etc/passwd", Step { ..only, user: "app" }),
  )

  project = Project {
    ..marked_project([listed]),
    build_image: "gcc:14",
    run_image: "gcc:14",
    build_only: [marked],
  }

  expect refusal(project)
    == "in the project, no step writes {marked}, so it comes with the build image, "
      + "which is also the run image"
}

test "nor can it if that image's name is spelled another way" {
  project = Project { ..marked_project([]), run_image: "gcc:latest", build_only: ["/usr/bin/gcc"] }
  expect Plan.of(project) fails Problem { reason: :comes_with_run_image("/usr/bin/gcc"), .. }
}

// Each list has several names for one image.
const image_names: List<List<Text>> = [
  ["gcc", "gcc:latest", "library/gcc", "docker.io/gcc", "index.docker.io/library/gcc:latest"],
  ["gcc:14", "docker.io/library/gcc:14", "gcc:14@sha256:aa"],
  ["gcc:14-slim"],
  ["gcc@sha256:bb", "gcc:13@sha256:bb", "mirror.test/gcc@sha256:bb"],
  ["gcc:13@sha256:cc"],
  ["ann/gcc", "docker.io/ann/gcc:latest"],
  ["library/ann/gcc"],
  ["mirror.test/gcc"],
  ["mirror.test:5000/gcc", "mirror.test:5000/gcc:latest"],
  ["mirror.test:5000/library/gcc"],
]

test "an unwritten mark is refused just when both names are for one image" {
  (build_names, run_names) = (each(image_names), each(image_names))
  project = Project {
    ..marked_project([]),
    build_image: each(build_names),
    run_image: each(run_names),
  }

  if build_names == run_names {
    expect Plan.of(project) fails Problem { reason: :comes_with_run_image("/src"), .. }
  } else {
    expect Plan.of(project).run_image == project.run_image
  }
}
