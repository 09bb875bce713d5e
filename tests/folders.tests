// Builds small projects in the toy Docker, to see which folders reach the final image.
import recipe { Recipe, Step }
import ../src/examples { copying, in_main, making, project_of, step }
import ./toy_builds { Host }
import ./toy_docker { Image }

// `run_files` come with the run image.
fn final_image(steps: [Step], build_only: List<Text> = [], run_files: List<Text> = []) -> Image {
  project = project_of(steps, build_only)
  Host { context: ["key", ".npmrc"], image_files: [(project.run_image, run_files)] }.image_of(
    project
  )
}

test "a marked folder that a step only works in isn't shipped with the folder above it" {
  compile = Step {
    ..step("compile", writes: ["/app"], commands: ["touch /app/run"]),
    directory: "/app/src",
  }

  expect final_image([compile], ["/app/src"]).ever_had == Set.of(["/app", "/app/run"])
}

test "an output that's an empty folder is shipped" {
  logs = in_main(step("logs", writes: ["/logs"], commands: ["mkdir /logs"]))
  expect final_image([logs]).tree.folders.keys() == ["/logs"]
}

test "an output that doesn't exist after its step stops the build" {
  logs = in_main(step("logs", writes: ["/logs"], commands: ["mkdir /log"]))
  expect final_image([logs]) fails :no_such_source("/logs")
}

test "nothing that a step leaves in the recipe's own empty folder is shipped" {
  secret = each(
    copying("file in it", [("key", "/.recipe-empty/key")]),
    copying("file in its place", [("key", "/.recipe-empty")]),
    Step { ..step("works in it", commands: ["rm /none"]), directory: "/.recipe-empty/src" },
  )

  expect final_image([secret], ["/.recipe-empty", "/src"]).ever_had.is_empty()
}

test "a step may still ship a folder that's named like the recipe's own" {
  steps = [
    in_main(step("odd", writes: ["/.recipe-empty"], commands: ["touch /.recipe-empty/src/a"])),
    in_main(step("check", commands: ["rm /none"])),
  ]

  expect final_image(steps, ["/src"]).tree.files.keys() == ["/.recipe-empty/src/a"]
}

test "the run image keeps its own files in a folder that both stages write" {
  commands: List<Text> = ["touch /usr/bin/entry", "touch /usr/bin/old"]
  entry = step("entry", writes: [each("/usr/bin", "/usr")], commands: commands)
  tools = Step {
    ..in_main(entry),
    name: "tools",
    writes: ["/usr/bin"],
    commands: ["touch /usr/bin/tool", "rm /usr/bin/old"],
  }

  expect final_image([entry, tools], run_files: ["/usr/bin/python"]).tree.files.keys().sorted()
    == ["/usr/bin/entry", "/usr/bin/python", "/usr/bin/tool"]
}

test "the run image keeps its own files in a folder that's copied twice" {
  steps = [
    in_main(step("tool", writes: ["/bin"], commands: ["touch /bin/tool"])),
    making("use it", ["/out"], reads: ["/bin/tool"]),
    in_main(step("server", writes: ["/bin"], commands: ["touch /bin/server", "rm /bin/tool"])),
  ]

  expect final_image(steps, run_files: ["/bin/python"]).tree.files.keys().sorted()
    == ["/bin/python", "/bin/server", "/out"]
}

test "only a step in the final stage can delete a file that came with the run image" {
  (is_built, left) = each((false, 0), (true, 1))
  seed = step("seed", writes: ["/doc"], commands: ["touch /doc/index"])
  tidy = Step {
    ..step("tidy", writes: ["/doc"], commands: ["rm /doc/index"]),
    needs_build_image: is_built,
  }

  expect final_image([seed, tidy], run_files: ["/doc/index"]).tree.files.size == left
}

test "a folder that the final stage made on the way to an output can be deleted" {
  seed = making("seed", ["/app/data/old/a"])
  tree =
    final_image([seed, in_main(step("clean", writes: ["/app"], commands: ["rm /app/data"]))]).tree
  expect tree.files.is_empty() and tree.folders.keys() == ["/app"]
}

test "a file can replace such a folder, inside a folder that's copied" {
  seed = making("seed", ["/app/data/a"])
  pack = in_main(step("pack", writes: ["/app"], commands: ["rm /app/data", "touch /app/data"]))
  expect final_image([seed, pack]).tree.files.keys() == ["/app/data"]
}

test "a file replaces a folder from the final stage, however much of that was declared" {
  pack = in_main(step("pack", writes: ["/app/data"], commands: ["rm /app/data", "touch /app/data"]))
  seed = Step {
    ..step("seed", writes: [each("/app/data/a", "/app/data")], commands: ["touch /app/data/a"]),
    directory: each("/", "/app/data/tmp"),
  }

  expect final_image([seed, pack]).tree.files.keys() == ["/app/data"]
}

test "it does so too if it's copied with the folder above, or an earlier copy made the old one" {
  seed = Step {
    ..making("seed", ["/app/data/a"]),
    directory: "/app/data/tmp",
    needs_build_image: each(false, true),
  }

  steps = [
    seed,
    making("use it", ["/out"], reads: ["/app/data/a"]),
    in_main(step("pack", writes: ["/app/data"], commands: ["rm /app/data", "touch /app/data"])),
    in_main(step("compile", writes: [each("/app/run", "/app")], commands: ["touch /app/run"])),
  ]

  expect final_image(steps).tree.files.keys().sorted() == ["/app/data", "/app/run", "/out"]
}

test "a file lands inside a folder that came with the run image, or that has no declared output" {
  pack = in_main(step("pack", writes: ["/data"], commands: ["rm /data", "touch /data"]))
  seed = step("seed", writes: ["/data"], commands: ["touch /data/a"])
  expect final_image([seed, pack], run_files: ["/data/native"]).tree.files.keys()
    == ["/data/native", "/data/data"]

  visit = Step { ..step("visit", commands: ["rm /none"]), directory: "/data" }
  expect final_image([visit, pack]).tree.files.keys() == ["/data/data"]
}

test "a folder that the final stage only worked in outlasts its deletion" {
  seed = Step { ..making("seed", ["/app/a"]), directory: "/app/tmp" }
  tree =
    final_image([seed, in_main(step("clean", writes: ["/app"], commands: ["rm /app/tmp"]))]).tree
  expect tree.folders.keys() == ["/app", "/app/tmp"]
}

test "a step that works in a copied folder, and declares nothing, can give it an owner" {
  in_app = Step { name: "copy", changes: :daily, user: "node", directory: "/app" }
  steps = [
    Step { ..in_app, files: [(".", "/app")] },
    Step {
      ..in_app,
      name: "install",
      commands: ["touch /app/node_modules/m"],
      reads: ["/app"],
      writes: ["node_modules"],
    },
    Step {
      name: "own",
      changes: each(:daily, :rarely),
      directory: "/app",
      commands: ["chown node ."],
    },
  ]

  image = final_image(steps, ["/app/.npmrc"])
  expect image.tree.owners == Map.of_pairs([("/app", "node")])
  expect image.tree.files.keys() == ["/app/key", "/app/node_modules/m"]
  expect not image.ever_had.has("/app/.npmrc")

  planned = Recipe.of(project_of(steps, ["/app/.npmrc"]))
  expect planned.build_steps() == ["copy", "install"] and planned.final_steps() == ["own"]
  expect planned.dockerfile().contains("COPY --from=build-trimmed /app /app\n\n# own\n")
}
