// Builds small projects in the toy Docker, to see which folders reach the final image.
import recipe { Recipe, Step }
import ../src/examples { copying, in_main, making, project_of, step }
import ./toy_docker { File, Files, Image, Tree, build }

// The only commands are `mkdir`, `touch` and `rm`, each with one absolute path, and `chown`.
fn image_of(steps: [Step], build_only: List<Text> = [], run_files: List<Text> = []) -> Image {
  planned = Recipe.of(project_of(steps, build_only))
  slim = Image { tree: Tree.of(Map.of(run_files, path => (path, File { contents: 2 }))) }
  images: Map<Text, Image> = Map.of_pairs([("gcc", Image {}), ("debian", slim)])
  context: Files = Map.of(["key", ".npmrc"], path => ("{path}", File { contents: 1 }))
  build(planned.dockerfile(), images, context, (script, _, directory, edit tree) => {
    for command in script.commands.split_text(" && ") {
      match command.words().list() {
        ["mkdir", path] => tree.make_folder(path)
        ["touch", path] => tree.put(path, File { contents: 0 })
        ["rm", path] => tree.remove(path)
        ["chown", owner, "."] => tree.owners[directory] = owner
        else => panic("can't run {command}")
      }
    }

    0
  })
}

test "a marked folder that a step only works in isn't shipped with the folder above it" {
  compile = Step {
    ..step("compile", writes: ["/app"], commands: ["touch /app/run"]),
    directory: "/app/src",
  }

  expect image_of([compile], ["/app/src"]).ever_had == Set.of(["/app", "/app/run"])
}

test "an output that's an empty folder is shipped" {
  logs = in_main(step("logs", writes: ["/logs"], commands: ["mkdir /logs"]))
  expect image_of([logs]).tree.folders.keys() == ["/logs"]
}

test "an output that doesn't exist after its step stops the build" {
  logs = in_main(step("logs", writes: ["/logs"], commands: ["mkdir /log"]))
  expect image_of([logs]) fails :no_such_source("/logs")
}

test "nothing that a step leaves in the recipe's own empty folder is shipped" {
  secret = each(
    copying("file in it", [("key", "/.recipe-empty/key")]),
    copying("file in its place", [("key", "/.recipe-empty")]),
    Step { ..step("works in it", commands: ["rm /none"]), directory: "/.recipe-empty/src" },
  )

  expect image_of([secret], ["/.recipe-empty", "/src"]).ever_had.is_empty()
}

test "a step may still ship a folder that's named like the recipe's own" {
  steps = [
    in_main(step("odd", writes: ["/.recipe-empty"], commands: ["touch /.recipe-empty/src/a"])),
    in_main(step("check", commands: ["rm /none"])),
  ]

  expect image_of(steps, ["/src"]).tree.files.keys() == ["/.recipe-empty/src/a"]
}

test "the run image keeps its own files in a folder that both stages write" {
  commands: List<Text> = ["touch /usr/bin/entry", "touch /usr/bin/old"]
  entry = step("entry", writes: [each("/usr/bin", "/usr")], commands: commands)
  tools = Step {
    ..in_main(entry),
    name: "tools",
    writes: ["/usr/bin"],
    commands: ["touch /usr/bin/tool", "rm /usr/bin/old"],
  }

  expect image_of([entry, tools], run_files: ["/usr/bin/python"]).tree.files.keys().sorted()
    == ["/usr/bin/entry", "/usr/bin/python", "/usr/bin/tool"]
}

test "the run image keeps its own files in a folder that's copied twice" {
  steps = [
    in_main(step("tool", writes: ["/bin"], commands: ["touch /bin/tool"])),
    making("use it", ["/out"], reads: ["/bin/tool"]),
    in_main(step("server", writes: ["/bin"], commands: ["touch /bin/server", "rm /bin/tool"])),
  ]

  expect image_of(steps, run_files: ["/bin/python"]).tree.files.keys().sorted()
    == ["/bin/python", "/bin/server", "/out"]
}

test "only a step in the final stage can delete a file that came with the run image" {
  (is_built, left) = each((false, 0), (true, 1))
  seed = step("seed", writes: ["/doc"], commands: ["touch /doc/index"])
  tidy = Step {
    ..step("tidy", writes: ["/doc"], commands: ["rm /doc/index"]),
    needs_build_image: is_built,
  }

  expect image_of([seed, tidy], run_files: ["/doc/index"]).tree.files.size == left
}

test "a folder that the final stage made on the way to an output can be deleted" {
  seed = making("seed", ["/app/data/old/a"])
  tree = image_of([seed, in_main(step("clean", writes: ["/app"], commands: ["rm /app/data"]))]).tree
  expect tree.files.is_empty() and tree.folders.keys() == ["/app"]
}

test "a file can replace such a folder, inside a folder that's copied" {
  seed = making("seed", ["/app/data/a"])
  pack = in_main(step("pack", writes: ["/app"], commands: ["rm /app/data", "touch /app/data"]))
  expect image_of([seed, pack]).tree.files.keys() == ["/app/data"]
}

test "a file replaces a folder from the final stage, however much of that was declared" {
  pack = in_main(step("pack", writes: ["/app/data"], commands: ["rm /app/data", "touch /app/data"]))
  seed = Step {
    ..step("seed", writes: [each("/app/data/a", "/app/data")], commands: ["touch /app/data/a"]),
    directory: each("/", "/app/data/tmp"),
  }

  expect image_of([seed, pack]).tree.files.keys() == ["/app/data"]
}

test "it does so too if it's copied with the folder above, or an earlier copy made the old one" {
  seed = Step {
    ..making("seed", ["/app/data/a"]),
    directory: "/app/data/tmp",
    needs_build_image: each(false, true),
  }

  steps = [
    seed,
    making("use it", ["/out"], reads: ["/app/data/a"]),
    in_main(step("pack", writes: ["/app/data"], commands: ["rm /app/data", "touch /app/data"])),
    in_main(step("compile", writes: [each("/app/run", "/app")], commands: ["touch /app/run"])),
  ]

  expect image_of(steps).tree.files.keys().sorted() == ["/app/data", "/app/run", "/out"]
}

test "a file lands inside a folder that came with the run image, or that has no declared output" {
  pack = in_main(step("pack", writes: ["/data"], commands: ["rm /data", "touch /data"]))
  seed = step("seed", writes: ["/data"], commands: ["touch /data/a"])
  expect image_of([seed, pack], run_files: ["/data/native"]).tree.files.keys()
    == ["/data/native", "/data/data"]

  visit = Step { ..step("visit", commands: ["rm /none"]), directory: "/data" }
  expect image_of([visit, pack]).tree.files.keys() == ["/data/data"]
}

test "a folder that the final stage only worked in outlasts its deletion" {
  seed = Step { ..making("seed", ["/app/a"]), directory: "/app/tmp" }
  tree = image_of([seed, in_main(step("clean", writes: ["/app"], commands: ["rm /app/tmp"]))]).tree
  expect tree.folders.keys() == ["/app", "/app/tmp"]
}

test "a step that works in a copied folder, and declares nothing, can give it an owner" {
  in_app = Step { name: "copy", changes: :daily, user: "node", directory: "/app" }
  steps = [
    Step { ..in_app, files: [(".", "/app")] },
    Step {
      ..in_app,
      name: "install",
      commands: ["touch /app/node_modules/m"],
      reads: ["/app"],
      writes: ["node_modules"],
    },
    Step {
      name: "own",
      changes: each(:daily, :rarely),
      directory: "/app",
      commands: ["chown node ."],
    },
  ]

  image = image_of(steps, ["/app/.npmrc"])
  expect image.tree.owners == Map.of_pairs([("/app", "node")])
  expect image.tree.files.keys() == ["/app/key", "/app/node_modules/m"]
  expect not image.ever_had.has("/app/.npmrc")

  planned = Recipe.of(project_of(steps, ["/app/.npmrc"]))
  expect planned.build_steps() == ["copy", "install"] and planned.final_steps() == ["own"]
  expect planned.dockerfile().contains("COPY --from=build-trimmed /app /app\n\n# own\n")
}
