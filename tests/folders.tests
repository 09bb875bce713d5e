// Builds small projects in the toy Docker, to see which folders reach the final image.
import recipe { Launch, Project, Recipe, Step }
import ./toy_docker { File, Files, Image, Tree, build }

fn recipe_of(steps: [Step], build_only: List<Text>) -> Recipe {
  launch = Launch { user: "nobody" }
  Recipe.of(Project { build_image: "gcc", run_image: "slim", build_only, steps, launch })
}

// The only commands are `mkdir`, `touch` and `rm`, each with one absolute path, and `chown`.
fn image_of(steps: [Step], build_only: List<Text> = [], run_files: List<Text> = []) -> Image {
  planned = recipe_of(steps, build_only)
  slim = Image { tree: Tree.of(Map.of(run_files, path => (path, File { contents: 2 }))) }
  images: Map<Text, Image> = Map.of_pairs([("gcc", Image {}), ("slim", slim)])
  context: Files = Map.of(["key", ".npmrc"], path => ("{path}", File { contents: 1 }))
  build(planned.dockerfile(), images, context, (script, _, directory, edit tree) => {
    for command in script.commands.split_text(" && ") {
      match command.words().list() {
        ["mkdir", path] => tree.make_folder(path)
        ["touch", path] => tree.put(path, File { contents: 0 })
        ["rm", path] => tree.remove(path)
        ["chown", owner, "."] => tree.owners[directory] = owner
        else => panic("can't run {command}")
      }
    }

    0
  })
}

fn step(name: Str, commands: List<Text>, writes: List<Text>) -> Step {
  Step { name, changes: :daily, commands, writes }
}

fn built(name: Str, commands: List<Text>, writes: List<Text>) -> Step {
  Step { ..step(name, commands, writes), needs_build_image: true }
}

test "a marked folder that a step only works in isn't shipped with the folder above it" {
  compile = Step { ..step("compile", ["touch /app/run"], ["/app"]), directory: "/app/src" }
  expect image_of([compile], ["/app/src"]).ever_had == Set.of(["/app", "/app/run"])
}

test "an output that's an empty folder is shipped" {
  expect image_of([built("logs", ["mkdir /logs"], ["/logs"])]).tree.folders.keys() == ["/logs"]
}

test "an output that doesn't exist after its step stops the build" {
  expect image_of([built("logs", ["mkdir /log"], ["/logs"])]) fails :no_such_source("/logs")
}

test "nothing that a step leaves in the recipe's own empty folder is shipped" {
  secret = each(
    Step { name: "file in it", changes: :daily, files: [("key", "/.recipe-empty/key")] },
    Step { name: "file in its place", changes: :daily, files: [("key", "/.recipe-empty")] },
    Step { ..step("works in it", ["rm /none"], []), directory: "/.recipe-empty/src" },
  )

  expect image_of([secret], ["/.recipe-empty", "/src"]).ever_had.is_empty()
}

test "a step may still ship a folder that's named like the recipe's own" {
  steps = [
    built("odd", ["touch /.recipe-empty/src/a"], ["/.recipe-empty"]),
    built("check", ["rm /none"], []),
  ]

  expect image_of(steps, ["/src"]).tree.files.keys() == ["/.recipe-empty/src/a"]
}

test "the run image keeps its own files in a folder that both stages write" {
  entry = step("entry", ["touch /usr/bin/entry", "touch /usr/bin/old"], [each("/usr/bin", "/usr")])
  tools = built("tools", ["touch /usr/bin/tool", "rm /usr/bin/old"], ["/usr/bin"])
  expect image_of([entry, tools], run_files: ["/usr/bin/python"]).tree.files.keys().sorted()
    == ["/usr/bin/entry", "/usr/bin/python", "/usr/bin/tool"]
}

test "the run image keeps its own files in a folder that's copied twice" {
  steps = [
    built("tool", ["touch /bin/tool"], ["/bin"]),
    Step { ..step("use it", ["touch /out"], ["/out"]), reads: ["/bin/tool"] },
    built("server", ["touch /bin/server", "rm /bin/tool"], ["/bin"]),
  ]

  expect image_of(steps, run_files: ["/bin/python"]).tree.files.keys().sorted()
    == ["/bin/python", "/bin/server", "/out"]
}

test "only a step in the final stage can delete a file that came with the run image" {
  (is_built, left) = each((false, 0), (true, 1))
  seed = step("seed", ["touch /doc/index"], ["/doc"])
  tidy = Step { ..step("tidy", ["rm /doc/index"], ["/doc"]), needs_build_image: is_built }
  expect image_of([seed, tidy], run_files: ["/doc/index"]).tree.files.size == left
}

test "a folder that the final stage made on the way to an output can be deleted" {
  seed = step("seed", ["touch /app/data/old/a"], ["/app/data/old/a"])
  tree = image_of([seed, built("clean", ["rm /app/data"], ["/app"])]).tree
  expect tree.files.is_empty() and tree.folders.keys() == ["/app"]
}

test "a file can replace such a folder, inside a folder that's copied" {
  seed = step("seed", ["touch /app/data/a"], ["/app/data/a"])
  pack = built("pack", ["rm /app/data", "touch /app/data"], ["/app"])
  expect image_of([seed, pack]).tree.files.keys() == ["/app/data"]
}

test "a file replaces a folder from the final stage, however much of that was declared" {
  pack = built("pack", ["rm /app/data", "touch /app/data"], ["/app/data"])
  seed = Step {
    ..step("seed", ["touch /app/data/a"], [each("/app/data/a", "/app/data")]),
    directory: each("/", "/app/data/tmp"),
  }

  expect image_of([seed, pack]).tree.files.keys() == ["/app/data"]
}

test "it does so too if it's copied with the folder above, or an earlier copy made the old one" {
  seed = Step {
    ..step("seed", ["touch /app/data/a"], ["/app/data/a"]),
    directory: "/app/data/tmp",
    needs_build_image: each(false, true),
  }

  steps = [
    seed,
    Step { ..step("use it", ["touch /out"], ["/out"]), reads: ["/app/data/a"] },
    built("pack", ["rm /app/data", "touch /app/data"], ["/app/data"]),
    built("compile", ["touch /app/run"], [each("/app/run", "/app")]),
  ]

  expect image_of(steps).tree.files.keys().sorted() == ["/app/data", "/app/run", "/out"]
}

test "a file lands inside a folder that came with the run image, or that has no declared output" {
  pack = built("pack", ["rm /data", "touch /data"], ["/data"])
  seed = step("seed", ["touch /data/a"], ["/data"])
  expect image_of([seed, pack], run_files: ["/data/native"]).tree.files.keys()
    == ["/data/native", "/data/data"]

  visit = Step { ..step("visit", ["rm /none"], []), directory: "/data" }
  expect image_of([visit, pack]).tree.files.keys() == ["/data/data"]
}

test "a folder that the final stage only worked in outlasts its deletion" {
  seed = Step { ..step("seed", ["touch /app/a"], ["/app/a"]), directory: "/app/tmp" }
  tree = image_of([seed, built("clean", ["rm /app/tmp"], ["/app"])]).tree
  expect tree.folders.keys() == ["/app", "/app/tmp"]
}

test "a step that works in a copied folder, and declares nothing, can give it an owner" {
  in_app = Step { name: "copy", changes: :daily, user: "node", directory: "/app" }
  steps = [
    Step { ..in_app, files: [(".", "/app")] },
    Step {
      ..in_app,
      name: "install",
      commands: ["touch /app/node_modules/m"],
      reads: ["/app"],
      writes: ["node_modules"],
    },
    Step {
      name: "own",
      changes: each(:daily, :rarely),
      directory: "/app",
      commands: ["chown node ."],
    },
  ]

  image = image_of(steps, ["/app/.npmrc"])
  expect image.tree.owners == Map.of_pairs([("/app", "node")])
  expect image.tree.files.keys() == ["/app/key", "/app/node_modules/m"]
  expect not image.ever_had.has("/app/.npmrc")

  planned = recipe_of(steps, ["/app/.npmrc"])
  expect planned.build_steps() == ["copy", "install"] and planned.final_steps() == ["own"]
  expect planned.dockerfile().contains("COPY --from=build-trimmed /app /app\n\n# own\n")
}
