// Puts a name that needs quoting in every place where a recipe writes a path or a value.
import recipe { Launch, Project, Recipe, Step }
import ./toy_docker { File, Files, Image, build }

const pieces: List<Text> = ["", "a", " ", "$b", "'", `"`, "[c]", "#", "--", "é", "<<", "\{d}", "`"]

test "an odd name is copied, entered, trimmed and cleared under just that name" {
  name = "{each(pieces)}{each(pieces)}n{each("", " ", `"`, "]")}"
  top = "/{name}"
  steps = [
    Step { name: "seed", changes: :daily, files: [("./{name}", "{top}/old")] },
    Step { name: "use", changes: :daily, commands: ["true"], writes: ["{top}/old"] },
    Step {
      name: "compile",
      changes: :daily,
      directory: top,
      files: [("./{name}", "./"), ("./{name}", "{top}/secret")],
      commands: ["rm old"],
    },
  ]

  launch = Launch {
    user: "app",
    directory: top,
    environment: [("NAME", `\` + name)],
    command: [name],
  }

  build_only: List<Text> = ["{top}/secret"]
  planned = Recipe.of(Project { build_image: "gcc", run_image: "slim", build_only, steps, launch })

  images: Map<Text, Image> = Map.of_pairs([("gcc", Image {}), ("slim", Image {})])
  context: Files = Map.of_pairs([(name, File { contents: 1 })])
  image = build(planned.dockerfile(), images, context, (script, _, directory, edit tree) => {
    if script.commands == "rm old" { tree.remove("{directory}/old") }
    0
  })

  expect image.tree.files.keys() == ["{top}/{name}"] and image.tree.folders.keys() == [top]
  expect image.ever_had.has("{top}/old") and not image.ever_had.has("{top}/secret")
  expect image.directory == top and image.environment == launch.environment
  expect image.entry_point == [name]
}
