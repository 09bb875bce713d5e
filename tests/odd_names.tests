// Puts a name that needs quoting in every place where a recipe writes a path or a value.
import recipe { Launch, Project, Step }
import ../src/examples { copying, project_of, step }
import ./toy_builds { Host }

const pieces: List<Text> = ["", "a", " ", "$b", "'", `"`, "[c]", "#", "--", "é", "<<", "\{d}", "`"]

test "an odd name is copied, entered, trimmed and cleared under just that name" {
  name = "{each(pieces)}{each(pieces)}n{each("", " ", `"`, "]")}"
  top = "/{name}"
  steps = [
    copying("seed", [("./{name}", "{top}/old")]),
    step("use", writes: ["{top}/old"]),
    Step {
      name: "compile",
      changes: :daily,
      directory: top,
      files: [("./{name}", "./"), ("./{name}", "{top}/secret")],
      commands: ["rm old"],
    },
  ]

  launch = Launch {
    user: "app",
    directory: top,
    environment: [("NAME", `\` + name)],
    command: [name],
  }

  project = Project { ..project_of(steps, ["{top}/secret"]), launch }
  image = Host { context: [name] }.image_of(project)
  expect image.tree.files.keys() == ["{top}/{name}"] and image.tree.folders.keys() == [top]
  expect image.ever_had.has("{top}/old") and not image.ever_had.has("{top}/secret")
  expect image.directory == top and image.environment == launch.environment
  expect image.entry_point == [name]
}
