// Builds small projects in the toy Docker, to see where the files that they copy in end up.
import fnv
import recipe { Recipe, Step }
import ../src/examples { copying, project_of }
import ./toy_docker { File, Files, Image, build }

const context_files: List<Text> = [
  "package.json", "package-lock.json", ".npmrc", "a.txt", "b.txt", "other/a.txt", "public/logo.png",
  "conf/prod.toml", "my notes.txt",
]

fn copy_of(source: Str, owner: Str = "root") -> File {
  File { contents: fnv.hash_64(source), owner }
}

// The only command is `npm ci`, which makes node_modules if it finds all the files that it needs.
fn image_of(planned: Recipe, needed: List<Text> = []) -> Image {
  images: Map<Text, Image> = Map.of_pairs([("gcc", Image {}), ("debian", Image {})])
  context: Files = Map.of(context_files, path => (path, copy_of(path)))
  build(planned.dockerfile(), images, context, (_, _, directory, edit tree) => {
    if needed.all(path => tree.files.has(path)) {
      tree.put("{directory}/node_modules/m", copy_of("m"))
    }

    0
  })
}

fn deps(directory: Str, files: List<(Text, Text)>) -> Step {
  Step { ..copying("deps", files), directory, commands: ["npm ci"], writes: ["node_modules"] }
}

test "files copied to the step's directory, or to a folder above it, land inside" {
  (directory, first, second) =
    each(("/app", "./", "./"), ("/app", ".", "/app"), ("/app/web", "..", "/app"))

  planned = Recipe.of(project_of([
    deps(directory, [("package.json", first), ("package-lock.json", second)]),
  ]))
  expect image_of(planned, ["/app/package.json", "/app/package-lock.json"]).tree.files
    == Map.of_pairs([
      ("/app/package.json", copy_of("package.json")),
      ("/app/package-lock.json", copy_of("package-lock.json")),
      ("{directory}/node_modules/m", copy_of("m")),
    ])

  expect planned.build_steps() == [] and planned.final_steps() == ["deps"]
  expect planned.repeated_by("package.json") == ["deps"]
}

test "two files copied to one folder are both kept" {
  planned =
    Recipe.of(project_of([copying("copy", [("a.txt", "/srv/conf/"), ("b.txt", "/srv/conf/")])]))
  expect image_of(planned).tree.files.keys() == ["/srv/conf/a.txt", "/srv/conf/b.txt"]
}

test "a folder copied to a folder has its contents land inside" {
  planned = Recipe.of(project_of([copying("copy", [("public", "/srv/www/")])]))
  expect image_of(planned).tree.files.keys() == ["/srv/www/logo.png"]
}

test "any other destination is the exact path that the source gets" {
  planned = Recipe.of(project_of([copying("copy", [("conf/prod.toml", "/etc/app.toml")])]))
  expect planned.dockerfile().lines().has("COPY conf/prod.toml /etc/app.toml")
  expect image_of(planned).tree.files.keys() == ["/etc/app.toml"]
}

test "a marked file that's copied to a folder stays in the build stage" {
  planned = Recipe.of(
    project_of([deps("/app", [(".npmrc", "./"), ("package.json", "./")])], ["/app/.npmrc"])
  )
  expect planned.build_steps() == ["deps"] and planned.final_steps() == []
  expect planned.copied_paths() == ["/app"]

  image = image_of(planned, ["/app/.npmrc", "/app/package.json"])
  expect image.tree.files.keys() == ["/app/package.json", "/app/node_modules/m"]
  expect not image.ever_had.has("/app/.npmrc")
}

test "a file copied to a folder keeps its owner, and the spaces in both names" {
  planned = Recipe.of(project_of([
    Step { ..copying("copy", [("my notes.txt", "/srv/my docs/")]), user: "1000" },
  ]))
  expect image_of(planned).tree.files
    == Map.of_pairs([("/srv/my docs/my notes.txt", copy_of("my notes.txt", "1000"))])
}

test "a step that replaces a file in a copied folder stays after the copy" {
  first = copying("first", [("a.txt", "/srv/conf/"), ("b.txt", "/srv/conf/")])
  second = copying("second", [("other/a.txt", "/srv/conf/a.txt")], :rarely)
  planned = Recipe.of(project_of([first, second]))
  expect planned.final_steps() == ["first", "second"]
  expect image_of(planned).tree.files == Map.of_pairs([
    ("/srv/conf/a.txt", copy_of("other/a.txt")),
    ("/srv/conf/b.txt", copy_of("b.txt")),
  ])
}
