// Builds small projects in the toy Docker, to see where the files that they copy in end up.
import recipe { Recipe, Step }
import ../src/examples { copying, project_of }
import ./toy_builds { Host, empty_file, file_from }

const host = Host {
  context: [
    "package.json", "package-lock.json", ".npmrc", "a.txt", "b.txt", "other/a.txt",
    "public/logo.png", "conf/prod.toml", "my notes.txt",
  ],
}

// Like `npm ci`, this makes node_modules if it finds all the files that it needs.
fn deps(directory: Str, files: List<(Text, Text)>, needed: List<Text>) -> Step {
  commands = needed.map(path => "test -f {path}") + ["touch node_modules/m"]
  Step { ..copying("deps", files), directory, commands, writes: ["node_modules"] }
}

test "files copied to the step's directory, or to a folder above it, land inside" {
  (directory, first, second) =
    each(("/app", "./", "./"), ("/app", ".", "/app"), ("/app/web", "..", "/app"))

  files: List<(Text, Text)> = [("package.json", first), ("package-lock.json", second)]
  project = project_of([deps(directory, files, ["/app/package.json", "/app/package-lock.json"])])
  expect host.image_of(project).tree.files == Map.of_pairs([
    ("/app/package.json", file_from("package.json")),
    ("/app/package-lock.json", file_from("package-lock.json")),
    ("{directory}/node_modules/m", empty_file),
  ])

  planned = Recipe.of(project)
  expect planned.build_steps() == [] and planned.final_steps() == ["deps"]
  expect planned.repeated_by("package.json") == ["deps"]
}

test "two files copied to one folder are both kept" {
  project = project_of([copying("copy", [("a.txt", "/srv/conf/"), ("b.txt", "/srv/conf/")])])
  expect host.image_of(project).tree.files.keys() == ["/srv/conf/a.txt", "/srv/conf/b.txt"]
}

test "a folder copied to a folder has its contents land inside" {
  project = project_of([copying("copy", [("public", "/srv/www/")])])
  expect host.image_of(project).tree.files.keys() == ["/srv/www/logo.png"]
}

test "any other destination is the exact path that the source gets" {
  project = project_of([copying("copy", [("conf/prod.toml", "/etc/app.toml")])])
  expect Recipe.of(project).dockerfile().lines().has("COPY conf/prod.toml /etc/app.toml")
  expect host.image_of(project).tree.files.keys() == ["/etc/app.toml"]
}

test "a marked file that's copied to a folder stays in the build stage" {
  files: List<(Text, Text)> = [(".npmrc", "./"), ("package.json", "./")]
  project = project_of([deps("/app", files, ["/app/.npmrc", "/app/package.json"])], ["/app/.npmrc"])
  planned = Recipe.of(project)
  expect planned.build_steps() == ["deps"] and planned.final_steps() == []
  expect planned.copied_paths() == ["/app"]

  image = host.image_of(project)
  expect image.tree.files.keys() == ["/app/package.json", "/app/node_modules/m"]
  expect not image.ever_had.has("/app/.npmrc")
}

test "a file copied to a folder keeps its owner, and the spaces in both names" {
  notes = Step { ..copying("copy", [("my notes.txt", "/srv/my docs/")]), user: "1000" }
  expect host.image_of(project_of([notes])).tree.files
    == Map.of_pairs([("/srv/my docs/my notes.txt", file_from("my notes.txt", "1000"))])
}

test "a step that replaces a file in a copied folder stays after the copy" {
  project = project_of([
    copying("first", [("a.txt", "/srv/conf/"), ("b.txt", "/srv/conf/")]),
    copying("second", [("other/a.txt", "/srv/conf/a.txt")], :rarely),
  ])

  expect Recipe.of(project).final_steps() == ["first", "second"]
  expect host.image_of(project).tree.files == Map.of_pairs([
    ("/srv/conf/a.txt", file_from("other/a.txt")),
    ("/srv/conf/b.txt", file_from("b.txt")),
  ])
}
