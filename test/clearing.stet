// Gives the script that clears a path before a copy to the real /bin/sh, in a temporary folder.
import exec
import io
import json
import recipe { Launch, Project, Recipe, Step }

fn run(words: [Text]) -> Text { exec.output(exec.any_command(words), timeout: 30s) }

// A path that ends in a slash is a folder, and "a -> b" is a link.
fn make(top: Str, paths: [Text]) {
  for entry in paths {
    (path, link) = entry.cut_text(" -> ")
    _ = run(["mkdir", "-p", "{top}/{path}".cut_last('/').0])
    if link is some(target) {
      _ = run(["ln", "-s", target, "{top}/{path}"])
    } else if not path.ends_with("/") {
      _ = run(["touch", "{top}/{path}"])
    }
  }
}

// A step in the final stage declares `written`, and then a build step's `output` is copied. The
// final stage has the run image's `native` paths and has `added` more. The build stage has `built`.
data Scene {
  written: List<Text>,
  native: List<Text> = [],
  added: List<Text> = [],
  output: Text = "app",
  built: List<Text> = ["app/"],
}

// Makes the scene's files, and returns the words of the line that clears the way for its copy. Its
// paths start from the folder's stage/, which base/ and build/ each have their own version of.
fn set_up(folder: Str, scene: Scene) -> List<Text> {
  stage = "{folder}/stage"
  make("{folder}/base{stage}", ["./"] + scene.native)
  make("{folder}/build{stage}", scene.built)

  // A folder that was added takes the place of a native file.
  kept = scene.native.filter(path => not scene.added.any(own => own.starts_with("{path}/")))
  make(stage, kept + scene.added)

  seed = Step {
    name: "seed",
    changes: :daily,
    commands: ["true"],
    directory: "/stage",
    writes: scene.written,
  }

  bundle = Step { ..seed, name: "bundle", writes: [scene.output], needs_build_image: true }
  launch = Launch { user: "root" }
  project = Project { build_image: "gcc", run_image: "base", steps: [seed, bundle], launch }
  text = Recipe.of(project).dockerfile()
  line = text.lines().first_where(line => line.starts_with("RUN --mount")) else panic("it clears")
  start = line.find_or_end('[')

  // The recipe isn't given the folder's name, since an odd one would change what it mounts.
  for flag in line[..start].words().list()[1..] { mount(folder, flag.replace("/stage", stage)) }

  json.decode<List<Text>>(line[start..])
    .map(word => word.replace("/stage", stage).replace("=/dev/", "={folder}/dev/"))
}

// A copy stands in for the mount. Like Docker, it follows a source that's a link.
fn mount(folder: Str, flag: Str) {
  source = "{folder}/{field_of(flag, "from")}{field_of(flag, "source")}"
  target = "{folder}{field_of(flag, "target")}".trim_suffix("/")
  _ = run(["mkdir", "-p", target.cut_last('/').0])
  _ = run(["cp", "-RH", source, target])
}

fn field_of(flag: Str, name: Str) -> Text { (flag.cut_text(",{name}=").1 else "").cut(',').0 }

// All that's in the final stage, of the kinds that these arguments of `find` choose.
fn paths_in(folder: Str, conditions: List<Text> = []) -> List<Text> {
  run(["find", "{folder}/stage"] + conditions)
    .lines()
    .filter_map(path => path.strip_prefix("{folder}/stage/"))
    .map(path => "{path}")
    .sorted()
}

// All that's left just before the folder app is copied.
fn left_after(written: [Text], native: [Text], added: [Text]) -> List<Text> {
  io.with_temp_folder(temp => {
    folder = "{temp}"
    _ = run(set_up(folder, Scene { written, native, added }))
    paths_in(folder)
  })
}

// The files after the copy, and whether the final stage's own folder is at the copied path.
data Image { files: List<Text>, has_own_folder: Bool }

fn image_after(scene: Scene) -> Image {
  io.with_temp_folder(temp => {
    folder = "{temp}"
    clearing = set_up(folder, scene)
    top = "{folder}/stage/{scene.output}"

    // Only root can give a folder away. For anyone else, the mode alone tells it from a new one.
    user = run(["id", "-u"]).replace("\n", "")
    owner = if user == "0" { "10001" } else { user }
    if paths_in(folder, ["-type", "d"]).has(scene.output) {
      _ = run(["chown", owner, top])
      _ = run(["chmod", "700", top])
    }

    _ = run(clearing)
    _ = run(["/bin/sh", "-c", copy_script, "sh", "{folder}/build{top}", top])
    Image {
      files: paths_in(folder, ["!", "-type", "d"]),
      has_own_folder: paths_in(folder, ["-type", "d", "-user", owner, "-perm", "700"])
        .has(scene.output),
    }
  })
}

// Like COPY, this merges a folder with one that's there, and puts a file inside one.
const copy_script = `umask 022; if [ -d "$1" ]; then mkdir -p "$2" && cp -R "$1/." "$2"; `
  + `else mkdir -p "${2%/*}" && cp "$1" "$2"; fi`

fn check_image(scene: Scene, files: List<Text>, has_own_folder: Bool) {
  (found, expected) = (image_after(scene), Image { files: files.sorted(), has_own_folder })
  if found != expected { panic("expected {expected}, but found {found}, for {scene}") }
}

fn check_folder_outputs() {
  // The folder stays, whether the final stage declared it or a folder above it.
  for (written, output) in [("data", "data"), ("var/app", "var/app/data")] {
    scene = Scene { written: [written], added: ["{output}/old"], output, built: ["{output}/db"] }
    check_image(scene, ["{output}/db"], has_own_folder: true)
  }

  // A file gives way to it.
  conf = "app/conf"
  check_image(
    Scene { written: [conf], added: [conf], output: conf, built: ["{conf}/main"] },
    ["{conf}/main"],
    has_own_folder: false,
  )

  // The folder stays under any name.
  for output in ["app/my data", "a,b=c/data", `it's "$é"`] {
    scene = Scene { written: [output], added: ["{output}/old"], output, built: ["{output}/db"] }
    check_image(scene, ["{output}/db"], has_own_folder: true)
  }

  // The run image's own files stay in it.
  bin = "usr/local/bin"
  check_image(
    Scene {
      written: [bin],
      native: ["{bin}/python"],
      added: ["{bin}/old"],
      output: bin,
      built: ["{bin}/tool"],
    },
    ["{bin}/python", "{bin}/tool"],
    has_own_folder: true,
  )
}

// Any folder that the final stage has at the copied path stays its own, whatever was declared and
// wherever the folder came from. It ends up with just the run image's files and the build's.
fn check_every_folder_output() {
  natives: List<List<Text>> = [[], ["a/"], ["a/b/"], ["a/b/native", "a/b/c/native"]]
  builds: List<List<Text>> = [[], ["a/b/new"], ["a/b/b", "a/b/c/new"]]
  for written in ["a", "a/b", "a/b/c", "a/b/c/old"] {
    for native in natives {
      for built in builds {
        for old_path in ["a/b/", "a/b/c/", "a/b/c/old"] {
          scene = Scene {
            written: [written],
            native: copy native,
            added: [old_path],
            output: "a/b",
            built: ["a/b/"] + copy built,
          }

          files = native.filter(path => not path.ends_with("/")) + copy built
          check_image(scene, files, has_own_folder: true)
        }
      }
    }
  }
}

// The folder gives way, even if only a file in it was declared, or a step also worked in it.
fn check_file_outputs() {
  output = "app/data"
  for written in ["app/data/a", "app/data"] {
    for directory in ["app/", "app/data/tmp/"] {
      scene = Scene {
        written: [written],
        added: ["app/data/a", directory],
        output,
        built: [output],
      }

      check_image(scene, [output], has_own_folder: false)
    }
  }

  // It does so under any name.
  for odd in ["app/my data", "a,b=c/data", `it's "$é"`] {
    scene = Scene { written: ["{odd}/a"], added: ["{odd}/a"], output: odd, built: [odd] }
    check_image(scene, [odd], has_own_folder: false)
  }
}

// A file that the build ships is at its own path, whether it's copied alone or in a folder. Only a
// folder that came with the run image stands in its way.
fn check_every_file_output() {
  for written in ["a", "a/b", "a/b/c", "a/b/c/old"] {
    for old_path in ["a/b/", "a/b/c/old", "a/b/tmp/"] {
      scene = Scene { written: [written], added: [old_path], output: "a/b", built: ["a/b"] }
      for native in ["other", "a/native", "a/b"] {
        files = Set.of(["a/b", "{native}"]).keys()
        check_image(Scene { ..copy scene, native: [native] }, files, has_own_folder: false)
        check_image(
          Scene { ..copy scene, native: [native], output: "a" },
          files,
          has_own_folder: true,
        )
      }

      check_image(Scene { ..scene, native: ["a/b/"] }, ["a/b/b"], has_own_folder: true)
      check_image(
        Scene { ..scene, native: ["a/b/c/native"] },
        ["a/b/b", "a/b/c/native"],
        has_own_folder: true,
      )
    }
  }
}

fn check_links() {
  // An output that's a link counts as what it leads to, since a copy follows it.
  scene = Scene { written: ["app"], added: ["app/old"] }
  check_image(Scene { ..scene, built: ["v2/db", "app -> v2"] }, ["app/db"], has_own_folder: true)
  check_image(Scene { ..scene, built: ["v2", "app -> v2"] }, ["app"], has_own_folder: false)

  // Inside a copy, even a broken one takes a folder's place.
  check_image(
    Scene { written: ["app/b/a"], added: ["app/b/a", "app/b/tmp/"], built: ["app/b -> none"] },
    ["app/b"],
    has_own_folder: true,
  )

  // In the final stage, a link to a folder isn't one. It's removed, unless it's the run image's.
  linked: List<Text> = ["out/f", "app -> out"]
  check_image(
    Scene { written: ["app"], added: linked, built: ["app/db"] },
    ["app/db", "out/f"],
    has_own_folder: false,
  )
  check_image(
    Scene { written: ["app"], native: linked, built: ["app"] },
    ["app", "out/app", "out/f"],
    has_own_folder: false,
  )
}

const failing_rm = `rm() { case "$*" in */stage/$stuck) return 7;; esac; command rm "$@"; }`

// Runs the scene's clearing line with an `rm` that fails for one path, and works for any other.
fn check_stops_at(stuck: Str, scene: Scene) {
  io.with_temp_folder(temp => {
    var words = set_up("{temp}", scene)
    words[2] = "stuck={stuck}; {failing_rm}; {words[2]}"
    code = exec.run(exec.any_command(words), timeout: 30s).code()
    if code != 7 {
      panic("exited with {code} when {stuck} couldn't be removed, for {scene}")
    }
  })
}

// If anything can't be removed, the build stops, since it would otherwise ship.
fn check_failed_removals() {
  check_stops_at("app/old", Scene { written: ["app/old"], added: ["app/old"] })

  // It may be first or last, at any depth, and declared itself or found in a folder.
  added: List<Text> = ["app/.a", "app/lib/b", "app/z"]
  for stuck in added {
    check_stops_at(stuck, Scene { written: copy added, native: ["app/lib/"], added: copy added })
    check_stops_at(stuck, Scene { written: ["app"], native: ["app/lib/"], added: copy added })
  }

  // Or it may be a file that's in a folder's way, or a folder that's in a file's.
  check_stops_at("app", Scene { written: ["app"], added: ["app"] })
  for written in ["app", "app/a"] {
    check_stops_at("app", Scene { written: [written], added: ["app/a"], built: ["app"] })
  }

  check_stops_at("app/b", Scene { written: ["app/b/a"], added: ["app/b/a"], built: ["app/b"] })
}

fn check(found: [Text], expected: List<Text>) {
  if found != expected.sorted() { panic("expected {expected}, but found {found}") }
}

fn main() {
  check_folder_outputs()
  check_every_folder_output()
  check_file_outputs()
  check_every_file_output()
  check_links()
  check_failed_removals()

  // The run image's files and folders stay at any depth, and whatever was added among them goes.
  check(
    left_after(
      ["app"],
      ["app/a", "app/lib/b", "app/empty/"],
      ["app/c", "app/lib/d", "app/new/e", "app/empty/f/"],
    ),
    ["app", "app/a", "app/lib", "app/lib/b", "app/empty"],
  )

  // Every declared path is cleared, even after one that doesn't exist, and no other is.
  check(left_after(["app/none", "app/a", "app/b"], [], ["app/a", "app/b/c", "app/d", "e"]), [
    "app", "app/d", "e",
  ])
  check(left_after(["app"], [], ["app/a", "apple"]), ["app", "apple"])

  // A folder that led to one goes too, unless it's the copy's own, has more, or is the run image's.
  deep: List<Text> = ["app/x y/z/a", "app/x y/w/b"]
  check(left_after(deep, [], deep), ["app"])
  check(left_after(deep, [], ["app/x y/"]), ["app"])
  check(left_after(deep, [], deep + ["app/x y/c/"]), ["app", "app/x y", "app/x y/c"])
  check(left_after(deep, ["app/x y/z/"], deep), ["app", "app/x y", "app/x y/z"])

  // No name is missed, split, or taken for a pattern or a flag.
  for name in [".a", "..a", "...", "a b", " ", "*", ".[!.]*", "[k]", "-rf", "$base", `"`, "é"] {
    check(left_after(["app"], ["app/k"], ["app/{name}"]), ["app", "app/k"])
    check(left_after(["app"], ["app/{name}/k"], ["app/{name}/new"]), [
      "app",
      "app/{name}",
      "app/{name}/k",
    ])
  }

  // A link is kept or removed like a file, even if it's broken, and is never followed.
  check(
    left_after(
      ["app"],
      ["app/a -> ../out", "app/b -> none"],
      ["out/f", "app/c -> ../out", "app/d -> none"],
    ),
    ["app", "app/a", "app/b", "out", "out/f"],
  )
}
