// Gives the script that clears a path before a copy to the real /bin/sh, in a temporary folder.
import io
import recipe { Launch, Project, Recipe, Step }
import ./support/engine { Engine, array_in }
import ./support/shells { check, outcome_of, output_of }

// The files just before a copy. A step in the final stage declared `written`, and now a build
// step's `output` is to be copied. The final stage has the run image's `native` paths and has
// `added` more. The build stage has `built`. A path that ends in a slash is a folder, and "a -> b"
// is a link.
data Trees {
  written: List<Text>,
  native: List<Text> = [],
  added: List<Text> = [],
  output: Text = "app",
  built: List<Text> = ["app/"],
}

const making_script = `
  for entry; do
    path=./${entry%% -> *}
    mkdir -p "${path%/*}"
    case $entry in
      *" -> "*) ln -s "${entry#* -> }" "$path";;
      */) ;;
      *) touch "$path";;
    esac
  done
  `

// Makes the files, and returns the recipe's line that clears the way for the copy.
fn set_up(engine: Engine, trees: Trees) -> Text {
  _ = engine.script(making_script, trees.native)
  engine.finish_stage("base")
  _ = engine.script(making_script, trees.built)
  engine.finish_stage("build")

  // A folder that was added takes the place of a native file.
  kept = trees.native.filter(path => not trees.added.any(own => own.starts_with("{path}/")))
  _ = engine.script(making_script, kept + trees.added)

  seed = Step {
    name: "seed",
    changes: :daily,
    commands: ["true"],
    directory: "/stage",
    writes: trees.written,
  }

  bundle = Step { ..seed, name: "bundle", writes: [trees.output], needs_build_image: true }
  launch = Launch { user: "root" }
  project = Project { build_image: "gcc", run_image: "base", steps: [seed, bundle], launch }
  text = Recipe.of(project).dockerfile()
  text.lines().first_where(line => line.starts_with("RUN --mount")) else panic("it clears")
}

// All that's in the final stage, of the kinds that these arguments of `find` choose.
fn paths_in(engine: Engine, conditions: List<Text> = []) -> List<Text> {
  engine.script(`find . "$@"`, conditions)
    .lines()
    .filter_map(path => path.strip_prefix("./"))
    .map(path => "{path}")
    .sorted()
}

// Checks all that's left just before the folder app is copied.
fn check_left(written: [Text], native: [Text], added: [Text], expected: List<Text>) {
  io.with_temp_folder(temp => {
    engine = Engine.in_folder(temp)
    engine.follow(set_up(engine, Trees { written, native, added }))
    found = paths_in(engine)
    if found != expected.sorted() { panic("expected {expected}, but found {found}") }
  })
}

// The files after the copy, and whether the final stage's own folder is at the copied path.
data Image { files: List<Text>, has_own_folder: Bool }

fn image_after(trees: Trees) -> Image {
  io.with_temp_folder(temp => {
    engine = Engine.in_folder(temp)
    clearing = set_up(engine, trees)
    top: Text = "/stage/{trees.output}"

    // Only root can give a folder away. For anyone else, the mode alone tells it from a new one.
    user = output_of(["id", "-u"]).replace("\n", "")
    owner = if user == "0" { "10001" } else { user }
    if paths_in(engine, ["-type", "d"]).has(trees.output) {
      _ = engine.script(`chown "$1" "$2"; chmod 700 "$2"`, [owner, top])
    }

    engine.follow(clearing)
    engine.copy_from("build", top)
    Image {
      files: paths_in(engine, ["!", "-type", "d"]),
      has_own_folder: paths_in(engine, ["-type", "d", "-user", owner, "-perm", "700"])
        .has(trees.output),
    }
  })
}

fn check_copy(trees: Trees, files: List<Text>, has_own_folder: Bool) {
  (found, expected) = (image_after(trees), Image { files: files.sorted(), has_own_folder })
  if found != expected { panic("expected {expected}, but found {found}, for {trees}") }
}

fn check_folder_outputs() {
  // The folder stays, whether the final stage declared it or a folder above it.
  for (written, output) in [("data", "data"), ("var/app", "var/app/data")] {
    trees = Trees { written: [written], added: ["{output}/old"], output, built: ["{output}/db"] }
    check_copy(trees, ["{output}/db"], has_own_folder: true)
  }

  // A file gives way to it.
  conf = "app/conf"
  check_copy(
    Trees { written: [conf], added: [conf], output: conf, built: ["{conf}/main"] },
    ["{conf}/main"],
    has_own_folder: false,
  )

  // The folder stays under any name.
  for output in ["app/my data", "a,b=c/data", `it's "$é"`] {
    trees = Trees { written: [output], added: ["{output}/old"], output, built: ["{output}/db"] }
    check_copy(trees, ["{output}/db"], has_own_folder: true)
  }

  // The run image's own files stay in it.
  bin = "usr/local/bin"
  check_copy(
    Trees {
      written: [bin],
      native: ["{bin}/python"],
      added: ["{bin}/old"],
      output: bin,
      built: ["{bin}/tool"],
    },
    ["{bin}/python", "{bin}/tool"],
    has_own_folder: true,
  )
}

// Any folder that the final stage has at the copied path stays its own, whatever was declared and
// wherever the folder came from. It ends up with just the run image's files and the build's.
fn check_every_folder_output() {
  natives: List<List<Text>> = [[], ["a/"], ["a/b/"], ["a/b/native", "a/b/c/native"]]
  builds: List<List<Text>> = [[], ["a/b/new"], ["a/b/b", "a/b/c/new"]]
  for written in ["a", "a/b", "a/b/c", "a/b/c/old"] {
    for native in natives {
      for built in builds {
        for old_path in ["a/b/", "a/b/c/", "a/b/c/old"] {
          trees = Trees {
            written: [written],
            native: copy native,
            added: [old_path],
            output: "a/b",
            built: ["a/b/"] + copy built,
          }

          files = native.filter(path => not path.ends_with("/")) + copy built
          check_copy(trees, files, has_own_folder: true)
        }
      }
    }
  }
}

// The folder gives way, even if only a file in it was declared, or a step also worked in it.
fn check_file_outputs() {
  output = "app/data"
  for written in ["app/data/a", "app/data"] {
    for directory in ["app/", "app/data/tmp/"] {
      trees = Trees {
        written: [written],
        added: ["app/data/a", directory],
        output,
        built: [output],
      }

      check_copy(trees, [output], has_own_folder: false)
    }
  }

  // It does so under any name.
  for odd in ["app/my data", "a,b=c/data", `it's "$é"`] {
    trees = Trees { written: ["{odd}/a"], added: ["{odd}/a"], output: odd, built: [odd] }
    check_copy(trees, [odd], has_own_folder: false)
  }
}

// A file that the build ships is at its own path, whether it's copied alone or in a folder. Only a
// folder that came with the run image stands in its way.
fn check_every_file_output() {
  for written in ["a", "a/b", "a/b/c", "a/b/c/old"] {
    for old_path in ["a/b/", "a/b/c/old", "a/b/tmp/"] {
      trees = Trees { written: [written], added: [old_path], output: "a/b", built: ["a/b"] }
      for native in ["other", "a/native", "a/b"] {
        files = Set.of(["a/b", "{native}"]).keys()
        check_copy(Trees { ..copy trees, native: [native] }, files, has_own_folder: false)
        check_copy(
          Trees { ..copy trees, native: [native], output: "a" },
          files,
          has_own_folder: true,
        )
      }

      check_copy(Trees { ..trees, native: ["a/b/"] }, ["a/b/b"], has_own_folder: true)
      check_copy(
        Trees { ..trees, native: ["a/b/c/native"] },
        ["a/b/b", "a/b/c/native"],
        has_own_folder: true,
      )
    }
  }
}

fn check_links() {
  // An output that's a link counts as what it leads to, since a copy follows it.
  trees = Trees { written: ["app"], added: ["app/old"] }
  check_copy(Trees { ..trees, built: ["v2/db", "app -> v2"] }, ["app/db"], has_own_folder: true)
  check_copy(Trees { ..trees, built: ["v2", "app -> v2"] }, ["app"], has_own_folder: false)

  // Inside a copy, even a broken one takes a folder's place.
  check_copy(
    Trees { written: ["app/b/a"], added: ["app/b/a", "app/b/tmp/"], built: ["app/b -> none"] },
    ["app/b"],
    has_own_folder: true,
  )

  // In the final stage, a link to a folder isn't one. It's removed, unless it's the run image's.
  linked: List<Text> = ["out/f", "app -> out"]
  check_copy(
    Trees { written: ["app"], added: linked, built: ["app/db"] },
    ["app/db", "out/f"],
    has_own_folder: false,
  )
  check_copy(
    Trees { written: ["app"], native: linked, built: ["app"] },
    ["app", "out/app", "out/f"],
    has_own_folder: false,
  )
}

const failing_rm = `rm() { case "$*" in */stage/$stuck) return 7;; esac; command rm "$@"; }`

// Runs the clearing line with an `rm` that fails for one path, and works for any other.
fn check_stops_at(stuck: Str, trees: Trees) {
  io.with_temp_folder(temp => {
    engine = Engine.in_folder(temp)
    line = set_up(engine, trees)
    engine.mount_all(line)

    var words = engine.local_words(array_in(line))
    words[2] = "stuck={stuck}; {failing_rm}; {words[2]}"
    check("{stuck} in {trees}: {outcome_of(words)}", "{stuck} in {trees}: [7]")
  })
}

// If anything can't be removed, the build stops, since it would otherwise ship.
fn check_failed_removals() {
  check_stops_at("app/old", Trees { written: ["app/old"], added: ["app/old"] })

  // It may be first or last, at any depth, and declared itself or found in a folder.
  added: List<Text> = ["app/.a", "app/lib/b", "app/z"]
  for stuck in added {
    check_stops_at(stuck, Trees { written: copy added, native: ["app/lib/"], added: copy added })
    check_stops_at(stuck, Trees { written: ["app"], native: ["app/lib/"], added: copy added })
  }

  // Or it may be a file that's in a folder's way, or a folder that's in a file's.
  check_stops_at("app", Trees { written: ["app"], added: ["app"] })
  for written in ["app", "app/a"] {
    check_stops_at("app", Trees { written: [written], added: ["app/a"], built: ["app"] })
  }

  check_stops_at("app/b", Trees { written: ["app/b/a"], added: ["app/b/a"], built: ["app/b"] })
}

fn check_what_is_left() {
  // The run image's files and folders stay at any depth, and whatever was added among them goes.
  check_left(
    ["app"],
    ["app/a", "app/lib/b", "app/empty/"],
    ["app/c", "app/lib/d", "app/new/e", "app/empty/f/"],
    ["app", "app/a", "app/lib", "app/lib/b", "app/empty"],
  )

  // Every declared path is cleared, even after one that doesn't exist, and no other is.
  added: List<Text> = ["app/a", "app/b/c", "app/d", "e"]
  check_left(["app/none", "app/a", "app/b"], [], added, ["app", "app/d", "e"])
  check_left(["app"], [], ["app/a", "apple"], ["app", "apple"])

  // A folder that led to one goes too, unless it's the copy's own, has more, or is the run image's.
  deep: List<Text> = ["app/x y/z/a", "app/x y/w/b"]
  check_left(deep, [], deep, ["app"])
  check_left(deep, [], ["app/x y/"], ["app"])
  check_left(deep, [], deep + ["app/x y/c/"], ["app", "app/x y", "app/x y/c"])
  check_left(deep, ["app/x y/z/"], deep, ["app", "app/x y", "app/x y/z"])

  // No name is missed, split, or taken for a pattern or a flag.
  for name in [".a", "..a", "...", "a b", " ", "*", ".[!.]*", "[k]", "-rf", "$base", `"`, "é"] {
    odd: Text = "app/{name}"
    check_left(["app"], ["app/k"], [odd], ["app", "app/k"])
    check_left(["app"], ["{odd}/k"], ["{odd}/new"], ["app", odd, "{odd}/k"])
  }

  // A link is kept or removed like a file, even if it's broken, and is never followed.
  check_left(
    ["app"],
    ["app/a -> ../out", "app/b -> none"],
    ["out/f", "app/c -> ../out", "app/d -> none"],
    ["app", "app/a", "app/b", "out", "out/f"],
  )
}

fn main() {
  check_folder_outputs()
  check_every_folder_output()
  check_file_outputs()
  check_every_file_output()
  check_links()
  check_failed_removals()
  check_what_is_left()
}
