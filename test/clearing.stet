// Gives the script that clears a path before a copy to the real /bin/sh, in a temporary folder.
import exec
import io
import json
import recipe { Launch, Project, Recipe, Step }

fn run(words: [Text]) -> Text { exec.output(exec.any_command(words), timeout: 30s) }

// A path that ends in a slash is a folder, and "a -> b" is a link.
fn make(top: Str, paths: [Text]) {
  for entry in paths {
    (path, link) = entry.cut_text(" -> ")
    _ = run(["mkdir", "-p", "{top}/{path}".cut_last('/').0])
    if link is some(target) {
      _ = run(["ln", "-s", target, "{top}/{path}"])
    } else if not path.ends_with("/") {
      _ = run(["touch", "{top}/{path}"])
    }
  }
}

// A step in the final stage declares `written`, and then the build's app is copied over it. The
// stage has the run image's `native` paths, and has `added` more. Returns all that's left.
fn left_after(written: [Text], native: [Text], added: [Text]) -> List<Text> {
  io.with_temp_folder(folder => {
    (stage, base) = ("{folder}/stage", "{folder}/base")
    make("{base}{stage}", native)
    make(stage, native + added)

    seed = Step {
      name: "seed",
      changes: :daily,
      commands: ["true"],
      directory: stage,
      writes: written,
    }

    bundle = Step { ..seed, name: "bundle", writes: ["app"], needs_build_image: true }
    launch = Launch { user: "root" }
    project = Project { build_image: "gcc", run_image: "slim", steps: [seed, bundle], launch }
    text = Recipe.of(project).dockerfile().replace("/dev/base-image", base)
    line = text.lines().first_where(line => line.starts_with("RUN --mount")) else panic("it clears")
    _ = run(json.decode<List<Text>>(line[line.find_or_end('[')..]))

    run(["find", stage])
      .lines()
      .filter_map(path => path.strip_prefix("{stage}/"))
      .map(path => "{path}")
      .sorted()
  })
}

fn check(found: [Text], expected: List<Text>) {
  if found != expected.sorted() { panic("expected {expected}, but found {found}") }
}

fn main() {
  // The run image's files and folders stay at any depth, and whatever was added among them goes.
  check(
    left_after(
      ["app"],
      ["app/a", "app/lib/b", "app/empty/"],
      ["app/c", "app/lib/d", "app/new/e", "app/empty/f/"],
    ),
    ["app", "app/a", "app/lib", "app/lib/b", "app/empty"],
  )

  // Every declared path is cleared, even after one that doesn't exist, and no other is.
  check(left_after(["app/none", "app/a", "app/b"], [], ["app/a", "app/b/c", "app/d", "e"]), [
    "app", "app/d", "e",
  ])
  check(left_after(["app"], [], ["app/a", "apple"]), ["apple"])

  // A folder that led to one goes too, unless it's the copy's own, has more, or is the run image's.
  deep: List<Text> = ["app/x y/z/a", "app/x y/w/b"]
  check(left_after(deep, [], deep), ["app"])
  check(left_after(deep, [], ["app/x y/"]), ["app"])
  check(left_after(deep, [], deep + ["app/x y/c/"]), ["app", "app/x y", "app/x y/c"])
  check(left_after(deep, ["app/x y/z/"], deep), ["app", "app/x y", "app/x y/z"])

  // No name is missed, split, or taken for a pattern or a flag.
  for name in [".a", "..a", "...", "a b", " ", "*", ".[!.]*", "[k]", "-rf", "$base", `"`, "é"] {
    check(left_after(["app"], ["app/k"], ["app/{name}"]), ["app", "app/k"])
    check(left_after(["app"], ["app/{name}/k"], ["app/{name}/new"]), [
      "app",
      "app/{name}",
      "app/{name}/k",
    ])
  }

  // A link is kept or removed like a file, even if it's broken, and is never followed.
  check(
    left_after(
      ["app"],
      ["app/a -> ../out", "app/b -> none"],
      ["out/f", "app/c -> ../out", "app/d -> none"],
    ),
    ["app", "app/a", "app/b", "out", "out/f"],
  )
}
