// A small imitation of `docker build`, which knows only the Dockerfile's text and shares no code
// with the package. It reads plain paths, and a file's contents are just a number.
import fnv
import json

pub type Files = Map<Text, u64>

// One instruction that a step caused, with its key in the cache, and what it saw if it was a RUN.
pub data Layer { step: Text, key: u64, saw: u64? = none }

pub data Image {
  files: Files = Map(),
  // Every file that any of its layers has had.
  ever_had: Set<Text> = Set(),
  user: Text = "the base image's user",
  directory: Text = "/the/base/image/directory",
  key: u64 = 0,
  // The work behind this image. BuildKit does no other.
  layers: List<Layer> = [],
}

pub fn is_under(path: Str, folder: Str) -> Bool {
  folder == "/" or path == folder or path.starts_with("{folder}/")
}

pub fn digest(files: Files, folders: [Text]) -> u64 {
  seen = files.keys().filter(path => folders.any(folder => is_under(path, folder))).sorted()
  fnv.hash_64("{seen.map(path => "{path}={files.get(path) else panic("it's a key")}")}")
}

// Like COPY, this adds and replaces files, and never deletes one.
pub fn copy_files(from: Files, source: Str, edit to: Files, destination: Str) {
  for path, contents in from {
    if is_under(path, source) { to["{destination}{path[source.size..]}"] = contents }
  }
}

// `shell` runs a script as a user in a directory, and returns a digest of all that it saw.
pub fn build(
  dockerfile: Str,
  take images: Map<Text, Image>,
  context: Files,
  shell: fn(Str, Str, Str, edit Files) -> u64,
) -> Image {
  var image = Image {}, name = "", step = ""
  for line in dockerfile.lines().filter(line => not line.is_empty()) {
    image.key = fnv.hash_64(line, image.key)
    words = line.words().list()
    match words {
      ["#", ..] => step = line[2..]
      ["FROM", base, "AS", next] => {
        images[name] = image
        image = images.get(base) else panic("no image is called {base}")
        name = next
      }
      ["USER", user] => image.user = user
      ["WORKDIR", directory] => image.directory = directory
      ["COPY", flag, source, destination] if flag.starts_with("--from=") => {
        from = images.get(flag.trim_prefix("--from=")) else panic("no such stage: {line}")
        copy_files(from.files, source, edit image.files, destination)
        image.key = fnv.hash_64("{from.key}", image.key)
        image.layers.extend(from.layers)
      }
      ["COPY", source, destination] | ["COPY", _, source, destination] => {
        copy_files(context, source, edit image.files, destination)
        image.key = fnv.hash_64("{digest(context, [source])}", image.key)
        image.layers.push(Layer { step, key: image.key })
      }
      ["RUN", ..] => {
        command = json.decode<List<Text>>(line[4..]) catch _ { panic("not an array: {line}") }
        if command is ["/bin/sh", "-c", script] {
          saw = shell(script, image.user, image.directory, edit image.files)
          image.layers.push(Layer { step, key: image.key, saw })
        } else {
          if command[..2] != ["rm", "-rf"] or image.user != "root" { panic("can't run {line}") }
          image.files.retain((path, _) => not command[2..].any(folder => is_under(path, folder)))
        }
      }
      else => panic("can't read {line}")
    }

    image.ever_had.extend(image.files.keys())
  }

  image
}
