// A small imitation of `docker build`, which knows only the Dockerfile's text and shares no code
// with the package. It knows no escapes or patterns in a path. A file's contents are just a number,
// and a folder exists while there's a file in it.
import fnv
import json

pub data File { contents: u64, owner: Text = "root" }

pub type Files = Map<Text, File>

// One instruction that a step caused, with its key in the cache, and what it saw if it was a RUN.
pub data Layer { step: Text, key: u64, saw: u64? = none }

pub data Image {
  files: Files = Map(),
  // Every file that any of its layers has had.
  ever_had: Set<Text> = Set(),
  user: Text = "the base image's user",
  directory: Text = "/the/base/image/directory",
  key: u64 = 0,
  // The work behind this image. BuildKit does no other.
  layers: List<Layer> = [],
}

pub fn is_under(path: Str, folder: Str) -> Bool {
  folder == "/" or path == folder or path.starts_with("{folder}/")
}

pub fn digest(files: Files, folders: [Text]) -> u64 {
  seen = files.keys().filter(path => folders.any(folder => is_under(path, folder))).sorted()
  fnv.hash_64("{seen.map(path => "{path}={files.get(path) else panic("it's a key")}")}")
}

pub fn name_of(path: Str) -> Str { path.cut_last('/').1 else path }

// A build stops if it needs a folder where there's a file.
fn check_folder(files: Files, folder: Str) {
  if files.any((path, _) => is_under(folder, path)) { panic("{folder} is not a directory") }
}

// Like COPY, this adds and replaces files, and never deletes one. A single file goes inside a
// destination that ends in a slash or is already a folder, and takes the name of any other.
fn copy_files(from: Files, source: Str, edit to: Files, destination: Str, owner: Text? = none) {
  var target: Text = destination.trim_suffix("/")
  is_folder = destination.ends_with("/") or to.any((path, _) => path.starts_with("{target}/"))
  if from.has(source) and is_folder { target.add("/{name_of(source)}") }

  for path, file in from {
    if is_under(path, source) {
      landing = "{target}{path[source.size..]}"
      check_folder(to, landing.cut_last('/').0)
      to[landing] = File { ..file, owner: owner else file.owner }
    }
  }
}

fn array_in(line: Str) -> List<Text> {
  json.decode<List<Text>>(line[line.find_or_end('[')..]) catch _ { panic("not an array: {line}") }
}

// A COPY's source and destination, which are its last two words or are in an array.
fn copy_paths(line: Str) -> (Text, Text) {
  words = if line.has('[') { array_in(line) } else { line.words().map(word => "{word}") }
  [.., source, destination] = words else panic("can't read {line}")
  (source.trim_prefix("./"), destination)
}

// `shell` runs a script as a user in a directory, and returns a digest of all that it saw.
pub fn build(
  dockerfile: Str,
  take images: Map<Text, Image>,
  context: Files,
  shell: fn(Str, Str, Str, edit Files) -> u64,
) -> Image {
  var image = Image {}, name = "", step = ""
  for line in dockerfile.lines().filter(line => not line.is_empty()) {
    image.key = fnv.hash_64(line, image.key)
    words = line.words().list()
    match words {
      ["#", ..] => step = line[2..]
      ["FROM", base, "AS", next] => {
        images[name] = image
        image = images.get(base) else panic("no image is called {base}")
        name = next
      }
      ["USER", user] => image.user = user
      ["WORKDIR", directory] => {
        check_folder(image.files, directory)
        image.directory = directory
      }
      ["COPY", flag, ..] if flag.starts_with("--from=") => {
        (source, destination) = copy_paths(line)
        from = images.get(flag.trim_prefix("--from=")) else panic("no such stage: {line}")
        copy_files(from.files, source, edit image.files, destination)
        image.key = fnv.hash_64("{from.key}", image.key)
        image.layers.extend(from.layers)
      }
      ["COPY", flag, ..] => {
        (source, destination) = copy_paths(line)
        copy_files(context, source, edit image.files, destination, flag.strip_prefix("--chown="))
        image.key = fnv.hash_64("{digest(context, [source])}", image.key)
        image.layers.push(Layer { step, key: image.key })
      }
      ["RUN", ..] => {
        command = array_in(line)
        if command is ["/bin/sh", "-c", script] {
          saw = shell(script, image.user, image.directory, edit image.files)
          image.layers.push(Layer { step, key: image.key, saw })
        } else {
          if command[..2] != ["rm", "-rf"] or image.user != "root" { panic("can't run {line}") }
          image.files.retain((path, _) => not command[2..].any(folder => is_under(path, folder)))
        }
      }
      else => panic("can't read {line}")
    }

    image.ever_had.extend(image.files.keys())
  }

  image
}

// The files that these instructions give an empty image, each with its owner.
fn files_after(instructions: Str) -> List<Text> {
  context = Map.of(["a", "dir/b", "my c"], path => ("{path}", File { contents: 0 }))
  images: Map<Text, Image> = Map.of_pairs([("empty", Image {})])
  image = build("FROM empty AS final\n{instructions}", images, context, (_, _, _, edit _) => 0)
  image.files.map((path, file) => "{path}: {file.owner}")
}

test "the toy copies files and folders by Docker's rules" {
  expect files_after("COPY dir/b /x") == ["/x: root"]
  expect files_after("COPY dir/b /x/") == ["/x/b: root"]
  expect files_after("COPY dir/b /") == ["/b: root"]
  expect files_after("COPY dir {each("/x", "/x/")}") == ["/x/b: root"]
  expect files_after("COPY dir /x\nCOPY a /x") == ["/x/b: root", "/x/a: root"]
  expect files_after(`COPY --chown=7 ["./my c", "/x y/"]`) == ["/x y/my c: 7"]
}
