// A small imitation of `docker build`, which knows only the Dockerfile's text and shares no code
// with the package. A file's contents are just a number.
import fnv
import json

pub data File { contents: u64, owner: Text = "root" }

pub type Files = Map<Text, File>

// All that's below the root, by its absolute path.
pub data Tree {
  files: Files = Map(),
  folders: Set<Text> = Set(),
  // The folders that a command gave an owner, which stands for their permissions too.
  owners: Map<Text, Text> = Map(),
}

// Why a build stops.
pub type Stopped =
  | not_a_folder(Text)
  | is_a_folder(Text)
  | no_such_source(Text)
  | not_literal(Text)
  // A stage's ARG is named like one of its image's variables. Docker's two builders differ on which
  // of them a RUN finds, so a recipe can rely on neither.
  | hides_a_variable(Text)

pub type Variables = Map<Text, Text>

// What's left of a RUN's script after the `exec env`, `export`s and `unset`s that it begins with.
pub data Script { variables: Variables, commands: Text }

// One instruction that a step caused, with its key in the cache, and what it saw if it was a RUN.
pub data Layer { step: Text, key: u64, saw: u64? = none, script: Script? = none }

pub data Image {
  tree: Tree = Tree {},
  // Every file and folder that any of its layers has had.
  ever_had: Set<Text> = Set(),
  user: Text = "the base image's user",
  directory: Text = "/the/base/image/directory",
  // The variables that came with the base image, and those that the recipe's ENVs added.
  base_variables: Variables = Map(),
  environment: List<(Text, Text)> = [],
  // An ARG reaches every later RUN, in its stage and in any that starts from that one.
  arguments: Variables = Map(),
  entry_point: List<Text> = [],
  key: u64 = 0,
  // The work behind this image. BuildKit does no other.
  layers: List<Layer> = [],
}

pub fn is_under(path: Str, folder: Str) -> Bool {
  folder == "/" or path == folder or path.starts_with("{folder}/")
}

pub fn name_of(path: Str) -> Str { path.cut_last('/').1 else path }

pub fn Tree.of(files: Files) -> Tree {
  var tree = Tree {}
  for path, file in files { tree.put("/{path.trim_prefix("/")}", file) }
  tree
}

pub fn Tree.digest(self, folders: [Text]) -> u64 {
  seen = @files.keys().filter(path => folders.any(folder => is_under(path, folder))).sorted()
  fnv.hash_64("{seen.map(path => "{path}={@files.get(path) else panic("it's a key")}")}")
}

// Makes the folders above it too.
pub fn Tree.make_folder(edit self, folder: Str) fails Stopped {
  var path = ""
  for name in folder.split('/').filter(name => not name.is_empty()) {
    path.add("/{name}")
    if @files.has(path) { fail :not_a_folder(path) }
    @folders.add(path)
  }
}

pub fn Tree.put(edit self, path: Str, file: File) fails Stopped {
  if @folders.has(path) { fail :is_a_folder(path) }
  @make_folder(path.cut_last('/').0)
  @files[path] = file
}

pub fn Tree.remove(edit self, top: Str) {
  @files.retain((path, _) => not is_under(path, top))
  @folders.retain(path => not is_under(path, top))
  @owners.retain((path, _) => not is_under(path, top))
}

// Like COPY, this adds and replaces files, and never deletes one. A single file goes inside a
// destination that ends in a slash or is already a folder, and takes the name of any other. The
// folders inside the source bring their owners, but the source itself doesn't.
fn copy_files(from: Tree, source: Str, edit to: Tree, destination: Str, owner: Text? = none) {
  var target: Text = destination.trim_suffix("/")
  if from.files.has(source) {
    if destination.ends_with("/") or to.folders.has(target) { target.add("/{name_of(source)}") }
  } else if source == "/" {
    to.make_folder(target)
  } else if not from.folders.has(source) {
    fail Stopped.no_such_source(source)
  }

  start = source.trim_suffix("/").size
  for path in from.folders {
    if not is_under(path, source) { continue }

    folder = "{target}{path[start..]}"
    to.make_folder(folder)
    if path == source { continue }

    _ = to.owners.swap_remove(folder)
    if from.owners.get(path) is some(given) { to.owners[folder] = given }
  }

  for path, file in from.files {
    if is_under(path, source) {
      to.put("{target}{path[start..]}", File { ..file, owner: owner else file.owner })
    }
  }
}

// What a recipe's clearing script does. test/clearing.stet tries the real one.
fn Tree.clear(edit self, top: Str, paths: [Text], base: Tree, built: Tree) {
  for path in @files.keys() + @folders.keys() {
    if path == top and @folders.has(top) { continue }

    is_in_base = base.files.has(path) or base.folders.has(path)
    if not is_in_base and paths.any(own => is_under(path, own)) { @remove(path) }
  }

  for _, folder in reverse @folders.keys().sorted() {
    is_reached = paths.any(own => is_under(own, folder) or is_under(folder, own))
    if not is_under(folder, top) or not is_reached or base.folders.has(folder) { continue }

    is_empty = not (@files.keys() + @folders.keys()).any(path => path.starts_with("{folder}/"))
    if built.files.has(folder) or (is_empty and folder != top and not base.files.has(folder)) {
      @remove(folder)
    }
  }
}

// The image or stage that a RUN mounts where its script's variable says, with `path` in view.
fn mounted(line: Str, variable: Str, path: Str) -> Text {
  root = (line.cut_text("{variable}=").1 else panic("can't run {line}")).cut(';').0
  for flag in line[..line.find_or_end('[')].words().list()[1..] {
    (from, source, target) = match flag.split(',').list() {
      ["--mount=type=bind", from, target] => (from, "source=/", target)
      ["--mount=type=bind", from, source, target] => (from, source, target)
      else => panic("can't read {line}")
    }

    inside = source.trim_prefix("source=")
    is_at_root = target.trim_suffix("/") == "target={root}{inside}".trim_suffix("/")
    if is_at_root and is_under(path, inside) { return from.trim_prefix("from=") }
  }

  panic("{path} isn't mounted in {root} by {line}")
}

fn array_in(line: Str) -> List<Text> {
  json.decode<List<Text>>(line[line.find_or_end('[')..]) catch _ { panic("not an array: {line}") }
}

// Removes quotes and escapes, as Docker does in WORKDIR, ENV and COPY. It would also expand a
// variable, which a recipe never means.
fn unquoted(word: Str) -> Text fails Stopped {
  var text = "", quote: Char? = none, is_escaped = false
  for char in word.chars {
    if is_escaped {
      if quote == '"' and char is not ('"' | '$' | '\\') { text.push('\\') }
      text.push_char(char)
      is_escaped = false
    } else if quote == char {
      quote = none
    } else if quote == '\'' {
      text.push_char(char)
    } else {
      match char {
        '$' => fail :not_literal(word)
        '\\' => is_escaped = true
        '"' | '\'' if quote is none => quote = char
        else => text.push_char(char)
      }
    }
  }

  if is_escaped or quote is not none { fail :not_literal(word) }
  text
}

// Splits off the first word, which ends at a space that's neither quoted nor escaped.
fn cut_word(text: Str) -> (Str, Str) {
  var quote: u8? = none, is_escaped = false
  for at, byte in text.bytes {
    if is_escaped {
      is_escaped = false
    } else if quote == byte {
      quote = none
    } else if byte == '\\' and quote != '\'' {
      is_escaped = true
    } else if quote is none {
      if byte == ' ' { return (text[..at], text[at..]) }
      if byte is '"' | '\'' { quote = byte }
    }
  }

  (text, "")
}

// What follows the = in an ARG or an `export`, which is either literal or one quoted variable.
fn value_of(word: Str, variables: Variables) -> Text fails Stopped {
  name = word.strip_prefix(`"$`)?.strip_suffix(`"`) else return unquoted(word)
  variables.get(name) else panic("{name} isn't set")
}

// Does an ARG. The value that was given for the build wins over a default, and with neither it's
// the one from before the first FROM.
fn declare(line: Str, edit arguments: Variables, given: Variables, global: Variables) {
  (word, rest) = cut_word(line.trim_prefix("ARG "))
  if not rest.is_empty() { panic("can't read {line}") }

  (name, written) = word.cut('=')
  if given.get(name) is some(value) {
    arguments[name] = value
  } else if written is some(value) {
    arguments[name] = value_of(value, arguments)
  } else if global.get(name) is some(value) {
    arguments[name] = value
  }
}

// Does what a shell in this image would, up to the script's first other command. test/commands.stet
// tries a real one.
fn start_script(script: Str, image: Image) -> Script {
  var variables = copy image.base_variables, rest = script
  for name, value in image.arguments {
    if variables.has(name) { fail Stopped.hides_a_variable(name) }
    variables[name] = value
  }

  loop {
    if rest.strip_prefix("export ") is some(operands) {
      (word, after) = cut_word(operands)
      (name, value) = word.cut('=')
      variables[name] = value_of(value else panic("can't run {script}"), variables)
      rest = after.strip_prefix(" && ") else panic("can't run {script}")
    } else if rest.strip_prefix("unset ") is some(operands) {
      (names, after) = operands.cut_text(" && ")
      for name in names.words() { _ = variables.swap_remove(name) }
      rest = after else panic("can't run {script}")
    } else if rest.strip_prefix("exec env ") is some(operands) {
      var (word, after) = cut_word(operands)
      while word.cut('=') is (name, some(value)) {
        variables[name] = value_of(value, variables)
        (word, after) = cut_word(after.trim_prefix(" "))
      }

      (inner, left) = cut_word(after.trim_prefix(" -c "))
      if word != "/bin/sh" or not left.is_empty() { panic("can't run {script}") }
      return start_script(unquoted(inner), Image { base_variables: variables })
    } else {
      return Script { variables, commands: rest }
    }
  }
}

// A COPY's source and destination, which follow its flags or are in an array. The source is a
// pattern, in which [[] matches a bracket.
fn copy_paths(line: Str) -> (Text, Text) {
  words = if line.ends_with(`"]`) {
    array_in(line)
  } else {
    line.words().list()[1..].filter(word => not word.starts_with("--")).map(word => "{word}")
  }

  [source, destination] = words else panic("can't read {line}")
  pattern = unquoted(source)
  if pattern.replace("[[]", "").has('[') { fail Stopped.not_literal(source) }
  path = if pattern == "." { "" } else { pattern.replace("[[]", "[") }
  ("/{path.trim_prefix("./").trim_prefix("/")}", unquoted(destination))
}

// `shell` runs a script as a user in a directory, and returns a digest of all that it saw.
// `given` has the build's arguments.
pub fn build(
  dockerfile: Str,
  take images: Map<Text, Image>,
  context_files: Files,
  shell: fn(Script, Str, Str, edit Tree) -> u64 fails Stopped,
  given: Variables = Map(),
) -> Image {
  context = Tree.of(context_files)
  var image = Image {}, name = "", step = "", global: Variables = Map()
  for line in dockerfile.lines().filter(line => not line.is_empty()) {
    image.key = fnv.hash_64(line, image.key)
    words = line.words().list()
    if words is ["RUN", ..] { image.key = fnv.hash_64("{image.arguments}", image.key) }
    match words {
      ["#", ..] => step = line[2..]
      ["FROM", base, "AS", next] => {
        images[name] = image
        image = images.get(base) else panic("no image is called {base}")
        name = next
      }
      ["ARG", ..] if name.is_empty() => declare(line, edit global, given, Map())
      ["ARG", ..] => declare(line, edit image.arguments, given, global)
      ["USER", user] => image.user = user
      ["WORKDIR", ..] => {
        image.directory = unquoted(line.trim_prefix("WORKDIR "))
        image.tree.make_folder(image.directory)
      }
      ["ENV", ..] => {
        (variable, value) = line.trim_prefix("ENV ").cut('=')
        image.environment.push((variable, unquoted(value else panic("can't read {line}"))))
      }
      ["ENTRYPOINT", ..] => image.entry_point = array_in(line)
      ["COPY", flag, ..] if flag.starts_with("--from=") => {
        (source, destination) = copy_paths(line)
        from = images.get(flag.trim_prefix("--from=")) else panic("no such stage: {line}")
        copy_files(from.tree, source, edit image.tree, destination)
        image.key = fnv.hash_64("{from.key}", image.key)
        image.layers.extend(from.layers)
      }
      ["COPY", flag, ..] => {
        (source, destination) = copy_paths(line)
        copy_files(context, source, edit image.tree, destination, flag.strip_prefix("--chown="))
        image.key = fnv.hash_64("{context.digest([source])}", image.key)
        image.layers.push(Layer { step, key: image.key })
      }
      ["RUN", flag, ..] if flag.starts_with("--mount=type=bind,from=") => {
        command = array_in(line)
        ["/bin/sh", "-c", _, "sh", top, ..] = command else panic("can't run {line}")
        if image.user != "root" { panic("can't run {line}") }

        base = images.get(mounted(line, "base", "/")) else panic("no such image: {line}")
        built = images.get(mounted(line, "built", top)) else panic("no such stage: {line}")
        image.tree.clear(top, command[5..], base.tree, built.tree)
        image.key = fnv.hash_64("{built.key}", image.key)
        image.layers.extend(built.layers)
      }
      ["RUN", ..] => {
        if not image.environment.is_empty() { panic("an ENV would reach {line}") }
        command = array_in(line)
        if command is ["/bin/sh", "-c", text] {
          script = start_script(text, image)
          saw = shell(script, image.user, image.directory, edit image.tree)
          image.layers.push(Layer { step, key: image.key, saw, script })
        } else {
          if command[..2] != ["rm", "-rf"] or image.user != "root" { panic("can't run {line}") }
          for path in command[2..] { image.tree.remove(path) }
        }
      }
      else => panic("can't read {line}")
    }

    image.ever_had.extend(image.tree.files.keys())
    image.ever_had.add_all(image.tree.folders)
  }

  image
}

// What these instructions give an empty image.
fn tree_after(instructions: Str) -> Tree {
  context = Map.of(["a", "dir/b", "my c"], path => ("{path}", File { contents: 0 }))
  images: Map<Text, Image> = Map.of_pairs([("empty", Image {})])
  build("FROM empty AS first\n{instructions}", images, context, (_, _, _, edit _) => 0).tree
}

fn files_after(instructions: Str) -> List<Text> {
  tree_after(instructions).files.map((path, file) => "{path}: {file.owner}")
}

test "the toy copies files and folders by Docker's rules" {
  expect files_after("COPY dir/b /x") == ["/x: root"]
  expect files_after("COPY dir/b /x/") == ["/x/b: root"]
  expect files_after("COPY dir/b /") == ["/b: root"]
  expect files_after("COPY dir {each("/x", "/x/")}") == ["/x/b: root"]
  expect files_after("COPY . /x") == ["/x/a: root", "/x/dir/b: root", "/x/my c: root"]
  expect files_after("COPY dir /x\nCOPY a /x") == ["/x/b: root", "/x/a: root"]
  expect files_after(`COPY --chown=7 ["./my c", "/x y/"]`) == ["/x y/my c: 7"]
}

test "the toy keeps empty folders, whether WORKDIR or a copy made them" {
  expect tree_after("WORKDIR /x/y").folders.keys() == ["/x", "/x/y"]
  expect files_after("WORKDIR /x\nCOPY a /x") == ["/x/a: root"]

  second = "WORKDIR /x/y\nFROM empty AS second\nCOPY --from=first"
  expect tree_after("{second} /x /z").folders.keys() == ["/z", "/z/y"]
  expect tree_after("{second} /x/y /").folders.is_empty()
}

test "the toy gives an owner to the folders inside a copy, and not to its top" {
  var from = Tree { owners: Map.of_pairs([("/x", "ann"), ("/x/y", "bob")]) }, to = Tree {}
  from.make_folder("/x/y")
  copy_files(from, "/x", edit to, "/x")
  expect to.owners == Map.of_pairs([("/x/y", "bob")])

  to.owners = Map.of_pairs([("/x", "app"), ("/x/y", "app")])
  copy_files(from, "/x", edit to, "/x")
  expect to.owners == Map.of_pairs([("/x", "app"), ("/x/y", "bob")])
}

test "the toy stops at a missing source, or where a file and a folder collide" {
  expect tree_after("COPY b /x") fails :no_such_source("/b")
  expect tree_after("FROM empty AS second\nCOPY --from=first /x /x") fails :no_such_source("/x")
  expect tree_after("COPY a /x\nWORKDIR /x/y") fails :not_a_folder("/x")
  expect tree_after("WORKDIR /x/b\nCOPY dir /x") fails :is_a_folder("/x/b")
}

test "the toy reads quotes, and stops at a variable or a pattern" {
  expect unquoted(`a\ "b \$\x'"'\$"'`) == `a b $\x'\$"`
  expect unquoted(each("$a", `"$a"`, "it's", `a\`)) fails :not_literal(_)
  expect copy_paths(`COPY ["./[[]a]", "/[a]"]`) == ("/[a]", "/[a]")
  expect copy_paths("COPY [a] /a") fails :not_literal("[a]")
}

// The layers that these instructions make, in an image that has the variable OWN.
fn layers_after(global: Str, instructions: Str, given: List<(Text, Text)> = []) -> List<Layer> {
  base = Image { base_variables: Map.of_pairs([("OWN", "1")]) }
  images: Map<Text, Image> = Map.of_pairs([("base", base)])
  text = "{global}\nFROM base AS first\n{instructions}"
  build(text, images, Map(), (_, _, _, edit _) => 0, Map.of_pairs(given)).layers
}

fn running(script: Str) -> Text { "RUN {json.encode(["/bin/sh", "-c", script])}" }

// The variables that a last command then finds, after the script's `start`.
fn found_after(
  global: Str,
  instructions: Str,
  given: List<(Text, Text)> = [],
  start: Str = "",
) -> List<Text> {
  layers = layers_after(global, "{instructions}\n{running("{start}true")}", given)
  script = layers.last()?.script else panic("it's a RUN")
  script.variables.map((name, value) => "{name}={value}").sorted()
}

test "the toy gives an ARG to every later RUN, even in a stage that starts from its own" {
  expect found_after("", `ARG A="x y"`) == ["A=x y", "OWN=1"]
  expect found_after("", "ARG A=x", [("A", ""), ("B", "unused")]) == ["A=", "OWN=1"]
  expect found_after("", "ARG A=x\n{running("a")}\nFROM first AS second") == ["A=x", "OWN=1"]
  expect found_after("", "ARG A=x\nFROM base AS second") == ["OWN=1"]
  expect found_after("", "ARG OWN=2") fails :hides_a_variable("OWN")
}

test "the toy keeps an ARG before the first FROM from the stages that don't ask for it" {
  global = ["ARG A=x", `ARG B="$A"`, "ARG A=y"].join("\n")
  expect found_after(global, "") == ["OWN=1"]
  expect found_after(global, "ARG A\nARG B\nARG C") == ["A=y", "B=x", "OWN=1"]
  expect found_after(global, "ARG B", [("A", "$z")]) == ["B=$z", "OWN=1"]
}

test "the toy follows the exports and unsets that a script begins with" {
  start = `export B="$A" && unset A OWN && export C='it'\''s && "$A"' && `
  expect found_after("", "ARG A=x", start: start) == ["B=x", `C=it's && "$A"`]
}

test "the toy follows a script that starts another shell with more variables" {
  text = running(`exec env B="$A" C='y z' /bin/sh -c 'unset A && true'`)
  script = layers_after("", "ARG A=x\n{text}").last()?.script else panic("it's a RUN")
  expect script.variables == Map.of_pairs([("OWN", "1"), ("B", "x"), ("C", "y z")])
  expect script.commands == "true"
}

test "the toy misses the cache from the first RUN after an ARG that has changed" {
  instructions = [running("a"), "ARG A", running("b"), running("c")].join("\n")
  old_layers = layers_after("ARG A=x", instructions)
  new_layers = layers_after("ARG A=x", instructions, [("A", "y")])
  expect new_layers.map(layer => old_layers.any(own => own.key == layer.key))
    == [true, false, false]
}
