// Stands in for Docker with real files, links and shells, in a temporary folder. `cp` takes the
// place of COPY and of the mounts.
//
// A recipe has to keep to /stage, which stands for an image's root. The stage that's being built is
// put at that path in the folder, so an absolute link leads into it, as in Docker, even from a
// mount. Each image or finished stage is in the folder's images/, under its name.
import io
import json
import ./shells { output_of }

// `shell` is the path of the image's /bin/sh.
pub data Engine { folder: Text, shell: Text = "/bin/sh" }

pub fn Engine.in_folder(temp: Path) -> Engine { Engine { folder: io.real_path(temp) } }

// Turns the words of a RUN into those that do the same here. A recipe isn't given the folder's
// name, since an odd one would change what it mounts.
pub fn Engine.local_words(self, words: [Text]) -> List<Text> {
  [@shell] + words[1..].map(
    word => word.replace("/stage", "{@folder}/stage").replace("=/dev/", "={@folder}/dev/")
  )
}

// Runs a script in the stage, with the folder in $temp.
pub fn Engine.script(self, script: Str, arguments: List<Text> = []) -> Text {
  opening = `set -e; umask 022; temp=$0; mkdir -p /stage; cd /stage; `
  output_of(@local_words(["/bin/sh", "-c", opening + script, @folder] + arguments))
}

// Keeps the stage as an image, and starts another from `base`, or else an empty one.
pub fn Engine.finish_stage(self, name: Str, base: Str? = none) {
  script = `cd "$temp"; mkdir -p images; mv stage "images/$1"; `
    + `if [ -n "$2" ]; then cp -a "images/$2" stage; fi`
  _ = @script(script, [name, base else ""])
}

// Does a COPY or a RUN, and ignores any other line of a recipe.
pub fn Engine.follow(self, line: Str) {
  match line[..line.find_or_end('[')].words().list() {
    ["COPY", from, path, _] => @copy_from(from.trim_prefix("--from="), path)
    ["COPY", from] => @copy_from(from.trim_prefix("--from="), array_in(line)[0])
    ["RUN"] => _ = @script(array_in(line)[2])
    ["RUN", ..] => {
      @mount_all(line)
      _ = output_of(@local_words(array_in(line)))
      _ = @script(`rm -r "$temp/dev"`)
    }
    else => {}
  }
}

pub fn array_in(line: Str) -> List<Text> { json.decode<List<Text>>(line[line.find_or_end('[')..]) }

// Like COPY, this merges a folder with one that's there, and puts a file inside one.
pub fn Engine.copy_from(self, image: Str, path: Str) {
  @mount(image, path, "/dev/copy/{path.cut_last('/').1 else path}")
  script = `from=$temp/dev/copy/${1##*/}; `
    + `if [ -d "$from" ]; then mkdir -p "$1"; cp -RP "$from/." "$1"; `
    + `else mkdir -p "${1%/*}"; cp "$from" "$1"; fi; rm -r "$temp/dev"`
  _ = @script(script, [path])
}

// Makes the mounts that a RUN's flags ask for.
pub fn Engine.mount_all(self, line: Str) {
  for flag in line[..line.find_or_end('[')].words().list()[1..] {
    (source, target) = (field_of(flag, "source"), field_of(flag, "target"))
    if source.starts_with("/stage") {
      @mount(field_of(flag, "from"), source, target)
    } else {
      @mount(field_of(flag, "from"), "/stage", "{target.trim_suffix("/")}/stage")
    }
  }
}

fn field_of(flag: Str, name: Str) -> Text { (flag.cut_text(",{name}=").1 else "").cut(',').0 }

// Copies a path of an image to the folder's dev/. Like Docker, it follows links within that image.
fn Engine.mount(self, image: Str, source: Str, target: Str) {
  script = `cd "$temp"; mv stage aside; mv "images/$1" stage; mkdir -p "$temp${3%/*}"; `
    + `cp -RH "$2" "$temp$3"; mv stage "images/$1"; mv aside stage`
  _ = @script(script, [image, source, target])
}
