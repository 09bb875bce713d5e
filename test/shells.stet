// The two shells that an image's /bin/sh is likely to be, for the scripts in this folder.
import exec

pub type Shell = dash | bash

// Returns the path of a link to the shell that's named sh, since bash acts differently under that
// name.
pub fn Shell.install(self, folder: Str) -> Text {
  script = `mkdir -p "$2" && ln -s "$(command -v "$1")" "$2/sh"`
  words: List<Text> = ["/bin/sh", "-c", script, "sh", @name, "{folder}/{@name}"]
  _ = exec.output(exec.any_command(words), timeout: 30s)
  "{folder}/{@name}/sh"
}
