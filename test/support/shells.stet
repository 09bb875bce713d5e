// Runs real programs, such as the two shells that an image's /bin/sh is likely to be.
import exec

pub type Shell = dash | bash

// Returns the path of a link to the shell that's named sh, since bash acts differently under that
// name.
pub fn Shell.install(self, folder: Str) -> Text {
  script = `mkdir -p "$2" && ln -s "$(command -v "$1")" "$2/sh"`
  _ = output_of(["/bin/sh", "-c", script, "sh", @name, "{folder}/{@name}"])
  "{folder}/{@name}/sh"
}

// What the program prints. This fails unless it succeeds.
pub fn output_of(words: [Text], timeout: Duration = 30s) -> Text {
  exec.output(exec.any_command(words), timeout: timeout)
}

// What the program prints, and then its exit code in brackets.
pub fn outcome_of(words: [Text]) -> Text {
  ran = exec.run(exec.any_command(words), timeout: 30s)
  "{ran.unchecked_output.utf8_lossy()}[{ran.code()}]"
}

pub fn check(found: Str, expected: Str) {
  if found != expected { panic("expected {expected}, but found {found}") }
}
