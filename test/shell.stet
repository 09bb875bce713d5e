// Gives the RUN instructions of a recipe to the real /bin/sh, to check their quoting.
import exec
import io
import json
import recipe { Launch, Project, Recipe, Step }

// Returns what the step printed, and then its exit code.
fn run_step(commands: List<Text>, environment: List<(Text, Text)> = []) -> Text {
  run_last([Step { name: "only", changes: :daily, commands, environment }])
}

// Runs the last step's RUN. As in Docker, that gets each ARG of its stage as a variable, which here
// holds `given`. It also gets the image's `own` variables, and no others.
fn run_last(steps: List<Step>, given: Str = "", own: List<Text> = []) -> Text {
  project = Project {
    build_image: "debian",
    run_image: "debian",
    steps,
    launch: Launch { user: "root" },
  }

  text = Recipe.of(project).dockerfile()
  lines = (text.cut_text("FROM ").1 else panic("there's a stage")).lines()
  variables = lines.filter_map(line => line.strip_prefix("ARG ")).map(name => "{name}={given}")
  line = lines.last_where(line => line.starts_with("RUN ")) else panic("there's a RUN")
  start: List<Text> = ["env", "-i", "PATH=/usr/bin:/bin"]
  run(start + own + variables + json.decode<List<Text>>(line[4..]))
}

fn taking(name: Str, commands: List<Text>) -> Step {
  Step { name: "taker", changes: :daily, commands, arguments: [(name, "dev")] }
}

fn check_arguments() {
  // A value arrives exactly as it was given, even under a name that a shell sets when it starts.
  for name in ["VERSION", "PATH", "IFS", "PWD", "UID", "GROUPS"] {
    for value in ["", "a b; $(id) *", `it's "$HOME" \ #1`, " two\nlines\n", "~", "a:~", "-n", "é"] {
      check(run_last([taking(name, ["/usr/bin/printenv {name}"])], value), "{value}\n[0]")
    }
  }

  // The step finds just what it would with a variable in the argument's place.
  listing: List<Text> = ["env | sort"]
  own: List<Text> = ["VERSION=image"]
  check(run_last([taking("VERSION", listing)], "2", own), run_step(listing, [("VERSION", "2")]))

  // A later step finds just what it would alone.
  later = Step { name: "later", changes: :daily, commands: listing }
  check(run_last([taking("VERSION", ["true"]), later], "2", own), run_last([later], own: own))

  check(run_last([taking("VERSION", ["set -e; false; printf a", "printf b"])]), "[1]")
}

fn run(words: [Text]) -> Text {
  ran = exec.run(exec.any_command(words), timeout: 30s)
  "{ran.unchecked_output.utf8_lossy()}[{ran.code()}]"
}

fn check(found: Str, expected: Str) {
  if found != expected { panic("expected {expected}, but found {found}") }
}

// Any three of these do just what they would on lines of their own, in a script that stops at the
// first to fail. `library` is a file for the shell to read.
fn check_against_a_plain_script(library: Str) {
  commands: List<Text> = [
    "printf a",
    "false; printf b",
    "(exit 3)",
    "! true",
    "set -e",
    "set +e",
    "set -e\nfalse\nprintf c",
    "(set -e; false; printf d)",
    `f() { false; printf e; }`,
    "f",
    ". {library}",
    "A=1 command . {library}",
  ]

  for first in commands {
    for second in commands {
      for third in commands {
        chosen: List<Text> = [first, second, third]
        script = chosen.map(line => "{line}\ncode=$?\n[ $code = 0 ] || exit $code\n").join("")
        check("{chosen}: {run_step(chosen)}", "{chosen}: {run(["/bin/sh", "-c", script])}")
      }
    }
  }
}

fn main() {
  // A value arrives exactly as it was declared, even in a child process.
  for value in ["", "a b", `it's "$HOME" \ $(exit 9)`, "two\nlines\n", "~", "a:~", "*", "é #x"] {
    check(run_step([`sh -c 'printf %s "$VALUE"'`], [("VALUE", value)]), "{value}[0]")
  }

  // Every variable is set, and none is expanded in another.
  check(run_step([`printf %s "$A $B $C"`], [("A", "1"), ("B", "$A"), ("C", "3")]), "1 $A 3[0]")

  check_arguments()

  // Nothing in a later command hides an earlier one's failure.
  for later in ["printf a; printf b", "false || printf b", "true\nprintf b", "true & printf b"] {
    check(run_step(["false", later]), "[1]")
  }

  // A command's own `set -e` stops it, even if it isn't the last.
  check(run_step(["set -e; false; printf a", "printf b"]), "[1]")

  // Nothing in an earlier command swallows a later one.
  for earlier in ["true # note", "true || false", "true;", "", " ", "cat <<END\nEND", "A=1"] {
    check(run_step([earlier, "printf b"]), "b[0]")
  }

  // A step's commands share one shell.
  check(run_step(["cd /dev", `A="x y"`, `printf %s "$PWD $A"`, "exit 3"]), "/dev x y[3]")

  io.with_temp_folder(folder => {
    io.save("{folder}/library", "set -e\nfalse\nprintf g\n")
    check_against_a_plain_script("{folder}/library")
  })
}
