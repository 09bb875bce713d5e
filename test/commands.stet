// Gives the RUN instructions of a recipe to the real /bin/sh, to check their quoting.
import io
import recipe { Step }
import ./support/shells { check, outcome_of }
import ./support/steps { Values, run_last }

// Returns what the step printed, and then its exit code.
fn run_step(commands: List<Text>, environment: Values = []) -> Text {
  run_last([Step { name: "only", changes: :daily, commands, environment }])
}

fn taking(name: Str, commands: List<Text>) -> Step {
  Step { name: "taker", changes: :daily, commands, arguments: [(name, "dev")] }
}

fn check_arguments() {
  // A value arrives exactly as it was given, even under a name that a shell sets when it starts.
  for name in ["VERSION", "PATH", "IFS", "PWD", "UID", "GROUPS"] {
    for value in ["", "a b; $(id) *", `it's "$HOME" \ #1`, " two\nlines\n", "~", "a:~", "-n", "é"] {
      printing = taking(name, ["/usr/bin/printenv {name}"])
      check(run_last([printing], [(name, value)]), "{value}\n[0]")
    }
  }

  // The step finds just what it would with a variable in the argument's place.
  listing: List<Text> = ["env | sort"]
  given: Values = [("VERSION", "2")]
  own: Values = [("VERSION", "image")]
  check(run_last([taking("VERSION", listing)], given, own), run_step(listing, given))

  // A later step finds just what it would alone.
  later = Step { name: "later", changes: :daily, commands: listing }
  check(run_last([taking("VERSION", ["true"]), later], given, own), run_last([later], own: own))

  stopping = taking("VERSION", ["set -e; false; printf a", "printf b"])
  check(run_last([stopping], [("VERSION", "")]), "[1]")
}

// Any three of these do just what they would on lines of their own, in a script that stops at the
// first to fail. `library` is a file for the shell to read.
fn check_against_a_plain_script(library: Str) {
  commands: List<Text> = [
    "printf a",
    "false; printf b",
    "(exit 3)",
    "! true",
    "set -e",
    "set +e",
    "set -e\nfalse\nprintf c",
    "(set -e; false; printf d)",
    `f() { false; printf e; }`,
    "f",
    ". {library}",
    "A=1 command . {library}",
  ]

  for first in commands {
    for second in commands {
      for third in commands {
        chosen: List<Text> = [first, second, third]
        script = chosen.map(line => "{line}\ncode=$?\n[ $code = 0 ] || exit $code\n").join("")
        check("{chosen}: {run_step(chosen)}", "{chosen}: {outcome_of(["/bin/sh", "-c", script])}")
      }
    }
  }
}

fn main() {
  // A value arrives exactly as it was declared, even in a child process.
  for value in ["", "a b", `it's "$HOME" \ $(exit 9)`, "two\nlines\n", "~", "a:~", "*", "é #x"] {
    check(run_step([`sh -c 'printf %s "$VALUE"'`], [("VALUE", value)]), "{value}[0]")
  }

  // Every variable is set, and none is expanded in another.
  check(run_step([`printf %s "$A $B $C"`], [("A", "1"), ("B", "$A"), ("C", "3")]), "1 $A 3[0]")

  check_arguments()

  // Nothing in a later command hides an earlier one's failure.
  for later in ["printf a; printf b", "false || printf b", "true\nprintf b", "true & printf b"] {
    check(run_step(["false", later]), "[1]")
  }

  // A command's own `set -e` stops it, even if it isn't the last.
  check(run_step(["set -e; false; printf a", "printf b"]), "[1]")

  // Nothing in an earlier command swallows a later one.
  for earlier in ["true # note", "true || false", "true;", "", " ", "cat <<END\nEND", "A=1"] {
    check(run_step([earlier, "printf b"]), "b[0]")
  }

  // A step's commands share one shell.
  check(run_step(["cd /dev", `A="x y"`, `printf %s "$PWD $A"`, "exit 3"]), "/dev x y[3]")

  io.with_temp_folder(folder => {
    io.save("{folder}/library", "set -e\nfalse\nprintf g\n")
    check_against_a_plain_script("{folder}/library")
  })
}
