// Gives steps arguments and variables whose names mean something to dash or bash, and runs them in
// both.
import exec
import io
import json
import recipe { Launch, Project, Recipe, Step }
import ./shells { Shell }

type Values = List<(Text, Text)>

fn project_of(steps: [Step]) -> Project {
  Project { build_image: "gcc", run_image: "fedora", steps, launch: Launch { user: "root" } }
}

// The two ways for a step to have these.
fn steps_with(values: Values, commands: List<Text>) -> List<Step> {
  plain = Step { name: "account", changes: :daily, commands }
  [Step { ..plain, arguments: values }, Step { ..plain, environment: values }]
}

// Returns what the last step printed, and then its exit code, in an image whose /bin/sh is `shell`.
// As in Docker, it gets each alias, with the value that was given for that argument.
fn run_last(steps: [Step], given: Values, shell: Str) -> Text {
  text = Recipe.of(project_of(steps)).dockerfile()
  var words: List<Text> = ["env", "-i", "PATH=/usr/bin:/bin"]
  for line in text.lines() {
    for (name, value) in given {
      if line.strip_prefix("ARG ")?.strip_suffix("=\"${name}\"") is some(alias) {
        words.push("{alias}={value}")
      }
    }
  }

  run = text.lines().last_where(line => line.starts_with("RUN ")) else panic("there's a RUN")
  words += json.decode<List<Text>>(run[4..]).map(word => word.replace("/bin/sh", shell))
  ran = exec.run(exec.any_command(words), timeout: 30s)
  "{ran.unchecked_output.utf8_lossy()}[{ran.code()}]"
}

fn check(found: Str, expected: Str) {
  if found != expected { panic("expected {expected}, but found {found}") }
}

fn check_uid_and_groups(shell: Str) {
  defaults: Values = [("UID", "1000"), ("GROUPS", "audio")]
  steps = steps_with(defaults, [`echo "$UID" "$GROUPS"`, "printenv UID GROUPS"])
  later = Step { name: "later", changes: :daily, commands: ["printenv UID GROUPS"] }
  for step in steps {
    check(run_last([step], defaults, shell), "1000 audio\n1000\naudio\n[0]")
    check(run_last([step, copy later], defaults, shell), "[1]")
  }

  given: Values = [("UID", "1234"), ("GROUPS", "audio")]
  check(run_last(steps[..1], given, shell), "1234 audio\n1234\naudio\n[0]")
}

// Whether the step is refused, with a message that names it and the name.
fn is_refused(step: Step, name: Str) -> Bool {
  _ = Recipe.of(project_of([step])) catch problem {
    return "{problem}".starts_with("in step \"{step.name}\"") and "{problem}".contains("\"{name}\"")
  }

  false
}

fn check_rarer_names(shell: Str) {
  names: List<Text> = [
    "EUID", "PPID", "SHELLOPTS", "BASHOPTS", "BASHPID", "RANDOM", "LINENO", "SECONDS", "OPTIND",
    "IFS", "_",
  ]

  for name in names {
    for value in ["1000", "dev"] {
      values: Values = [(name, value)]
      for step in steps_with(values, List.filled(2, "echo \"${name}\"")) {
        if is_refused(step, name) { continue }
        check("{name}: {run_last([step], values, shell)}", "{name}: {value}\n{value}\n[0]")
      }

      launch = Launch { user: "root", environment: values }
      text = Recipe.of(Project { ..project_of([]), launch }).dockerfile()
      check(text.lines().last() else "", "ENV {name}={value}")
    }
  }
}

fn main() {
  io.with_temp_folder(temp => {
    shells = Shell.all.map(shell => shell.install("{temp}"))
    for shell in shells { check_uid_and_groups(shell) }
    for shell in shells { check_rarer_names(shell) }
  })
}
