// Gives steps arguments and variables whose names mean something to dash or bash, and runs them in
// both.
import io
import recipe { Launch, Project, Recipe, Step }
import ./support/shells { Shell, check, output_of }
import ./support/steps { Values, project_of, run_last }

// The two ways for a step to have these.
fn steps_with(values: Values, commands: List<Text>) -> List<Step> {
  plain = Step { name: "account", changes: :daily, commands }
  [Step { ..plain, arguments: values }, Step { ..plain, environment: values }]
}

fn check_uid_and_groups(shell: Str) {
  defaults: Values = [("UID", "1000"), ("GROUPS", "audio")]
  steps = steps_with(defaults, [`echo "$UID" "$GROUPS"`, "printenv UID GROUPS"])
  later = Step { name: "later", changes: :daily, commands: ["printenv UID GROUPS"] }
  for step in steps {
    check(run_last([step], defaults, shell: shell), "1000 audio\n1000\naudio\n[0]")
    check(run_last([step, copy later], defaults, shell: shell), "[1]")
  }

  // The first command that fails still stops the step, with its own code.
  for step in steps_with(defaults, ["echo a", "(exit 3)", "echo b"]) {
    check(run_last([step], defaults, shell: shell), "a\n[3]")
  }

  given: Values = [("UID", "1234"), ("GROUPS", "audio")]
  check(run_last(steps[..1], given, shell: shell), "1234 audio\n1234\naudio\n[0]")
}

// Whether the step is refused, with a message that names it and the name.
fn is_refused(step: Step, name: Str) -> Bool {
  _ = Recipe.of(project_of([step])) catch problem {
    return "{problem}".starts_with("in step \"{step.name}\"") and "{problem}".contains("\"{name}\"")
  }

  false
}

fn check_rarer_names(shell: Str) {
  names: List<Text> = [
    "EUID", "PPID", "SHELLOPTS", "BASHOPTS", "BASHPID", "RANDOM", "LINENO", "SECONDS", "OPTIND",
    "IFS", "_",
  ]

  for name in names {
    for value in ["1000", "dev"] {
      values: Values = [(name, value)]
      for step in steps_with(values, List.filled(2, "echo \"${name}\"")) {
        if is_refused(step, name) { continue }
        check("{name}: {run_last([step], values, shell: shell)}", "{name}: {value}\n{value}\n[0]")
      }

      launch = Launch { user: "root", environment: values }
      text = Recipe.of(Project { ..project_of([]), launch }).dockerfile()
      check(text.lines().last() else "", "ENV {name}={value}")
    }
  }
}

// A shell can only treat a name specially if it's in the shell's program. One that's stored as the
// end of a longer word, as UID may be, is still among the variables that bash can list.
fn names_known_to(shell: Str) -> List<Text> {
  script = `LC_ALL=C grep -aoE '[A-Z_][A-Z0-9_]+' "$0"; compgen -v 2>/dev/null; true`
  words: List<Text> = ["env", "-i", "PATH=/usr/bin:/bin", shell, "-c", script, shell]
  output_of(words).lines().map(name => "{name}")
}

// Whether a step's commands find this value in each of the names, wherever they look for it.
fn arrives(names: [Text], value: Str, shell: Str) -> Bool {
  // A shell makes some of its variables only after it has run something, such as another export.
  values: Values = [("first_of_all", "1")] + names.map(name => (name, "{value}"))
  printing = "printf '%s\\n' {names.map(name => "\"${name}\"").join(" ")}"
  in_child = "/usr/bin/printenv {names.join(" ")}"
  scripts: List<List<Text>> = [
    [in_child],
    [printing, in_child, "({printing})", "f() \{ {printing}; }; f | /bin/cat", printing],
  ]

  scripts.all(commands => steps_with(values, commands).all(step => {
    run_last([step], values, shell: shell) == "{value}\n".repeat(names.size * commands.size) + "[0]"
  }))
}

fn all_arrive(names: [Text], shells: [Text]) -> Bool {
  ["1000", "dev", "", "0", `it's "$a" *`].all(
    value => shells.all(shell => arrives(names, value, shell))
  )
}

// Every name is either refused or gets its value. README.md lists just those that are refused.
fn check_every_name(shells: [Text]) {
  readme = io.read_text("README.md")
  paragraph = (readme.cut_text("**Refused names.**").1 else "").cut_text("\n- ").0
  listed =
    paragraph.split('`').list().chunks(2).filter_map(pair => pair.get(1)).map(name => "{name}")
  names = Set.of(shells.flat_map(shell => names_known_to(shell)) + listed).keys().sorted()
  if names.size < 500 { panic("only {names.size} names were found") }

  refused =
    names.filter(name => steps_with([(name, "1")], ["true"]).all(step => is_refused(step, name)))

  var wrong = List<Text>()
  for batch in names.filter(name => not refused.has(name)).chunks(50) {
    if not all_arrive(batch, shells) {
      wrong.append(batch.filter(name => not all_arrive([name], shells)))
      if wrong.is_empty() { panic("{batch} go wrong together") }
    }
  }

  if not wrong.is_empty() {
    panic("{wrong.size} of {names.size} go wrong: {wrong.join(" ")}")
  }

  check("{refused}", "{listed.sorted()}")
}

fn main() {
  io.with_temp_folder(temp => {
    shells = Shell.all.map(shell => shell.install("{temp}"))
    check_every_name(shells)
    for shell in shells { check_uid_and_groups(shell) }
    for shell in shells { check_rarer_names(shell) }
  })
}
