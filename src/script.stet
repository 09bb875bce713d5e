// Writes the shell script for a step's commands, or a builder's setup. In order, it:
// 1. sets each argument from its alias.
// 2. hides all the aliases that the RUN is given.
// 3. sets the variables, since an ENV instruction can't be undone and would reach every later step.
// 4. runs the commands until one fails.
import shlex
import ./argument { Aliases, Argument, alias_of }
import ./variable { Variable, changes_splitting, must_be_inherited }
import ./words { is_word }

pub data Script {
  arguments: List<Argument> = [],
  environment: List<Variable> = [],
  commands: List<Text>,
}

// `word` is shell text that gives the value.
type Assignment { name: Text, word: Text }

Assignment is Shown {
  fn text(self) -> Text { "{@name}={@word}" }
}

// `in_scope` has all the aliases that the RUN is given.
pub fn Script.shell_text(self, aliases: Aliases, in_scope: [Text]) -> Text {
  arguments = @arguments.map(argument => from_alias(argument, aliases))
  variables = @environment.map(from_value)

  var parts = exports_for(arguments)
  if not in_scope.is_empty() { parts.push("unset {in_scope.join(" ")}") }
  parts.append(exports_for(variables))

  assignments = arguments + variables
  parts.push(command_list(@commands, last_status(assignments)))
  with_inherited(assignments, parts.join(" && "))
}

// The argument's value isn't in the text, so it needs no more quoting than this.
fn from_alias(argument: Argument, aliases: Aliases) -> Assignment {
  Assignment { name: argument.name, word: "\"${alias_of(argument, aliases)}\"" }
}

fn from_value(variable: Variable) -> Assignment {
  Assignment { name: variable.name, word: shlex.quote(variable.value) }
}

// Makes the assignments that a script can make for itself.
fn exports_for(assignments: [Assignment]) -> List<Text> {
  assignments.filter(own => not must_be_inherited(own.name)).map(own => "export {own}")
}

// Makes any others, by running the script in a new shell that starts with them.
fn with_inherited(assignments: [Assignment], take script: Text) -> Text {
  inherited = assignments.filter(own => must_be_inherited(own.name)).map(own => "{own}")
  if inherited.is_empty() { return script }
  "exec env {inherited.join(" ")} /bin/sh -c {shlex.quote(script)}"
}

// An IFS with a digit would split the last command's status, unless that's quoted. Quoting it in
// every script would change other steps' text, and so discard their caches.
fn last_status(assignments: [Assignment]) -> Text {
  if assignments.any(own => changes_splitting(own.name)) { `"$?"` } else { "$?" }
}

// A shell ignores `set -e` in all that it runs on the left of an &&. So where that could matter,
// each command ends its list, and a subshell hands its status on to the next.
fn command_list(commands: [Text], status: Str) -> Text {
  joint = if commands.any(may_hold_several) { "; (exit {status}) && " } else { " && " }
  commands.map(as_one_command).join(joint)
}

// Whether this same shell may run several commands for it, perhaps from a file.
fn may_hold_several(command: Str) -> Bool {
  not is_simple(command) or command.words().any(word => word == "." or word == "source")
}

fn is_simple(command: Str) -> Bool { is_word(command, " -_./:=,+@%*") and not command.is_blank() }

// Without the eval, a `;`, a `||` or a comment could hide the failure of the command before it, or
// swallow the one after.
fn as_one_command(command: Str) -> Text {
  if is_simple(command) and not command.starts_with("-") and not command.starts_with("+") {
    command
  } else {
    "eval {shlex.quote(command)}"
  }
}
