// Writes text so that a shell or a Dockerfile's parser reads it back unchanged.
import json
import shlex
import ./variable { changes_splitting, must_be_inherited }
import ./words { is_word }

// The whole script for a step's RUN. `aliased` has each argument's name and alias, and `in_scope`
// has all the aliases that the RUN is given.
pub fn step_script(
  aliased: [(Text, Text)],
  in_scope: [Text],
  environment: [(Text, Text)],
  commands: [Text],
) -> Text {
  sets_ifs = (aliased + environment).any(own => changes_splitting(own.0))
  script = script_opening(aliased.filter(own => not is_inherited(own)), in_scope)
    + shell_script(environment.filter(own => not is_inherited(own)), commands, sets_ifs)
  inherited =
    aliased.filter(is_inherited).map(from_alias) + environment.filter(is_inherited).map(from_value)
  if inherited.is_empty() { return script }
  "exec env {inherited.join(" ")} /bin/sh -c {shlex.quote(script)}"
}

fn is_inherited(variable: (Text, Text)) -> Bool { must_be_inherited(variable.0) }

fn from_alias(argument: (Text, Text)) -> Text { "{argument.0}=\"${argument.1}\"" }

fn from_value(variable: (Text, Text)) -> Text { "{variable.0}={shlex.quote(variable.1)}" }

// A script that sets the variables, and then runs the commands until one fails. The variables are
// set here since an ENV instruction can't be undone, and would reach every later step.
fn shell_script(environment: [(Text, Text)], commands: [Text], sets_ifs: Bool = false) -> Text {
  exports = environment.map(variable => "export {from_value(variable)}")

  // A shell ignores `set -e` in all that it runs on the left of an &&. So where that could matter,
  // each command ends its list, and a subshell hands its status on to the next. An IFS with a digit
  // would split that status, unless it's quoted.
  status = if sets_ifs { `"$?"` } else { "$?" }
  joint = if commands.any(may_hold_several) { "; (exit {status}) && " } else { " && " }
  (exports + [commands.map(as_one_command).join(joint)]).join(" && ")
}

// What goes before a `shell_script`, to set each variable from its alias, and then to hide all the
// aliases that the RUN is given. No value is in the text, so none needs quoting.
fn script_opening(aliased: [(Text, Text)], in_scope: [Text]) -> Text {
  var opening = aliased.map(argument => "export {from_alias(argument)} && ").join("")
  if not in_scope.is_empty() { opening.add("unset {in_scope.join(" ")} && ") }
  opening
}

// Whether this same shell may run several commands for it, perhaps from a file.
fn may_hold_several(command: Str) -> Bool {
  not is_simple(command) or command.words().any(word => word == "." or word == "source")
}

fn is_simple(command: Str) -> Bool { is_word(command, " -_./:=,+@%*") and not command.is_blank() }

// Without the eval, a `;`, a `||` or a comment could hide the failure of the command before it, or
// swallow the one after.
fn as_one_command(command: Str) -> Text {
  if is_simple(command) and not command.starts_with("-") and not command.starts_with("+") {
    command
  } else {
    "eval {shlex.quote(command)}"
  }
}

// The form of RUN, COPY and ENTRYPOINT that can hold any argument on one line.
pub fn json_array(words: [Text]) -> Text { "[{words.map(word => json.encode(word)).join(", ")}]" }

// An argument of WORKDIR, ENV or ARG, where Docker expands variables and removes quotes.
pub fn docker_word(text: Str) -> Text {
  if is_plain(text) { text } else { "\"{escape(text, `"$\`)}\"" }
}

// The arguments of a COPY. Docker treats them as it does a `docker_word`, even in an array, and
// then reads the source as a pattern.
pub fn copy_arguments(source: Str, destination: Str) -> Text {
  if is_plain(source) and is_plain(destination) { return "{source} {destination}" }

  // The ./ keeps a name from being taken for a flag, a URL or a here-document.
  prefix = if source.starts_with("/") or is_plain(source) { "" } else { "./" }
  pattern = prefix + source.replace("[", "[[]")
  json_array([escape(pattern, `"'$`), escape(destination, `"'$`)])
}

// Whether Docker reads it as it is, even in a flag.
pub fn is_plain(text: Str) -> Bool { is_word(text, "/._-+") and not text.starts_with("-") }

fn escape(text: Str, special: Str) -> Text {
  var escaped = ""
  for char in text.chars {
    if special.chars.has(char) { escaped.push('\\') }
    escaped.push_char(char)
  }

  escaped
}
