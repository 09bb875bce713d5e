// The user, directory and environment that a step or the launch runs with.
import ./location { Location, has_control_character }
import ./problem { Place, Problem }

pub data Setting { user: Text, directory: Location, environment: List<(Text, Text)> }

const letters_and_digits = "abcdefghijklmnopqrstuvwxyzABCDEFGHIJKLMNOPQRSTUVWXYZ0123456789"

// Whether the text is one or more letters, digits and characters from `punctuation`.
pub fn is_word(text: Str, punctuation: Str) -> Bool {
  not text.is_empty()
    and text.bytes.all(byte => letters_and_digits.bytes.has(byte) or punctuation.bytes.has(byte))
}

// A step's name or a builder's, which the recipe shows in a comment.
pub fn check_name(place: Place, name: Str) fails Problem {
  if name.is_blank() or has_control_character(name) { fail Problem { place, reason: :bad_name } }
}

pub fn check_command(place: Place, words: [Text]) fails Problem {
  if words.any(word => word.bytes.has(0)) { fail Problem { place, reason: :bad_command } }
}

pub fn Setting.read(place: Place, user: Str, directory: Str, environment: [(Text, Text)]) -> Setting
    fails Problem {
  claim if succeeds { result.is_read_from(user, directory, environment) }

  if not is_user(user) { fail Problem { place, reason: :bad_user(user) } }

  var names = Set<Text>()
  for (name, value) in environment {
    if names.has(name) or not is_variable_name(name) or not is_value(place, value) {
      fail Problem { place, reason: :bad_variable(name) }
    }

    names.add(name)
  }

  location = Location.absolute(directory) catch fault {
    fail Problem { place, reason: :bad_path(directory, fault) }
  }

  Setting { user, directory: location, environment }
}

pub fn Setting.is_root(self) -> Bool { @user == "root" or @user == "0" }

fn is_user(text: Str) -> Bool {
  (user, group) = text.cut(':')
  is_account_name(user) and (group is not some(name) or is_account_name(name))
}

fn is_account_name(name: Str) -> Bool { is_word(name, "_.-") and not name.starts_with("-") }

pub fn is_variable_name(name: Str) -> Bool {
  is_word(name, "_") and name.get(0) is not some('0'..='9')
}

// Dash or bash would refuse a value for each of these, change it, or keep it from other programs.
// BASH_MONOSECONDS is new in bash 5.3.
const reserved_names: List<Text> = [
  "_", "BASHOPTS", "BASHPID", "BASH_ALIASES", "BASH_ARGC", "BASH_ARGV", "BASH_CMDS", "BASH_COMMAND",
  "BASH_LINENO", "BASH_MONOSECONDS", "BASH_SOURCE", "BASH_SUBSHELL", "BASH_VERSINFO", "DIRSTACK",
  "EPOCHREALTIME", "EPOCHSECONDS", "EUID", "FUNCNAME", "HISTCMD", "LINENO", "OPTIND", "PIPESTATUS",
  "PPID", "RANDOM", "SECONDS", "SHELLOPTS", "SHLVL", "SRANDOM",
]

// This is for a step's arguments and variables. The launch's aren't set by a shell.
pub fn check_none_is_reserved(place: Place, variables: [(Text, Text)]) fails Problem {
  for (name, _) in variables {
    if reserved_names.has(name) { fail Problem { place, reason: :reserved_name(name) } }
  }
}

// The launch's values go in ENV instructions, which have no way to write a line break.
fn is_value(place: Place, value: Str) -> Bool {
  not value.bytes.has(0) and not (place is :launch and (value.has('\n') or value.has('\r')))
}

pub spec fn Setting.is_read_from(
  self,
  user: Str,
  directory: Str,
  environment: [(Text, Text)],
) -> Bool {
  @user == user and @directory.is_at([], directory) and @environment == environment
}
