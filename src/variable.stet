// Variables, and all that's known about what shells do with their names. An argument's name follows
// the same rules, since a step finds it as a variable.
import ./problem { Place, Problem }
import ./words { is_word }

pub data Variable { name: Text, value: Text }

pub fn is_variable_name(name: Str) -> Bool {
  is_word(name, "_") and name.get(0) is not some('0'..='9')
}

// Dash or bash would refuse a value for each of these, change it, or keep it from other programs.
// BASH_MONOSECONDS is new in bash 5.3. README.md has the same list, which test/names.stet checks.
const reserved_names: List<Text> = [
  "_", "BASHOPTS", "BASHPID", "BASH_ALIASES", "BASH_ARGC", "BASH_ARGV", "BASH_CMDS", "BASH_COMMAND",
  "BASH_LINENO", "BASH_MONOSECONDS", "BASH_SOURCE", "BASH_SUBSHELL", "BASH_VERSINFO", "DIRSTACK",
  "EPOCHREALTIME", "EPOCHSECONDS", "EUID", "FUNCNAME", "HISTCMD", "LINENO", "OPTIND", "PIPESTATUS",
  "PPID", "RANDOM", "SECONDS", "SHELLOPTS", "SHLVL", "SRANDOM",
]

// This is for a step's arguments and variables. The launch's aren't set by a shell.
pub fn check_not_reserved(place: Place, name: Text) fails Problem {
  if reserved_names.has(name) { fail Problem { place, reason: :reserved_name(name) } }
}

// Bash won't let a script set these, but takes them from its environment when it starts.
pub fn must_be_inherited(name: Str) -> Bool { name == "UID" or name == "GROUPS" }

// A shell splits each unquoted expansion at the characters in this variable.
pub fn changes_splitting(name: Str) -> Bool { name == "IFS" }
