// The user, directory and environment that a step or the launch runs with.
import ./location { Location }
import ./problem { Place, Problem }
import ./variable { Variable, is_variable_name }
import ./words { is_word }

pub data Setting { user: Text, directory: Location, environment: List<Variable> }

pub fn Setting.read(place: Place, user: Str, directory: Str, environment: [(Text, Text)]) -> Setting
    fails Problem {
  claim if succeeds { result.is_read_from(user, directory, environment) }

  if not is_user(user) { fail Problem { place, reason: :bad_user(user) } }

  var names = Set<Text>()
  for (name, value) in environment {
    if names.has(name) or not is_variable_name(name) or not is_value(place, value) {
      fail Problem { place, reason: :bad_variable(name) }
    }

    names.add(name)
  }

  location = Location.absolute(directory) catch fault {
    fail Problem { place, reason: :bad_path(directory, fault) }
  }

  variables = environment.map(((name, value)) => Variable { name, value })
  Setting { user, directory: location, environment: variables }
}

pub fn Setting.is_root(self) -> Bool { @user == "root" or @user == "0" }

fn is_user(text: Str) -> Bool {
  (user, group) = text.cut(':')
  is_account_name(user) and (group is not some(name) or is_account_name(name))
}

fn is_account_name(name: Str) -> Bool { is_word(name, "_.-") and not name.starts_with("-") }

// The launch's values go in ENV instructions, which have no way to write a line break.
fn is_value(place: Place, value: Str) -> Bool {
  not value.bytes.has(0) and not (place is :launch and (value.has('\n') or value.has('\r')))
}

pub spec fn Setting.is_read_from(
  self,
  user: Str,
  directory: Str,
  environment: [(Text, Text)],
) -> Bool {
  @user == user
    and @directory.is_at([], directory)
    and @environment.map(variable => (variable.name, variable.value)) == environment
}
