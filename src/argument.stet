// The build arguments that steps take.
import ./problem { ArgumentFault, Place, Problem }
import ./setting { is_variable_name }

// A name and a default.
pub type Argument = (Text, Text)

pub fn check_arguments(place: Place, arguments: [Argument], environment: [(Text, Text)])
    fails Problem {
  variables = Set.of(environment.map(variable => variable.0))
  var taken = Set<Text>()
  for argument in arguments {
    if fault_in(argument, taken, variables) is some(fault) {
      fail Problem { place, reason: :bad_argument(argument.0, fault) }
    }

    taken.add(argument.0)
  }
}

fn fault_in(argument: Argument, taken: Set<Text>, variables: Set<Text>) -> ArgumentFault? {
  (name, value) = argument
  if not is_variable_name(name) { return :bad_name }
  if taken.has(name) { return :taken_twice }
  if variables.has(name) { return :also_variable }

  // A default goes in an ARG instruction, which has no way to write a line break.
  if value.has('\n') or value.has('\r') or value.bytes.has(0) { return :bad_default }
  none
}
