// The build arguments that steps take.
//
// No stage declares one under its own name. An ARG can't be undone, so it would reach every later
// step, and it would clash with an image's own variable of that name, such as PATH or NODE_VERSION.
// So it's read into an alias before the first FROM, where no step sees it. A stage declares only
// the alias, and the step's script moves the value back to the argument's name.
import fnv
import ./problem { ArgumentFault, Place, Problem }
import ./variable { Variable, is_variable_name }

pub data Argument { name: Text, default: Text }

// Steps share an alias if they have the same name and the same default.
pub type Aliases = Map<Argument, Text>

pub fn check_arguments(place: Place, arguments: [Argument], environment: [Variable]) fails Problem {
  claim succeeds == can_be_taken(arguments, environment)

  variables = Set.of(environment.map(variable => variable.name))
  var taken = Set<Text>()
  for at, argument in arguments {
    invariant can_be_taken(arguments[..at], environment)
    invariant every name: Text {
      taken.has(name) == any done in 0..at { arguments[done].name == name }
    }

    if fault_in(argument, taken, variables) is some(fault) {
      fail Problem { place, reason: :bad_argument(argument.name, fault) }
    }

    taken.add(argument.name)
  }
}

fn fault_in(argument: Argument, taken: Set<Text>, variables: Set<Text>) -> ArgumentFault? {
  Argument { name, default } = argument
  if not is_variable_name(name) { return :bad_name }
  if taken.has(name) { return :taken_twice }
  if variables.has(name) { return :also_variable }

  // A default goes in an ARG instruction, which has no way to write a line break.
  if default.has('\n') or default.has('\r') or default.bytes.has(0) { return :bad_default }
  none
}

pub fn aliases_for(arguments: [Argument]) -> Aliases {
  claim every argument: Argument { result.has(argument) == arguments.has(argument) }

  // No step can get another argument's value, or another step's default, by way of its alias.
  claim are_apart(result, arguments)

  var taken = Set.of(arguments.map(argument => argument.name)), aliases = Aliases()
  for at, argument in arguments {
    invariant every own: Argument { aliases.has(own) == arguments[..at].has(own) }
    invariant every own in arguments { taken.has(own.name) }
    invariant every own: Argument {
      if aliases.get(own) is some(alias) { taken.has(alias) }
    }

    if aliases.has(argument) { continue }

    alias = free_alias(argument, taken)
    taken.add(alias)
    aliases[argument] = alias
  }

  aliases
}

// A value that's given under an alias's name would override it. So an alias is never an argument's
// name, and ends in a hash that nobody would give by accident. Unlike a count, that also stays the
// same when other steps are edited, and so keeps the cache.
fn free_alias(argument: Argument, taken: Set<Text>) -> Text {
  claim not taken.has(result)

  var alias = "RECIPE_ARG_{argument.name}_{Int(fnv.hash_32(argument.default)).hex(8)}"
  while taken.has(alias) { alias.push('_') }
  alias
}

pub fn alias_of(argument: Argument, aliases: Aliases) -> Text {
  aliases.get(argument) else panic("each argument of a step with commands has an alias")
}

pub spec fn can_be_taken(arguments: [Argument], environment: [Variable]) -> Bool {
  every at, argument in arguments {
    is_variable_name(argument.name)
      and (every earlier in 0..at { arguments[earlier].name != argument.name })
      and (every variable in environment { variable.name != argument.name })
      and every byte in argument.default.bytes { byte is not ('\n' | '\r' | 0) }
  }
}

// No alias is an argument's name, or another alias.
spec fn are_apart(aliases: Aliases, arguments: [Argument]) -> Bool {
  every own: Argument {
    if aliases.get(own) is some(alias) {
      (every other in arguments { other.name != alias })
        and every other: Argument { other == own or aliases.get(other) != alias }
    }
  }
}
