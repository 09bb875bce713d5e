// Why a project is refused.
import ./location { PathFault }

// The part of a project that a problem is in.
pub type Place = project | launch | step(Text) | builder(Text)

pub type Reason =
  | bad_name
  | repeated_name
  | nothing_to_do
  | bad_path(Text, PathFault)
  | bad_user(Text)
  | bad_variable(Text)
  | bad_command
  | bad_image(Text)
  // Each of these steps has to come after the next, and the last after the first.
  | cycle(List<Text>)
  | needs_build_only(Text)
  | copies_whole_image
  | comes_with_run_image(Text)
  | unknown_builder(Text)
  | bad_argument(Text, ArgumentFault)
  // The name of one of a step's arguments or variables.
  | reserved_name(Text)

pub table ArgumentFault | message: Str {
  bad_name              | "needs a name of letters, digits and underscores that doesn't begin with a digit"
  taken_twice           | "is taken twice"
  also_variable         | "is also one of the step's variables"
  bad_default           | "has a line break or a zero byte in its default"
}

pub data Problem { place: Place, reason: Reason }

pub Problem is Shown {
  fn text(self) -> Text {
    place = match @place {
      :project => "the project"
      :launch => "the launch"
      :step(name) => "step \"{name}\""
      :builder(name) => "builder \"{name}\""
    }

    "in {place}, {explain(@reason, @place)}"
  }
}

fn explain(reason: Reason, place: Place) -> Text {
  match reason {
    :bad_name => "the name is blank or has a control character"
    :repeated_name if place is :builder(_) => "the name is also an earlier builder's"
    :repeated_name => "the name is also an earlier step's"
    :nothing_to_do => "there are no files and no commands"
    :bad_path(path, fault) => "the path \"{path}\" {fault.message}"
    :bad_user(user) => "\"{user}\" isn't a user, or a user:group"
    :bad_variable(name) =>
      "the variable \"{name}\" is set twice, or has a name or a value that can't be written"
    :bad_command => "a command has a zero byte"
    :bad_image(image) => "\"{image}\" isn't the name of an image"
    :cycle(names) => "each of these steps has to come after another of them: {names.join(", ")}"
    :needs_build_only(path) => "{path} is needed, but it's marked for building only"
    :copies_whole_image =>
      "writing / would copy the whole build image to the final stage, so name the paths below it"
    :comes_with_run_image(path) =>
      "no step writes {path}, so it comes with the build image, which is also the run image"
    :unknown_builder(name) => "no builder is named \"{name}\""
    :bad_argument(name, fault) => "the argument \"{name}\" {fault.message}"
    :reserved_name(name) =>
      "the name \"{name}\" is one that a shell sets for itself, so a value for it could be lost"
  }
}
