// One stage of a Dockerfile: its name, what it starts from, and the work that it does.
import ./builder { main_builder }
import ./location { Location }
import ./setting { Setting }
import ./task { Task }
import ./transfer { Transfer }

// A builder is cut into parts, which are numbered from 1. Each may have a trimmed branch. Its
// setup comes before them, in a stage of its own.
pub data Part { builder: Int, number: Int }

pub type StageName = setup(Int) | build(Part) | trimmed(Part) | final

pub type Base = image(Text) | stage(StageName)

// A transfer, with the stage that it's from. `base` is what the receiving builder or final stage
// started as, whose own files aren't cleared.
pub data StagedTransfer { transfer: Transfer, source: StageName, base: Base }

pub type Work =
  | comment(Text)
  // A builder's setup commands.
  | setup(List<Text>)
  | step(Task)
  // Clears the way for the copy, and then makes it.
  | transfer(StagedTransfer)
  | removal(List<Location>)
  | new_folder(Location)
  // Copies all that's in another stage's folder to the root.
  | unpacking(StageName, Location)
  // How a container starts.
  | launch(Setting, List<Text>)

pub data Stage { base: Base, name: StageName, work: List<Work> = [] }

pub StageName is Shown {
  fn text(self) -> Text {
    match self {
      :setup(builder) => "{builder_name(builder)}-setup"
      :build(part) => part_name(part)
      :trimmed(part) => "{part_name(part)}-trimmed"
      :final => "final"
    }
  }
}

fn part_name(part: Part) -> Text {
  name = builder_name(part.builder)
  if part.number == 1 { name } else { "{name}-{part.number}" }
}

// A builder's own name may not be fit for a stage, or may be another stage's or an image's.
fn builder_name(builder: Int) -> Text {
  if builder == main_builder { "build" } else { "build-b{builder}" }
}

pub Base is Shown {
  fn text(self) -> Text {
    match self {
      :image(image) => image_reference(image)
      :stage(name) => "{name}"
    }
  }
}

// FROM prefers a stage to an image of the same name, so a run image called "build" would bring in
// the whole build stage. Spelling out the default tag rules that out.
fn image_reference(image: Str) -> Text {
  name = image.lower_ascii()
  is_like_a_stage = name == "final" or name == "build" or name.starts_with("build-")
  if is_like_a_stage and not image.has(':') { "{image}:latest" } else { image }
}

// The folder that doing this work may enter, and so create.
pub spec fn directory_of(work: Work) -> Location? {
  match work {
    :comment(_) | :unpacking(_, _) => none
    :step(task) => task.setting.directory
    :setup(_) | :transfer(_) | :removal(_) => Location.root()
    :new_folder(folder) => folder
    :launch(setting, _) => setting.directory
  }
}
