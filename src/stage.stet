// One stage of a Dockerfile: its name, what it starts from, and the work that it does.
import ./location { Location }
import ./setting { Setting }
import ./task { Task }
import ./transfer { Transfer }

// The build stage is cut into parts, which are numbered from 1. Each may have a trimmed branch.
pub type StageName = build(Int) | trimmed(Int) | final

pub type Base = image(Text) | stage(StageName)

pub type Work =
  | comment(Text)
  | step(Task)
  // Clears these paths of all but the run image's own, and then makes the copy from that stage.
  | transfer(List<Location>, StageName, Transfer)
  | removal(List<Location>)
  | new_folder(Location)
  // Copies all that's in another stage's folder to the root.
  | unpacking(StageName, Location)
  // How a container starts.
  | launch(Setting, List<Text>)

pub data Stage { base: Base, name: StageName, work: List<Work> = [] }

pub StageName is Shown {
  fn text(self) -> Text {
    match self {
      :build(part) => part_name(part)
      :trimmed(part) => "{part_name(part)}-trimmed"
      :final => "final"
    }
  }
}

fn part_name(part: Int) -> Text {
  if part == 1 { "build" } else { "build-{part}" }
}

pub Base is Shown {
  fn text(self) -> Text {
    match self {
      :image(image) => image_reference(image)
      :stage(name) => "{name}"
    }
  }
}

// FROM prefers a stage to an image of the same name, so a run image called "build" would bring in
// the whole build stage. Spelling out the default tag rules that out.
fn image_reference(image: Str) -> Text {
  name = image.lower_ascii()
  is_like_a_stage = name == "final" or name == "build" or name.starts_with("build-")
  if is_like_a_stage and not image.has(':') { "{image}:latest" } else { image }
}

// The folder that doing this work may enter, and so create.
pub spec fn directory_of(work: Work) -> Location? {
  match work {
    :comment(_) | :unpacking(_, _) => none
    :step(task) => task.setting.directory
    :transfer(_, _, _) | :removal(_) => Location.root()
    :new_folder(folder) => folder
    :launch(setting, _) => setting.directory
  }
}
