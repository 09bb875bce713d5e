// Short ways to declare steps and projects, for the tests here and in tests/.
import ../recipe { Frequency, Launch, Project, Recipe, Step }

pub fn step(
  name: Str,
  changes: Frequency = :daily,
  reads: List<Text> = [],
  writes: List<Text> = [],
  commands: List<Text> = ["true"],
) -> Step {
  Step { name, changes, commands, reads, writes }
}

// A step that makes a file at each path that it writes.
pub fn making(name: Str, writes: List<Text>, reads: List<Text> = []) -> Step {
  step(name, :daily, reads, writes, writes.map(path => "touch {path}"))
}

pub fn copying(name: Str, files: List<(Text, Text)>, changes: Frequency = :daily) -> Step {
  Step { name, changes, files }
}

pub fn in_main(own: Step) -> Step { Step { ..own, needs_build_image: true } }

// A step that reads /src, and so runs in the main builder of a `marked_project`.
pub fn built(name: Str, writes: List<Text>) -> Step { step(name, :daily, ["/src"], writes) }

pub fn project_of(steps: [Step], build_only: List<Text> = []) -> Project {
  launch = Launch { user: "nobody" }
  Project { build_image: "gcc", run_image: "debian", build_only, steps, launch }
}

pub fn marked_project(steps: [Step]) -> Project { project_of(steps, ["/src", "/lib/cache"]) }

// Why the project is refused, or else "accepted".
pub fn refusal(project: Project) -> Text {
  _ = Recipe.of(project) catch problem { return "{problem}" }
  "accepted"
}
