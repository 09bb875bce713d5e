// Short ways to declare steps in tests.
import ./declared { Frequency, Launch, Project, Step }

pub fn step(
  name: Str,
  changes: Frequency,
  reads: List<Text> = [],
  writes: List<Text> = [],
) -> Step {
  Step { name, changes, commands: ["true"], reads, writes }
}

pub fn copying(source: Str, destination: Str, changes: Frequency = :daily) -> Step {
  Step { name: source, changes, files: [(source, destination)] }
}

// A step that reads /src, and so runs in the build stage of `project_of`.
pub fn built(name: Str, writes: List<Text>) -> Step { step(name, :daily, ["/src"], writes) }

pub fn project_of(steps: [Step]) -> Project {
  Project {
    build_image: "gcc",
    run_image: "debian",
    build_only: ["/src", "/lib/cache"],
    steps,
    launch: Launch { user: "nobody" },
  }
}
