// Short ways to declare steps in tests.
import ./declared { Frequency, Step }

pub fn step(
  name: Str,
  changes: Frequency,
  reads: List<Text> = [],
  writes: List<Text> = [],
) -> Step {
  Step { name, changes, commands: ["true"], reads, writes }
}

pub fn copying(source: Str, destination: Str, changes: Frequency = :daily) -> Step {
  Step { name: source, changes, files: [(source, destination)] }
}
