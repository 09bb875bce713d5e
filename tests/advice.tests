// Follows the advice in README.md, and checks that it gives what it promises.
import json
import recipe { Frequency, Step }

const readme: Str = embed "../README.md"

// The step that README.md gives for owning /app.
pub fn advised_owning_step() -> Step {
  text = readme.cut_text(`Step { name: "own", changes: :`).1 else panic("README.md has the step")
  (changes, rest) = text.cut_text(" }`").0.cut_text(`, directory: "/app", commands: `)
  Step {
    name: "own",
    changes: Frequency.from_name(changes) else panic("can't read {changes}"),
    directory: "/app",
    commands: json.decode<List<Text>>(rest else ""),
  }
}
