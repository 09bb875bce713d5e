// Gives one step's RUN to a real shell, with the variables that Docker would give it.
import json
import recipe { Launch, Project, Recipe, Step }
import ./shells { outcome_of }

// Names, each with a value.
pub type Values = List<(Text, Text)>

pub fn project_of(steps: [Step]) -> Project {
  Project { build_image: "gcc", run_image: "debian", steps, launch: Launch { user: "root" } }
}

// Returns what the last step printed, and then its exit code, in an image whose /bin/sh is `shell`.
// It gets each ARG of its stage, which holds what's `given` for that alias's argument. It also gets
// the image's `own` variables, and no others.
pub fn run_last(
  steps: [Step],
  given: Values = [],
  own: Values = [],
  shell: Str = "/bin/sh",
) -> Text {
  text = Recipe.of(project_of(steps)).dockerfile()
  (heading, stage) = text.cut_text("FROM ")
  lines = (stage else panic("there's a stage")).lines()

  var variables: Values = [("PATH", "/usr/bin:/bin")] + own
  for alias in lines.filter_map(line => line.strip_prefix("ARG ")) {
    name = (heading.cut_text("ARG {alias}=\"$").1 else panic("{alias} isn't set")).cut('"').0
    (_, value) = given.first_where(pair => pair.0 == name) else panic("{name} isn't given")
    variables.push((alias, value))
  }

  run = lines.last_where(line => line.starts_with("RUN ")) else panic("there's a RUN")
  words = json.decode<List<Text>>(run.trim_prefix("RUN "))
  outcome_of(
    ["env", "-i"]
      + variables.map(((name, value)) => "{name}={value}")
      + words.map(word => word.replace("/bin/sh", shell))
  )
}
