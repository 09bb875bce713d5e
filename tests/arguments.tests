// Steps that take build arguments, as a caller sees them.
import recipe { Builder, Problem, Project, Recipe, Step }
import ../src/examples { copying, in_main, making, project_of, refusal, step }
import ./toy_builds { Host }
import ./toy_docker { Layer }

const go_marks: List<Text> = ["/src", "/go"]

fn stamp(arguments: List<(Text, Text)>) -> Step {
  Step { ..making("stamp", ["/etc/release"]), arguments }
}

const site = copying("site", [("public", "/srv/www")])

const deps = Step { ..making("deps", ["/go/pkg"]), files: [("go.mod", "/src/go.mod")] }

fn compile(arguments: List<(Text, Text)> = [("VERSION", "dev")]) -> Step {
  Step {
    ..making("compile", ["/srv/server"], reads: ["/src", "/go/pkg"]),
    files: [("cmd", "/src/cmd")],
    arguments,
  }
}

// Builds the project in the toy Docker, with these values. Each image has the variables in `own`.
fn layers_of(
  project: Project,
  given: List<(Text, Text)> = [],
  own: List<(Text, Text)> = [],
) -> List<Layer> {
  context: List<Text> = ["go.mod", "cmd/main.go"]
  host = Host { context, base_variables: Map.of_pairs(own), given: Map.of_pairs(given) }
  host.image_of(project).layers
}

// All the variables that this step's commands found, wherever they ran.
fn found_by(name: Str, layers: [Layer]) -> List<Text> {
  scripts = layers.filter(layer => layer.step == name).filter_map(layer => layer.script)
  first = scripts.first() else panic("{name} didn't run")
  expect scripts.all(script => script == first)
  first.variables.map((variable, value) => "{variable}={value}").sorted()
}

test "an argument's name follows the rules for a variable's" {
  name = each("1X", "A-B", "", "A B", "A=B", "A\nRUN b", "É")
  expect refusal(project_of([stamp([(name, "dev")])]))
    == "in step \"stamp\", the argument \"{name}\" needs a name of letters, digits and underscores "
      + "that doesn't begin with a digit"

  expect refusal(project_of([stamp([("_a1", "dev"), ("_A1", "")])])) == "accepted"
}

test "a step has each name once, among its arguments and variables" {
  twice = stamp([("VERSION", "dev"), ("NOTE", ""), ("VERSION", each("dev", "other"))])
  expect refusal(project_of([twice])) == `in step "stamp", the argument "VERSION" is taken twice`

  as_both = Step { ..stamp([("VERSION", "dev")]), environment: [("VERSION", "dev")] }
  expect refusal(project_of([as_both]))
    == `in step "stamp", the argument "VERSION" is also one of the step's variables`
}

test "a name that a shell sets for itself is refused, even with no commands" {
  values: List<(Text, Text)> = [("MODE", "fast"), ("RANDOM", "4")]
  plain = each(stamp([]), Step { ..site, name: "stamp" })
  reserved = each(Step { ..plain, arguments: values }, Step { ..plain, environment: values })
  expect refusal(project_of([reserved]))
    == `in step "stamp", the name "RANDOM" is one that a shell sets for itself, so a value for it `
      + "could be lost"
}

test "a default has no line break and no zero byte" {
  expect refusal(project_of([stamp([("NOTE", each("a\nb", "a\n", "a\rb", "\0"))])]))
    == `in step "stamp", the argument "NOTE" has a line break or a zero byte in its default`
}

test "a bad argument is refused even with no commands, as a bad variable is" {
  expect Recipe.of(project_of([Step { ..site, arguments: [("1X", "")] }])) fails Problem {
    place: :step("site"),
    reason: :bad_argument("1X", :bad_name),
  }
}

test "a step's commands find the value that was given, even an empty one, or else the default" {
  project = project_of([deps, compile()], go_marks)
  expect found_by("compile", layers_of(project)) == ["VERSION=dev"]
  expect found_by("compile", layers_of(project, [("VERSION", "1.4.2")])) == ["VERSION=1.4.2"]
  expect found_by("compile", layers_of(project, [("VERSION", "")])) == ["VERSION="]
  expect found_by("deps", layers_of(project, [("VERSION", "1.4.2")])) == []
}

test "another value repeats the step that takes it, and not the one before" {
  project = project_of([deps, compile()], go_marks)
  cache = layers_of(project, [("VERSION", "1.4.2")]).map(layer => layer.key)
  missed = layers_of(project, [("VERSION", "1.4.3")]).filter(layer => not cache.has(layer.key))
  expect missed.map(layer => layer.step) == ["compile"]
}

test "an argument changes none of the answers" {
  planned = Recipe.of(project_of([deps, each(compile(), compile([]))], go_marks))
  expect planned.build_steps() == ["deps", "compile"] and planned.final_steps() == []
  expect planned.copied_paths() == ["/srv/server"]
  expect planned.repeated_by("go.mod") == ["deps", "compile"]
}

test "a default and a given value are both literal, and sit beside the variables" {
  note = `it's "$HOME" \ #1`
  project =
    project_of([Step { ..stamp([("NOTE", note), ("EXTRA", "")]), environment: [("MODE", "fast")] }])
  expect Recipe.of(project).final_steps() == ["stamp"]
  expect found_by("stamp", layers_of(project)) == ["EXTRA=", "MODE=fast", "NOTE={note}"]
  expect found_by("stamp", layers_of(project, [("NOTE", "a b; $(id) *")]))
    == ["EXTRA=", "MODE=fast", "NOTE=a b; $(id) *"]
}

test "each step has its own default, in a builder or in the final stage" {
  bundle = Step {
    ..making("bundle", ["/srv/www"]),
    arguments: [("VERSION", "web-dev")],
    builder: "web",
  }

  project = Project {
    ..project_of([bundle, stamp([("VERSION", "dev")])]),
    builders: [Builder { name: "web", image: "node:22" }],
  }

  expect found_by("bundle", layers_of(project)) == ["VERSION=web-dev"]
  expect found_by("stamp", layers_of(project)) == ["VERSION=dev"]
  expect found_by(each("bundle", "stamp"), layers_of(project, [("VERSION", "2")])) == ["VERSION=2"]
}

test "a step with no commands ignores its arguments" {
  others: List<Step> = each([], [stamp([("VERSION", "other")])])
  expect Recipe.of(project_of([Step { ..site, arguments: [("VERSION", "dev")] }] + others))
      .dockerfile()
    == Recipe.of(project_of([site] + others)).dockerfile()
}

test "a later step never finds the argument, even after its builder has been cut for a copy" {
  needs_build_image = each(false, true)
  steps = [
    stamp([("VERSION", "dev")]),
    making("plain", ["/a"]),
    Step { ..making("pinned", ["/b"]), environment: [("VERSION", "fixed")] },
  ]

  project = project_of(steps.map(own => Step { ..own, needs_build_image }))
  layers = layers_of(project, each([], [("VERSION", "2")]))
  expect found_by("plain", layers) == [] and found_by("pinned", layers) == ["VERSION=fixed"]
}

test "an argument wins over its image's variable, which a later step still finds" {
  project = project_of([stamp([("NODE_VERSION", "dev")]), making("plain", ["/a"])])
  own: List<(Text, Text)> = [("NODE_VERSION", "22")]
  expect found_by("stamp", layers_of(project, own: own)) == ["NODE_VERSION=dev"]

  layers = layers_of(project, [("NODE_VERSION", "23")], own)
  expect found_by("stamp", layers) == ["NODE_VERSION=23"]
  expect found_by("plain", layers) == ["NODE_VERSION=22"]
}

// The alias that carries this argument to its steps.
fn alias_for(argument: (Text, Text)) -> Text {
  text = Recipe.of(project_of([stamp([argument])])).dockerfile()
  line = text.lines().last_where(line => line.starts_with("ARG ")) else panic("there's an ARG")
  line.trim_prefix("ARG ")
}

test "an argument or a variable may have the name that an alias would" {
  name = alias_for(("A", "a"))
  project = project_of([stamp([("A", "a"), (name, "b")])])
  expect found_by("stamp", layers_of(project, [(name, "x")])) == ["A=a", "{name}=x"]

  with_variable = project_of([Step { ..stamp([("A", "a")]), environment: [(name, "b")] }])
  expect found_by("stamp", layers_of(with_variable)) == ["A=a", "{name}=b"]
}

test "a value that's given under an alias's exact name overrides that argument" {
  given: List<(Text, Text)> = [("VERSION", "1"), ("RECIPE_ARG_VERSION_d55997bc", "2")]
  expect found_by("stamp", layers_of(project_of([stamp([("VERSION", "dev")])]), given))
    == ["VERSION=2"]
}

test "a value for a name that no step takes reaches none, even if it's much like an alias" {
  name = each("OTHER", "RECIPE_ARG_VERSION", "RECIPE_ARG_VERSION_1")
  expect found_by("compile", layers_of(project_of([deps, compile()], go_marks), [(name, "x")]))
    == ["VERSION=dev"]
}

test "editing one step's default doesn't repeat a step elsewhere that takes the same argument" {
  projects = ["dev", "other"].map(value => project_of([
    Step { ..in_main(step("check")), arguments: [("VERSION", value)] },
    stamp([("VERSION", "dev")]),
  ]))

  expect layers_of(projects[0]).filter(layer => layer.step == "stamp")
    == layers_of(projects[1]).filter(layer => layer.step == "stamp")
}
