// Steps that take build arguments, as a caller sees them.
import recipe { Launch, Problem, Project, Recipe, Step }

fn project_of(steps: [Step]) -> Project {
  Project {
    build_image: "golang:1.23",
    run_image: "debian:13-slim",
    build_only: ["/src", "/go"],
    steps,
    launch: Launch { user: "nobody" },
  }
}

fn step(name: Str, writes: List<Text>, arguments: List<(Text, Text)> = []) -> Step {
  Step { name, changes: :daily, commands: ["run {name}"], writes, arguments }
}

fn stamp(arguments: List<(Text, Text)>) -> Step { step("stamp", ["/etc/release"], arguments) }

const site = Step { name: "site", changes: :daily, files: [("public", "/srv/www")] }

fn refusal(only: Step) -> Text {
  _ = Recipe.of(project_of([only])) catch problem { return "{problem}" }
  "accepted"
}

test "an argument's name follows the rules for a variable's" {
  name = each("1X", "A-B", "", "A B", "A=B", "A\nRUN b", "É")
  expect refusal(stamp([(name, "dev")]))
    == "in step \"stamp\", the argument \"{name}\" needs a name of letters, digits and underscores "
      + "that doesn't begin with a digit"

  expect refusal(stamp([("_a1", "dev"), ("_A1", "")])) == "accepted"
}

test "a step has each name once, among its arguments and variables" {
  expect refusal(stamp([("VERSION", "dev"), ("NOTE", ""), ("VERSION", each("dev", "other"))]))
    == `in step "stamp", the argument "VERSION" is taken twice`

  expect refusal(Step { ..stamp([("VERSION", "dev")]), environment: [("VERSION", "dev")] })
    == `in step "stamp", the argument "VERSION" is also one of the step's variables`
}

test "a default has no line break and no zero byte" {
  expect refusal(stamp([("NOTE", each("a\nb", "a\n", "a\rb", "\0"))]))
    == `in step "stamp", the argument "NOTE" has a line break or a zero byte in its default`
}

test "a bad argument is refused even with no commands, as a bad variable is" {
  expect Recipe.of(project_of([Step { ..site, arguments: [("1X", "")] }])) fails Problem {
    place: :step("site"),
    reason: :bad_argument("1X", :bad_name),
  }
}
