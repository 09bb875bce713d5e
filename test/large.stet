// Plans 2,000 steps, which is far more than Docker's limit of about 127 layers allows in an image.
import recipe { Builder, Frequency, Launch, Project, Recipe, Step }

const count = 2000

fn step(index: Int, reads: List<Text>, writes: List<Text>) -> Step {
  changes = Frequency.all[index % Frequency.all.size]
  Step {
    name: "{index}",
    changes,
    files: [("{index}", "/in/{index}")],
    commands: ["make"],
    reads,
    writes,
  }
}

// Deals the steps out to this many builders, in turn.
fn spread(take steps: List<Step>, builder_count: Int) -> List<Step> {
  for at, edit own in steps { own.builder = "{at % builder_count}" }
  steps
}

// Gives each step an argument, which has this many different defaults among them.
fn stamped(take steps: List<Step>, default_count: Int) -> List<Step> {
  for at, edit own in steps { own.arguments = [("VERSION", "{at % default_count}")] }
  steps
}

fn check(shape: Str, steps: List<Step>, fewest_repeated: Int) {
  names = Set.of(steps.filter_map(own => own.builder)).keys()
  start = Clock.monotonic()
  planned = Recipe.of(Project {
    build_image: "gcc",
    builders: names.map(name => Builder { name, image: "node", setup: ["corepack enable"] }),
    run_image: "debian",
    build_only: ["/src"],
    steps,
    launch: Launch { user: "nobody" },
  })

  if planned.dockerfile().count(`make"]`) < count { panic("{shape}: a step is missing") }
  if planned.repeated_by("0").size < fewest_repeated { panic("{shape}: too few steps repeat") }
  Console.print("{shape}: {Clock.monotonic() - start}")
}

fn main() {
  check("independent", List.filled_by(count, n => step(n, ["/src"], ["/out/{n}"])), count)
  check("all overlapping", List.filled_by(count, n => step(n, ["/src"], ["/out"])), count)
  check(
    "a chain listed backward",
    List.filled_by(count, n => step(n, ["/out/{n + 1}"], ["/out/{n}"])),
    1,
  )

  alternating =
    List.filled_by(count, n => step(n, [if n % 2 == 0 { "/src" } else { "/out" }], ["/out"]))
  check("alternating stages", alternating, count)

  check("back and forth between two builders", spread(alternating, 2), count)
  check("a builder for each step", spread(alternating, count), count)

  separate = List.filled_by(count, n => step(n, [], ["/out/{n}"]))
  check("ten independent builders", spread(separate, 10), count / 10)
  check("an independent builder for each step", spread(separate, count), 1)

  gathering =
    List.filled_by(count, n => step(n, [if n == 0 { "/src" } else { "/out" }], ["/out/{n}"]))
  check("ten builders that use every output", spread(gathering, 10), count)

  // Half of the steps name no builder, and run in each of the others'.
  common = List.filled_by(count / 2, n => step(count + n, [], ["/out/common/{n}"]))
  check("shared by fifty builders", common + spread(gathering[..count / 2], 50), count / 2)

  check("one argument for all", stamped(alternating, 1), count)
  check("a default for each step", stamped(alternating, count), count)
  check("a default for each step, in one builder", stamped(spread(separate, 1), count), count)
}
