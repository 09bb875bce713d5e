// Plans 2,000 steps, which is far more than Docker's limit of about 127 layers allows in an image.
import recipe { Frequency, Launch, Project, Recipe, Step }

const count = 2000

fn step(index: Int, reads: List<Text>, writes: List<Text>) -> Step {
  changes = Frequency.all[index % Frequency.all.size]
  Step {
    name: "{index}",
    changes,
    files: [("{index}", "/in/{index}")],
    commands: ["make"],
    reads,
    writes,
  }
}

fn check(shape: Str, steps: List<Step>, fewest_repeated: Int) {
  start = Clock.monotonic()
  planned = Recipe.of(Project {
    build_image: "gcc",
    run_image: "debian",
    build_only: ["/src"],
    steps,
    launch: Launch { user: "nobody" },
  })

  if planned.dockerfile().count(`"make"`) < count { panic("{shape}: a step is missing") }
  if planned.repeated_by("0").size < fewest_repeated { panic("{shape}: too few steps repeat") }
  Console.print("{shape}: {Clock.monotonic() - start}")
}

fn main() {
  check("independent", List.filled_by(count, n => step(n, ["/src"], ["/out/{n}"])), count)
  check("all overlapping", List.filled_by(count, n => step(n, ["/src"], ["/out"])), count)
  check(
    "a chain listed backward",
    List.filled_by(count, n => step(n, ["/out/{n + 1}"], ["/out/{n}"])),
    1,
  )

  alternating =
    List.filled_by(count, n => step(n, [if n % 2 == 0 { "/src" } else { "/out" }], ["/out"]))
  check("alternating stages", alternating, count)
}
