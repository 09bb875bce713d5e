import ./declared { Step }
import ./examples { copying, step }
import ./task { read_tasks }

type Placement = build | both | final

fn placements(steps: [Step]) -> List<Placement> {
  build_only = [Location.absolute("/src"), Location.absolute("/usr/bin/cc")]
  place(read_tasks(steps), build_only).map(placed => {
    if not placed.is_in_final { :build } else if placed.is_in_build() { :both } else { :final }
  })
}

test "a step that touches a marked path in any way runs only in the build stage" {
  path = each("/src", "/src/a.c", "/usr/bin")
  expect placements([step("reads", :daily, [path])]) == [:build]
  expect placements([step("writes", :daily, writes: [path])]) == [:build]
  expect placements([Step { ..step("works in", :daily), directory: "/src/lib" }]) == [:build]
}

test "other steps run in the final stage, unless they ask for the build image" {
  tidy = step("tidy", :daily, ["/srcs"], ["/usr/bin/tool"])
  expect placements([tidy]) == [:final]
  expect placements([Step { ..tidy, needs_build_image: true }]) == [:build]
}

test "what the build depends on runs in both stages, however indirectly" {
  steps = [
    step("keys", :rarely, writes: ["/etc/apt"]),
    step("library", :rarely, ["/etc/apt"], ["/usr/lib/libpq.so"]),
    step("fonts", :rarely, writes: ["/usr/share/fonts"]),
    step("compile", :daily, ["/src", "/usr/lib"], ["/app"]),
    step("warm up", :daily, ["/app"], ["/var/cache"]),
  ]

  expect placements(steps) == [:both, :both, :final, :build, :final]
}

test "files that the build replaces aren't copied to the final stage first" {
  bundle = step("bundle", :daily, ["/src"], ["/app"])
  expect placements([copying("site", [("site", "/app/site")]), bundle]) == [:build, :build]
  expect placements([copying("site", [("site", "/app")]), Step { ..bundle, writes: ["/app/dist"] }])
    == [:both, :build]
}
