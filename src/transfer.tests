import ./declared { Step }
import ./examples { built, step }
import ./placement { place }
import ./task { read_tasks }

// Shows each transfer as its path, the step that it follows, and then what's left out of it (-) and
// what's cleared for it (!).
fn transfers(steps: [Step]) -> List<Text> {
  build_only = [Location.absolute("/src"), Location.absolute("/lib/cache")]
  tasks = place(read_tasks(steps), build_only)
  var lines = List<Text>()
  for transfer in derive_transfers(tasks, build_only) {
    var line = "{transfer.path.path()} after {steps[transfer.after].name}"
    for path in transfer.exclusions(build_only) { line.add(" -{path.path()}") }
    for path in transfer.cleared { line.add(" !{path.path()}") }
    lines.push(line)
  }

  lines
}

test "what the build writes is copied, unless it's marked" {
  expect transfers([built("compile", ["/src/obj", "/app", "/lib/cache/x", "/doc"])])
    == ["/app after compile", "/doc after compile"]
}

test "a marked path inside a copy is left out" {
  expect transfers([built("install", ["/lib"])]) == ["/lib after install -/lib/cache"]
}

test "overlapping outputs are copied once, after the last is written" {
  (first, second) = each(("/app", "/app"), ("/app", "/app/modules"), ("/app/modules", "/app"))
  steps = [built("install", [first]), built("other", ["/doc"]), built("prune", [second])]
  expect transfers(steps) == ["/doc after other", "/app after prune"]
}

test "a step in the final stage gets the version that it was listed after" {
  steps = [built("draft", ["/app"]), step("index", :daily, ["/app/a"]), built("redo", ["/app/a"])]
  expect transfers(steps) == ["/app after draft", "/app/a after redo !/app/a"]
}

test "only what the final stage wrote itself is cleared for a copy" {
  steps = [step("seed", :daily, writes: ["/app/data", "/doc"]), built("bundle", ["/app"])]
  expect transfers(steps) == ["/app after bundle !/app/data"]
}
