import ./declared { Step }
import ./examples { step }
import ./task { read_tasks }

fn ordered(steps: [Step]) -> Text {
  running_order(read_tasks(steps)).map(index => steps[index].name).join(" ")
}

test "dependencies are fetched before the sources are copied" {
  steps = [
    step("sources", :every_build, writes: ["/src/cmd"]),
    step("manifest", :weekly, writes: ["/src/go.mod"]),
    step("fetch", :rarely, ["/src/go.mod"], ["/go/pkg"]),
    step("compile", :rarely, ["/src", "/go/pkg"], ["/app"]),
    step("certificates", :monthly, writes: ["/etc/ssl"]),
  ]

  expect ordered(steps) == "certificates manifest fetch sources compile"
}

test "a supplier that's listed late is moved ahead" {
  compile = step("compile", :rarely, ["/src"], ["/src/out"])
  expect ordered([compile, step("sources", :daily, writes: ["/src/a.c"])]) == "sources compile"
}

test "overlapping writers keep their order" {
  later = step("later", :rarely, writes: [each("/app", "/app/a", "/app/a/b")])
  expect ordered([step("earlier", :daily, writes: ["/app/a"]), later]) == "earlier later"
}

test "an input isn't overwritten before it's read" {
  steps = [
    step("first", :rarely, writes: ["/conf"]),
    step("reader", :daily, ["/conf"]),
    step("second", :rarely, writes: ["/conf"]),
  ]

  expect ordered(steps) == "first reader second"
}

test "steps that edit one file in place keep their order" {
  ann = step("ann", :daily, ["/etc/passwd"], ["/etc/passwd"])
  expect ordered([ann, Step { ..ann, name: "bob", changes: :rarely }]) == "ann bob"
}

test "a step that reads its own files doesn't wait for the rest of their folder" {
  fetch = Step { ..step("fetch", :weekly, ["/src"]), files: [("go.mod", "/src/go.mod")] }
  expect ordered([fetch, step("sources", :rarely, writes: ["/src"])]) == "fetch sources"
}

test "a step stays after those that make its user and its directory" {
  setup = step("setup", :daily, writes: [each("/etc/passwd", "/home")])
  work = Step { ..step("work", :rarely), user: "app", directory: "/home/app" }
  expect ordered([setup, work]) == "setup work"
}

test "steps that supply each other are refused" {
  expect ordered([
    step("hen", :daily, ["/a"], ["/b"]),
    step("egg", :daily, ["/b"], ["/a"]),
  ]) fails Problem { place: :project, reason: :cycle(["hen", "egg"]) }
}

test "a late supplier that would also overwrite its reader's output is refused" {
  compile = step("compile", :rarely, ["/src"], ["/src/out"])
  expect ordered([compile, step("sources", :daily, writes: ["/src"])]) fails Problem {
    reason: :cycle(_),
    ..,
  }
}
