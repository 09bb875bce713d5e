import ./examples { project_of, refusal }

const compile = Step { name: "compile", changes: :daily, commands: ["make"] }

test "paths are resolved from the step's directory, and copied files count as written" {
  task = Task.read(Step {
    ..compile,
    directory: "/src",
    files: [("a.c", "a.c")],
    reads: ["."],
    writes: ["../out"],
  })

  expect task.reads.map(path => "{path.path()}") == ["/src"]
  expect task.writes.map(path => "{path.path()}") == ["/src/a.c", "/out"]
}

test "a task touches its directory and the folders above it, but not all that's in it" {
  task = Task.read(Step { ..compile, directory: "/app/src" })
  expect task.touches(Location.absolute(each("/app", "/app/src")))
  expect not task.touches(Location.absolute(each("/app/src/a.c", "/app/lib", "/etc/passwd")))
}

test "a task that isn't root's touches the account files" {
  task = Task.read(Step { ..compile, user: each("app", "1000:1000", "root:staff") })
  expect task.touches(Location.absolute(each("/etc/passwd", "/etc/group", "/etc")))
  expect not task.touches(Location.absolute("/etc/hosts"))
}

test "a refusal says where and why" {
  expect refusal(project_of([Step { ..compile, reads: ["/src/../.."] }]))
    == `in step "compile", the path "/src/../.." climbs above the top folder`
}

test "a step needs a name of its own, on one line" {
  expect Task.read(Step { ..compile, name: each("", " ", "a\nRUN b") }) fails Problem {
    reason: :bad_name,
    ..,
  }

  expect read_tasks([compile, compile]) fails Problem { reason: :repeated_name, .. }
}

test "a user is a name or a number, with at most one group" {
  expect Task.read(Step {
    ..compile,
    user: each("", "a b", "a:", ":b", "a:b:c", "$USER", "--x"),
  }) fails Problem { reason: :bad_user(_), .. }
}

test "a variable has a name that a shell accepts, and is set once" {
  expect Task.read(Step {
    ..compile,
    environment: [(each("", "1A", "A B", "A=B", "A;b"), "x")],
  }) fails Problem { reason: :bad_variable(_), .. }

  expect Task.read(Step { ..compile, environment: [("A", "x"), ("A", "y")] }) fails Problem {
    reason: :bad_variable("A"),
    ..,
  }

  expect refusal(project_of([Step { ..compile, environment: [("_a1", "two\nlines")] }]))
    == "accepted"
}

expect Task.read(Step { ..compile, commands: [] }) fails Problem { reason: :nothing_to_do, .. }
expect Task.read(Step { ..compile, commands: ["a\0"] }) fails Problem { reason: :bad_command, .. }

expect Task.read(Step { ..compile, directory: "src" }) fails Problem {
  reason: :bad_path("src", :not_absolute),
  ..,
}

expect Task.read(Step { ..compile, files: [("../key", "/key")] }) fails Problem {
  reason: :bad_path("../key", :above_top),
  ..,
}
