import ./declared { Step }
import ./examples { step }
import ./placement { place }
import ./task { Task }

fn task_in(builder: Int, reads: List<Text> = [], writes: List<Text> = []) -> Task {
  Task { ..Task.read(step("any", :daily, reads, writes)), builder }
}

// Shows each copy into the main builder as its path, the positions of the task that it's from and
// the one that it's for, and what's cleared for it (!).
fn handovers(tasks: [Task]) -> List<Text> {
  derive_handovers(place(tasks, []), 0).map(handover => {
    cleared = handover.transfer.cleared.map(path => " !{path.path()}").join("")
    "{handover.transfer.path.path()} from {handover.transfer.after} for {handover.before}{cleared}"
  })
}

test "a whole output is copied once, just before the first task that uses any of it" {
  user = task_in(0, [each("/out", "/out/a", "/")])
  expect handovers([task_in(1, writes: ["/out"]), task_in(0), user, user]) == ["/out from 0 for 2"]
}

test "a task also uses what it writes, its directory and its account" {
  idle = step("user", :daily)
  (path, user) = each(
    ("/out", Step { ..idle, writes: ["/out/a"] }),
    ("/out", Step { ..idle, directory: "/out/a" }),
    ("/etc/passwd", Step { ..idle, user: "app" }),
  )

  expect handovers([task_in(1, writes: [path]), Task { ..Task.read(user), builder: 0 }])
    == ["{path} from 0 for 1"]
}

test "an output isn't copied if it's unused, or was written later or in the same builder" {
  writers = [task_in(1, writes: ["/other"]), task_in(0, writes: ["/out"])]
  expect handovers(writers + [task_in(0, ["/out"]), task_in(1, writes: ["/out"])]) == []
}

test "an older output is never copied over a newer one that contains it" {
  writers = [task_in(1, writes: ["/out/a"]), task_in(each(1, 2), writes: ["/out"])]
  expect handovers(writers + [task_in(0, ["/out/b"]), task_in(0, ["/out/a"])])
    == ["/out from 1 for 2"]
}

test "a newer output inside an older one follows it, when it's needed" {
  writers = [task_in(1, writes: ["/out"]), task_in(each(1, 2), writes: ["/out/a"])]
  expect handovers(writers + [task_in(0, ["/out"])])
    == ["/out from 0 for 2", "/out/a from 1 for 2 !/out/a"]
  expect handovers(writers + [task_in(0, ["/out/b"]), task_in(0, ["/out/a"])])
    == ["/out from 0 for 2", "/out/a from 1 for 3 !/out/a"]
}

test "one task's overlapping outputs are copied as one" {
  [first, second] = each(["/out", "/out/a"], ["/out/a", "/out"])
  expect handovers([task_in(1, writes: [first, second, first]), task_in(0, ["/out/a"])])
    == ["/out from 0 for 1"]
}

test "only what the builder wrote or was given is cleared" {
  tasks = [
    task_in(1, writes: ["/out/given", "/out/unused"]),
    task_in(0, ["/out/given"], ["/out/own", "/doc"]),
    task_in(1, writes: ["/out"]),
    task_in(0, ["/out"]),
  ]

  expect handovers(tasks) == ["/out/given from 0 for 1", "/out from 2 for 3 !/out/given !/out/own"]
}
