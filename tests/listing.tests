// Works out a project's order from the rules in README.md and NOTES.md, on plain paths and with
// none of the package's code.
import recipe { Problem, Recipe, Step }
import ./random_projects {
  outputs, overlap, project_in_any_order, random_project, respelled, target_of,
}
import ./toy_docker { is_under }

fn writes_part_of(step: Step, path: Str) -> Bool { outputs(step).any(own => overlap(own, path)) }

fn changes_something_for(writer: Step, step: Step) -> Bool {
  accounts: List<Text> = if step.user == "root" { [] } else { ["/etc/passwd", "/etc/group"] }
  (step.reads + outputs(step) + accounts).any(path => writes_part_of(writer, path))
    or outputs(writer).any(path => is_under(step.directory, path))
}

// The reads that nothing listed by then provides, not even the step itself.
fn unmet_reads(steps: [Step], at: Int) -> List<Text> {
  step = steps[at]
  step.reads
    .filter(path => not steps[..at].any(earlier => writes_part_of(earlier, path)))
    .filter(path => not step.writes.any(own => is_under(path, own)))
    .filter(path => not outputs(Step { ..step, writes: [] }).any(own => overlap(own, path)))
}

// For each step, the positions of those that have to run before it.
fn waits_of(steps: [Step]) -> List<List<Int>> {
  var waits = List.filled(steps.size, List<Int>())
  for early in 0..steps.size {
    for late in early + 1..steps.size {
      is_supplier = unmet_reads(steps, early).any(path => writes_part_of(steps[late], path))
      if is_supplier {
        waits[early].push(late)
      } else if changes_something_for(steps[late], steps[early]) {
        waits[late].push(early)
      }

      if changes_something_for(steps[early], steps[late]) { waits[late].push(early) }
    }
  }

  waits
}

// Always takes the ready step that ranks lowest, or the first of them. Returns none for a cycle.
fn ordered_by(steps: [Step], rank: fn(Step) -> Int) -> List<Step>? {
  waits = waits_of(steps)
  var order = List<Int>()
  while order.size < steps.size {
    ready = List
      .filled_by(steps.size, at => at)
      .filter(at => not order.has(at) and waits[at].all(other => order.has(other)))
    order.push(try ready.min_by(at => (rank(steps[at]), at)))
  }

  order.map(at => steps[at])
}

// The steps as they're listed, except that each is held back until what it waits for has run.
pub fn working_order(steps: [Step]) -> List<Step>? { ordered_by(steps, _ => 0) }

test "steps that are listed in a working order are never held back" {
  for seed in 0..1000 {
    steps = random_project(seed).steps
    expect working_order(steps) == steps
  }
}

test "each stage takes the most stable step that's ready, and only a real cycle is refused" {
  var moved_count = 0, cycle_count = 0
  for seed in 0..3000 {
    project = project_in_any_order(seed)
    expected = ordered_by(project.steps, step => Int(step.changes))
    planned = Recipe.of(respelled(project, seed)) catch problem {
      Problem { place: :project, reason: :cycle(names) } = problem else panic("{problem}")
      cycle = names.filter_map(name => project.steps.find_where(step => step.name == name))
      waits = waits_of(project.steps)
      expect expected is none and cycle.size >= 2 and Set.of(cycle).size == names.size
      for at, step in cycle { expect waits[step].has(cycle[(at + 1) % cycle.size]) }
      cycle_count += 1
      continue
    }

    names = (expected else panic("seed {seed} has a cycle")).map(step => step.name)
    (build, final) = (planned.build_steps(), planned.final_steps())
    expect build == names.filter(name => build.has(name))
    expect final == names.filter(name => final.has(name))
    expect Set.of(build + final) == Set.of(names)
    if working_order(project.steps) != project.steps { moved_count += 1 }
  }

  expect moved_count >= 200 and cycle_count >= 200
}
