// Works out a project's order, and what each builder does, from the rules in README.md and
// NOTES.md, on plain paths and with none of the package's code.
import recipe { Problem, Project, Recipe, Step }
import ./random_projects {
  outputs, overlap, project_in_any_order, random_project, respelled, target_of, with_builders,
}
import ./toy_docker { is_under }

fn writes_part_of(step: Step, path: Str) -> Bool { outputs(step).any(own => overlap(own, path)) }

fn is_used_by(path: Str, step: Step) -> Bool {
  accounts: List<Text> = if step.user == "root" { [] } else { ["/etc/passwd", "/etc/group"] }
  (step.reads + outputs(step) + accounts).any(own => overlap(own, path))
    or is_under(step.directory, path)
}

fn changes_something_for(writer: Step, step: Step) -> Bool {
  outputs(writer).any(path => is_used_by(path, step))
}

// The reads that nothing listed by then provides, not even the step itself.
fn unmet_reads(steps: [Step], at: Int) -> List<Text> {
  step = steps[at]
  step.reads
    .filter(path => not steps[..at].any(earlier => writes_part_of(earlier, path)))
    .filter(path => not step.writes.any(own => is_under(path, own)))
    .filter(path => not outputs(Step { ..step, writes: [] }).any(own => overlap(own, path)))
}

// For each step, the positions of those that have to run before it.
fn waits_of(steps: [Step]) -> List<List<Int>> {
  var waits = List.filled(steps.size, List<Int>())
  for early in 0..steps.size {
    for late in early + 1..steps.size {
      is_supplier = unmet_reads(steps, early).any(path => writes_part_of(steps[late], path))
      if is_supplier {
        waits[early].push(late)
      } else if changes_something_for(steps[late], steps[early]) {
        waits[late].push(early)
      }

      if changes_something_for(steps[early], steps[late]) { waits[late].push(early) }
    }
  }

  waits
}

// Always takes the ready step that ranks lowest, or the first of them. Returns none for a cycle.
fn ordered_by(steps: [Step], rank: fn(Step) -> Int) -> List<Step>? {
  waits = waits_of(steps)
  var order = List<Int>()
  while order.size < steps.size {
    ready = List
      .filled_by(steps.size, at => at)
      .filter(at => not order.has(at) and waits[at].all(other => order.has(other)))
    order.push(try ready.min_by(at => (rank(steps[at]), at)))
  }

  order.map(at => steps[at])
}

// The steps as they're listed, except that each is held back until what it waits for has run.
pub fn working_order(steps: [Step]) -> List<Step>? { ordered_by(steps, _ => 0) }

test "steps that are listed in a working order are never held back" {
  for seed in 0..1000 {
    steps = random_project(seed).steps
    expect working_order(steps) == steps
  }
}

test "each stage takes the most stable step that's ready, and only a real cycle is refused" {
  var moved_count = 0, cycle_count = 0
  for seed in 0..3000 {
    project = project_in_any_order(seed)
    expected = ordered_by(project.steps, step => Int(step.changes))
    planned = Recipe.of(respelled(project, seed)) catch problem {
      Problem { place: :project, reason: :cycle(names) } = problem else panic("{problem}")
      cycle = names.filter_map(name => project.steps.find_where(step => step.name == name))
      waits = waits_of(project.steps)
      expect expected is none and cycle.size >= 2 and Set.of(cycle).size == names.size
      for at, step in cycle { expect waits[step].has(cycle[(at + 1) % cycle.size]) }
      cycle_count += 1
      continue
    }

    names = (expected else panic("seed {seed} has a cycle")).map(step => step.name)
    (build, final) = (planned.build_steps(), planned.final_steps())
    expect build == names.filter(name => build.has(name))
    expect final == names.filter(name => final.has(name))
    expect Set.of(build + final) == Set.of(names)
    if working_order(project.steps) != project.steps { moved_count += 1 }
  }

  expect moved_count >= 200 and cycle_count >= 200
}

// A step, and where it runs. The main builder is none.
data Run { step: Step, builders: List<Text?>, is_in_final: Bool }

fn runs_of(project: Project, in_order: [Step]) -> List<Run> {
  var later = List<Run>()
  for _, step in reverse in_order {
    uses_mark = project.build_only.any(marked => is_used_by(marked, step))
    has_commands = not step.commands.is_empty()
    var builders =
      later.filter(run => changes_something_for(step, run.step)).flat_map(run => run.builders)

    built = later.filter(run => not run.is_in_final).flat_map(run => outputs(run.step))
    is_replaced =
      not has_commands and outputs(step).all(path => built.any(own => is_under(path, own)))
    is_in_final = step.builder is none and not (step.needs_build_image or uses_mark or is_replaced)
    if step.builder is not none or step.needs_build_image or (uses_mark and has_commands) {
      builders = [step.builder]
    }

    if builders.is_empty() and not is_in_final { builders = [none] }
    later.insert(0, Run { step, builders, is_in_final })
  }

  later
}

// An output from elsewhere is copied for the builder's first later step that uses it, unless an
// output that contains it is written first.
fn copies_into(builder: Text?, runs: [Run]) -> List<Text> {
  var copies = List<(Int, Text)>()
  for at, run in runs {
    if run.builders.has(builder) or run.builders.is_empty() { continue }

    own = outputs(Step { ..run.step, writes: [] }) + run.step.writes
    later = runs[at + 1..]
    for path in Set.of(own) {
      wait = later.find_where(other => other.builders.has(builder) and is_used_by(path, other.step))
        else continue
      newer =
        own.filter(other => other != path) + later[..wait].flat_map(other => outputs(other.step))
      if not newer.any(other => is_under(path, other)) { copies.push((at + wait, path)) }
    }
  }

  copies.sorted_by(pair => pair.0).map(pair => pair.1)
}

test "each builder runs just the steps that it should, and is given just the outputs that they use" {
  for seed in 0..3000 {
    project = with_builders(project_in_any_order(seed), seed)
    in_order = ordered_by(project.steps, step => Int(step.changes)) else continue
    runs = runs_of(project, in_order)
    planned = Recipe.of(respelled(project, seed))
    expect planned.final_steps() == runs.filter(run => run.is_in_final).map(run => run.step.name)
    expect planned.build_steps()
      == runs.filter(run => not run.builders.is_empty()).map(run => run.step.name)

    names: List<Text?> = [none] + project.builders.map(builder => some(builder.name))
    for name in names {
      expect planned.steps_in(name)
        == runs.filter(run => run.builders.has(name)).map(run => run.step.name)
      expect planned.paths_copied_into(name) == copies_into(name, runs)
    }
  }
}
