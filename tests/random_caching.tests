// Builds random projects twice in the toy Docker, with a change between, to see what's repeated.
import recipe { Project, Recipe, Step }
import ./listing { working_order }
import ./model { docker_build }
import ./random_projects {
  argument_names, context_files, project_in_any_order, random_given, random_project, respelled,
  with_arguments, with_builders,
}

fn check_repeats(project: Project, seed: Int) {
  planned = Recipe.of(respelled(project, seed))
  text = planned.dockerfile()
  cache = Set.of(docker_build(project, text).layers.map(layer => layer.key))
  var missed_for_any = Set<Text>()
  for file in context_files {
    missed = docker_build(project, text, file).layers.filter(layer => not cache.has(layer.key))
    expect Set.of(planned.repeated_by(file)) == Set.of(missed.map(layer => layer.step))
    missed_for_any.extend(missed.map(layer => layer.step))
  }

  // It can hide any of them from Docker, or stop hiding it.
  expect Set.of(planned.repeated_by(".dockerignore")) == missed_for_any
}

test "the steps that a file is said to repeat are those that miss the cache" {
  for seed in 3000..4000 {
    check_repeats(random_project(seed), seed)

    project = project_in_any_order(seed)
    if working_order(project.steps) is some(in_order) and in_order != project.steps {
      check_repeats(project, seed)
    }
  }
}

test "with several builders too, the steps that are said to repeat are those that miss the cache" {
  for seed in 4000..5000 {
    check_repeats(with_builders(random_project(seed), seed), seed)
  }
}

// All that a caller can ask, apart from the text.
fn answers_for(project: Project) -> List<List<Text>> {
  planned = Recipe.of(project)
  var answers: List<List<Text>> = [
    planned.final_steps(),
    planned.build_steps(),
    planned.copied_paths(),
    planned.steps_in(),
    planned.paths_copied_into(),
  ]
  for builder in project.builders {
    answers += [planned.steps_in(builder.name), planned.paths_copied_into(builder.name)]
  }

  answers + context_files.map(file => planned.repeated_by(file))
}

test "arguments change neither the order, nor where a step runs, nor what a file repeats" {
  for seed in 5000..5500 {
    plain = with_builders(random_project(seed), seed)
    expect answers_for(with_arguments(plain, seed)) == answers_for(plain)
    check_repeats(with_arguments(plain, seed), seed)
  }
}

// With nothing marked and no builder named, the final stage runs every step in the one order.
fn running_order(project: Project) -> List<Text> {
  steps = project.steps.map(step => Step { ..step, builder: none, needs_build_image: false })
  Recipe.of(Project { ..project, steps, build_only: [] }).final_steps()
}

test "another value repeats the steps that take it, and none before the first of them" {
  var spared_count = 0
  for seed in 6000..7000 {
    project = with_arguments(with_builders(random_project(seed), seed), seed)
    (text, order) = (Recipe.of(project).dockerfile(), running_order(project))
    given = random_given(seed)
    cache = Set.of(docker_build(project, text, given: given).layers.map(layer => layer.key))
    for name in argument_names {
      var changed = copy given
      changed[name] = "another"

      takers = project.steps
        .filter(step => not step.commands.is_empty() and step.arguments.any(own => own.0 == name))
        .map(step => step.name)
      earlier = order[..order.find_where(own => takers.has(own)) else order.size]
      for layer in docker_build(project, text, given: changed).layers {
        if takers.has(layer.step) and layer.script is not none { expect not cache.has(layer.key) }
        if earlier.has(layer.step) { expect cache.has(layer.key) }
      }

      if not takers.is_empty() { spared_count += earlier.size }
    }
  }

  expect spared_count >= 1000
}
