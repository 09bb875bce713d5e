// Writes a staged Dockerfile from steps that declare what they read and write. Stable work goes
// first, so that it stays cached, and build tools stay out of the final image.
//
//     built = recipe.Recipe.of(project)   // This fails with a Problem that says where and why.
//     io.save("Dockerfile", built.dockerfile())
//     slow = built.repeated_by("go.mod")  // The steps that a change to this file would repeat.

pub module

must only panic explicitly

import ./src/argument { aliases_for }
import ./src/declared
import ./src/instructions { recipe_text }
import ./src/layout { lay_out }
import ./src/location { Location }
import ./src/plan { Plan }
import ./src/problem
import ./src/repeats { must_repeat, repeated_tasks }

pub type Project = declared.Project
pub type Builder = declared.Builder
pub type Step = declared.Step
pub type Frequency = declared.Frequency
pub type Launch = declared.Launch
pub type Problem = problem.Problem
pub type Place = problem.Place
pub type Reason = problem.Reason
pub type PathFault = location.PathFault
pub type ArgumentFault = problem.ArgumentFault

// A project whose steps have been put in order and divided between the stages.
pub type Recipe { plan: Plan }

pub fn Recipe.of(project: Project) -> Recipe fails Problem {
  claim if succeeds { result.plan.is_for(project) }

  Recipe { plan: Plan.of(project) }
}

// The recipe's text. The same project always gives the same text.
pub fn Recipe.dockerfile(self) -> Text {
  arguments = @plan.tasks.flat_map(placed => placed.task.arguments_in_use())
  recipe_text(lay_out(@plan), aliases_for(arguments))
}

// The names of the steps that run in any builder, in order and once each.
pub fn Recipe.build_steps(self) -> List<Text> {
  @plan.tasks.filter(placed => placed.is_in_build()).map(placed => placed.task.name)
}

// The names of the steps that one builder runs, in order. With no name, it's the main builder.
pub fn Recipe.steps_in(self, builder: Str? = none) -> List<Text> fails Problem {
  index = @plan.builder_named(builder)
  @plan.tasks.filter(placed => placed.runs_in(index)).map(placed => placed.task.name)
}

// The names of the steps that run in the final stage, in order. A step may run in both.
pub fn Recipe.final_steps(self) -> List<Text> {
  @plan.tasks.filter(placed => placed.is_in_final).map(placed => placed.task.name)
}

// The paths that are copied from the builders to the final stage, in order.
pub fn Recipe.copied_paths(self) -> List<Text> {
  @plan.transfers.map(transfer => "{transfer.path.path()}")
}

// The paths that are copied into one builder from the others, in order. With no name, it's the main
// builder.
pub fn Recipe.paths_copied_into(self, builder: Str? = none) -> List<Text> fails Problem {
  @plan.handovers[@plan.builder_named(builder)].map(handover => "{handover.transfer.path.path()}")
}

// The names of the steps that run again if this file is changed, added or removed, in order. The
// path is relative to the build context, and a folder stands for everything in it. A .dockerignore
// stands for the whole context.
//
// Docker may repeat fewer, if the file is in .dockerignore or the build makes the same bytes again.
pub fn Recipe.repeated_by(self, file: Str) -> List<Text> fails PathFault {
  claim if Location.of_real_file(file) returns changed {
    succeeds and every at, placed in @plan.tasks {
      if must_repeat(@plan, changed, at) { result.has(placed.task.name) }
    }
  }

  is_repeated = repeated_tasks(@plan, Location.of_real_file(file))
  var names = List<Text>()
  for at, placed in @plan.tasks {
    if is_repeated[at] { names.push(placed.task.name) }
  }

  names
}
