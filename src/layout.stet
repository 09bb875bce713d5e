// Divides a plan's work among the stages of a Dockerfile.
//
// A COPY sees only how a stage ended. So the build stage is cut wherever something is copied from
// it, and carries on in a new stage that starts from the old one, which costs nothing.
part layout_rules, proofs/layout

import ./location { Location, compared_by_names }
import ./placement { Placed }
import ./plan { Plan }
import ./stage { Stage, StageName, Work, directory_of }
import ./task { Task }
import ./transfer { Transfer, is_marked }

const empty_folder: Location = Location.root().follow(".recipe-empty") else panic("it's a name")

// Returns the stages in the order that they're written, which ends with the final one.
pub fn lay_out(plan: Plan) -> List<Stage> {
  claim result is [.., last] and is_final_stage(plan, last)
  claim result is [.., last]
    and copies_from_the_right_stages(plan, result[..result.size - 1], last.work)
  claim result is [.., last] and skips_no_build_task(plan, last.work)
  claim have_different_names(result)

  var stages = List<Stage>(), final = List<Work>(), part = 1
  var build = Stage { base: :image(plan.builders[0].image), name: :build(part) }
  for at, placed in plan.tasks {
    invariant 1 <= part <= at + 1 and build.name == :build(part) and come_before(stages, part)
    invariant history_of(plan, stages, build) == build_work(plan.tasks[..at])
    invariant copies_from_the_right_stages(plan, stages, final)
    invariant if build.work.is_empty() { are_followed_by_transfers(plan, at) }
    invariant tasks_in(final) == final_tasks(plan.tasks[..at])
    invariant has_transfers_before(plan, final, at) and is_in_place(plan, final)

    prove plan.tasks[..at + 1] == plan.tasks[..at] + [placed]
    if placed.placement.is_in_build { build.work.push(:step(placed.task)) }
    if placed.placement.is_in_final { final.push(:step(placed.task)) }
    if not plan.transfers.any(transfer => transfer.after == at) { continue }

    source = end_part(edit stages, build, part, plan, at)
    final.push(:comment("Built by {placed.task.name}"))
    add_transfers(edit final, plan, at, source)

    build = Stage { base: :stage(:build(part)), name: :build(part + 1) }
    part += 1
  }

  prove if plan.transfers.last() is some(last) { last.after < plan.tasks.size }
  prove transfers_in(final) == plan.transfers

  if not build.work.is_empty() {
    end_last_part(edit stages, build, plan)
    final.push(
      :comment("This copies nothing, but keeps {StageName.build(part)} from being skipped")
    )
    final.push(:unpacking(:build(part), empty_folder))
  }

  final.push(:launch(plan.launch_setting, plan.launch_command))
  stages.push(Stage { base: :image(plan.run_image), name: :final, work: final })
  stages
}

// Ends a part of the build stage after the task at `at`, and returns the stage to copy from.
//
// That's a branch without the marked paths, if the copies would include any. Removing those from
// the final stage would be too late, since its layers would still have them.
fn end_part(
  edit stages: List<Stage>,
  take build: Stage,
  part: Int,
  plan: Plan,
  at: Int,
) -> StageName {
  proved require build.name == :build(part) and come_before(stages, part)
  proved require 0 <= at < plan.tasks.size
  proved require history_of(plan, stages, build) == build_work(plan.tasks[..at + 1])

  claim keeps_histories(plan, old stages, stages) and come_before(stages, part + 1)
  claim history(plan, stages, :build(part)) == build_work(plan.tasks[..at + 1])
  claim every transfer in plan.transfers {
    if transfer.after == at {
      history(plan, stages, result) is some(done) and is_source_of(plan, done, transfer)
    }
  }

  exclusions = plan.transfers
    .filter(transfer => transfer.after == at)
    .flat_map(transfer => transfer.exclusions(plan.build_only))
  prove every path in exclusions { plan.build_only.has(path) }
  prove every transfer in plan.transfers {
    every marked in plan.build_only {
      if transfer.after == at and transfer.path.contains(marked) { exclusions.has(marked) }
    }
  }

  proof new_stage(plan, stages, build)
  stages.push(build)
  if exclusions.is_empty() { return :build(part) }

  trimmed = Stage {
    base: :stage(:build(part)),
    name: :trimmed(part),
    work: [:comment("Leave out what's for building only"), :removal(exclusions)],
  }

  proof new_stage(plan, stages, trimmed)
  stages.push(trimmed)
  :trimmed(part)
}

// BuildKit skips a stage that nothing is copied from, so tests at the end would never run.
fn end_last_part(edit stages: List<Stage>, take build: Stage, plan: Plan) {
  proved require every stage in stages { stage.name != build.name }
  proved require history_of(plan, stages, build) == build_work(plan.tasks)

  claim keeps_histories(plan, old stages, stages)
  claim stages is [.., last] and stages == old stages + [last] and last.name == (old build).name
  claim history(plan, stages, (old build).name) is some(done)
    and ends_with_empty_folder(plan, done, empty_folder)

  build.work.push(:comment("An empty folder for the final stage to copy"))
  if plan.tasks.any(may_fill_empty_folder) { build.work.push(:removal([empty_folder])) }
  build.work.push(:new_folder(empty_folder))
  stages.push(build)
}

// Whatever a task left there would be copied to the top of the final image, marked or not.
fn may_fill_empty_folder(placed: Placed) -> Bool {
  placed.placement.is_in_build
    and (placed.task.writes_to(empty_folder)
      or empty_folder.contains(placed.task.setting.directory))
}

fn add_transfers(edit final: List<Work>, plan: Plan, at: Int, source: StageName) {
  proved require 0 <= at < plan.tasks.size and tasks_in(final) == final_tasks(plan.tasks[..at + 1])
  proved require has_transfers_before(plan, final, at) and is_in_place(plan, final)

  claim tasks_in(final) == tasks_in(old final)
    and only_adds_transfers(plan, old final, final, at, source)
  claim has_transfers_before(plan, final, at + 1) and is_in_place(plan, final)

  for index, transfer in plan.transfers {
    invariant transfers_in(final).is_prefix_of(plan.transfers)
    invariant every other_index, other in plan.transfers {
      (other_index < transfers_in(final).size)
        == (other.after < at or (other.after == at and other_index < index))
    }

    if transfer.after == at {
      prove transfers_in(final) == plan.transfers[..index]
      stale = transfer.stale_paths(plan.tasks, plan.transfers[..index])
      final.push(:transfer(stale, source, transfer))
    }
  }
}
