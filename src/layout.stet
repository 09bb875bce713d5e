// Divides a plan's work among the stages of a Dockerfile.
//
// A COPY sees only how a stage ended. So the build stage is cut wherever something is copied from
// it, and carries on in a new stage that starts from the old one, which costs nothing.
part proofs/layout

import ./location { Location }
import ./placement { Placed }
import ./plan { Plan }
import ./stage { Stage, StageName, Work }
import ./task { Task }
import ./transfer { Transfer }

const empty_folder: Location = Location.root().follow(".recipe-empty") else panic("it's a name")

// Returns the stages in the order that they're written, which ends with the final one.
pub fn lay_out(plan: Plan) -> List<Stage> {
  claim result is [.., last] and is_final_stage(plan, last)

  var stages = List<Stage>(), final = List<Work>(), part = 1
  var build = Stage { base: :image(plan.build_image), name: :build(part) }
  for at, placed in plan.tasks {
    invariant tasks_in(final) == final_tasks(plan.tasks[..at])
    invariant has_transfers_before(plan, final, at) and is_in_place(plan, final)

    prove plan.tasks[..at + 1] == plan.tasks[..at] + [placed]
    if placed.placement.is_in_build { build.work.push(:step(placed.task)) }
    if placed.placement.is_in_final { final.push(:step(placed.task)) }
    if not plan.transfers.any(transfer => transfer.after == at) { continue }

    stages.push(build)
    source = add_trimmed_stage(edit stages, plan, at, part)
    final.push(:comment("Built by {placed.task.name}"))
    add_transfers(edit final, plan, at, source)

    build = Stage { base: :stage(:build(part)), name: :build(part + 1) }
    part += 1
  }

  prove if plan.transfers.last() is some(last) { last.after < plan.tasks.size }
  prove transfers_in(final) == plan.transfers

  // BuildKit skips a stage that nothing is copied from, so tests at the end would never run.
  if not build.work.is_empty() {
    build.work.push(:comment("An empty folder for the final stage to copy"))
    if plan.tasks.any(may_fill_empty_folder) { build.work.push(:removal([empty_folder])) }
    build.work.push(:new_folder(empty_folder))
    final.push(:comment("This copies nothing, but keeps {build.name} from being skipped"))
    final.push(:unpacking(build.name, empty_folder))
    stages.push(build)
  }

  final.push(:launch(plan.launch_setting, plan.launch_command))
  stages.push(Stage { base: :image(plan.run_image), name: :final, work: final })
  stages
}

// Whatever a task left there would be copied to the top of the final image, marked or not.
fn may_fill_empty_folder(placed: Placed) -> Bool {
  placed.placement.is_in_build
    and (placed.task.writes_to(empty_folder)
      or empty_folder.contains(placed.task.setting.directory))
}

// Adds a branch of the build stage without the marked paths that the copies after `at` would
// include, if there are any. Removing those from the final stage would be too late, since its
// layers would still have them. Returns the stage to copy from.
fn add_trimmed_stage(edit stages: List<Stage>, plan: Plan, at: Int, part: Int) -> StageName {
  exclusions = plan.transfers
    .filter(transfer => transfer.after == at)
    .flat_map(transfer => transfer.exclusions(plan.build_only))
  if exclusions.is_empty() { return :build(part) }

  stages.push(Stage {
    base: :stage(:build(part)),
    name: :trimmed(part),
    work: [:comment("Leave out what's for building only"), :removal(exclusions)],
  })

  :trimmed(part)
}

fn add_transfers(edit final: List<Work>, plan: Plan, at: Int, source: StageName) {
  proved require 0 <= at < plan.tasks.size and tasks_in(final) == final_tasks(plan.tasks[..at + 1])
  proved require has_transfers_before(plan, final, at) and is_in_place(plan, final)

  claim tasks_in(final) == tasks_in(old final)
  claim has_transfers_before(plan, final, at + 1) and is_in_place(plan, final)

  for index, transfer in plan.transfers {
    invariant tasks_in(final) == tasks_in(old final) and is_in_place(plan, final)
    invariant transfers_in(final).is_prefix_of(plan.transfers)
    invariant every other_index, other in plan.transfers {
      (other_index < transfers_in(final).size)
        == (other.after < at or (other.after == at and other_index < index))
    }

    if transfer.after == at {
      prove transfers_in(final) == plan.transfers[..index]
      stale = transfer.stale_paths(plan.tasks, plan.transfers[..index])
      final.push(:transfer(stale, source, transfer))
    }
  }
}

// It starts from the run image, has the plan's tasks and transfers in their order, and ends with
// the launch.
spec fn is_final_stage(plan: Plan, stage: Stage) -> Bool {
  stage.name == :final
    and stage.base == :image(plan.run_image)
    and tasks_in(stage.work) == final_tasks(plan.tasks)
    and transfers_in(stage.work) == plan.transfers
    and stage.work.last() == :launch(plan.launch_setting, plan.launch_command)
    and is_in_place(plan, stage.work[..stage.work.size - 1])
}

// Each transfer is between the right two tasks, and clears just what the stage had written there.
// The stage removes nothing else, and makes no other folder.
spec fn is_in_place(plan: Plan, work: [Work]) -> Bool {
  last = work.last() else return true
  before = work[..work.size - 1]
  is_in_place(plan, before) and match last {
    :comment(_) | :step(_) | :unpacking(_, _) => true
    :transfer(stale, _, transfer) => 0 <= transfer.after < plan.tasks.size
      and tasks_in(before) == final_tasks(plan.tasks[..transfer.after + 1])
      and transfer.is_cleared_by(stale, plan.tasks, transfers_in(before))
    :removal(_) | :new_folder(_) | :launch(_, _) => false
  }
}

spec fn final_tasks(tasks: [Placed]) -> [Task] {
  tasks.filter(placed => placed.placement.is_in_final).map(placed => placed.task)
}

spec fn tasks_in(all_work: [Work]) -> [Task] {
  all_work.flat_map(work => if work is :step(task) { [task] } else { [] })
}

spec fn transfers_in(all_work: [Work]) -> [Transfer] {
  all_work.flat_map(work => if work is :transfer(_, _, transfer) { [transfer] } else { [] })
}
