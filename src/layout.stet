// Divides a plan's work among the stages of a Dockerfile.
//
// A COPY sees only how a stage ended. So the build stage is cut wherever something is copied from
// it, and carries on in a new stage that starts from the old one, which costs nothing.
import ./location { Location }
import ./placement { Placed }
import ./plan { Plan }
import ./stage { Stage, StageName, Work }

const empty_folder: Location = Location.root().follow(".recipe-empty") else panic("it's a name")

// Returns the stages in the order that they're written, which ends with the final one.
pub fn lay_out(plan: Plan) -> List<Stage> {
  var stages = List<Stage>(), final = List<Work>(), part = 1
  var build = Stage { base: :image(plan.build_image), name: :build(part) }
  for at, placed in plan.tasks {
    if placed.placement.is_in_build { build.work.push(:step(placed.task)) }
    if placed.placement.is_in_final { final.push(:step(placed.task)) }
    if not plan.transfers.any(transfer => transfer.after == at) { continue }

    stages.push(build)
    source = add_trimmed_stage(edit stages, plan, at, part)
    final.push(:comment("Built by {placed.task.name}"))
    add_transfers(edit final, plan, at, source)

    build = Stage { base: :stage(:build(part)), name: :build(part + 1) }
    part += 1
  }

  // BuildKit skips a stage that nothing is copied from, so tests at the end would never run.
  if not build.work.is_empty() {
    build.work.push(:comment("An empty folder for the final stage to copy"))
    if plan.tasks.any(may_fill_empty_folder) { build.work.push(:removal([empty_folder])) }
    build.work.push(:new_folder(empty_folder))
    final.push(:comment("This copies nothing, but keeps {build.name} from being skipped"))
    final.push(:unpacking(build.name, empty_folder))
    stages.push(build)
  }

  final.push(:launch(plan.launch_setting, plan.launch_command))
  stages.push(Stage { base: :image(plan.run_image), name: :final, work: final })
  stages
}

// Whatever a task left there would be copied to the top of the final image, marked or not.
fn may_fill_empty_folder(placed: Placed) -> Bool {
  placed.placement.is_in_build
    and (placed.task.writes_to(empty_folder)
      or empty_folder.contains(placed.task.setting.directory))
}

// Adds a branch of the build stage without the marked paths that the copies after `at` would
// include, if there are any. Removing those from the final stage would be too late, since its
// layers would still have them. Returns the stage to copy from.
fn add_trimmed_stage(edit stages: List<Stage>, plan: Plan, at: Int, part: Int) -> StageName {
  exclusions = plan.transfers
    .filter(transfer => transfer.after == at)
    .flat_map(transfer => transfer.exclusions(plan.build_only))
  if exclusions.is_empty() { return :build(part) }

  stages.push(Stage {
    base: :stage(:build(part)),
    name: :trimmed(part),
    work: [:comment("Leave out what's for building only"), :removal(exclusions)],
  })

  :trimmed(part)
}

fn add_transfers(edit final: List<Work>, plan: Plan, at: Int, source: StageName) {
  for index, transfer in plan.transfers {
    if transfer.after == at {
      stale = transfer.stale_paths(plan.tasks, plan.transfers[..index])
      final.push(:transfer(stale, source, transfer))
    }
  }
}
