// Writes a plan as a Dockerfile.
//
// A COPY sees only how a stage ended. So the build stage is cut wherever something is copied from
// it, and carries on in a new stage that starts from the old one, which costs nothing.
import ./location { Location }
import ./placement { Placed }
import ./plan { Plan }
import ./stage { Stage }

const empty_folder: Location = Location.root().follow(".recipe-empty") else panic("it's a name")

pub fn dockerfile(plan: Plan) -> Text {
  var texts = List<Text>(), build_count = 1
  var build = Stage.new(image_reference(plan.build_image), "build")
  var final = Stage.new(image_reference(plan.run_image), "final")
  for at, placed in plan.tasks {
    if placed.placement.is_in_build { build.add_task(placed.task) }
    if placed.placement.is_in_final { final.add_task(placed.task) }
    if not plan.transfers.any(transfer => transfer.after == at) { continue }

    texts.push(build.text())
    trimmed = trimmed_stage(plan, at, build.name)
    if trimmed is some(stage) { texts.push(stage.text()) }

    final.add_heading("Built by {placed.task.name}")
    add_transfers(edit final, plan, at, trimmed?.name else build.name)

    build_count += 1
    build = Stage.new(build.name, "build-{build_count}")
  }

  // BuildKit skips a stage that nothing is copied from, so tests at the end would never run.
  if not build.is_empty() {
    build.add_heading("An empty folder for the final stage to copy")
    if plan.tasks.any(placed => may_fill_empty_folder(placed)) { build.remove([empty_folder]) }
    build.make_folder(empty_folder)
    texts.push(build.text())
    final.add_heading("This copies nothing, but keeps {build.name} from being skipped")
    final.copy_from(build.name, empty_folder, Location.root())
  }

  texts.push(final.text_with_launch(plan.launch_setting, plan.launch_command))
  texts.join("\n")
}

// Whatever a task left there would be copied to the top of the final image, marked or not.
fn may_fill_empty_folder(placed: Placed) -> Bool {
  placed.placement.is_in_build
    and (placed.task.writes_to(empty_folder)
      or empty_folder.contains(placed.task.setting.directory))
}

// A branch of the build stage without the marked paths that the copies after `at` would include.
// Removing those from the final stage would be too late, since its layers would still have them.
fn trimmed_stage(plan: Plan, at: Int, base: Str) -> Stage? {
  exclusions = plan.transfers
    .filter(transfer => transfer.after == at)
    .flat_map(transfer => transfer.exclusions(plan.build_only))
  if exclusions.is_empty() { return none }

  var stage = Stage.new(base, "{base}-trimmed")
  stage.add_heading("Leave out what's for building only")
  stage.remove(exclusions)
  stage
}

fn add_transfers(edit final: Stage, plan: Plan, at: Int, source: Str) {
  for index, transfer in plan.transfers {
    if transfer.after == at {
      final.remove(transfer.stale_paths(plan.tasks, plan.transfers[..index]))
      final.copy_from(source, transfer.path, transfer.path)
    }
  }
}

// FROM prefers a stage to an image of the same name, so a run image called "build" would bring in
// the whole build stage. Spelling out the default tag rules that out.
fn image_reference(image: Str) -> Text {
  name = image.lower_ascii()
  is_like_a_stage = name == "final" or name == "build" or name.starts_with("build-")
  if is_like_a_stage and not image.has(':') { "{image}:latest" } else { image }
}
