// Divides a plan's work among the stages of a Dockerfile.
//
// A COPY sees only how a stage ended. So a builder is cut wherever something is copied from it, and
// carries on in a new stage that starts from the old one, which costs nothing.
part layout_rules, proofs/layout

import ./handover { Handover }
import ./location { Location, compared_by_names }
import ./placement { Placed }
import ./plan { Plan }
import ./stage { Base, Part, Stage, StageName, Work, directory_of }
import ./task { Task }
import ./transfer { Transfer, is_marked }

const empty_folder: Location = Location.root().follow(".recipe-empty") else panic("it's a name")

// Where a part ends: its builder has run its share of the first `end` tasks.
data Cut { part: Part, end: Int }

// Returns the stages in the order that they're written, which ends with the final one.
pub fn lay_out(plan: Plan) -> List<Stage> {
  claim result is [.., last] and is_final_stage(plan, last)
  claim result is [.., last]
    and copies_from_the_right_stages(plan, result[..result.size - 1], last.work)
  claim result is [.., last]
    and every builder in 0..plan.builders.size { skips_no_task(plan, builder, last.work) }
  claim result is [.., _] and are_given_the_right_copies(plan, result[..result.size - 1])
  claim have_different_names(result)

  var stages = setup_stages(plan), cuts = List<Cut>(), final = List<Work>()
  for at, placed in plan.tasks {
    invariant are_laid_out(plan, stages, cuts, at)
    invariant copies_from_the_right_stages(plan, stages, final)
    invariant tasks_in(final) == final_tasks(plan.tasks[..at])
    invariant has_transfers_before(plan, final, at) and is_in_place(plan, final)

    prove plan.tasks[..at + 1] == plan.tasks[..at] + [placed]
    if placed.placement.is_in_final { final.push(:step(placed.task)) }
    is_shipped = plan.transfers.any(transfer => transfer.after == at)
    if not is_shipped and not is_handed_over(plan, at) { continue }

    part = end_part(edit stages, edit cuts, plan, at)
    if not is_shipped { continue }

    source = trim(edit stages, plan, part, at)
    final.push(:comment("Built by {placed.task.name}"))
    add_transfers(edit final, plan, at, source)
  }

  prove if plan.transfers.last() is some(last) { last.after < plan.tasks.size }
  prove transfers_in(final) == plan.transfers

  for builder in 0..plan.builders.size {
    start = last_cut(cuts, builder)?.end else 0
    if not plan.tasks[start..].any(placed => placed.runs_in(builder)) { continue }

    source = end_last_part(edit stages, cuts, plan, builder)
    final.push(:comment("This copies nothing, but keeps {source} from being skipped"))
    final.push(:unpacking(source, empty_folder))
  }

  final.push(:launch(plan.launch_setting, plan.launch_command))
  stages.push(Stage { base: :image(plan.run_image), name: :final, work: final })
  stages
}

fn setup_stages(plan: Plan) -> List<Stage> {
  var stages = List<Stage>()
  for index, builder in plan.builders {
    if builder.setup.is_empty() or not plan.tasks.any(placed => placed.runs_in(index)) { continue }

    title = builder.name.map(name => "the builder {name}") else "the main builder"
    work: List<Work> = [:comment("Set up {title}"), :setup(builder.setup)]
    stages.push(Stage { base: :image(builder.image), name: :setup(index), work })
  }

  stages
}

// The builder's image, after its setup.
fn origin_of(plan: Plan, builder: Int) -> Base {
  own = plan.builders[builder]
  if own.setup.is_empty() { :image(own.image) } else { :stage(:setup(builder)) }
}

fn is_handed_over(plan: Plan, at: Int) -> Bool {
  plan.handovers.any(own => own.any(handover => handover.transfer.after == at))
}

fn last_cut(cuts: [Cut], builder: Int) -> Cut? {
  cuts.last_where(cut => cut.part.builder == builder)
}

fn next_part(stages: [Stage], builder: Int) -> Part {
  count = stages.count(stage => stage.name is :build(part) and part.builder == builder)
  Part { builder, number: count + 1 }
}

// A stage that carries on from its builder's last cut, as far as the first `end` tasks.
fn stage_for(plan: Plan, cuts: [Cut], part: Part, end: Int) -> Stage {
  (base, start) = if last_cut(cuts, part.builder) is some(cut) {
    (Base.stage(:build(cut.part)), cut.end)
  } else {
    (origin_of(plan, part.builder), 0)
  }

  var work = List<Work>()
  if plan.builders[part.builder].name is some(name) { work.push(:comment("In the builder {name}")) }
  for at in start..end {
    if not plan.tasks[at].runs_in(part.builder) { continue }

    for handover in plan.handovers[part.builder].filter(handover => handover.before == at) {
      add_handover(edit work, plan, cuts, part.builder, handover)
    }

    work.push(:step(plan.tasks[at].task))
  }

  Stage { base, name: :build(part), work }
}

// It's never from a trimmed branch, since marks only guard the final stage.
fn add_handover(edit work: List<Work>, plan: Plan, cuts: [Cut], builder: Int, handover: Handover) {
  transfer = handover.transfer
  cut = cuts.first_where(cut => cut.end == transfer.after + 1)
    else panic("a builder is cut after each task that's copied from")
  work.push(:comment("Built by {plan.tasks[transfer.after].task.name}"))
  work.push(:transfer(handover.stale, origin_of(plan, builder), :build(cut.part), transfer))
}

// Cuts the builder that the task at `at` is copied from, just after that task.
fn end_part(edit stages: List<Stage>, edit cuts: List<Cut>, plan: Plan, at: Int) -> Part {
  builder = plan.tasks[at].home() else panic("only what a builder wrote is copied")
  part = next_part(stages, builder)
  stages.push(stage_for(plan, cuts, part, at + 1))
  cuts.push(Cut { part, end: at + 1 })
  part
}

// Returns the stage for the final one to copy from, given the part that ends at `at`.
//
// That's a branch without the marked paths, if the copies would include any. Removing those from
// the final stage would be too late, since its layers would still have them.
fn trim(edit stages: List<Stage>, plan: Plan, part: Part, at: Int) -> StageName {
  claim keeps_histories(old stages, stages)
  claim every transfer in plan.transfers {
    if transfer.after == at {
      history(stages, result) is some(done) and is_source_of(plan, done, transfer)
    }
  }

  exclusions = plan.transfers
    .filter(transfer => transfer.after == at)
    .flat_map(transfer => transfer.exclusions(plan.build_only))
  prove every path in exclusions { plan.build_only.has(path) }
  prove every transfer in plan.transfers {
    every marked in plan.build_only {
      if transfer.after == at and transfer.path.contains(marked) { exclusions.has(marked) }
    }
  }

  if exclusions.is_empty() { return :build(part) }

  trimmed = Stage {
    base: :stage(:build(part)),
    name: :trimmed(part),
    work: [:comment("Leave out what's for building only"), :removal(exclusions)],
  }

  proof new_stage(stages, trimmed)
  stages.push(trimmed)
  :trimmed(part)
}

// BuildKit skips a stage that nothing is copied from, so tests at the end would never run.
fn end_last_part(edit stages: List<Stage>, cuts: [Cut], plan: Plan, builder: Int) -> StageName {
  claim keeps_histories(old stages, stages)
  claim history(stages, result) is some(done)
    and ends_with_empty_folder(plan, builder, done, empty_folder)

  part = next_part(stages, builder)
  var stage = stage_for(plan, cuts, part, plan.tasks.size)
  stage.work.push(:comment("An empty folder for the final stage to copy"))
  if may_fill_empty_folder(plan, builder) { stage.work.push(:removal([empty_folder])) }
  stage.work.push(:new_folder(empty_folder))
  stages.push(stage)
  :build(part)
}

// Whatever was left there would be copied to the top of the final image, marked or not. A setup
// doesn't declare what it writes.
fn may_fill_empty_folder(plan: Plan, builder: Int) -> Bool {
  not plan.builders[builder].setup.is_empty()
    or plan.tasks.any(
      placed => placed.placement.is_in_build
        and (placed.task.writes_to(empty_folder)
          or empty_folder.contains(placed.task.setting.directory))
    )
}

fn add_transfers(edit final: List<Work>, plan: Plan, at: Int, source: StageName) {
  proved require 0 <= at < plan.tasks.size and tasks_in(final) == final_tasks(plan.tasks[..at + 1])
  proved require has_transfers_before(plan, final, at) and is_in_place(plan, final)

  claim tasks_in(final) == tasks_in(old final)
    and only_adds_transfers(plan, old final, final, at, source)
  claim has_transfers_before(plan, final, at + 1) and is_in_place(plan, final)

  for index, transfer in plan.transfers {
    invariant transfers_in(final).is_prefix_of(plan.transfers)
    invariant every other_index, other in plan.transfers {
      (other_index < transfers_in(final).size)
        == (other.after < at or (other.after == at and other_index < index))
    }

    if transfer.after == at {
      prove transfers_in(final) == plan.transfers[..index]
      stale = transfer.stale_paths(plan.tasks, plan.transfers[..index])
      final.push(:transfer(stale, :image(plan.run_image), source, transfer))
    }
  }
}
