// Divides a plan's work among the stages of a Dockerfile.
//
// A COPY sees only how a stage ended. So a builder is cut wherever something is copied from it, and
// carries on in a new stage that starts from the old one, which costs nothing.
part layout_rules, proofs/layout

import ./handover { Handover }
import ./location { Location, compared_by_names }
import ./placement { Placed }
import ./plan { Plan }
import ./stage { Base, Part, Stage, StageName, StagedTransfer, Work, directory_of }
import ./task { Task }
import ./transfer { Transfer, is_marked }

const empty_folder: Location = Location.root().follow(".recipe-empty") else panic("it's a name")

// Where a part ends: its builder has run its share of the first `end` tasks.
data Cut { part: Part, end: Int }

// Returns the stages in the order that they're written, which ends with the final one.
pub fn lay_out(plan: Plan) -> List<Stage> {
  claim result is [.., last] and is_final_stage(plan, last)
  claim result is [.., last]
    and copies_from_the_right_stages(plan, result[..result.size - 1], last.work)
  claim result is [.., last]
    and every builder in 0..plan.builders.size { skips_no_task(plan, builder, last.work) }
  claim result is [.., _] and are_given_the_right_copies(plan, result[..result.size - 1])
  claim have_different_names(result)

  var stages = setup_stages(plan), cuts = List<Cut>(), final = List<Work>()
  for at, placed in plan.tasks {
    invariant are_sound(plan, stages) and are_cuts_in(plan, stages, cuts, at)
    invariant copies_from_the_right_stages(plan, stages, final)
    invariant tasks_in(final) == final_tasks(plan.tasks[..at])
    invariant has_transfers_before(plan, final, at) and is_in_place(plan, final)

    prove plan.tasks[..at + 1] == plan.tasks[..at] + [placed]
    if placed.is_in_final { final.push(:step(placed.task)) }
    is_shipped = plan.transfers.any(transfer => transfer.after == at)
    if not is_shipped and not is_handed_over(plan, at) { continue }

    part = end_part(edit stages, edit cuts, plan, at)
    if not is_shipped { continue }

    source = trim(edit stages, plan, part, at)
    final.push(:comment("Built by {placed.task.name}"))
    add_transfers(edit final, plan, at, source)
  }

  prove if plan.transfers.last() is some(last) { last.after < plan.tasks.size }
  prove transfers_in(final) == plan.transfers

  finish_builders(edit stages, edit final, cuts, plan)
  final.push(:launch(plan.launch_setting, plan.launch_command))
  stages.push(Stage { base: :image(plan.run_image), name: :final, work: final })
  stages
}

fn setup_stages(plan: Plan) -> List<Stage> {
  claim are_sound(plan, result)

  var stages = List<Stage>()
  for index, builder in plan.builders {
    invariant every stage in stages { stage.name is :setup(done) and done < index }
    invariant every done in 0..index { is_set_up(plan, stages, done) }

    if builder.setup.is_empty() or not plan.tasks.any(placed => placed.runs_in(index)) { continue }

    title = builder.name.map(name => "the builder {name}") else "the main builder"
    work: List<Work> = [:comment("Set up {title}"), :setup(builder.setup)]
    stage = Stage { base: :image(builder.image), name: :setup(index), work }
    stages.push(stage)
  }

  stages
}

// The builder's image, after its setup.
fn origin_of(plan: Plan, builder: Int) -> Base {
  proved require 0 <= builder < plan.builders.size

  own = plan.builders[builder]
  if own.setup.is_empty() { :image(own.image) } else { :stage(:setup(builder)) }
}

fn is_handed_over(plan: Plan, at: Int) -> Bool {
  plan.handovers.any(own => own.any(handover => handover.transfer.after == at))
}

fn last_cut(cuts: [Cut], builder: Int) -> Cut? {
  cuts.last_where(cut => cut.part.builder == builder)
}

// Adds a stage that carries on from the builder's last cut, through the first `end` tasks, and then
// does the work in `ending`.
fn add_part(
  edit stages: List<Stage>,
  plan: Plan,
  cuts: [Cut],
  builder: Int,
  end: Int,
  ending: List<Work> = [],
) -> Part {
  proved require 0 <= builder < plan.builders.size and is_used(plan, builder)
  proved require 0 <= end <= plan.tasks.size
  proved require are_sound(plan, stages) and are_cuts_in(plan, stages, cuts, end)
  proved require every work in ending { work is not :transfer(_) }

  claim are_sound(plan, stages) and keeps_histories(old stages, stages)
  claim result.builder == builder and can_be_trimmed(stages, result)
  claim history(stages, :build(result)) == deeds_of(plan, builder, end) + deeds_in(ending)

  (base, start) = if last_cut(cuts, builder) is some(cut) {
    (Base.stage(:build(cut.part)), cut.end)
  } else {
    (origin_of(plan, builder), 0)
  }

  var work = List<Work>()
  if plan.builders[builder].name is some(name) { work.push(:comment("In the builder {name}")) }
  work.append(work_between(plan, cuts, builder, start, end))
  work.append(ending)

  count = stages.count(stage => stage.name is :build(part) and part.builder == builder)
  part = Part { builder, number: count + 1 }
  prove deeds_of(plan, builder, start) + deeds_in(work)
    == deeds_of(plan, builder, end) + deeds_in(ending)
  prove every own in work { is_right_copy(plan, stages, builder, own) } by {
    copies_from_a_cut(plan, stages, cuts, end, builder, own)
  }

  stage = Stage { base, name: :build(part), work }
  proof new_part(plan, stages, stage, part)
  stages.push(stage)
  part
}

// The builder's share of these tasks, each with the copies that it needs.
fn work_between(plan: Plan, cuts: [Cut], builder: Int, start: Int, end: Int) -> List<Work> {
  proved require 0 <= builder < plan.builders.size and 0 <= start <= end <= plan.tasks.size

  claim deeds_of(plan, builder, start) + deeds_in(result) == deeds_of(plan, builder, end)
  claim every work in result { is_from_a_cut(plan, cuts, builder, work) }

  var work = List<Work>()
  for at in start..end {
    invariant deeds_of(plan, builder, start) + deeds_in(work) == deeds_of(plan, builder, at)

    if plan.tasks[at].runs_in(builder) {
      work.append(copies_for(plan, cuts, builder, at))
      work.push(:step(plan.tasks[at].task))
    }
  }

  work
}

// These are never from a trimmed branch, since marks only guard the final stage.
fn copies_for(plan: Plan, cuts: [Cut], builder: Int, at: Int) -> List<Work> {
  proved require 0 <= builder < plan.builders.size

  claim deeds_in(result) == handovers_for(plan, builder, at).map(deed_of)
  claim every work in result { is_from_a_cut(plan, cuts, builder, work) }

  var work = List<Work>()
  handovers = plan.handovers[builder].filter(handover => handover.before == at)
  for index, handover in handovers {
    invariant deeds_in(work) == handovers[..index].map(deed_of)
    invariant every own in work { is_from_a_cut(plan, cuts, builder, own) }

    transfer = handover.transfer
    prove plan.handovers[builder].has(handover)
    prove 0 <= transfer.after < plan.tasks.size
    cut = cuts.first_where(cut => cut.end == transfer.after + 1)
      else panic("a builder is cut after each task that's copied from")
    work.push(:comment("Built by {plan.tasks[transfer.after].task.name}"))
    base = origin_of(plan, builder)
    work.push(:transfer(StagedTransfer { transfer, source: :build(cut.part), base }))
  }

  work
}

// Cuts the builder that the task at `at` is copied from, just after that task.
fn end_part(edit stages: List<Stage>, edit cuts: List<Cut>, plan: Plan, at: Int) -> Part {
  proved require 0 <= at < plan.tasks.size and is_copied_after(plan, at)
  proved require are_sound(plan, stages) and are_cuts_in(plan, stages, cuts, at)

  claim are_sound(plan, stages) and are_cuts_in(plan, stages, cuts, at + 1)
  claim keeps_histories(old stages, stages) and can_be_trimmed(stages, result)
  claim history(stages, :build(result)) is some(done) and done == deeds_through(plan, at)

  builder = plan.tasks[at].home() else panic("only what a builder wrote is copied")
  part = add_part(edit stages, plan, cuts, builder, at + 1)
  cuts.push(Cut { part, end: at + 1 })
  part
}

// Returns the stage for the final one to copy from, given the part that ends at `at`.
//
// That's a branch without the marked paths, if the copies would include any. Removing those from
// the final stage would be too late, since its layers would still have them.
fn trim(edit stages: List<Stage>, plan: Plan, part: Part, at: Int) -> StageName {
  proved require are_sound(plan, stages) and can_be_trimmed(stages, part)
  proved require history(stages, :build(part)) is some(done) and done == deeds_through(plan, at)

  claim are_sound(plan, stages) and keeps_histories(old stages, stages)
  claim every transfer in plan.transfers {
    if transfer.after == at {
      history(stages, result) is some(done) and is_source_of(plan, done, transfer)
    }
  }

  exclusions = plan.transfers
    .filter(transfer => transfer.after == at)
    .flat_map(transfer => transfer.exclusions(plan.build_only))
  prove every path in exclusions { plan.build_only.has(path) }
  prove every transfer in plan.transfers {
    every marked in plan.build_only {
      if transfer.after == at and transfer.path.contains(marked) { exclusions.has(marked) }
    }
  }

  if exclusions.is_empty() { return :build(part) }

  trimmed = Stage {
    base: :stage(:build(part)),
    name: :trimmed(part),
    work: [:comment("Leave out what's for building only"), :removal(exclusions)],
  }

  proof new_branch(plan, stages, trimmed, part)
  stages.push(trimmed)
  :trimmed(part)
}

// BuildKit skips a stage that nothing is copied from, so tests at the end would never run.
fn finish_builders(edit stages: List<Stage>, edit final: List<Work>, cuts: [Cut], plan: Plan) {
  proved require are_sound(plan, stages) and are_cuts_in(plan, stages, cuts, plan.tasks.size)
  proved require copies_from_the_right_stages(plan, stages, final) and is_in_place(plan, final)

  claim are_sound(plan, stages)
  claim copies_from_the_right_stages(plan, stages, final) and is_in_place(plan, final)
  claim tasks_in(final) == tasks_in(old final) and transfers_in(final) == transfers_in(old final)
  claim every builder in 0..plan.builders.size { skips_no_task(plan, builder, final) }

  for builder in 0..plan.builders.size {
    invariant tasks_in(final) == tasks_in(old final)
      and transfers_in(final) == transfers_in(old final)

    if not has_work_left(plan, cuts, builder) { continue }

    source = end_last_part(edit stages, cuts, plan, builder)
    final.push(:comment("This copies nothing, but keeps {source} from being skipped"))
    final.push(:unpacking(source, empty_folder))
  }
}

fn has_work_left(plan: Plan, cuts: [Cut], builder: Int) -> Bool {
  proved require every cut in cuts { is_cut_of(plan, cut) }

  claim if result { is_used(plan, builder) } else { is_copied_after_each_task(plan, builder) }

  start = last_cut(cuts, builder)?.end else 0
  plan.tasks[start..].any(placed => placed.runs_in(builder))
}

fn end_last_part(edit stages: List<Stage>, cuts: [Cut], plan: Plan, builder: Int) -> StageName {
  proved require 0 <= builder < plan.builders.size and is_used(plan, builder)
  proved require are_sound(plan, stages) and are_cuts_in(plan, stages, cuts, plan.tasks.size)

  claim are_sound(plan, stages) and keeps_histories(old stages, stages)
  claim result is :build(part) and part.builder == builder
  claim has_empty_folder(plan, stages, result, empty_folder)

  var ending: List<Work> = [:comment("An empty folder for the final stage to copy")]
  if may_fill_empty_folder(plan, builder) { ending.push(:removal([empty_folder])) }
  ending.push(:new_folder(empty_folder))
  :build(add_part(edit stages, plan, cuts, builder, plan.tasks.size, ending))
}

// Whatever was left there would be copied to the top of the final image, marked or not. A setup
// doesn't declare what it writes.
fn may_fill_empty_folder(plan: Plan, builder: Int) -> Bool {
  proved require 0 <= builder < plan.builders.size

  not plan.builders[builder].setup.is_empty()
    or plan.tasks.any(
      placed => placed.is_in_build()
        and (placed.task.writes_to(empty_folder)
          or empty_folder.contains(placed.task.setting.directory))
    )
}

fn add_transfers(edit final: List<Work>, plan: Plan, at: Int, source: StageName) {
  proved require 0 <= at < plan.tasks.size and tasks_in(final) == final_tasks(plan.tasks[..at + 1])
  proved require has_transfers_before(plan, final, at) and is_in_place(plan, final)

  claim tasks_in(final) == tasks_in(old final)
    and only_adds_transfers(plan, old final, final, at, source)
  claim has_transfers_before(plan, final, at + 1) and is_in_place(plan, final)

  for index, transfer in plan.transfers {
    invariant transfers_in(final).is_prefix_of(plan.transfers)
    invariant every other_index, other in plan.transfers {
      (other_index < transfers_in(final).size)
        == (other.after < at or (other.after == at and other_index < index))
    }

    if transfer.after == at {
      prove transfers_in(final) == plan.transfers[..index]
      final.push(:transfer(StagedTransfer { transfer, source, base: :image(plan.run_image) }))
    }
  }
}
