// What holds partway through laying out a plan, and lemmas about the result.
part of layout

spec fn has_transfers_before(plan: Plan, work: [Work], at: Int) -> Bool {
  transfers_in(work).is_prefix_of(plan.transfers) and every index, transfer in plan.transfers {
    (index < transfers_in(work).size) == (transfer.after < at)
  }
}

spec fn only_adds_transfers(
  plan: Plan,
  before: [Work],
  now: [Work],
  at: Int,
  source: StageName,
) -> Bool {
  every work in now {
    before.has(work)
      or (work is :transfer(staged)
        and staged.source == source
        and staged.transfer.after == at
        and plan.transfers.has(staged.transfer))
  }
}

spec fn are_sound(plan: Plan, stages: [Stage]) -> Bool {
  are_numbered(stages)
    and are_given_the_right_copies(plan, stages)
    and every builder in 0..plan.builders.size { is_set_up(plan, stages, builder) }
}

spec fn is_set_up(plan: Plan, stages: [Stage], builder: Int) -> Bool {
  own = plan.builders.get(builder) else return true
  own.setup.is_empty()
    or not is_used(plan, builder)
    or history(stages, :setup(builder)) == first_deeds(plan, builder)
}

spec fn is_used(plan: Plan, builder: Int) -> Bool {
  any placed in plan.tasks { placed.runs_in(builder) }
}

// Each cut is among the first `count` tasks, and has its stage.
spec fn are_cuts_in(plan: Plan, stages: [Stage], cuts: [Cut], count: Int) -> Bool {
  every cut in cuts {
    is_cut_of(plan, cut)
      and cut.end <= count
      and history(stages, :build(cut.part)) == deeds_of(plan, cut.part.builder, cut.end)
  }
}

spec fn is_cut_of(plan: Plan, cut: Cut) -> Bool {
  1 <= cut.end <= plan.tasks.size
    and plan.tasks[cut.end - 1].home() == cut.part.builder
    and is_copied_after(plan, cut.end - 1)
}

spec fn is_from_a_cut(plan: Plan, cuts: [Cut], builder: Int, work: Work) -> Bool {
  :transfer(StagedTransfer { transfer, source, base }) = work else return true
  own = plan.builders.get(builder) else return false
  base == (if own.setup.is_empty() { Base.image(own.image) } else { Base.stage(:setup(builder)) })
    and any cut in cuts { source == :build(cut.part) and cut.end == transfer.after + 1 }
}

spec fn can_be_trimmed(stages: [Stage], part: Part) -> Bool {
  part.number <= count_parts(stages, part.builder)
    and every stage in stages { stage.name != :trimmed(part) }
}

// No stage has the name that a builder's next part will get.
spec fn are_numbered(stages: [Stage]) -> Bool {
  have_different_names(stages) and every stage in stages {
    match stage.name {
      :build(part) | :trimmed(part) => part.number <= count_parts(stages, part.builder)
      :setup(_) => true
      :final => false
    }
  }
}

spec fn count_parts(stages: [Stage], builder: Int) -> Int {
  stages.count(stage => stage.name is :build(part) and part.builder == builder)
}

spec fn keeps_histories(before: [Stage], now: [Stage]) -> Bool {
  every name: StageName {
    if history(before, name) is some(done) { history(now, name) == done }
  }
}

proof fn new_part(plan: Plan, stages: [Stage], new: Stage, part: Part) {
  require are_sound(plan, stages)
  require new.name == :build(part) and part.number == count_parts(stages, part.builder) + 1
  require every work in new.work { is_right_copy(plan, stages, part.builder, work) }

  claim are_sound(plan, stages + [new]) and keeps_histories(stages, stages + [new])
  claim can_be_trimmed(stages + [new], part)
  claim if history_of(stages, new.base) is some(done) {
    history(stages + [new], new.name) == done + deeds_in(new.work)
  }
}

proof fn new_branch(plan: Plan, stages: [Stage], new: Stage, part: Part) {
  require are_sound(plan, stages) and new.name == :trimmed(part) and can_be_trimmed(stages, part)
  require every work in new.work { work is not :transfer(_) }

  claim are_sound(plan, stages + [new]) and keeps_histories(stages, stages + [new])
  claim if history_of(stages, new.base) is some(done) {
    history(stages + [new], new.name) == done + deeds_in(new.work)
  }
}

proof fn copies_from_a_cut(
  plan: Plan,
  stages: [Stage],
  cuts: [Cut],
  count: Int,
  builder: Int,
  work: Work,
) {
  require is_set_up(plan, stages, builder) and is_used(plan, builder)
  require are_cuts_in(plan, stages, cuts, count) and is_from_a_cut(plan, cuts, builder, work)

  claim is_right_copy(plan, stages, builder, work)
}

proof fn only_has_its_own_work(plan: Plan, all_work: [Work]) {
  require is_in_place(plan, all_work)

  claim every work in all_work { work is not (:setup(_) | :new_folder(_) | :launch(_, _)) }

  if not all_work.is_empty() { only_has_its_own_work(plan, all_work[..all_work.size - 1]) }
}

proof fn is_listed(all_work: [Work], work: Work) {
  require all_work.has(work)

  claim if work is :step(task) { tasks_in(all_work).has(task) }
  claim if work is :transfer(staged) { transfers_in(all_work).has(staged.transfer) }
}

proof fn final_stage_is_clean(plan: Plan, stages: [Stage], final: Stage, path: Location) {
  require is_marked(path, plan.build_only) and is_final_stage(plan, final)
  require copies_from_the_right_stages(plan, stages, final.work)

  claim every work in final.work { not may_make(plan, stages, work, path) }

  // If the root were marked, the launch's directory would be too.
  compared_by_names(Location.root(), plan.launch_setting.directory)

  before_launch = final.work[..final.work.size - 1]
  only_has_its_own_work(plan, before_launch)
  prove every work in final.work { not may_make(plan, stages, work, path) } by {
    is_listed(final.work, work)
    if work is :step(task) {
      prove any placed in plan.tasks { placed.task == task and placed.is_in_final }
      prove not may_make(plan, stages, work, path)
    } else if work is :transfer(StagedTransfer { transfer, source, .. })
        and history(stages, source) is some(done) {
      removes_marked_path(plan, done, transfer, path)
    }
  }
}

proof fn removes_marked_path(plan: Plan, done: [Deed], transfer: Transfer, path: Location) {
  require is_marked(path, plan.build_only) and not is_marked(transfer.path, plan.build_only)
  require is_source_of(plan, done, transfer)

  claim not path.contains(transfer.path)
  claim if transfer.path.contains(path) { ends_by_removing(done, path) }
}
