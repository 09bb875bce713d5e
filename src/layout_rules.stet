// What a plan's stages have to be like, in the terms that `lay_out` claims.
part of layout

// The harm that all of this is to prevent: a marked file or folder in any layer of the final stage.
pub proof fn marked_paths_stay_out(plan: Plan, path: Location) {
  require is_marked(path, plan.build_only)

  claim if lay_out(plan) returns stages {
    stages is [.., final]
      and every work in final.work { not may_make(plan, stages[..stages.size - 1], work, path) }
  }

  if lay_out(plan) returns stages {
    final_stage_is_clean(plan, stages[..stages.size - 1], stages[stages.size - 1], path)
  }
}

// Writing a path or entering it also makes the folders above it.
spec fn may_make(plan: Plan, stages: [Stage], work: Work, path: Location) -> Bool {
  (directory_of(work) is some(directory) and path.contains(directory)) or match work {
    :setup(_) => true
    :step(task) => any own in task.writes { own.overlaps(path) }
    :transfer(StagedTransfer { transfer, source, .. }) => path.contains(transfer.path)
      or (transfer.path.contains(path)
        and not (history(stages, source) is some(done) and ends_by_removing(done, path)))
    :unpacking(source, folder) => not has_empty_folder(plan, stages, source, folder)
    :comment(_) | :removal(_) | :new_folder(_) | :launch(_, _) => false
  }
}

spec fn ends_by_removing(done: [Deed], path: Location) -> Bool {
  done is [.., :removal(paths)] and any removed in paths { removed.contains(path) }
}

// It starts from the run image, has the plan's tasks and transfers in their order, and ends with
// the launch.
spec fn is_final_stage(plan: Plan, stage: Stage) -> Bool {
  stage.name == :final
    and stage.base == :image(plan.run_image)
    and tasks_in(stage.work) == final_tasks(plan.tasks)
    and transfers_in(stage.work) == plan.transfers
    and stage.work.last() == :launch(plan.launch_setting, plan.launch_command)
    and is_in_place(plan, stage.work[..stage.work.size - 1])
}

// Each transfer is between the right two tasks, and clearing for it keeps what the run image has.
// The stage removes nothing else, and makes no other folder.
spec fn is_in_place(plan: Plan, work: [Work]) -> Bool {
  last = work.last() else return true
  before = work[..work.size - 1]
  is_in_place(plan, before) and match last {
    :comment(_) | :step(_) | :unpacking(_, _) => true
    :transfer(StagedTransfer { transfer, base, .. }) => base == :image(plan.run_image)
      and 0 <= transfer.after < plan.tasks.size
      and tasks_in(before) == final_tasks(plan.tasks[..transfer.after + 1])
    :setup(_) | :removal(_) | :new_folder(_) | :launch(_, _) => false
  }
}

spec fn copies_from_the_right_stages(plan: Plan, stages: [Stage], all_work: [Work]) -> Bool {
  every work in all_work {
    match work {
      :transfer(StagedTransfer { transfer, source, .. }) =>
        history(stages, source) is some(done) and is_source_of(plan, done, transfer)
      :unpacking(source, folder) => has_empty_folder(plan, stages, source, folder)
      else => true
    }
  }
}

// Each copy into a builder is from an earlier stage, which has run the other builder just that far.
// Clearing for it keeps what the receiving builder had after its setup.
spec fn are_given_the_right_copies(plan: Plan, stages: [Stage]) -> Bool {
  last = stages.last() else return true
  before = stages[..stages.size - 1]
  are_given_the_right_copies(plan, before) and every work in last.work {
    if work is :transfer(_) {
      last.name is :build(part) and is_right_copy(plan, before, part.builder, work)
    }
  }
}

spec fn is_right_copy(plan: Plan, stages: [Stage], builder: Int, work: Work) -> Bool {
  :transfer(StagedTransfer { transfer, source, base }) = work else return true
  history_of(stages, base) == first_deeds(plan, builder)
    and history(stages, source) is some(done)
    and done == deeds_through(plan, transfer.after)
}

// The builder of the task that the transfer follows has run just that far. Then every marked path
// in the copy was removed, and nothing unmarked.
spec fn is_source_of(plan: Plan, done: [Deed], transfer: Transfer) -> Bool {
  built = deeds_through(plan, transfer.after) else return false
  marks_inside = plan.build_only.filter(marked => transfer.path.contains(marked))
  built.is_prefix_of(done) and match done[built.size..] {
    [] => marks_inside.is_empty()
    [:removal(paths)] => (every marked in marks_inside { paths.has(marked) })
      and every path in paths { plan.build_only.has(path) }
    else => false
  }
}

spec fn has_empty_folder(plan: Plan, stages: [Stage], name: StageName, folder: Location) -> Bool {
  name is :build(part)
    and history(stages, name) is some(done)
    and ends_with_empty_folder(plan, part.builder, done, folder)
}

// All the builder's tasks have run in order, and nothing that a task or a setup left is in the
// folder.
spec fn ends_with_empty_folder(plan: Plan, builder: Int, done: [Deed], folder: Location) -> Bool {
  built = deeds_of(plan, builder, plan.tasks.size)
  built.is_prefix_of(done) and match done[built.size..] {
    [:removal([removed]), :new_folder(made)] => removed == folder and made == folder
    [:new_folder(made)] => made == folder
      and plan.builders.get(builder)?.setup == []
      and every placed in plan.tasks {
        if placed.is_in_build() { leaves_alone(placed.task, folder) }
      }
    else => false
  }
}

spec fn leaves_alone(task: Task, folder: Location) -> Bool {
  not folder.contains(task.setting.directory)
    and every path in task.writes { not path.overlaps(folder) }
}

// Something is copied from a stage that has run each of the builder's tasks. That's copied to the
// final stage, or else for a later task in another builder, which isn't skipped either.
spec fn skips_no_task(plan: Plan, builder: Int, final: [Work]) -> Bool {
  (any work in final {
    work is :unpacking(:build(part), _) and part.builder == builder
  }) or is_copied_after_each_task(plan, builder)
}

spec fn is_copied_after_each_task(plan: Plan, builder: Int) -> Bool {
  every at, placed in plan.tasks {
    if placed.runs_in(builder) {
      any later in at..plan.tasks.size {
        plan.tasks[later].home() == builder and is_copied_after(plan, later)
      }
    }
  }
}

spec fn is_copied_after(plan: Plan, at: Int) -> Bool {
  (any transfer in plan.transfers { transfer.after == at }) or any own in plan.handovers {
    any handover in own { handover.transfer.after == at }
  }
}

// What makes a stage what it is, which leaves out comments and the names of other stages.
spec type Deed =
  | start(Text)
  | setup(List<Text>)
  | step(Task)
  | transfer(Transfer)
  | removal(List<Location>)
  | new_folder(Location)
  | other

spec fn deeds_in(all_work: [Work]) -> [Deed] { all_work.flat_map(deeds_for) }

spec fn deeds_for(work: Work) -> [Deed] {
  match work {
    :comment(_) => []
    :setup(commands) => [:setup(commands)]
    :step(task) => [:step(task)]
    :transfer(staged) => [:transfer(staged.transfer)]
    :removal(paths) => [:removal(paths)]
    :new_folder(folder) => [:new_folder(folder)]
    :unpacking(_, _) | :launch(_, _) => [:other]
  }
}

// All that a builder should have done for the first `count` tasks.
spec fn deeds_of(plan: Plan, builder: Int, count: Int) -> [Deed] {
  decreases count

  if count <= 0 { return first_deeds(plan, builder) }
  before = deeds_of(plan, builder, count - 1)
  placed = plan.tasks.get(count - 1) else return before
  if not placed.runs_in(builder) { return before }
  before + handovers_for(plan, builder, count - 1).map(deed_of) + [:step(placed.task)]
}

spec fn handovers_for(plan: Plan, builder: Int, at: Int) -> [Handover] {
  own = plan.handovers.get(builder) else return []
  own.filter(handover => handover.before == at)
}

spec fn deed_of(handover: Handover) -> Deed { :transfer(handover.transfer) }

spec fn first_deeds(plan: Plan, builder: Int) -> [Deed] {
  own = plan.builders.get(builder) else return []
  if own.setup.is_empty() { [:start(own.image)] } else { [:start(own.image), :setup(own.setup)] }
}

// All that's behind the outputs of the task at `at`, in the builder that they're copied from.
spec fn deeds_through(plan: Plan, at: Int) -> [Deed]? {
  builder = try (try plan.tasks.get(at)).home()
  deeds_of(plan, builder, at + 1)
}

// All that's behind the stage of this name, found as Docker would find it. This is none unless its
// bases lead back, through earlier stages, to an image.
spec fn history(stages: [Stage], name: StageName) -> [Deed]? {
  claim if result is not none {
    any stage in stages { stage.name == name }
  }

  decreases (stages.size, 0)

  last = try stages.last()
  before = stages[..stages.size - 1]
  if last.name != name { return history(before, name) }
  (try history_of(before, last.base)) + deeds_in(last.work)
}

spec fn history_of(before: [Stage], base: Base) -> [Deed]? {
  decreases (before.size, 1)

  match base {
    :image(image) => [:start(image)]
    :stage(name) => history(before, name)
  }
}

spec fn have_different_names(stages: [Stage]) -> Bool {
  every at, stage in stages {
    every earlier in 0..at { stages[earlier].name != stage.name }
  }
}

spec fn final_tasks(tasks: [Placed]) -> [Task] {
  tasks.filter(placed => placed.is_in_final).map(placed => placed.task)
}

spec fn tasks_in(all_work: [Work]) -> [Task] {
  all_work.flat_map(work => if work is :step(task) { [task] } else { [] })
}

spec fn transfers_in(all_work: [Work]) -> [Transfer] {
  all_work.flat_map(work => if work is :transfer(staged) { [staged.transfer] } else { [] })
}
