// What a plan's stages have to be like, in the terms that `lay_out` claims.
part of layout

// The harm that all of this is to prevent: a marked file or folder in any layer of the final stage.
pub proof fn marked_paths_stay_out(plan: Plan, path: Location) {
  require is_marked(path, plan.build_only)

  claim if lay_out(plan) returns stages {
    stages is [.., final]
      and every work in final.work { not may_make(plan, stages[..stages.size - 1], work, path) }
  }

  if lay_out(plan) returns stages {
    final_stage_is_clean(plan, stages[..stages.size - 1], stages[stages.size - 1], path)
  }
}

// Writing a path or entering it also makes the folders above it.
spec fn may_make(plan: Plan, stages: [Stage], work: Work, path: Location) -> Bool {
  (directory_of(work) is some(directory) and path.contains(directory)) or match work {
    :step(task) => any own in task.writes { own.overlaps(path) }
    :transfer(_, source, transfer) => path.contains(transfer.path)
      or (transfer.path.contains(path)
        and not (history(plan, stages, source) is some(done) and ends_by_removing(done, path)))
    :unpacking(source, folder) => not (history(plan, stages, source) is some(done)
      and ends_with_empty_folder(plan, done, folder))
    :comment(_) | :removal(_) | :new_folder(_) | :launch(_, _) => false
  }
}

spec fn ends_by_removing(done: [Work], path: Location) -> Bool {
  done is [.., :removal(paths)] and any removed in paths { removed.contains(path) }
}

// It starts from the run image, has the plan's tasks and transfers in their order, and ends with
// the launch.
spec fn is_final_stage(plan: Plan, stage: Stage) -> Bool {
  stage.name == :final
    and stage.base == :image(plan.run_image)
    and tasks_in(stage.work) == final_tasks(plan.tasks)
    and transfers_in(stage.work) == plan.transfers
    and stage.work.last() == :launch(plan.launch_setting, plan.launch_command)
    and is_in_place(plan, stage.work[..stage.work.size - 1])
}

// Each transfer is between the right two tasks, and clears just what the stage had written there.
// The stage removes nothing else, and makes no other folder.
spec fn is_in_place(plan: Plan, work: [Work]) -> Bool {
  last = work.last() else return true
  before = work[..work.size - 1]
  is_in_place(plan, before) and match last {
    :comment(_) | :step(_) | :unpacking(_, _) => true
    :transfer(stale, _, transfer) => 0 <= transfer.after < plan.tasks.size
      and tasks_in(before) == final_tasks(plan.tasks[..transfer.after + 1])
      and transfer.is_cleared_by(stale, plan.tasks, transfers_in(before))
    :removal(_) | :new_folder(_) | :launch(_, _) => false
  }
}

spec fn copies_from_the_right_stages(plan: Plan, stages: [Stage], all_work: [Work]) -> Bool {
  every work in all_work {
    match work {
      :transfer(_, source, transfer) =>
        history(plan, stages, source) is some(done) and is_source_of(plan, done, transfer)
      :unpacking(source, folder) =>
        history(plan, stages, source) is some(done) and ends_with_empty_folder(plan, done, folder)
      else => true
    }
  }
}

// The build's tasks have run in order, just as far as the transfer. Then every marked path in the
// copy was removed, and nothing unmarked.
spec fn is_source_of(plan: Plan, done: [Work], transfer: Transfer) -> Bool {
  if not (0 <= transfer.after < plan.tasks.size) { return false }
  built = build_work(plan.tasks[..transfer.after + 1])
  marks_inside = plan.build_only.filter(marked => transfer.path.contains(marked))
  built.is_prefix_of(done) and match done[built.size..] {
    [] => marks_inside.is_empty()
    [:comment(_), :removal(paths)] => (every marked in marks_inside { paths.has(marked) })
      and every path in paths { plan.build_only.has(path) }
    else => false
  }
}

// All the build's tasks have run in order, and nothing that they left is in the folder.
spec fn ends_with_empty_folder(plan: Plan, done: [Work], folder: Location) -> Bool {
  built = build_work(plan.tasks)
  built.is_prefix_of(done) and match done[built.size..] {
    [:comment(_), :removal([removed]), :new_folder(made)] => removed == folder and made == folder
    [:comment(_), :new_folder(made)] => made == folder and every placed in plan.tasks {
      if placed.placement.is_in_build { leaves_alone(placed.task, folder) }
    }
    else => false
  }
}

spec fn leaves_alone(task: Task, folder: Location) -> Bool {
  not folder.contains(task.setting.directory)
    and every path in task.writes { not path.overlaps(folder) }
}

// The final stage copies from a stage that has run each one.
spec fn skips_no_build_task(plan: Plan, final: [Work]) -> Bool {
  are_followed_by_transfers(plan, plan.tasks.size) or any work in final { work is :unpacking(_, _) }
}

spec fn are_followed_by_transfers(plan: Plan, count: Int) -> Bool {
  every at, placed in plan.tasks {
    if at < count and placed.placement.is_in_build {
      any transfer in plan.transfers { at <= transfer.after }
    }
  }
}

// All the work behind the stage of this name, found as Docker would find it. This is none unless
// its bases lead back, through earlier stages, to the build image.
spec fn history(plan: Plan, stages: [Stage], name: StageName) -> [Work]? {
  claim if result is not none {
    any stage in stages { stage.name == name }
  }

  decreases (stages.size, 0)

  last = try stages.last()
  before = stages[..stages.size - 1]
  if last.name == name { history_of(plan, before, last) } else { history(plan, before, name) }
}

spec fn history_of(plan: Plan, before: [Stage], stage: Stage) -> [Work]? {
  decreases (before.size, 1)

  match stage.base {
    :image(image) => if image == plan.builders[0].image { stage.work } else { none }
    :stage(base) => (try history(plan, before, base)) + stage.work
  }
}

spec fn have_different_names(stages: [Stage]) -> Bool {
  every at, stage in stages {
    every earlier in 0..at { stages[earlier].name != stage.name }
  }
}

spec fn build_work(tasks: [Placed]) -> [Work] {
  tasks.filter(placed => placed.placement.is_in_build).map(placed => Work.step(placed.task))
}

spec fn final_tasks(tasks: [Placed]) -> [Task] {
  tasks.filter(placed => placed.placement.is_in_final).map(placed => placed.task)
}

spec fn tasks_in(all_work: [Work]) -> [Task] {
  all_work.flat_map(work => if work is :step(task) { [task] } else { [] })
}

spec fn transfers_in(all_work: [Work]) -> [Transfer] {
  all_work.flat_map(work => if work is :transfer(_, _, transfer) { [transfer] } else { [] })
}
