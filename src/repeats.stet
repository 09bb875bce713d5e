// Works out which tasks lose their cached results when a file in the build context changes.
import ./location { Location }
import ./placement { Placed }
import ./plan { Plan }

// Returns a flag for each task. A stage's cache is lost from its first changed instruction onward.
// A copy from a repeated part of the build counts as changed, since its bytes may have.
pub fn repeated_tasks(plan: Plan, file: Location) -> List<Bool> {
  claim result.size == plan.tasks.size
  claim every at in 0..plan.tasks.size { result[at] == must_repeat(plan, file, at) }

  // Nothing before the first task that copies it is.
  claim every at in 0..plan.tasks.size {
    if result[at] {
      any first in 0..=at { copies_in(plan.tasks[first], file) }
    }
  }

  var is_repeated = List<Bool>(), is_output_rebuilt = List<Bool>()
  var is_uncached = List.filled(plan.builders.size, false), is_final_uncached = false
  for at, placed in plan.tasks {
    invariant is_repeated.size == at
      and is_output_rebuilt.size == at
      and is_uncached.size == plan.builders.size

    // The flags so far are right.
    invariant every done in 0..at { is_repeated[done] == must_repeat(plan, file, done) }
    invariant every done in 0..at {
      is_output_rebuilt[done] == is_from_repeated_work(plan, file, done)
    }

    invariant is_final_uncached == final_stage_lost_cache(plan, file, at, at)
    invariant if is_final_uncached or is_uncached.has(true) or is_output_rebuilt.has(true) {
      any first in 0..at { copies_in(plan.tasks[first], file) }
    }

    is_changed = copies_in(placed, file)
    for index, builder in placed.builders {
      invariant every own in 0..is_uncached.size {
        is_uncached[own] == builder_lost_cache(
          plan,
          file,
          own,
          if placed.builders[..index].has(own) { at + 1 } else { at },
        )
      }

      invariant if is_uncached.has(true) {
        any first in 0..=at { copies_in(plan.tasks[first], file) }
      }

      is_uncached[builder] = is_uncached[builder]
        or is_changed
        or plan.handovers[builder].any(
          handover => handover.before == at and is_output_rebuilt[handover.transfer.after]
        )
    }

    prove every builder in 0..is_uncached.size {
      is_uncached[builder] == builder_lost_cache(plan, file, builder, at + 1)
    }

    if is_changed and placed.is_in_final { is_final_uncached = true }
    prove is_final_uncached == final_stage_lost_cache(plan, file, at + 1, at)
    is_repeated.push(
      placed.builders.any(builder => is_uncached[builder])
        or (placed.is_in_final and is_final_uncached)
    )

    is_output_rebuilt.push(placed.home() is some(home) and is_uncached[home])
    if is_output_rebuilt[at] and plan.transfers.any(transfer => transfer.after == at) {
      is_final_uncached = true
    }
  }

  is_repeated
}

// Whether a change to the file could change what the task copies in.
fn copies_in(placed: Placed, file: Location) -> Bool {
  claim result == any own in placed.task.files {
    own.source.contains(file) or file.contains(own.source) or is_ignore_list(file)
  }

  placed.task.files.any(own => own.source.overlaps(file) or is_ignore_list(file))
}

// This can hide any source. It may be named after the Dockerfile, which could be anywhere.
fn is_ignore_list(file: Location) -> Bool { file.folder_path().ends_with(".dockerignore/") }

// A task is repeated if it runs anywhere that has lost its cache by then.
pub spec fn must_repeat(plan: Plan, file: Location, at: Int) -> Bool {
  placed = plan.tasks.get(at) else return false
  (any builder in placed.builders { builder_lost_cache(plan, file, builder, at + 1) })
    or (placed.is_in_final and final_stage_lost_cache(plan, file, at + 1, at))
}

// For one of the first `count` tasks, the builder copied the file in, or took a copy from repeated
// work.
spec fn builder_lost_cache(plan: Plan, file: Location, builder: Int, count: Int) -> Bool {
  decreases (count, 0)

  at = count - 1
  placed = plan.tasks.get(at) else return false
  handovers = plan.handovers.get(builder) else return false
  builder_lost_cache(plan, file, builder, at)
    or (placed.runs_in(builder)
      and (copies_in(placed, file) or any handover in handovers {
        handover.before == at
          and 0 <= handover.transfer.after < at
          and is_from_repeated_work(plan, file, handover.transfer.after)
      }))
}

// Whether a copy that's taken just after the task at `at` is.
spec fn is_from_repeated_work(plan: Plan, file: Location, at: Int) -> Bool {
  decreases (at + 1, 1)

  plan.tasks.get(at)?.home() is some(home) and builder_lost_cache(plan, file, home, at + 1)
}

spec fn final_stage_lost_cache(plan: Plan, file: Location, count: Int, copied_count: Int) -> Bool {
  (any at, placed in plan.tasks {
    at < count and placed.is_in_final and copies_in(placed, file)
  })
    or any transfer in plan.transfers {
      0 <= transfer.after < copied_count and is_from_repeated_work(plan, file, transfer.after)
    }
}
