// Works out which tasks lose their cached results when a file in the build context changes.
import ./location { Location }
import ./placement { Placed }
import ./transfer { Transfer }

// Returns a flag for each task. A stage's cache is lost from its first changed instruction onward.
// A copy from a repeated part of the build counts as changed, since its bytes may have.
pub fn repeated_tasks(tasks: [Placed], transfers: [Transfer], file: Location) -> List<Bool> {
  claim result.size == tasks.size

  claim every at in 0..tasks.size {
    if must_repeat(tasks, transfers, file, at) { result[at] }
  }

  // Nothing before the first task that copies it is.
  claim every at in 0..tasks.size {
    if result[at] {
      any first in 0..=at { copies_in(tasks[first], file) }
    }
  }

  var is_repeated = List<Bool>(), stale_builders = Set<Int>(), is_final_stale = false
  for at, placed in tasks {
    if copies_in(placed, file) {
      stale_builders.extend(placed.builders)
      is_final_stale = is_final_stale or placed.placement.is_in_final
    }

    is_repeated.push(
      placed.builders.any(builder => stale_builders.has(builder))
        or (placed.placement.is_in_final and is_final_stale)
    )

    is_output_stale = placed.home() is some(home) and stale_builders.has(home)
    if is_output_stale and transfers.any(transfer => transfer.after == at) { is_final_stale = true }
  }

  is_repeated
}

// Whether a change to the file could change what the task copies in.
fn copies_in(placed: Placed, file: Location) -> Bool {
  claim result == any own in placed.task.files {
    own.source.contains(file) or file.contains(own.source) or is_ignore_list(file)
  }

  placed.task.files.any(own => own.source.overlaps(file) or is_ignore_list(file))
}

// This can hide any source. It may be named after the Dockerfile, which could be anywhere.
fn is_ignore_list(file: Location) -> Bool { file.folder_path().ends_with(".dockerignore/") }

// A task that copies the file in is repeated, and so is every later one in the same stage. So is
// each in the final stage that comes after a copy from a repeated part of the build.
pub spec fn must_repeat(tasks: [Placed], transfers: [Transfer], file: Location, at: Int) -> Bool {
  placed = tasks.get(at) else return false
  (any first in 0..=at {
    copies_in(tasks[first], file) and share_a_stage(tasks[first], placed)
  }) or (placed.placement.is_in_final and follows_a_changed_copy(tasks, transfers, file, at))
}

spec fn share_a_stage(one: Placed, other: Placed) -> Bool {
  (any builder in one.builders { other.runs_in(builder) })
    or (one.placement.is_in_final and other.placement.is_in_final)
}

spec fn follows_a_changed_copy(
  tasks: [Placed],
  transfers: [Transfer],
  file: Location,
  at: Int,
) -> Bool {
  any first, placed in tasks {
    copies_in(placed, file) and any transfer in transfers {
      first <= transfer.after < at
        and tasks.get(transfer.after)?.home() is some(home)
        and placed.runs_in(home)
    }
  }
}
