// What holds partway through laying out a plan.
part of layout

spec fn has_transfers_before(plan: Plan, work: [Work], at: Int) -> Bool {
  transfers_in(work).is_prefix_of(plan.transfers) and every index, transfer in plan.transfers {
    (index < transfers_in(work).size) == (transfer.after < at)
  }
}

spec fn only_adds_transfers(
  plan: Plan,
  before: [Work],
  now: [Work],
  at: Int,
  source: StageName,
) -> Bool {
  every work in now {
    before.has(work)
      or (work is :transfer(_, from, transfer)
        and from == source
        and transfer.after == at
        and plan.transfers.has(transfer))
  }
}

// These are all from earlier parts of the build stage.
spec fn come_before(stages: [Stage], part: Int) -> Bool {
  have_different_names(stages) and every stage in stages {
    match stage.name {
      :build(number) | :trimmed(number) => number < part
      :final => false
    }
  }
}

spec fn keeps_histories(plan: Plan, before: [Stage], now: [Stage]) -> Bool {
  every name: StageName {
    if history(plan, before, name) is some(done) { history(plan, now, name) == done }
  }
}

proof fn new_stage(plan: Plan, stages: [Stage], new: Stage) {
  require every stage in stages { stage.name != new.name }

  claim keeps_histories(plan, stages, stages + [new])
  claim history(plan, stages + [new], new.name) == history_of(plan, stages, new)

  prove (stages + [new])[..stages.size] == stages
}
