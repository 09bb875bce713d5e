// What holds partway through laying out a plan.
part of layout

spec fn has_transfers_before(plan: Plan, work: [Work], at: Int) -> Bool {
  transfers_in(work).is_prefix_of(plan.transfers) and every index, transfer in plan.transfers {
    (index < transfers_in(work).size) == (transfer.after < at)
  }
}
