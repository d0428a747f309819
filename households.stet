// Every household's history, and which records have been merged.

import bytes { Bytes }
import ./history { History, Visit }
import ./token { HouseholdId }

pub type Households {
  histories: Map<HouseholdId, History>,
  merged_into: Map<HouseholdId, HouseholdId>,
}
  // There are no chains of merges, so one lookup finds a household's record.
  claim every _, kept in @merged_into { not @merged_into.has(kept) }

pub Households is Bytes

pub fn Households.new() -> Households { Households { histories: Map(), merged_into: Map() } }

// Returns the id that a household's history is kept under.
pub fn Households.record_id(self, id: HouseholdId) -> HouseholdId { @merged_into.get(id) else id }

pub fn Households.visits(self, id: HouseholdId) -> [Visit] {
  if @histories.get(@record_id(id)) is some(found) { found.visits } else { [] }
}

pub fn Households.add(edit self, id: HouseholdId, visit: Visit) {
  @histories.get_or_insert(@record_id(id), History.new()).add(visit)
}

pub fn Households.merge(edit self, one: HouseholdId, other: HouseholdId) {
  kept = @record_id(one)
  retired = @record_id(other)
  if kept == retired { return }

  if @histories.swap_remove(retired) is some(moved) {
    @histories.get_or_insert(kept, History.new()).add_all(moved.visits)
  }

  for _, edit target in @merged_into {
    if target == retired { target = kept }
  }

  @merged_into[retired] = kept
}
