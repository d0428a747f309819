// Every household's history, found by its id.

import ./history { History, Visit }
import ./token { HouseholdId }

pub type Households { histories: Map<HouseholdId, History> }

pub fn Households.new() -> Households { Households { histories: Map() } }

pub fn Households.visits(self, id: HouseholdId) -> [Visit] {
  if @histories.get(id) is some(found) { found.visits } else { [] }
}

pub fn Households.add(edit self, id: HouseholdId, visit: Visit) {
  @histories.get_or_insert(id, History.new()).add(visit)
}
