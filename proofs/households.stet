// What the proof of `Households.separate` needs. None of it runs, and no caller relies on it.

part of households

// A record's household has exactly the records with the same filing id.
proof fn has_records_that_lead_to_it(all: Households, id: RecordId) {
  spec filing_id = all.filing_id(id)

  claim if all.households.get(filing_id) is some(found) {
    every other: RecordId {
      found.has_record(filing_id, other) == (all.filing_id(other) == filing_id)
    }
  }
}

// Whether the records that stay lead to a household that has just them, the one that leaves leads
// nowhere, and no other household has moved.
spec fn is_refiled(
  after: Households,
  before: Households,
  leaving: RecordId,
  staying: RecordId,
) -> Bool {
  filing_id = before.filing_id(leaving)
  stayed = after.households.get(staying) else return false
  every id: RecordId {
    if before.filing_id(id) == filing_id {
      stayed.has_record(staying, id) == (id != leaving)
        and after.merged_into.get(id) == if id == leaving or id == staying { none } else { staying }
    } else {
      not stayed.has_record(staying, id)
        and after.merged_into.get(id) == before.merged_into.get(id)
        and identical(after.households.get(id), before.households.get(id))
    }
  }
}
