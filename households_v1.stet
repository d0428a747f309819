// Opens the earliest saves, which didn't say whose visits a merged household's were. Only `restore`
// reaches this code, through the `upgrade` of `Households`.

part of households

import ./history { History }

type HouseholdsV1 { histories: Map<RecordId, History>, merged_into: Map<RecordId, RecordId> }
  where every _, filing_id in merged_into { not merged_into.has(filing_id) }

pub HouseholdsV1 is Bytes

// Returns the same households, in which each record owns all of its household's visits.
fn HouseholdsV1.with_shared_visits(self) -> Households {
  claim identical(result.merged_into, @merged_into)
  claim every id: RecordId { result.visits(id) == @visits_under(result.filing_id(id)) }
  claim every id: RecordId, visit: Visit { result.owns(id, visit) == result.visits(id).has(visit) }

  var households = Map<RecordId, Household>()
  for id, history in @histories {
    invariant every filing_id, found in households {
      not @merged_into.has(filing_id)
        and identical(found, Household.new(found.history))
        and found.history.visits == @visits_under(filing_id)
    }

    invariant every filing_id, _ in @histories {
      _rest.has(filing_id) or @merged_into.has(filing_id) or households.has(filing_id)
    }

    // No version left a history under a merged id, or would have read one.
    if not @merged_into.has(id) { households[id] = Household.new(history) }
  }

  for id, filing_id in @merged_into {
    invariant every done, any_filing_id in @merged_into {
      _rest.has(done)
        or (households.get(any_filing_id) is some(found)
          and found.has_record(any_filing_id, done)
          and found.has_record(any_filing_id, any_filing_id))
    }

    invariant every any_filing_id, found in households {
      not @merged_into.has(any_filing_id) and every record: RecordId {
        if found.has_record(any_filing_id, record) {
          record == any_filing_id or @merged_into.get(record) == any_filing_id
        }
      }
    }

    invariant every any_filing_id, _ in @histories {
      @merged_into.has(any_filing_id) or households.has(any_filing_id)
    }

    invariant every any_filing_id, found in households {
      found.history.visits == @visits_under(any_filing_id)
        and every record: RecordId, visit: Visit {
          found.owns(record, visit) == found.history.visits.has(visit)
        }
    }

    households.get_or_insert(filing_id, Household.new()).share_with(filing_id, id)
  }

  Households { households, merged_into: @merged_into }
}

spec fn HouseholdsV1.visits_under(self, filing_id: RecordId) -> [Visit] {
  if @histories.get(filing_id) is some(found) { found.visits } else { [] }
}
