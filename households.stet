// Every household, and which records have been merged.

part households_v1, proofs/households

import bytes { Bytes }
import time { Date }
import ./history { Visit }
import ./household { Household }
import ./token { RecordId }

// Each record has an id. A household is filed under the id of one of its records, which is its
// filing id, and `merged_into` leads there from each of its other records.
pub type Households { households: Map<RecordId, Household>, merged_into: Map<RecordId, RecordId> }
  // There are no chains of merges, so one lookup finds a record's household.
  claim every _, filing_id in @merged_into { not @merged_into.has(filing_id) }

  // A household has all the records that lead to it, and no others.
  claim every id, filing_id in @merged_into {
    @households.get(filing_id) is some(found)
      and found.has_record(filing_id, id)
      and found.has_record(filing_id, filing_id)
  }
  claim every filing_id, _ in @households { not @merged_into.has(filing_id) }
  // allow(slow-guard): this looks at each record once
  claim every filing_id, found in @households {
    found.all_records(filing_id, id => id == filing_id or @merged_into.get(id) == filing_id)
  }

pub Households is Bytes {
  is_saved = true
  version = 2
  fn upgrade(take old: HouseholdsV1) -> Households { old.with_shared_visits() }
}

pub fn Households.new() -> Households { Households { households: Map(), merged_into: Map() } }

// Returns the id that a record's household is filed under.
pub fn Households.filing_id(self, id: RecordId) -> RecordId { @merged_into.get(id) else id }

pub fn Households.visits(self, id: RecordId) -> [Visit] {
  if @households.get(@filing_id(id)) is some(found) { found.history.visits } else { [] }
}

pub fn Households.owns(self, id: RecordId, visit: Visit) -> Bool {
  @households.get(@filing_id(id)) is some(found) and found.owns(id, visit)
}

pub fn Households.record_count(self, id: RecordId) -> Size {
  claim result == @record_ids(id).size

  if @households.get(@filing_id(id)) is some(found) { found.record_count() } else { 1 }
}

// The ids of a household's records, once each.
pub spec fn Households.record_ids(self, id: RecordId) -> [RecordId] {
  claim result.all_distinct(other => other)
  claim every other: RecordId { result.has(other) == (@filing_id(other) == @filing_id(id)) }

  if @households.get(@filing_id(id)) is some(found) {
    found.record_ids(@filing_id(id))
  } else {
    [id]
  }
}

// One of the records that a household's visit belongs to. There always is one.
pub spec fn Households.owner(self, id: RecordId, visit: Visit) -> RecordId {
  claim @filing_id(result) == @filing_id(id)
  claim @owns(result, visit) == @visits(id).has(visit)

  @record_ids(id).first_where(record => @owns(record, visit)) else id
}

// Whether a record's id is anywhere in these households, and so takes room in a save.
pub spec fn Households.mentions(self, id: RecordId) -> Bool {
  @households.has(id) or @merged_into.has(id)
}

// What's read back from a save gives the same answers about a record.
pub proof fn copies_agree(original: Households, id: RecordId) {
  claim every copied: Households {
    if bytes.is_copy<Households>(copied, original) {
      copied.filing_id(id) == original.filing_id(id)
        and copied.visits(id) == original.visits(id)
        and copied.record_count(id) == original.record_count(id)
        and every visit: Visit { copied.owns(id, visit) == original.owns(id, visit) }
    }
  }
}

pub fn Households.add(edit self, id: RecordId, visit: Visit) {
  spec before = (old self).visits(id)

  claim identical(@merged_into, old @merged_into)
  claim every other: RecordId {
    @visits(other)
      == if @filing_id(other) == @filing_id(id) and not before.has(visit) {
        before + [visit]
      } else {
        (old self).visits(other)
      }
  }

  claim every other: RecordId, any_visit: Visit {
    @owns(other, any_visit)
      == ((old self).owns(other, any_visit) or (other == id and any_visit == visit))
  }

  @households.get_or_insert(@filing_id(id), Household.new()).add(id, visit)
}

pub fn Households.remove(edit self, id: RecordId, visit: Visit) {
  claim identical(@merged_into, old @merged_into)
  claim every other: RecordId {
    @visits(other)
      == if @filing_id(other) == @filing_id(id) {
        (old self).visits(other).filter(any_visit => any_visit != visit)
      } else {
        (old self).visits(other)
      }
  }

  claim every other: RecordId, any_visit: Visit {
    @owns(other, any_visit)
      == ((old self).owns(other, any_visit)
        and not (@filing_id(other) == @filing_id(id) and any_visit == visit))
  }

  if edit @households.get(@filing_id(id)) is some(found) { found.remove(visit) }
}

// Counts the visits before a day, in all households.
pub fn Households.count_before(self, first_kept: Date) -> i128 {
  claim result == @households.values()
    .sum(found => found.history.visits.count(visit => visit.date < first_kept))

  @households
    .map((_, found) => i128(found.history.visits.count(visit => visit.date < first_kept)))
    .sum()
}

// Removes the visits before a day, and forgets the households that then have no visit or merge.
pub fn Households.clear_before(edit self, first_kept: Date) {
  claim identical(@merged_into, old @merged_into)
  claim every id: RecordId {
    @visits(id) == (old self).visits(id).filter(visit => visit.date >= first_kept)
  }

  claim every id: RecordId, visit: Visit {
    @owns(id, visit) == (visit.date >= first_kept and (old self).owns(id, visit))
  }

  claim every id: RecordId {
    @mentions(id) == (not @visits(id).is_empty() or @record_count(id) > 1)
  }

  for _, edit found in @households { found.clear_before(first_kept) }

  // Only a household with no visits is dropped below, and its records own none.
  prove every id: RecordId, visit: Visit {
    if @owns(id, visit) { @visits(id).has(visit) }
  }

  // A merge lasts even with no visits, or a family that came back would have a limit per record.
  @households.retain((_, found) => not found.history.visits.is_empty() or found.is_merged())
}

// Removes a record's household, with all of its records.
pub fn Households.forget(edit self, id: RecordId) {
  spec removed_filing_id = (old self).filing_id(id)

  claim every other: RecordId {
    @mentions(other)
      == ((old self).mentions(other) and (old self).filing_id(other) != removed_filing_id)
  }

  claim every other: RecordId {
    if (old self).filing_id(other) != removed_filing_id {
      @filing_id(other) == (old self).filing_id(other)
        and @visits(other) == (old self).visits(other)
        and every visit: Visit { @owns(other, visit) == (old self).owns(other, visit) }
    }
  }

  filing_id = @filing_id(id)
  forgotten = @households.swap_remove(filing_id) else return
  if not forgotten.is_merged() { return }
  for record in forgotten.record_ids(filing_id) { @merged_into.swap_remove(record) }
}

pub fn Households.merge(edit self, one: RecordId, other: RecordId) {
  spec first = (old self).filing_id(one)
  spec second = (old self).filing_id(other)

  claim every id: RecordId {
    @filing_id(id)
      == if (old self).filing_id(id) == second { first } else { (old self).filing_id(id) }
  }

  claim every id: RecordId {
    if @filing_id(id) != first { @visits(id) == (old self).visits(id) }
  }

  claim every visit: Visit {
    @visits(one).has(visit)
      == ((old self).visits(one).has(visit) or (old self).visits(other).has(visit))
  }

  claim every id: RecordId, visit: Visit { @owns(id, visit) == (old self).owns(id, visit) }

  filing_id = @filing_id(one)
  moved_filing_id = @filing_id(other)
  if filing_id == moved_filing_id { return }

  moved = @households.swap_remove(moved_filing_id) else Household.new()
  file_under(edit @merged_into, moved.record_ids(moved_filing_id), filing_id)
  @households.get_or_insert(filing_id, Household.new()).absorb(filing_id, moved, moved_filing_id)
}

// Makes a record a household by itself. Returns false if it already was.
pub fn Households.separate(edit self, id: RecordId) -> Bool {
  claim result == ((old self).record_count(id) > 1)
  claim if not result { identical(self, old self) }
  claim every one: RecordId, other: RecordId {
    (@filing_id(one) == @filing_id(other))
      == ((old self).filing_id(one) == (old self).filing_id(other) and (one == id) == (other == id))
  }

  claim every other: RecordId {
    if (old self).filing_id(other) != (old self).filing_id(id) {
      @visits(other) == (old self).visits(other)
    }
  }

  claim every other: RecordId, visit: Visit { @owns(other, visit) == (old self).owns(other, visit) }

  // The household may be filed under the record that leaves, so the rest move to one that stays.
  filing_id = @filing_id(id)
  staying = @households.get(filing_id)?.other_record(id) else return false
  var rest = @households.swap_remove(filing_id) else return false

  @households[id] = rest.split_off(id)
  file_under(edit @merged_into, rest.record_ids(staying), staying)
  @merged_into.swap_remove(id)
  @households[staying] = rest

  prove is_refiled(self, old self, id, staying) by { has_records_that_lead_to_it(old self, id) }
  true
}

// Makes these records lead to a filing id, which itself leads nowhere.
fn file_under(edit merged_into: Map<RecordId, RecordId>, records: [RecordId], filing_id: RecordId) {
  claim every id: RecordId {
    merged_into.get(id)
      == if id == filing_id {
        none
      } else if records.has(id) {
        filing_id
      } else {
        (old merged_into).get(id)
      }
  }

  for at, id in records {
    invariant every other: RecordId {
      merged_into.get(other)
        == if other != filing_id and records[..at].has(other) {
          filing_id
        } else {
          (old merged_into).get(other)
        }
    }

    if id != filing_id { merged_into[id] = filing_id }
  }

  merged_into.swap_remove(filing_id)
}
