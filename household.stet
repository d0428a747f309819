// One household's history, and which of its records each visit belongs to.
//
// A household of one record has two shapes, which mean the same, and only this module tells them
// apart. Most records are never merged, so to save room, `records` is empty for a new record, and
// for one that leaves in a separation. A merge lists every record, and a separation takes only the
// leaving one off that list, so the last one that's left behind is still listed. Saves hold both.
//
// With `records` empty, a household doesn't know its record's id, so some methods are given the id
// that it's filed under.

import bytes { Bytes }
import time { Date }
import ./history { History, Visit }
import ./token { RecordId }

pub type Household {
  pub readonly history: History,
  // Each record's own visits. If it's empty, the only record owns the whole history.
  records: Map<RecordId, Set<Visit>>,
}
  // The history is exactly the visits that belong to the records.
  // allow(slow-guard): a household makes hundreds of visits, and only our own saves are read
  claim every _, own in @records {
    every visit in own { @history.visits.has(visit) }
  }
  // allow(slow-guard): a household has a few records
  claim @records.is_empty() or every visit in @history.visits {
    any _, own in @records { own.has(visit) }
  }

pub Household is Bytes

// Returns a household of one record.
pub fn Household.new(take history: History = History.new()) -> Household {
  Household { history, records: Map() }
}

pub fn Household.record_count(self) -> Size { max(@records.size, 1) }

pub fn Household.is_merged(self) -> Bool { @record_count() > 1 }

pub fn Household.has_record(self, filing_id: RecordId, id: RecordId) -> Bool {
  if @records.is_empty() { id == filing_id } else { @records.has(id) }
}

pub fn Household.all_records(self, filing_id: RecordId, holds: pure fn(RecordId) -> Bool) -> Bool {
  if @records.is_empty() { holds(filing_id) } else { @records.all((id, _) => holds(id)) }
}

pub fn Household.record_ids(self, filing_id: RecordId) -> List<RecordId> {
  claim result.size == @record_count() and result.all_distinct(id => id)
  claim every id: RecordId { result.has(id) == @has_record(filing_id, id) }

  if @records.is_empty() { [filing_id] } else { @records.keys() }
}

// Given one of the household's records, returns another, or none if it's the only one.
pub fn Household.other_record(self, id: RecordId) -> RecordId? {
  @records.keys().first_where(other => other != id)
}

// Whether a visit belongs to a record, which has to be one of this household's.
pub fn Household.owns(self, id: RecordId, visit: Visit) -> Bool {
  if @records.get(id) is some(own) { own.has(visit) } else { @history.visits.has(visit) }
}

pub fn Household.add(edit self, id: RecordId, visit: Visit) {
  proved require @records.is_empty() or @records.has(id)

  spec before = old @history.visits

  claim @history.visits == if before.has(visit) { before } else { before + [visit] }
  claim every other: RecordId { @records.has(other) == (old @records).has(other) }
  claim @records.is_empty() == (old @records).is_empty()
  claim every other: RecordId, any_visit: Visit {
    if @records.has(other) or other == id {
      @owns(other, any_visit)
        == ((old self).owns(other, any_visit) or (other == id and any_visit == visit))
    }
  }

  @history.add(visit)
  if edit @records.get(id) is some(own) { own.add(visit) }
}

// Takes a visit from all of the records that have it.
pub fn Household.remove(edit self, visit: Visit) {
  claim @history.visits == (old @history.visits).filter(other => other != visit)
  claim every id: RecordId { @records.has(id) == (old @records).has(id) }
  claim every id: RecordId, other: Visit {
    @owns(id, other) == (other != visit and (old self).owns(id, other))
  }

  @history.remove(visit)
  for _, edit own in @records { own.swap_remove(visit) }
}

// Takes the visits before a day from all of the records.
pub fn Household.clear_before(edit self, first_kept: Date) {
  claim @history.visits == (old @history.visits).filter(visit => visit.date >= first_kept)
  claim every id: RecordId { @records.has(id) == (old @records).has(id) }
  claim every id: RecordId, visit: Visit {
    @owns(id, visit) == (visit.date >= first_kept and (old self).owns(id, visit))
  }

  @history.clear_before(first_kept)
  for _, edit own in @records { own.retain(visit => visit.date >= first_kept) }
}

// Adds a record that owns the whole history, as each did before records had their own visits.
pub fn Household.share_with(edit self, filing_id: RecordId, id: RecordId) {
  claim @history.visits == old @history.visits
  claim every other: RecordId {
    @has_record(filing_id, other)
      == (other == id or other == filing_id or (old self).has_record(filing_id, other))
  }

  claim every other: RecordId, visit: Visit { @owns(other, visit) == (old self).owns(other, visit) }

  @list_record(filing_id)
  @list_record(id)
}

// Takes in another household's records, each of which keeps its own visits.
pub fn Household.absorb(
  edit self,
  filing_id: RecordId,
  take other: Household,
  other_filing_id: RecordId,
) {
  proved require @has_record(filing_id, filing_id)
  proved require other.has_record(other_filing_id, other_filing_id)
  proved require every id: RecordId {
    not (@has_record(filing_id, id) and other.has_record(other_filing_id, id))
  }

  claim every visit: Visit {
    @history.visits.has(visit)
      == ((old @history.visits).has(visit) or (old other).history.visits.has(visit))
  }

  claim every id: RecordId {
    @has_record(filing_id, id)
      == ((old self).has_record(filing_id, id) or (old other).has_record(other_filing_id, id))
  }

  claim every id: RecordId, visit: Visit {
    if (old self).has_record(filing_id, id) { @owns(id, visit) == (old self).owns(id, visit) }
  }

  claim every id: RecordId, visit: Visit {
    if (old other).has_record(other_filing_id, id) {
      @owns(id, visit) == (old other).owns(id, visit)
    }
  }

  @list_record(filing_id)
  other.list_record(other_filing_id)
  @absorb_listed(other)
}

// Returns a record as a household by itself, and leaves this one with the other records' visits.
pub fn Household.split_off(edit self, id: RecordId) -> Household {
  proved require @records.has(id)
  claim result.records.is_empty()
  claim every visit: Visit {
    result.history.visits.has(visit) == (old self).owns(id, visit)
  }

  claim every other: RecordId {
    @records.has(other) == (other != id and (old @records).has(other))
  }

  claim every other: RecordId, visit: Visit {
    if @records.has(other) { @owns(other, visit) == (old self).owns(other, visit) }
  }

  alone = @history.filter(visit => @owns(id, visit))
  @records.swap_remove(id)
  @history = @history.filter(visit => @records.any((_, own) => own.has(visit)))
  Household.new(alone)
}

// Lists a record as an owner of the whole history, unless it's listed already.
fn Household.list_record(edit self, id: RecordId) {
  claim @history.visits == old @history.visits
  claim every other: RecordId {
    @records.has(other) == (other == id or (old @records).has(other))
  }

  claim every other: RecordId, visit: Visit { @owns(other, visit) == (old self).owns(other, visit) }

  if not @records.has(id) { @records[id] = Set.of(@history.visits) }
}

// Does the work of `absorb`, once both households list their records.
fn Household.absorb_listed(edit self, other: Household) {
  proved require not @records.is_empty() and not other.records.is_empty()
  proved require every id, _ in other.records { not @records.has(id) }
  claim every visit: Visit {
    @history.visits.has(visit)
      == ((old @history.visits).has(visit) or other.history.visits.has(visit))
  }

  claim every id: RecordId {
    @records.has(id) == ((old @records).has(id) or other.records.has(id))
  }

  claim every id: RecordId, visit: Visit {
    if (old @records).has(id) { @owns(id, visit) == (old self).owns(id, visit) }
  }

  claim every id: RecordId, visit: Visit {
    if other.records.has(id) { @owns(id, visit) == other.owns(id, visit) }
  }

  @history.add_all(other.history.visits)
  for id, own in other.records {
    invariant every listed: RecordId {
      identical(
        @records.get(listed),
        if other.records.has(listed) and not _rest.has(listed) {
          other.records.get(listed)
        } else {
          (old @records).get(listed)
        },
      )
    }

    @records[id] = own
  }
}
