// One household's history, and which of its records each visit belongs to.

import bytes { Bytes }
import time { Date }
import ./history { History, Visit }
import ./token { RecordId }

pub type Household {
  pub readonly history: History,
  // Each record's own visits. Most records are never merged, so to save room, this stays empty
  // until the first merge, and the only record owns the whole history.
  pub readonly records: Map<RecordId, Set<Visit>>,
}
  // The history is exactly the visits that belong to the records.
  // allow(slow-guard): a household makes hundreds of visits, and only our own saves are read
  claim every _, own in @records {
    every visit in own { @history.visits.has(visit) }
  }
  // allow(slow-guard): a household has a few records
  claim @records.is_empty() or every visit in @history.visits {
    any _, own in @records { own.has(visit) }
  }

pub Household is Bytes

// Returns a household of one record.
pub fn Household.new(take history: History = History.new()) -> Household {
  Household { history, records: Map() }
}

// Whether a visit belongs to a record, which has to be one of this household's.
pub fn Household.owns(self, id: RecordId, visit: Visit) -> Bool {
  if @records.get(id) is some(own) { own.has(visit) } else { @history.visits.has(visit) }
}

pub fn Household.add(edit self, id: RecordId, visit: Visit) {
  proved require @records.is_empty() or @records.has(id)

  spec before = old @history.visits

  claim @history.visits == if before.has(visit) { before } else { before + [visit] }
  claim every other: RecordId { @records.has(other) == (old @records).has(other) }
  claim @records.is_empty() == (old @records).is_empty()
  claim every other: RecordId, any_visit: Visit {
    if @records.has(other) or other == id {
      @owns(other, any_visit)
        == ((old self).owns(other, any_visit) or (other == id and any_visit == visit))
    }
  }

  @history.add(visit)
  if edit @records.get(id) is some(own) { own.add(visit) }
}

// Takes a visit from all of the records that have it.
pub fn Household.remove(edit self, visit: Visit) {
  claim @history.visits == (old @history.visits).filter(other => other != visit)
  claim every id: RecordId { @records.has(id) == (old @records).has(id) }
  claim every id: RecordId, other: Visit {
    @owns(id, other) == (other != visit and (old self).owns(id, other))
  }

  @history.remove(visit)
  for _, edit own in @records { own.swap_remove(visit) }
}

// Takes the visits before a day from all of the records.
pub fn Household.clear_before(edit self, first_kept: Date) {
  claim @history.visits == (old @history.visits).filter(visit => visit.date >= first_kept)
  claim every id: RecordId { @records.has(id) == (old @records).has(id) }
  claim every id: RecordId, visit: Visit {
    @owns(id, visit) == (visit.date >= first_kept and (old self).owns(id, visit))
  }

  @history.clear_before(first_kept)
  for _, edit own in @records { own.retain(visit => visit.date >= first_kept) }
}

// Lists a record as an owner of the whole history, unless it's listed already.
pub fn Household.list_record(edit self, id: RecordId) {
  claim @history.visits == old @history.visits
  claim every other: RecordId {
    @records.has(other) == (other == id or (old @records).has(other))
  }

  claim every other: RecordId, visit: Visit { @owns(other, visit) == (old self).owns(other, visit) }

  if not @records.has(id) { @records[id] = Set.of(@history.visits) }
}

// Takes in another household's records, each of which keeps its own visits.
pub fn Household.absorb(edit self, other: Household) {
  proved require not @records.is_empty() and not other.records.is_empty()
  proved require every id, _ in other.records { not @records.has(id) }
  claim every visit: Visit {
    @history.visits.has(visit)
      == ((old @history.visits).has(visit) or other.history.visits.has(visit))
  }

  claim every id: RecordId {
    @records.has(id) == ((old @records).has(id) or other.records.has(id))
  }

  claim every id: RecordId, visit: Visit {
    if (old @records).has(id) { @owns(id, visit) == (old self).owns(id, visit) }
  }

  claim every id: RecordId, visit: Visit {
    if other.records.has(id) { @owns(id, visit) == other.owns(id, visit) }
  }

  @history.add_all(other.history.visits)
  for id, own in other.records {
    invariant every listed: RecordId {
      identical(
        @records.get(listed),
        if other.records.has(listed) and not _rest.has(listed) {
          other.records.get(listed)
        } else {
          (old @records).get(listed)
        },
      )
    }

    @records[id] = own
  }
}

// Returns a record as a household by itself, and leaves this one with the other records' visits.
pub fn Household.split_off(edit self, id: RecordId) -> Household {
  proved require @records.has(id)
  claim result.records.is_empty()
  claim every visit: Visit {
    result.history.visits.has(visit) == (old self).owns(id, visit)
  }

  claim every other: RecordId {
    @records.has(other) == (other != id and (old @records).has(other))
  }

  claim every other: RecordId, visit: Visit {
    if @records.has(other) { @owns(other, visit) == (old self).owns(other, visit) }
  }

  alone = @history.filter(visit => @owns(id, visit))
  @records.swap_remove(id)
  @history = @history.filter(visit => @records.any((_, own) => own.has(visit)))
  Household.new(alone)
}
