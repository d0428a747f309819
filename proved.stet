// Harms that must never happen, stated from the side of the pantries and the households. This file
// is only here for its proofs, and the package's users can't import it.

must be proved

import time { Date }
import ./history { has_no_repeats, is_in_window }
import ./households { copies_agree }
import ./pantry { Coalition, Limit, PantryId, Token, Visit }
import ./token as tokens { household_id, is_made_under }

pub data Entry { token: Token, pantry: PantryId, date: Date }

// Whether no run of thirty days, starting on any day, has more than `limit` of these visits.
spec fn is_within_limit(visits: [Visit], limit: Int) -> Bool {
  every first: Int {
    visits.count(visit => first <= visit.date.day_number() < first + 30) <= limit
  }
}

// A household that's within the limit stays within it, unless a visit is entered after a later one.
pub fn record_in_order(edit coalition: Coalition, entry: Entry) {
  require coalition.accepts(entry.token)

  spec before = (old coalition).visits(entry.token)

  claim if is_within_limit(before, coalition.limit)
      and before.all(visit => visit.date <= entry.date) {
    is_within_limit(coalition.visits(entry.token), coalition.limit)
  }

  _ = coalition.record(entry.token, entry.pantry, entry.date)
}

// However many visits a new coalition is offered in date order, no household goes over the limit.
pub fn record_all_in_order(key: [u8; 16], limit: Limit, entries: [Entry]) -> Coalition {
  proved require every entry in entries { is_made_under(entry.token, key) }
  proved require every i in 0..entries.size {
    every j in 0..i { entries[j].date <= entries[i].date }
  }

  claim every token: Token {
    if result.accepts(token) { is_within_limit(result.visits(token), limit) }
  }

  var coalition = Coalition.new(key, limit)
  for at, entry in entries {
    // No recorded visit is later than the next entry.
    invariant every token: Token {
      if coalition.accepts(token) and at < entries.size {
        coalition.visits(token).all(visit => visit.date <= entries[at].date)
      }
    }

    record_in_order(edit coalition, entry)
  }

  coalition
}

// A merge never wins a household a visit that either of its records would have been refused.
pub fn merge_then_ask(edit coalition: Coalition, one: Token, other: Token, date: Date) -> Bool {
  require coalition.accepts(one) and coalition.accepts(other)
  claim if result {
    (old coalition).is_allowed(one, date) and (old coalition).is_allowed(other, date)
  }

  spec first = coalition.visits(one)
  spec second = coalition.visits(other)
  coalition.merge(one, other)
  proof subset_counts_no_more(first, coalition.visits(one), date)
  proof subset_counts_no_more(second, coalition.visits(one), date)
  coalition.is_allowed(one, date)
}

// A restart always succeeds, and loses no token, visit or merge, nor whose visits are whose. Only
// the limit may change.
pub proof fn restart_loses_nothing(
  before: Coalition,
  key: [u8; 16],
  limit: Limit,
  one: Token,
  other: Token,
) {
  require before.has_key(key)

  spec after = Coalition.restore(key, limit, before.save())

  claim after.limit == limit and after.has_key(key)
  claim after.accepts(one) == before.accepts(one)
  claim if before.accepts(one) and before.accepts(other) {
    after.visits(one) == before.visits(one)
      and after.is_same_household(one, other) == before.is_same_household(one, other)
  }

  claim if before.accepts(one) { after.record_count(one) == before.record_count(one) }
  claim every visit: Visit { after.owns(one, visit) == before.owns(one, visit) }

  copies_agree(before.all_households(), household_id(one))
  copies_agree(before.all_households(), household_id(other))
}

// A household that has stayed away for the last thirty days is never turned away.
pub proof fn old_visits_expire(coalition: Coalition, token: Token, today: Date) {
  require coalition.accepts(token) and coalition.limit >= 1
  require every visit in coalition.visits(token) { time.days_between(visit.date, today) >= 30 }
  claim coalition.is_allowed(token, today)
}

proof fn subset_counts_no_more(some_visits: [Visit], all: [Visit], last: Date) {
  require has_no_repeats(some_visits) and every visit in some_visits { all.has(visit) }
  claim some_visits.count(visit => is_in_window(visit.date, last))
    <= all.count(visit => is_in_window(visit.date, last))

  counted = some_visits.filter(visit => is_in_window(visit.date, last))
  pigeonhole(counted, visit => visit, all.filter(visit => is_in_window(visit.date, last)))
}
