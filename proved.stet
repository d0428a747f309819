// Harms that must never happen, stated from the side of the pantries and the households. This file
// is only here for its proofs, and the package's users can't import it.

must be proved

import time { Date }
import ./history { has_no_repeats, is_in_window }
import ./households { copies_agree }
import ./pantry {
  Clearing, Coalition, Correction, Limit, PantryId, Token, Visit, is_same_record, visits_are_owned,
}
import ./token as tokens { record_id, is_made_under }

pub data Entry { token: Token, pantry: PantryId, date: Date }

// Whether no run of thirty days, starting on any day, has more than `limit` of these visits.
spec fn is_within_limit(visits: [Visit], limit: Int) -> Bool {
  every first: Int {
    visits.count(visit => first <= visit.date.day_number() < first + 30) <= limit
  }
}

// A household that's within the limit stays within it, unless a visit is entered after a later one.
pub fn record_in_order(edit coalition: Coalition, entry: Entry) {
  require coalition.accepts(entry.token)

  spec before = (old coalition).visits(entry.token)

  claim if is_within_limit(before, coalition.limit)
      and before.all(visit => visit.date <= entry.date) {
    is_within_limit(coalition.visits(entry.token), coalition.limit)
  }

  _ = coalition.record(entry.token, entry.pantry, entry.date)
}

// However many visits a new coalition is offered in date order, no household goes over the limit.
pub fn record_all_in_order(key: [u8; 16], limit: Limit, entries: [Entry]) -> Coalition {
  proved require every entry in entries { is_made_under(entry.token, key) }
  proved require every i in 0..entries.size {
    every j in 0..i { entries[j].date <= entries[i].date }
  }

  claim every token: Token {
    if result.accepts(token) { is_within_limit(result.visits(token), limit) }
  }

  var coalition = Coalition.new(key, limit)
  for at, entry in entries {
    // No recorded visit is later than the next entry.
    invariant every token: Token {
      if coalition.accepts(token) and at < entries.size {
        coalition.visits(token).all(visit => visit.date <= entries[at].date)
      }
    }

    record_in_order(edit coalition, entry)
  }

  coalition
}

// A merge never wins a household a visit that either of its records would have been refused.
pub fn merge_then_ask(edit coalition: Coalition, one: Token, other: Token, date: Date) -> Bool {
  require coalition.accepts(one) and coalition.accepts(other)
  claim if result {
    (old coalition).is_allowed(one, date) and (old coalition).is_allowed(other, date)
  }

  spec first = coalition.visits(one)
  spec second = coalition.visits(other)
  coalition.merge(one, other)
  proof subset_counts_no_more(first, coalition.visits(one), date)
  proof subset_counts_no_more(second, coalition.visits(one), date)
  coalition.is_allowed(one, date)
}

// After a separation, each side has exactly the visits that belonged to its records, so nobody is
// charged for a stranger's visit, and no visit is lost.
pub fn separate_from(edit coalition: Coalition, leaving: Token, staying: Token, visit: Visit) {
  require coalition.accepts(leaving) and coalition.accepts(staying)
  require coalition.is_same_household(leaving, staying)
  proved require not is_same_record(leaving, staying)

  spec before = old coalition

  claim not coalition.is_same_household(leaving, staying)
  claim coalition.visits(leaving).has(visit) == before.owns(leaving, visit)
  claim coalition.visits(staying).has(visit) == any record: Token {
    before.accepts(record)
      and before.is_same_household(record, leaving)
      and not is_same_record(record, leaving)
      and before.owns(record, visit)
  }

  claim before.visits(leaving).has(visit)
    == (coalition.visits(leaving).has(visit) or coalition.visits(staying).has(visit))

  proof visits_are_owned(coalition, leaving, visit)
  _ = coalition.separate(leaving)
  proof visits_are_owned(coalition, leaving, visit)
  proof visits_are_owned(coalition, staying, visit)
}

// A withdrawn visit doesn't come back to any of the household's records, whichever is separated.
pub fn withdraw_then_separate(
  edit coalition: Coalition,
  entry: Entry,
  leaving: Token,
  asked: Token,
) {
  require coalition.accepts(entry.token) and coalition.accepts(leaving) and coalition.accepts(asked)
  require coalition.is_same_household(asked, entry.token)

  spec mistake = Visit { date: entry.date, pantry: entry.pantry }

  claim not coalition.visits(asked).has(mistake)

  _ = coalition.withdraw(entry.token, entry.pantry, entry.date)
  _ = coalition.separate(leaving)
  proof visits_are_owned(coalition, asked, mistake)
}

// A correction to another day or household is no way around the limit, in the thirty days that end
// with the right visit. `correct_within_day` covers the rest.
pub fn correct_entry(edit coalition: Coalition, wrong: Entry, right: Entry) -> Correction {
  require coalition.accepts(wrong.token) and coalition.accepts(right.token)

  spec is_moved =
    wrong.date != right.date or not (old coalition).is_same_household(wrong.token, right.token)

  claim if result == :corrected and is_moved {
    coalition.visits(right.token).count(visit => is_in_window(visit.date, right.date))
      <= coalition.limit
  }

  coalition.correct(wrong.token, wrong.pantry, wrong.date, right.token, right.pantry, right.date)
}

// The limit never stops staff from putting a visit right within its day and household, and that
// never charges the household for another visit, on any day.
pub fn correct_within_day(
  edit coalition: Coalition,
  wrong: Entry,
  right: Entry,
  day: Date,
) -> Correction {
  require coalition.accepts(wrong.token) and coalition.accepts(right.token)
  require coalition.is_same_household(wrong.token, right.token) and wrong.date == right.date
  claim result != :over_limit
  claim coalition.visits(right.token).count(visit => visit.date == day)
    <= (old coalition).visits(right.token).count(visit => visit.date == day)

  coalition.correct(wrong.token, wrong.pantry, wrong.date, right.token, right.pantry, right.date)
}

// A clearing never changes the answer at the desk, today or on any later day.
pub fn clear_then_ask(
  edit coalition: Coalition,
  today: Date,
  first_kept: Date,
  token: Token,
  date: Date,
) -> Bool {
  require coalition.accepts(token) and date >= today
  claim result == (old coalition).is_allowed(token, date)

  _ = coalition.clear_old_visits(today, first_kept)
  coalition.is_allowed(token, date)
}

// A cleared visit doesn't come back to any record, whichever is separated.
pub fn clear_then_separate(
  edit coalition: Coalition,
  today: Date,
  first_kept: Date,
  leaving: Token,
  asked: Token,
  visit: Visit,
) -> Clearing {
  require coalition.accepts(leaving) and coalition.accepts(asked)
  claim if result is :cleared(_) and visit.date < first_kept {
    not coalition.visits(asked).has(visit)
  }

  answer = coalition.clear_old_visits(today, first_kept)
  _ = coalition.separate(leaving)
  proof visits_are_owned(coalition, asked, visit)
  answer
}

// After a restart, nothing ties a forgotten record to any other, and it has no visits.
pub fn forget_then_restart(
  take before: Coalition,
  key: [u8; 16],
  named: Token,
  record: Token,
  other: Token,
) -> Coalition {
  proved require before.has_key(key)
  require before.accepts(named) and before.accepts(record) and before.accepts(other)
  require before.is_same_household(record, named) and before.visits(named).is_empty()
  claim succeeds and result.is_same_household(record, other) == is_same_record(record, other)
  claim succeeds and result.record_count(record) == 1 and result.visits(record).is_empty()

  _ = before.forget(named)
  proof restart_loses_nothing(before, key, before.limit, record, other)
  Coalition.restore(key, before.limit, before.save())
}

// A restart always succeeds, and loses no token, visit or merge, nor whose visits are whose. Only
// the limit may change.
pub proof fn restart_loses_nothing(
  before: Coalition,
  key: [u8; 16],
  limit: Limit,
  one: Token,
  other: Token,
) {
  require before.has_key(key)

  spec after = Coalition.restore(key, limit, before.save())

  claim after.limit == limit and after.has_key(key)
  claim after.accepts(one) == before.accepts(one)
  claim if before.accepts(one) and before.accepts(other) {
    after.visits(one) == before.visits(one)
      and after.is_same_household(one, other) == before.is_same_household(one, other)
  }

  claim if before.accepts(one) { after.record_count(one) == before.record_count(one) }
  claim every visit: Visit { after.owns(one, visit) == before.owns(one, visit) }

  copies_agree(before.all_households(), record_id(one))
  copies_agree(before.all_households(), record_id(other))
}

// A household that has stayed away for the last thirty days is never turned away.
pub proof fn old_visits_expire(coalition: Coalition, token: Token, today: Date) {
  require coalition.accepts(token) and coalition.limit >= 1
  require every visit in coalition.visits(token) { time.days_between(visit.date, today) >= 30 }
  claim coalition.is_allowed(token, today)
}

proof fn subset_counts_no_more(some_visits: [Visit], all: [Visit], last: Date) {
  require has_no_repeats(some_visits) and every visit in some_visits { all.has(visit) }
  claim some_visits.count(visit => is_in_window(visit.date, last))
    <= all.count(visit => is_in_window(visit.date, last))

  counted = some_visits.filter(visit => is_in_window(visit.date, last))
  pigeonhole(counted, visit => visit, all.filter(visit => is_in_window(visit.date, last)))
}
