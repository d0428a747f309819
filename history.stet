// One household's visits, and how they're counted.

import bytes { Bytes }
import time { Date }

// The coalition gives each of its pantries a number.
pub type PantryId = distinct Int

// A visit is nothing more than a day and a pantry, so two entries that agree on both are one visit.
pub data Visit { date: Date, pantry: PantryId }

const window_days = 30

pub type History { pub readonly visits: List<Visit> = [] }
  // allow(slow-guard): a household makes hundreds of visits, and only our own saves are read
  claim has_no_repeats(@visits)

pub History is Bytes

pub fn History.new() -> History { History {} }

// Adds a visit, unless it's already there.
pub fn History.add(edit self, visit: Visit) {
  claim @visits == if (old @visits).has(visit) { old @visits } else { old @visits + [visit] }

  if not @visits.has(visit) { @visits.push(visit) }
}

// Adds the visits that aren't already there.
pub fn History.add_all(edit self, others: [Visit]) {
  claim every visit: Visit {
    @visits.has(visit) == ((old @visits).has(visit) or others.has(visit))
  }

  for visit in others { @add(visit) }
}

pub fn History.remove(edit self, visit: Visit) {
  claim @visits == (old @visits).filter(other => other != visit)
  claim every other: Visit {
    @visits.has(other) == (other != visit and (old @visits).has(other))
  }

  @visits.retain(other => other != visit)
}

pub fn History.clear_before(edit self, first_kept: Date) {
  claim @visits == (old @visits).filter(visit => visit.date >= first_kept)
  claim every visit: Visit {
    @visits.has(visit) == (visit.date >= first_kept and (old @visits).has(visit))
  }

  @visits.retain(visit => visit.date >= first_kept)
}

pub fn History.filter(self, is_wanted: pure fn(Visit) -> Bool) -> History {
  claim every visit: Visit {
    result.visits.has(visit) == (@visits.has(visit) and is_wanted(visit))
  }

  History { visits: @visits.filter(is_wanted) }
}

// Counts the visits in the thirty days that end with `last`.
pub fn count_in_window(visits: [Visit], last: Date) -> Size {
  claim result == visits.count(visit => is_in_window(visit.date, last))

  end = last.day_number()
  visits.count(visit => end - window_days < visit.date.day_number() <= end)
}

// Whether any of the thirty days that end with `last` is before `date`.
pub fn window_starts_before(last: Date, date: Date) -> Bool {
  last.day_number() - window_days + 1 < date.day_number()
}

// Whether a date is one of the days d−29 through d, where d is `last`.
pub spec fn is_in_window(date: Date, last: Date) -> Bool {
  0 <= time.days_between(date, last) <= 29
}

// This is written out because a reader of saved bytes has to run it, and can't run `all_distinct`.
pub spec fn has_no_repeats(visits: [Visit]) -> Bool {
  every i in 0..visits.size {
    every j in 0..i { visits[i] != visits[j] }
  }
}
