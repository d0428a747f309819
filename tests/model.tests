// Compares the package with a plain ledger that's written from the words of SPEC.md and the
// tickets.

import pantry { Clearing, Coalition, Correction, Forgetting, Outcome, PantryId, Visit, Withdrawal }
import time { Date }

// Few records, pantries and days, so that steps often overlap. A day's number is made of whole
// fortnights and a few days more, which often puts two visits 29 or 30 days apart.
type Record = Int where 0 <= it < 4
type Place = Int where 0 <= it < 2
type Fortnights = Int where 0 <= it < 5
type ExtraDays = Int where 0 <= it < 3
type SmallLimit = Int where 0 <= it <= 3

data Entry { record: Record, place: Place, fortnights: Fortnights, extra_days: ExtraDays }

fn Entry.day(self) -> Int { @fortnights * 14 + @extra_days }

// Today is 28 to 31 days after the first day to keep, so a clearing is sometimes just too recent.
type DaysAgo = Int where 28 <= it <= 31

// Staff name any visit, or else one that some record has, which a drawn entry seldom is.
type NamedVisit = any_visit(Entry) | recorded(u8, Record?)

// Staff correct it to any such visit, or keep its day and perhaps its record.
type RightVisit = named(NamedVisit) | same_day(Record?, Place)

type Step =
  | visit(Entry)
  | withdraw(NamedVisit)
  | correct(NamedVisit, RightVisit)
  | merge(Record, Record)
  | separate(Record)
  | clear(NamedVisit, ExtraDays, DaysAgo)
  | forget(Record)
  | restart(SmallLimit?)

// A merge or a separation only relabels records here, and repeats are dropped whenever the ledger
// is read.
type Ledger { labels: List<Int> = [0, 1, 2, 3], rows: List<(Int, Int, Int)> = [] }

fn Ledger.days_and_places(self, record: Int) -> Set<(Int, Int)> {
  own = @rows.filter(row => @labels[row.0] == @labels[record])
  Set.of(own.map(row => (row.1, row.2)))
}

fn Ledger.own_days_and_places(self, record: Int) -> List<(Int, Int)> {
  @rows.filter(row => row.0 == record).map(row => (row.1, row.2))
}

fn Ledger.record_count(self, record: Int) -> Int {
  @labels.count(label => label == @labels[record])
}

fn Ledger.has_room(self, record: Int, day: Int, limit: Int) -> Bool {
  @days_and_places(record).count(seen => day - 29 <= seen.0 <= day) + 1 <= limit
}

fn Ledger.enter(edit self, record: Int, day: Int, place: Int, limit: Int) -> Outcome {
  if @days_and_places(record).has((day, place)) { return :already_recorded }
  if not @has_room(record, day, limit) { return :over_limit }
  @rows.push((record, day, place))
  :recorded
}

fn Ledger.withdraw(edit self, record: Int, day: Int, place: Int) -> Withdrawal {
  if not @days_and_places(record).has((day, place)) { return :no_such_visit }
  @rows = @rows.filter(row => (@labels[row.0], row.1, row.2) != (@labels[record], day, place))
  :withdrawn
}

fn Ledger.correct(
  edit self,
  wrong: (Int, Int, Int),
  right: (Int, Int, Int),
  limit: Int,
) -> Correction {
  var draft = self
  if draft.withdraw(wrong.0, wrong.1, wrong.2) == :no_such_visit { return :no_such_visit }

  // There's no limit on a correction that keeps the date and the household.
  is_exempt = wrong.1 == right.1 and @labels[wrong.0] == @labels[right.0]
  outcome = draft.enter(right.0, right.1, right.2, if is_exempt { Int.max_value() } else { limit })
  if outcome == :over_limit { return :over_limit }
  self = draft
  if outcome == :recorded { :corrected } else { :already_recorded }
}

fn Ledger.clear(edit self, today: Int, first_kept: Int) -> Clearing {
  if first_kept > today - 29 { return :too_recent }
  removed = @rows.filter(row => row.1 < first_kept).map(row => (@labels[row.0], row.1, row.2))
  @rows = @rows.filter(row => row.1 >= first_kept)
  :cleared(Set.of(removed).size)
}

fn Ledger.forget(edit self, record: Int) -> Forgetting {
  if not @days_and_places(record).is_empty() { return :has_visits }
  forgotten = @labels[record]
  for other in 0..@labels.size {
    if @labels[other] == forgotten { @labels[other] = (@labels.max() else 0) + 1 }
  }

  :forgotten
}

// Returns the record, day and place that staff give.
fn Ledger.named(self, visit: NamedVisit) -> (Int, Int, Int) {
  match visit {
    :any_visit(entry) => (entry.record, entry.day(), entry.place)
    :recorded(_, _) if @rows.is_empty() => (0, 0, 0)
    :recorded(number, other_record) => {
      (record, day, place) = @rows[Int(number) % @rows.size]
      (other_record else record, day, place)
    }
  }
}

fn date_of(day: Int) -> Date {
  Date { year: 2027, month: 12, day: 20 }.plus_days(day) else panic("that's in 2027 or 2028")
}

fn numbered(visits: [Visit]) -> List<(Int, Int)> {
  visits.map(visit => (time.days_between(date_of(0), visit.date), Int(visit.pantry))).sorted()
}

test "it agrees with a plain ledger" (first_limit: SmallLimit, steps: List<Step>) {
  var coalition = Coalition.new([9; 16], first_limit), ledger = Ledger {}, limit = first_limit
  tokens = List.filled_by(4, record => coalition.token("Household {record}", "1 Main St"))
  for step in steps {
    match step {
      :visit(entry) => {
        (record, day, place) = (entry.record, entry.day(), entry.place)
        expect coalition.is_allowed(tokens[record], date_of(day))
          == ledger.has_room(record, day, limit)
        expect coalition.record(tokens[record], PantryId(place), date_of(day))
          == ledger.enter(record, day, place, limit)
      }
      :withdraw(visit) => {
        (record, day, place) = ledger.named(visit)
        expect coalition.withdraw(tokens[record], PantryId(place), date_of(day))
          == ledger.withdraw(record, day, place)
      }
      :correct(wrong_visit, right_visit) => {
        wrong = ledger.named(wrong_visit)
        right = match right_visit {
          :named(visit) => ledger.named(visit)
          :same_day(record, place) => (record else wrong.0, wrong.1, place)
        }

        answer = coalition.correct(
          tokens[wrong.0],
          PantryId(wrong.2),
          date_of(wrong.1),
          tokens[right.0],
          PantryId(right.2),
          date_of(right.1),
        )
        expect answer == ledger.correct(wrong, right, limit)
      }
      :separate(record) => {
        expect coalition.separate(tokens[record])
          == if ledger.record_count(record) > 1 { :separated } else { :not_merged }
        ledger.labels[record] = (ledger.labels.max() else 0) + 1
      }
      :clear(visit, days_later, days_ago) => {
        first_kept = ledger.named(visit).1 + days_later
        today = first_kept + days_ago
        expect coalition.clear_old_visits(date_of(today), date_of(first_kept))
          == ledger.clear(today, first_kept)
      }
      :forget(record) => expect coalition.forget(tokens[record]) == ledger.forget(record)
      :restart(new_limit) => {
        limit = new_limit else limit
        coalition = Coalition.restore([9; 16], limit, coalition.save())
      }
      :merge(one, other) => {
        coalition.merge(tokens[one], tokens[other])
        (kept, retired) = (ledger.labels[one], ledger.labels[other])
        ledger.labels = ledger.labels.map(label => if label == retired { kept } else { label })
      }
    }

    for record, token in tokens {
      expect numbered(coalition.visits(token)) == ledger.days_and_places(record).keys().sorted()
      expect numbered(coalition.own_visits(token)) == ledger.own_days_and_places(record).sorted()
      expect coalition.record_count(token) == ledger.record_count(record)
      for other in 0..record {
        expect coalition.is_same_household(token, tokens[other])
          == (ledger.labels[record] == ledger.labels[other])
      }
    }
  }
}
