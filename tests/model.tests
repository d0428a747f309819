// Compares the package with a plain ledger that's written from the words of SPEC.md and the
// tickets.

import pantry {
  Clearing, Coalition, Correction, Forgetting, Outcome, PantryId, Separation, Visit, Withdrawal,
}
import time { Date }

// Few records, pantries and days, so that steps often overlap. A day's number is made of whole
// fortnights and a few days more, which often puts two visits 29 or 30 days apart.
type Record = Int where 0 <= it < 4
type Place = Int where 0 <= it < 2
type Fortnights = Int where 0 <= it < 5
type ExtraDays = Int where 0 <= it < 3
type SmallLimit = Int where 0 <= it <= 3

data Entry { record: Record, place: Place, fortnights: Fortnights, extra_days: ExtraDays }

fn Entry.row(self) -> Row {
  Row { record: @record, day: @fortnights * 14 + @extra_days, place: @place }
}

// Today is 28 to 31 days after the first day to keep, so a clearing is sometimes just too recent.
type DaysAgo = Int where 28 <= it <= 31

// Staff name any visit, or else one that some record has, which a drawn entry seldom is.
type NamedVisit = any_visit(Entry) | recorded(u8, Record?)

// Staff correct it to any such visit, or keep its day and perhaps its record.
type RightVisit = named(NamedVisit) | same_day(Record?, Place)

type Step =
  | visit(Entry)
  | withdraw(NamedVisit)
  | correct(NamedVisit, RightVisit)
  | merge(Record, Record)
  | separate(Record)
  | clear(NamedVisit, ExtraDays, DaysAgo)
  | forget(Record)
  | restart(SmallLimit?)

// A line of the ledger, or a visit as staff name it.
data Row { record: Int, day: Int, place: Int }

fn Row.day_and_place(self) -> (Int, Int) { (@day, @place) }

// Records with the same label are one household. A merge or a separation only relabels records
// here, and repeats are dropped whenever the ledger is read.
type Ledger { labels: List<Int> = [0, 1, 2, 3], rows: List<Row> = [] }

fn Ledger.is_same_household(self, one: Int, other: Int) -> Bool { @labels[one] == @labels[other] }

fn Ledger.unused_label(self) -> Int { (@labels.max() else 0) + 1 }

fn Ledger.days_and_places(self, record: Int) -> Set<(Int, Int)> {
  shared_rows = @rows.filter(row => @is_same_household(row.record, record))
  Set.of(shared_rows.map(row => row.day_and_place()))
}

fn Ledger.own_days_and_places(self, record: Int) -> List<(Int, Int)> {
  @rows.filter(row => row.record == record).map(row => row.day_and_place())
}

fn Ledger.has_visit(self, row: Row) -> Bool {
  @days_and_places(row.record).has(row.day_and_place())
}

fn Ledger.record_count(self, record: Int) -> Int {
  @labels.count(label => label == @labels[record])
}

fn Ledger.has_room(self, record: Int, day: Int, limit: Int) -> Bool {
  @days_and_places(record).count(((seen, _)) => day - 29 <= seen <= day) + 1 <= limit
}

fn Ledger.enter(edit self, row: Row, limit: Int) -> Outcome {
  if @has_visit(row) { return :already_recorded }
  if not @has_room(row.record, row.day, limit) { return :over_limit }
  @rows.push(row)
  :recorded
}

fn Ledger.withdraw(edit self, wrong: Row) -> Withdrawal {
  if not @has_visit(wrong) { return :no_such_visit }
  @rows = @rows.filter(row => {
    not @is_same_household(row.record, wrong.record) or row.day_and_place() != wrong.day_and_place()
  })

  :withdrawn
}

fn Ledger.correct(edit self, wrong: Row, right: Row, limit: Int) -> Correction {
  var draft = self
  if draft.withdraw(wrong) == :no_such_visit { return :no_such_visit }

  // There's no limit on a correction that keeps the date and the household.
  is_exempt = wrong.day == right.day and @is_same_household(wrong.record, right.record)
  outcome = draft.enter(right, if is_exempt { Int.max_value() } else { limit })
  if outcome == :over_limit { return :over_limit }
  self = draft
  if outcome == :recorded { :corrected } else { :already_recorded }
}

fn Ledger.merge(edit self, one: Int, other: Int) {
  (joined, moved) = (@labels[one], @labels[other])
  @labels = @labels.map(label => if label == moved { joined } else { label })
}

fn Ledger.separate(edit self, record: Int) -> Separation {
  if @record_count(record) == 1 { return :not_merged }
  @labels[record] = @unused_label()
  :separated
}

fn Ledger.clear(edit self, today: Int, first_kept: Int) -> Clearing {
  if first_kept > today - 29 { return :too_recent }
  old_rows = @rows.filter(row => row.day < first_kept)
  removed = Set.of(old_rows.map(row => (@labels[row.record], row.day, row.place)))
  @rows = @rows.filter(row => row.day >= first_kept)
  :cleared(removed.size)
}

fn Ledger.forget(edit self, record: Int) -> Forgetting {
  if not @days_and_places(record).is_empty() { return :has_visits }
  forgotten = @labels[record]
  for other in 0..@labels.size {
    if @labels[other] == forgotten { @labels[other] = @unused_label() }
  }

  :forgotten
}

fn Ledger.named(self, visit: NamedVisit) -> Row {
  match visit {
    :any_visit(entry) => entry.row()
    :recorded(_, _) if @rows.is_empty() => Row { record: 0, day: 0, place: 0 }
    :recorded(number, other_record) => {
      row = @rows[Int(number) % @rows.size]
      Row { ..row, record: other_record else row.record }
    }
  }
}

fn date_of(day: Int) -> Date {
  Date { year: 2027, month: 12, day: 20 }.plus_days(day) else panic("that's in 2027 or 2028")
}

fn numbered(visits: [Visit]) -> List<(Int, Int)> {
  visits.map(visit => (time.days_between(date_of(0), visit.date), Int(visit.pantry))).sorted()
}

test "it agrees with a plain ledger" (first_limit: SmallLimit, steps: List<Step>) {
  var coalition = Coalition.new([9; 16], first_limit), ledger = Ledger {}, limit = first_limit
  tokens = List.filled_by(4, record => coalition.token("Household {record}", "1 Main St"))
  for step in steps {
    match step {
      :visit(entry) => {
        row = entry.row()
        expect coalition.is_allowed(tokens[row.record], date_of(row.day))
          == ledger.has_room(row.record, row.day, limit)
        expect coalition.record(tokens[row.record], PantryId(row.place), date_of(row.day))
          == ledger.enter(row, limit)
      }
      :withdraw(visit) => {
        row = ledger.named(visit)
        expect coalition.withdraw(tokens[row.record], PantryId(row.place), date_of(row.day))
          == ledger.withdraw(row)
      }
      :correct(wrong_visit, right_visit) => {
        wrong = ledger.named(wrong_visit)
        right = match right_visit {
          :named(visit) => ledger.named(visit)
          :same_day(record, place) => Row { ..wrong, record: record else wrong.record, place }
        }

        answer = coalition.correct(
          tokens[wrong.record],
          PantryId(wrong.place),
          date_of(wrong.day),
          tokens[right.record],
          PantryId(right.place),
          date_of(right.day),
        )
        expect answer == ledger.correct(wrong, right, limit)
      }
      :merge(one, other) => {
        coalition.merge(tokens[one], tokens[other])
        ledger.merge(one, other)
      }
      :separate(record) => expect coalition.separate(tokens[record]) == ledger.separate(record)
      :clear(visit, days_later, days_ago) => {
        first_kept = ledger.named(visit).day + days_later
        today = first_kept + days_ago
        expect coalition.clear_old_visits(date_of(today), date_of(first_kept))
          == ledger.clear(today, first_kept)
      }
      :forget(record) => expect coalition.forget(tokens[record]) == ledger.forget(record)
      :restart(new_limit) => {
        limit = new_limit else limit
        coalition = Coalition.restore([9; 16], limit, coalition.save())
      }
    }

    for record, token in tokens {
      expect numbered(coalition.visits(token)) == ledger.days_and_places(record).keys().sorted()
      expect numbered(coalition.own_visits(token)) == ledger.own_days_and_places(record).sorted()
      expect coalition.record_count(token) == ledger.record_count(record)
      for other in 0..record {
        expect coalition.is_same_household(token, tokens[other])
          == ledger.is_same_household(record, other)
      }
    }
  }
}
