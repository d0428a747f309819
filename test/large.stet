// Runs a large city's year through the package, one household's daily visits for thirty years, a
// household of a thousand records, five years with clearings, and names of a million initials or
// signs.

import pantry { Coalition, PantryId }
import time { Date }

const key: [u8; 16] = [9; 16]
const household_count = 100_000

fn day(number: Int) -> Date {
  Date { year: 2027, month: 1, day: 1 }.plus_days(number) else panic("that's before the year 9999")
}

fn confirm(holds: Bool, what: Str) {
  if not holds { panic("expected that {what}") }
}

fn run_city() {
  var coalition = Coalition.new(key, 2)
  tokens = List.filled_by(household_count, n => coalition.token("Household {n}", "{n} Main St"))

  // Everyone comes every ten days, so every third try is refused.
  for round in 0..36 {
    for n, token in tokens {
      outcome = coalition.record(token, PantryId(n % 3), day(round * 10))
      confirm((outcome == :recorded) == (round % 3 != 2), "two tries in three are recorded")
    }
  }

  // Records 0 and 3 go to the same pantry, and records 5 and 6 don't.
  for n in 0..household_count by 20 {
    coalition.merge(tokens[n], tokens[n + 3])
    coalition.merge(tokens[n + 5], tokens[n + 6])
  }

  var restored = Coalition.restore(key, 2, coalition.save())
  for n, token in tokens {
    expected = if n % 20 is 5 | 6 { 48 } else { 24 }
    confirm(restored.visits(token).size == expected, "each household has its own visits")
  }

  // Each merge of records 5 and 6 left its household over the limit.
  for n in 0..household_count by 20 {
    token = tokens[n + 5]
    answer = restored.correct(token, PantryId((n + 5) % 3), day(30), token, PantryId(3), day(30))
    confirm(answer == :corrected, "a pantry is put right over the limit")
    confirm(restored.forget(token) == :has_visits, "a household with visits isn't forgotten")
  }

  // Staff undo half of the merges, and put two of every household's visits right.
  for n in 0..household_count by 20 {
    confirm(restored.separate(tokens[n + 5]) == :separated, "a merged record is separated")
  }

  for n, token in tokens {
    if n % 20 == 3 { continue }  // Its household's visits were put right through record 0.
    pantry = PantryId(n % 3)
    confirm(restored.withdraw(token, pantry, day(0)) == :withdrawn, "a visit is withdrawn")
    answer = restored.correct(token, pantry, day(10), token, pantry, day(9))
    confirm(answer == :corrected, "a visit is corrected")
  }

  restored = Coalition.restore(key, 2, restored.save())
  for n, token in tokens {
    confirm(restored.visits(token).size == 23, "each household has one visit fewer")
    confirm(
      restored.own_visits(token).size == if n % 20 == 3 { 22 } else { 23 },
      "so has its record",
    )
    confirm(
      restored.record_count(token) == if n % 20 is 0 | 3 { 2 } else { 1 },
      "other merges last",
    )
  }

  // The 5,000 merged households had 23 visits each, like the rest.
  answer = restored.clear_old_visits(day(730), day(365))
  confirm(answer == :cleared(95_000 * 23), "a whole year is cleared")
  restored = Coalition.restore(key, 2, restored.save())
  for n, token in tokens {
    confirm(restored.visits(token).is_empty(), "no visit is left")
    confirm((restored.record_count(token) == 2) == (n % 20 is 0 | 3), "merges outlast the visits")
  }

  for token in tokens {
    confirm(restored.forget(token) == :forgotten, "a household is forgotten")
  }

  confirm(restored.save() == Coalition.new(key, 2).save(), "nothing is left of the city")
}

// Each year, a fifth of the 20,000 households stop coming, and as many new ones start.
fn record_year(edit coalition: Coalition, year: Int) {
  for n in year * 4_000..year * 4_000 + 20_000 {
    token = coalition.token("Household {n}", "{n} Main St")
    for number in 0..360 by 15 {
      _ = coalition.record(token, PantryId(n % 3), day(year * 365 + number))
    }
  }
}

fn run_five_years() {
  var coalition = Coalition.new(key, 2)
  for year in 0..5 {
    record_year(edit coalition, year)
    answer = coalition.clear_old_visits(day(year * 365 + 364), day(year * 365))
    confirm(answer == :cleared(if year == 0 { 0 } else { 480_000 }), "the year before is cleared")

    var one_year = Coalition.new(key, 2)
    record_year(edit one_year, year)
    confirm(coalition.save().size == one_year.save().size, "earlier years take no room")
  }
}

fn run_long_history() {
  var coalition = Coalition.new(key, 30)
  ann = coalition.token("Ann Lee", "")
  annie = coalition.token("Annie Lee", "")
  for number in 0..11_000 {
    _ = coalition.record(ann, PantryId(0), day(number))
    _ = coalition.record(annie, PantryId(number % 2), day(number))
  }

  coalition.merge(ann, annie)
  var restored = Coalition.restore(key, 30, coalition.save())
  confirm(restored.visits(ann).size == 16_500, "every other day's visit is counted once")

  for number in 0..1_000 {
    answer = restored.correct(ann, PantryId(0), day(number), annie, PantryId(0), day(-1 - number))
    confirm(answer == :corrected, "an early visit is moved")
  }

  confirm(restored.separate(ann) == :separated, "a long history is separated")
  confirm(restored.visits(ann).size == 10_000, "the moved visits have left one record")
  confirm(restored.visits(annie).size == 11_500, "the other has them all, once each")

  answer = coalition.clear_old_visits(day(11_000), day(10_000))
  confirm(answer == :cleared(15_000), "a shared visit is cleared once")
  confirm(coalition.own_visits(ann).size == 1_000, "a record keeps its later visits")
}

fn run_many_records() {
  var coalition = Coalition.new(key, 1)
  tokens = List.filled_by(1_000, n => coalition.token("Spelling {n}", ""))
  for n, token in tokens {
    _ = coalition.record(token, PantryId(0), day(n))
    coalition.merge(token, tokens[0])
  }

  var restored = Coalition.restore(key, 1, coalition.save())
  for n, token in tokens {
    confirm(restored.record_count(token) == tokens.size - n, "the rest are still one household")
    confirm(restored.visits(token).size == tokens.size - n, "they have a visit each")
    _ = restored.separate(token)
    confirm(restored.visits(token).map(visit => visit.date) == [day(n)], "each leaves with its own")
  }

  confirm(coalition.clear_old_visits(day(1_000), day(900)) == :cleared(900), "most are cleared")
  confirm(coalition.record_count(tokens[0]) == tokens.size, "records with no visits stay merged")

  confirm(coalition.clear_old_visits(day(1_029), day(1_000)) == :cleared(100), "so are the rest")
  confirm(coalition.forget(tokens[500]) == :forgotten, "one token forgets them all")
  confirm(coalition.save() == Coalition.new(key, 1).save(), "none of the records is left")
}

fn run_long_name() {
  coalition = Coalition.new(key, 1)
  dotted = coalition.token("É. J. ".repeat(500_000), "")
  plain = coalition.token("ÉJ".repeat(500_000), "")
  confirm(coalition.is_same_household(dotted, plain), "any number of lone letters run together")

  pasted = coalition.token("‘O´B\u{1}\u{60c}J。R\u{7f}、".repeat(250_000), "")
  straight = coalition.token("'O'B JR ".repeat(250_000), "")
  confirm(coalition.is_same_household(pasted, straight), "any number of signs are made plain")
}

fn main() {
  run_city()
  run_five_years()
  run_long_history()
  run_many_records()
  run_long_name()
}
