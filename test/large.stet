// Runs a large city's year through the package, one household's daily visits for thirty years, a
// household of a thousand records, five years with clearings, and names of a million initials or
// signs.

import pantry { Coalition, PantryId, Token }
import time { Date }

const key: [u8; 16] = [9; 16]

fn day(number: Int) -> Date {
  Date { year: 2027, month: 1, day: 1 }.plus_days(number) else panic("that's before the year 9999")
}

fn confirm(holds: Bool, what: Str) {
  if not holds { panic("expected that {what}") }
}

fn restart(edit coalition: Coalition) {
  coalition = Coalition.restore(key, coalition.limit, coalition.save())
}

// A record, and the pantry that it always goes to.
data Client { token: Token, pantry: PantryId }

fn Client.new(coalition: Coalition, kind: Str, number: Int, pantry: Int) -> Client {
  token = coalition.token("{kind} {number}", "{number} Main St")
  Client { token, pantry: PantryId(pantry) }
}

data Pair { first: Client, second: Client }

fn both(pairs: [Pair]) -> List<Client> { pairs.flat_map(pair => [pair.first, pair.second]) }

// Staff rightly merge each pair of duplicates, who go to the same pantry. They wrongly merge each
// pair of neighbors, who go to different ones, and later separate them.
data City { singles: List<Client>, duplicates: List<Pair>, neighbors: List<Pair> }

// Returns a city of 100,000 records.
fn City.new(coalition: Coalition) -> City {
  City {
    singles: List.filled_by(80_000, n => Client.new(coalition, "Single", n, n % 3)),
    duplicates: List.filled_by(5_000, n => Pair {
      first: Client.new(coalition, "Original", n, n % 3),
      second: Client.new(coalition, "Duplicate", n, n % 3),
    }),
    neighbors: List.filled_by(5_000, n => Pair {
      first: Client.new(coalition, "Upstairs", n, n % 3),
      second: Client.new(coalition, "Downstairs", n, (n + 1) % 3),
    }),
  }
}

fn City.everyone(self) -> List<Client> { @singles + both(@duplicates) + both(@neighbors) }

// The records that are households by themselves, once the neighbors are separated.
fn City.unmerged(self) -> List<Client> { @singles + both(@neighbors) }

fn run_city() {
  var coalition = Coalition.new(key, 2)
  city = City.new(coalition)
  record_city(edit coalition, city)
  merge_pairs(edit coalition, city)
  correct_over_limit(edit coalition, city)
  put_mistakes_right(edit coalition, city)
  clear_city(edit coalition, city)
  forget_city(edit coalition, city)
}

// Everyone comes every ten days, so every third try is refused, which leaves 24 visits each.
fn record_city(edit coalition: Coalition, city: City) {
  everyone = city.everyone()
  for round in 0..36 {
    for client in everyone {
      outcome = coalition.record(client.token, client.pantry, day(round * 10))
      confirm((outcome == :recorded) == (round % 3 != 2), "two tries in three are recorded")
    }
  }
}

fn merge_pairs(edit coalition: Coalition, city: City) {
  for pair in city.duplicates + city.neighbors {
    coalition.merge(pair.first.token, pair.second.token)
  }

  restart(edit coalition)
  for client in city.singles + both(city.duplicates) {
    confirm(coalition.visits(client.token).size == 24, "a visit to one pantry counts once")
  }

  for client in both(city.neighbors) {
    confirm(coalition.visits(client.token).size == 48, "visits to two pantries both count")
  }
}

// Merging the neighbors left their households over the limit.
fn correct_over_limit(edit coalition: Coalition, city: City) {
  for pair in city.neighbors {
    Client { token, pantry } = pair.first
    answer = coalition.correct(token, pantry, day(30), token, PantryId(3), day(30))
    confirm(answer == :corrected, "a pantry is put right over the limit")
    confirm(coalition.forget(token) == :has_visits, "a household with visits isn't forgotten")
  }
}

// Staff separate the neighbors, and then withdraw a visit of every household and correct another.
fn put_mistakes_right(edit coalition: Coalition, city: City) {
  for pair in city.neighbors {
    confirm(coalition.separate(pair.first.token) == :separated, "a merged record is separated")
  }

  for client in city.unmerged() + city.duplicates.map(pair => pair.first) {
    Client { token, pantry } = client
    confirm(coalition.withdraw(token, pantry, day(0)) == :withdrawn, "a visit is withdrawn")
    answer = coalition.correct(token, pantry, day(10), token, pantry, day(9))
    confirm(answer == :corrected, "a visit is corrected")
  }

  restart(edit coalition)
  for client in city.unmerged() {
    confirm_counts(coalition, client, visits: 23, own: 23, records: 1)
  }

  // The corrected visit belongs only to the record that it was corrected through.
  for pair in city.duplicates {
    confirm_counts(coalition, pair.first, visits: 23, own: 23, records: 2)
    confirm_counts(coalition, pair.second, visits: 23, own: 22, records: 2)
  }
}

// There are 95,000 households by now, with 23 visits each.
fn clear_city(edit coalition: Coalition, city: City) {
  answer = coalition.clear_old_visits(day(730), day(365))
  confirm(answer == :cleared(95_000 * 23), "a whole year is cleared")

  restart(edit coalition)
  for client in city.unmerged() {
    confirm_counts(coalition, client, visits: 0, own: 0, records: 1)
  }

  for client in both(city.duplicates) {
    confirm_counts(coalition, client, visits: 0, own: 0, records: 2)
  }
}

fn forget_city(edit coalition: Coalition, city: City) {
  for client in city.everyone() {
    confirm(coalition.forget(client.token) == :forgotten, "a household is forgotten")
  }

  confirm(coalition.save() == Coalition.new(key, 2).save(), "nothing is left of the city")
}

fn confirm_counts(coalition: Coalition, client: Client, visits: Int, own: Int, records: Int) {
  confirm(coalition.visits(client.token).size == visits, "a household has its visits")
  confirm(coalition.own_visits(client.token).size == own, "a record has its own visits")
  confirm(coalition.record_count(client.token) == records, "a household has its records")
}

// Each year, a fifth of the 20,000 households stop coming, and as many new ones start.
fn record_year(edit coalition: Coalition, year: Int) {
  for n in year * 4_000..year * 4_000 + 20_000 {
    token = coalition.token("Household {n}", "{n} Main St")
    for number in 0..360 by 15 {
      _ = coalition.record(token, PantryId(n % 3), day(year * 365 + number))
    }
  }
}

fn run_five_years() {
  var coalition = Coalition.new(key, 2)
  for year in 0..5 {
    record_year(edit coalition, year)
    answer = coalition.clear_old_visits(day(year * 365 + 364), day(year * 365))
    confirm(answer == :cleared(if year == 0 { 0 } else { 480_000 }), "the year before is cleared")

    var one_year = Coalition.new(key, 2)
    record_year(edit one_year, year)
    confirm(coalition.save().size == one_year.save().size, "earlier years take no room")
  }
}

fn run_long_history() {
  var coalition = Coalition.new(key, 30)
  ann = coalition.token("Ann Lee", "")
  annie = coalition.token("Annie Lee", "")
  for number in 0..11_000 {
    _ = coalition.record(ann, PantryId(0), day(number))
    _ = coalition.record(annie, PantryId(number % 2), day(number))
  }

  coalition.merge(ann, annie)
  var restored = Coalition.restore(key, 30, coalition.save())
  confirm(restored.visits(ann).size == 16_500, "every other day's visit is counted once")

  for number in 0..1_000 {
    answer = restored.correct(ann, PantryId(0), day(number), annie, PantryId(0), day(-1 - number))
    confirm(answer == :corrected, "an early visit is moved")
  }

  confirm(restored.separate(ann) == :separated, "a long history is separated")
  confirm(restored.visits(ann).size == 10_000, "the moved visits have left one record")
  confirm(restored.visits(annie).size == 11_500, "the other has them all, once each")

  answer = coalition.clear_old_visits(day(11_000), day(10_000))
  confirm(answer == :cleared(15_000), "a shared visit is cleared once")
  confirm(coalition.own_visits(ann).size == 1_000, "a record keeps its later visits")
}

fn run_many_records() {
  var coalition = Coalition.new(key, 1)
  tokens = List.filled_by(1_000, n => coalition.token("Spelling {n}", ""))
  for n, token in tokens {
    _ = coalition.record(token, PantryId(0), day(n))
    coalition.merge(token, tokens[0])
  }

  var restored = Coalition.restore(key, 1, coalition.save())
  for n, token in tokens {
    confirm(restored.record_count(token) == tokens.size - n, "the rest are still one household")
    confirm(restored.visits(token).size == tokens.size - n, "they have a visit each")
    _ = restored.separate(token)
    confirm(restored.visits(token).map(visit => visit.date) == [day(n)], "each leaves with its own")
  }

  confirm(coalition.clear_old_visits(day(1_000), day(900)) == :cleared(900), "most are cleared")
  confirm(coalition.record_count(tokens[0]) == tokens.size, "records with no visits stay merged")

  confirm(coalition.clear_old_visits(day(1_029), day(1_000)) == :cleared(100), "so are the rest")
  confirm(coalition.forget(tokens[500]) == :forgotten, "one token forgets them all")
  confirm(coalition.save() == Coalition.new(key, 1).save(), "none of the records is left")
}

fn run_long_name() {
  coalition = Coalition.new(key, 1)
  dotted = coalition.token("É. J. ".repeat(500_000), "")
  plain = coalition.token("ÉJ".repeat(500_000), "")
  confirm(coalition.is_same_household(dotted, plain), "any number of lone letters run together")

  pasted = coalition.token("‘O´B\u{1}\u{60c}J。R\u{7f}、".repeat(250_000), "")
  straight = coalition.token("'O'B JR ".repeat(250_000), "")
  confirm(coalition.is_same_household(pasted, straight), "any number of signs are made plain")
}

fn main() {
  run_city()
  run_five_years()
  run_long_history()
  run_many_records()
  run_long_name()
}
