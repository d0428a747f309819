// What more than one file of tests needs.

import time { Date }
import ./pantry { Coalition, Correction, PantryId, Token, Visit, Withdrawal }

pub const key: [u8; 16] = [0, 1, 2, 3, 4, 5, 6, 7, 8, 9, 10, 11, 12, 13, 14, 15]
pub const other_key: [u8; 16] = [7; 16]

pub const north = PantryId(1)
pub const south = PantryId(2)

pub fn date(text: Str) -> Date { Date.read(text) else panic("a test's date is valid") }

pub fn restart_if(restarts: Bool, edit coalition: Coalition) {
  if restarts {
    coalition = Coalition.restore(key, coalition.limit, coalition.save())
  }
}

pub fn coalition_with_a_merge() -> Coalition {
  var coalition = Coalition.new(key, 1)
  ann = coalition.token("Ann Lee", "12 Elm St")
  coalition.merge(ann, coalition.token("Annie Lee", "12 Elm St"))
  _ = coalition.record(ann, north, date("2027-01-07"))
  coalition
}

// Three records that staff might mix up.
pub fn three_records() -> (Token, Token, Token) {
  coalition = Coalition.new(key, 0)
  (
    coalition.token("Ann Lee", "12 Elm St"),
    coalition.token("Anne Lee", "12 Elm St"),
    coalition.token("Ann Lee", "12 Elm Street"),
  )
}

// Reads the short way to write a visit: "01-07@1" is January 7, 2027, at pantry 1. Any other year
// is written out, as in "2026-01-07@1".
fn visit_of(text: Str) -> Visit {
  (day, number) = text.cut('@')
  pantry = number?.to_int() else panic("a test's pantry is a number")
  Visit { date: date(if day.size == 5 { "2027-{day}" } else { day }), pantry: PantryId(pantry) }
}

// Records visits that all have to be allowed.
pub fn enter(edit coalition: Coalition, token: Token, texts: [Str]) {
  for visit in texts.map(visit_of) {
    expect coalition.record(token, visit.pantry, visit.date) == :recorded
  }
}

pub fn withdraw(edit coalition: Coalition, token: Token, text: Str) -> Withdrawal {
  visit = visit_of(text)
  coalition.withdraw(token, visit.pantry, visit.date)
}

pub fn correct(edit coalition: Coalition, wrong: (Token, Str), right: (Token, Str)) -> Correction {
  (from, to) = (visit_of(wrong.1), visit_of(right.1))
  coalition.correct(wrong.0, from.pantry, from.date, right.0, to.pantry, to.date)
}

pub fn visits(coalition: Coalition, token: Token) -> List<Text> { written(coalition.visits(token)) }

pub fn own_visits(coalition: Coalition, token: Token) -> List<Text> {
  written(coalition.own_visits(token))
}

fn written(all: [Visit]) -> List<Text> {
  all.map(visit => "{"{visit.date}".trim_prefix("2027-")}@{Int(visit.pantry)}").sorted()
}
