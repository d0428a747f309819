// Three records that staff might mix up, and a short way to write their visits: "01-07@1" is
// January 7, 2027, at pantry 1. Any other year is written out, as in "2026-01-07@1".

import pantry { Coalition, Correction, PantryId, Token, Visit, Withdrawal }
import /helpers { date, key }

pub fn three_records() -> (Token, Token, Token) {
  coalition = Coalition.new(key, 0)
  (
    coalition.token("Ann Lee", "12 Elm St"),
    coalition.token("Anne Lee", "12 Elm St"),
    coalition.token("Ann Lee", "12 Elm Street"),
  )
}

fn visit_of(text: Str) -> Visit {
  (day, number) = text.cut('@')
  pantry = number?.to_int() else panic("a test's pantry is a number")
  Visit { date: date(if day.size == 5 { "2027-{day}" } else { day }), pantry: PantryId(pantry) }
}

// Records visits that all have to be allowed.
pub fn enter(edit coalition: Coalition, token: Token, texts: [Str]) {
  for visit in texts.map(visit_of) {
    expect coalition.record(token, visit.pantry, visit.date) == :recorded
  }
}

pub fn withdraw(edit coalition: Coalition, token: Token, text: Str) -> Withdrawal {
  visit = visit_of(text)
  coalition.withdraw(token, visit.pantry, visit.date)
}

pub fn correct(edit coalition: Coalition, wrong: (Token, Str), right: (Token, Str)) -> Correction {
  (from, to) = (visit_of(wrong.1), visit_of(right.1))
  coalition.correct(wrong.0, from.pantry, from.date, right.0, to.pantry, to.date)
}

pub fn visits(coalition: Coalition, token: Token) -> List<Text> { written(coalition.visits(token)) }

pub fn own_visits(coalition: Coalition, token: Token) -> List<Text> {
  written(coalition.own_visits(token))
}

fn written(all: [Visit]) -> List<Text> {
  all.map(visit => "{"{visit.date}".trim_prefix("2027-")}@{Int(visit.pantry)}").sorted()
}
