// Staff have a household forgotten.

import pantry { Coalition, Token }
import /helpers { date, enter, key, north, restart_if, three_records, visits, withdraw }

test "a merged family is forgotten by any of its tokens, and each record can then come alone" {
  var coalition = Coalition.new(key, 1)
  (a, b, c) = three_records()
  named = each(a, b, c)
  enter(edit coalition, a, ["2025-03-01@1"])
  coalition.merge(a, b)
  coalition.merge(a, c)
  expect coalition.forget(named) == :has_visits
  expect coalition.clear_old_visits(date("2027-01-07"), date("2026-01-07")) == :cleared(1)
  expect coalition.record_count(a) == 3

  expect coalition.forget(named) == :forgotten
  expect coalition.save().size == Coalition.new(key, 1).save().size

  restart_if(each(false, true), edit coalition)
  for token in [a, b, c] {
    expect coalition.record_count(token) == 1
    enter(edit coalition, token, ["01-07@1"])
  }
}

test "any record's visit, of any date, stops a household from being forgotten, but no other's" {
  var coalition = Coalition.new(key, 1)
  (a, b, c) = three_records()
  enter(edit coalition, c, ["2072-01-07@1"])
  coalition.merge(b, c)
  noted_size = coalition.save().size
  enter(edit coalition, a, ["01-05@1"])
  expect withdraw(edit coalition, a, "01-05@1") == :withdrawn

  before = coalition.save()
  expect coalition.forget(b) == :has_visits
  expect coalition.save() == before

  expect coalition.forget(a) == :forgotten
  expect coalition.forget(a) == :forgotten
  expect coalition.save().size == noted_size
  expect coalition.is_same_household(b, c) and coalition.record_count(b) == 2
  expect visits(coalition, b) == ["2072-01-07@1"]
}

test "a separated record is a household of its own, and is forgotten apart from the rest" {
  var coalition = Coalition.new(key, 1)
  (a, b, c) = three_records()
  coalition.merge(a, b)
  coalition.merge(a, c)
  expect coalition.separate(a) == :separated
  expect coalition.forget(a) == :forgotten and coalition.is_same_household(b, c)
  expect coalition.forget(each(b, c)) == :forgotten
  expect coalition.save() == Coalition.new(key, 1).save()
}

test "both sides of a separation are forgotten without a clearing" {
  var coalition = Coalition.new(key, 1)
  (a, b, _) = three_records()
  coalition.merge(a, b)
  expect coalition.separate(each(a, b)) == :separated
  expect coalition.forget(a) == :forgotten and coalition.forget(b) == :forgotten
  expect coalition.save().size == 42 and coalition.save() == Coalition.new(key, 1).save()
}

type Record = Int where 0 <= it < 8
type Event = visit(Record) | merge(Record, Record)

fn after(events: [Event], tokens: [Token]) -> Coalition {
  var coalition = Coalition.new(key, 1)
  for event in events {
    match event {
      :visit(record) => _ = coalition.record(tokens[record], north, date("2027-01-05"))
      :merge(one, other) => coalition.merge(tokens[one], tokens[other])
    }
  }

  coalition
}

test "however a family was merged, a save is then as if it had never come" (
  events: List<Event>,
  named: Record,
) {
  tokens = List.filled_by(8, record => Coalition.new(key, 1).token("Household {record}", ""))
  var coalition = after(events, tokens)
  strangers_events = events.filter(event => match event {
    :visit(record) | :merge(record, _) =>
      not coalition.is_same_household(tokens[record], tokens[named])
  })

  _ = withdraw(edit coalition, tokens[named], "01-05@1")
  expect coalition.forget(tokens[named]) == :forgotten

  never_came = after(strangers_events, tokens)
  expect coalition.save().size == never_came.save().size
  restored = Coalition.restore(key, 1, coalition.save())
  for token in tokens {
    expect restored.own_visits(token) == never_came.own_visits(token)
    for other in tokens {
      expect restored.is_same_household(token, other) == never_came.is_same_household(token, other)
    }
  }
}
