// Staff put a mistaken visit or merge right.

import pantry { Coalition, PantryId }
import /helpers { date, key, north, south }
import /tests/records { enter, own_visits, three_records, visits, withdraw }

test "a visit belongs to the record that recorded it, and a refused or repeated one to nobody" {
  var coalition = Coalition.new(key, 3)
  (a, b, _) = three_records()
  enter(edit coalition, a, ["01-04@1", "01-07@1"])
  enter(edit coalition, b, ["01-07@1"])
  if each(true, false) { coalition.merge(a, b) } else { coalition.merge(b, a) }
  expect coalition.record(b, south, date("2027-01-10")) == :recorded
  expect coalition.record(b, north, date("2027-01-04")) == :already_recorded
  expect coalition.record(a, north, date("2027-01-11")) == :over_limit

  expect own_visits(coalition, a) == ["01-04@1", "01-07@1"]
  expect own_visits(coalition, b) == ["01-07@1", "01-10@2"]
  expect visits(coalition, a) == ["01-04@1", "01-07@1", "01-10@2"]
}

test "a household's records are counted once each, with or without visits" {
  var coalition = Coalition.new(key, 1)
  (a, b, c) = three_records()
  coalition.merge(a, a)
  expect coalition.record_count(a) == 1 and own_visits(coalition, a) == []

  coalition.merge(a, b)
  coalition.merge(b, a)
  enter(edit coalition, c, ["01-06@1"])
  expect [a, b, c].map(token => coalition.record_count(token)) == [2, 2, 1]

  coalition.merge(c, b)
  expect [a, b, c].map(token => coalition.record_count(token)) == [3, 3, 3]
  expect [a, b, c].map(token => own_visits(coalition, token).size) == [0, 0, 1]
}

test "withdrawing a visit that the household doesn't have changes nothing" {
  var coalition = Coalition.new(key, 1)
  (a, b, _) = three_records()
  enter(edit coalition, a, ["01-07@1"])
  before = coalition.save()
  expect withdraw(edit coalition, a, "01-07@2") == :no_such_visit
  expect withdraw(edit coalition, a, "01-08@1") == :no_such_visit
  expect withdraw(edit coalition, b, "01-07@1") == :no_such_visit
  expect not coalition.is_allowed(a, date("2027-01-08"))
  expect coalition.save() == before
}

test "a withdrawn visit stops counting, and may be recorded again" {
  var coalition = Coalition.new(key, 1)
  (a, _, _) = three_records()
  enter(edit coalition, a, ["01-07@1"])
  expect withdraw(edit coalition, a, "01-07@1") == :withdrawn
  expect visits(coalition, a) == [] and coalition.is_allowed(a, date("2027-01-08"))
  expect withdraw(edit coalition, a, "01-07@1") == :no_such_visit
  expect coalition.record(a, north, date("2027-01-07")) == :recorded
}

test "any of a household's tokens withdraws a visit from all of its records, and no others" {
  var coalition = Coalition.new(key, 3)
  (a, b, c) = three_records()
  for token in [a, b, c] { enter(edit coalition, token, ["01-07@1"]) }
  coalition.merge(a, b)
  expect withdraw(edit coalition, each(a, b), "01-07@1") == :withdrawn
  expect [a, b, c].map(token => own_visits(coalition, token).size) == [0, 0, 1]

  enter(edit coalition, b, ["01-07@1"])
  expect own_visits(coalition, a) == [] and own_visits(coalition, b) == ["01-07@1"]
}
