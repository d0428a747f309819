// Staff take back a mistaken visit.

import pantry { Coalition }
import /helpers { date, enter, key, north, own_visits, three_records, visits, withdraw }

test "withdrawing a visit that the household doesn't have changes nothing" {
  var coalition = Coalition.new(key, 1)
  (a, b, _) = three_records()
  enter(edit coalition, a, ["01-07@1"])
  before = coalition.save()
  expect withdraw(edit coalition, a, "01-07@2") == :no_such_visit
  expect withdraw(edit coalition, a, "01-08@1") == :no_such_visit
  expect withdraw(edit coalition, b, "01-07@1") == :no_such_visit
  expect not coalition.is_allowed(a, date("2027-01-08"))
  expect coalition.save() == before
}

test "a withdrawn visit stops counting, and may be recorded again" {
  var coalition = Coalition.new(key, 1)
  (a, _, _) = three_records()
  enter(edit coalition, a, ["01-07@1"])
  expect withdraw(edit coalition, a, "01-07@1") == :withdrawn
  expect visits(coalition, a) == [] and coalition.is_allowed(a, date("2027-01-08"))
  expect withdraw(edit coalition, a, "01-07@1") == :no_such_visit
  expect coalition.record(a, north, date("2027-01-07")) == :recorded
}

test "any of a household's tokens withdraws a visit from all of its records, and no others" {
  var coalition = Coalition.new(key, 3)
  (a, b, c) = three_records()
  for token in [a, b, c] { enter(edit coalition, token, ["01-07@1"]) }
  coalition.merge(a, b)
  expect withdraw(edit coalition, each(a, b), "01-07@1") == :withdrawn
  expect [a, b, c].map(token => own_visits(coalition, token).size) == [0, 0, 1]

  enter(edit coalition, b, ["01-07@1"])
  expect own_visits(coalition, a) == [] and own_visits(coalition, b) == ["01-07@1"]
}
