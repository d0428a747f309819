// Volunteers ask whether a visit is allowed, and record it.

import pantry { Coalition }
import /helpers { date, key, north, south }

test "the limit counts visits to every pantry, and both boundary days" {
  var coalition = Coalition.new(key, 2)
  ann = coalition.token("Ann Lee", "12 Elm St")
  expect coalition.record(ann, north, date("2027-01-01")) == :recorded
  expect coalition.record(ann, south, date("2027-01-30")) == :recorded
  expect not coalition.is_allowed(ann, date("2027-01-30"))
  expect coalition.record(ann, north, date("2027-01-30")) == :over_limit
  expect coalition.is_allowed(ann, date("2027-01-31"))
  expect coalition.record(ann, north, date("2027-01-31")) == :recorded
  expect coalition.visits(ann).size == 3
}

test "a household is known however its details are typed, and its neighbor isn't affected" {
  var coalition = Coalition.new(key, 1)
  today = date("2027-01-07")
  expect coalition.record(coalition.token("Ann Lee", "12 Elm St"), north, today) == :recorded
  expect not coalition.is_allowed(coalition.token("ANN LEE ", "12 Elm St."), today)
  expect coalition.is_allowed(coalition.token("Bo Diaz", "12 Elm St"), today)
}

test "entering a visit twice counts it once, whether or not it reached the limit" {
  var coalition = Coalition.new(key, each(1, 2))
  ann = coalition.token("Ann Lee", "12 Elm St")
  expect coalition.record(ann, north, date("2027-01-07")) == :recorded
  expect coalition.record(ann, north, date("2027-01-07")) == :already_recorded
  expect coalition.visits(ann).size == 1
}

test "a limit of 0 allows nothing" {
  var coalition = Coalition.new(key, 0)
  ann = coalition.token("Ann Lee", "12 Elm St")
  expect coalition.record(ann, north, date("2027-01-07")) == :over_limit
}

test "a late entry is judged by its own thirty days, and then counts against later visits" {
  var coalition = Coalition.new(key, 1)
  ann = coalition.token("Ann Lee", "12 Elm St")
  expect coalition.record(ann, north, date("2027-03-10")) == :recorded
  expect coalition.record(ann, north, date("2027-03-05")) == :recorded
  expect coalition.record(ann, north, date("2027-03-06")) == :over_limit
}

test "a visit that's dated far in the future doesn't block today's" {
  var coalition = Coalition.new(key, 1)
  ann = coalition.token("Ann Lee", "12 Elm St")
  expect coalition.record(ann, north, date("9999-12-31")) == :recorded
  expect coalition.record(ann, north, date("2027-01-07")) == :recorded
}
