// Staff merge two records of one household.

import pantry { Coalition }
import /helpers { date, enter, key, north, own_visits, south, three_records }

test "a merge counts a same-day visit once at the same pantry, and twice at different ones" {
  var coalition = Coalition.new(key, 4)
  ann = coalition.token("Ann Lee", "12 Elm St")
  annie = coalition.token("Annie Lee", "12 Elm St")
  expect coalition.record(ann, north, date("2027-01-04")) == :recorded
  expect coalition.record(annie, north, date("2027-01-04")) == :recorded
  expect coalition.record(ann, north, date("2027-01-05")) == :recorded
  expect coalition.record(annie, south, date("2027-01-05")) == :recorded

  coalition.merge(ann, annie)
  expect coalition.visits(ann).size == 3 and coalition.visits(annie) == coalition.visits(ann)
  expect coalition.record(annie, north, date("2027-01-06")) == :recorded
  expect coalition.record(ann, north, date("2027-01-07")) == :over_limit
}

test "a merge keeps visits beyond the limit, and the household waits until enough have passed" {
  var coalition = Coalition.new(key, 1)
  ann = coalition.token("Ann Lee", "12 Elm St")
  annie = coalition.token("Annie Lee", "12 Elm St")
  expect coalition.record(ann, north, date("2027-01-01")) == :recorded
  expect coalition.record(annie, north, date("2027-01-10")) == :recorded

  coalition.merge(ann, annie)
  expect coalition.visits(ann).size == 2
  expect not coalition.is_allowed(ann, date("2027-02-08"))
  expect coalition.is_allowed(ann, date("2027-02-09"))
}

test "merges add up, in any order, and repeating one changes nothing" {
  var coalition = Coalition.new(key, 1)
  records = ["a", "b", "c", "d"].map(name => coalition.token(name, ""))
  coalition.merge(records[0], records[1])
  coalition.merge(records[2], records[3])
  coalition.merge(records[each(0..2)], records[each(2..4)])
  expect coalition.record(records[3], north, date("2027-01-07")) == :recorded

  coalition.merge(records[each(0..4)], records[each(0..4)])
  expect records.all(token => coalition.visits(token).size == 1)
  expect coalition.is_same_household(coalition.token("A", ""), coalition.token("D", ""))
  expect not coalition.is_same_household(records[0], coalition.token("e", ""))
}

test "a household's records are counted once each, with or without visits" {
  var coalition = Coalition.new(key, 1)
  (a, b, c) = three_records()
  coalition.merge(a, a)
  expect coalition.record_count(a) == 1 and own_visits(coalition, a) == []

  coalition.merge(a, b)
  coalition.merge(b, a)
  enter(edit coalition, c, ["01-06@1"])
  expect [a, b, c].map(token => coalition.record_count(token)) == [2, 2, 1]

  coalition.merge(c, b)
  expect [a, b, c].map(token => coalition.record_count(token)) == [3, 3, 3]
  expect [a, b, c].map(token => own_visits(coalition, token).size) == [0, 0, 1]
}
