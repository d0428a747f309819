// Staff undo a wrong merge, and mend what it cost.

import pantry { Coalition }
import /helpers {
  correct, date, enter, key, north, own_visits, restart_if, south, three_records, visits, withdraw,
}

test "a visit belongs to the record that recorded it, and goes with it in a separation" {
  var coalition = Coalition.new(key, 3)
  (a, b, _) = three_records()
  restarts = each(false, true)
  for (token, visit) in [(a, "01-04@1"), (a, "01-07@1"), (b, "01-07@1")] {
    enter(edit coalition, token, [visit])
    restart_if(restarts, edit coalition)
  }

  if each(true, false) { coalition.merge(a, b) } else { coalition.merge(b, a) }
  restart_if(restarts, edit coalition)
  expect coalition.record(b, south, date("2027-01-10")) == :recorded
  restart_if(restarts, edit coalition)
  expect coalition.record(b, north, date("2027-01-04")) == :already_recorded
  restart_if(restarts, edit coalition)
  expect coalition.record(a, north, date("2027-01-11")) == :over_limit
  restart_if(restarts, edit coalition)

  expect coalition.record_count(b) == 2
  expect own_visits(coalition, a) == ["01-04@1", "01-07@1"]
  expect own_visits(coalition, b) == ["01-07@1", "01-10@2"]
  expect visits(coalition, a) == ["01-04@1", "01-07@1", "01-10@2"]

  expect coalition.separate(each(a, b)) == :separated
  restart_if(restarts, edit coalition)
  expect visits(coalition, a) == ["01-04@1", "01-07@1"]
  expect visits(coalition, b) == ["01-07@1", "01-10@2"]
  expect [a, b].all(token => coalition.is_allowed(token, date("2027-01-11")))
}

test "the other records stay one household, even if only the separated one had joined them" {
  var coalition = Coalition.new(key, 2)
  (a, b, c) = three_records()
  enter(edit coalition, a, ["01-04@1"])
  enter(edit coalition, b, ["01-05@1"])
  enter(edit coalition, c, ["01-06@1"])
  coalition.merge(a, b)
  coalition.merge(a, c)

  expect coalition.separate(a) == :separated
  expect coalition.record_count(a) == 1 and visits(coalition, a) == ["01-04@1"]
  expect coalition.is_allowed(a, date("2027-01-07"))
  expect coalition.is_same_household(b, c)
  for token in [b, c] {
    expect coalition.record_count(token) == 2
    expect visits(coalition, token) == ["01-05@1", "01-06@1"]
    expect not coalition.is_allowed(token, date("2027-01-07"))
  }

  expect coalition.separate(a) == :not_merged
  coalition.merge(a, c)
  expect coalition.record_count(b) == 3
  expect visits(coalition, b) == ["01-04@1", "01-05@1", "01-06@1"]
}

test "separating a record that's alone changes nothing, even if it once wasn't" {
  var coalition = Coalition.new(key, 1)
  (a, b, c) = three_records()
  coalition.merge(a, b)
  enter(edit coalition, b, ["01-05@1"])
  expect coalition.separate(each(a, b)) == :separated

  before = coalition.save()
  expect coalition.separate(each(a, b, c)) == :not_merged
  expect coalition.save() == before
}

test "a separation isn't refused when it leaves a record over the limit" {
  var coalition = Coalition.new(key, 2)
  (a, b, _) = three_records()
  enter(edit coalition, a, ["01-04@1", "01-05@1"])
  coalition.merge(a, b)
  coalition = Coalition.restore(key, 1, coalition.save())
  expect coalition.separate(a) == :separated
  expect visits(coalition, a) == ["01-04@1", "01-05@1"] and visits(coalition, b) == []
}

test "a record that was left behind in a separation can be merged and separated again" {
  var coalition = Coalition.new(key, 3)
  (a, b, c) = three_records()
  enter(edit coalition, a, ["01-04@1"])
  coalition.merge(a, b)
  expect coalition.separate(b) == :separated
  enter(edit coalition, a, ["01-05@1"])
  coalition.merge(c, a)
  enter(edit coalition, c, ["01-06@2"])
  coalition.merge(a, c)
  expect not coalition.is_allowed(a, date("2027-01-07"))

  expect coalition.separate(c) == :separated
  expect visits(coalition, a) == ["01-04@1", "01-05@1"]
  expect visits(coalition, b) == [] and visits(coalition, c) == ["01-06@2"]
  expect [a, b, c].all(token => coalition.record_count(token) == 1)
}

test "a separation doesn't bring back a visit that was withdrawn or corrected" {
  var coalition = Coalition.new(key, 3)
  (a, b, _) = three_records()
  enter(edit coalition, a, ["01-04@1", "01-05@1", "01-07@1"])
  enter(edit coalition, b, ["01-07@1"])
  coalition.merge(a, b)
  expect withdraw(edit coalition, b, "01-04@1") == :withdrawn
  expect withdraw(edit coalition, b, "01-07@1") == :withdrawn
  expect correct(edit coalition, (a, "01-05@1"), (b, "01-05@1")) == :corrected

  restart_if(each(false, true), edit coalition)
  expect coalition.separate(a) == :separated
  expect visits(coalition, a) == [] and visits(coalition, b) == ["01-05@1"]
}

test "a visit that a wrong merge took for a repeat is recorded after the separation" {
  var coalition = Coalition.new(key, 1)
  (a, b, _) = three_records()
  coalition.merge(a, b)
  enter(edit coalition, a, ["01-07@1"])
  expect coalition.record(b, north, date("2027-01-07")) == :already_recorded
  expect coalition.separate(b) == :separated
  expect visits(coalition, b) == []

  enter(edit coalition, b, ["01-07@1"])
  expect [a, b].all(token => visits(coalition, token) == ["01-07@1"])
}

test "a visit that a correction took from a wrongly merged family is recorded after the separation" {
  var coalition = Coalition.new(key, 1)
  (a, b, _) = three_records()
  for token in [a, b] { enter(edit coalition, token, ["01-07@1"]) }
  coalition.merge(a, b)
  expect correct(edit coalition, (a, "01-07@1"), (a, "01-07@2")) == :corrected
  expect coalition.separate(b) == :separated
  expect visits(coalition, a) == ["01-07@2"] and visits(coalition, b) == []

  enter(edit coalition, b, ["01-07@1"])
  expect not coalition.is_allowed(b, date("2027-01-08"))
}

test "a visit that a wrong merge lost can't be recorded again if its family was at the limit" {
  var coalition = Coalition.new(key, 1)
  (a, b, _) = three_records()
  enter(edit coalition, a, ["01-07@1"])
  enter(edit coalition, b, ["01-07@1", "01-05@2"])
  coalition.merge(a, b)
  expect withdraw(edit coalition, a, "01-07@1") == :withdrawn
  expect coalition.separate(b) == :separated
  expect coalition.record(b, north, date("2027-01-07")) == :over_limit
  expect visits(coalition, a) == [] and visits(coalition, b) == ["01-05@2"]
}

test "two families that were wrongly merged lose half their visits, until they're separated" {
  var coalition = Coalition.new(key, 2)
  (a, b, _) = three_records()
  coalition.merge(a, b)
  is_put_right = each(false, true)
  if is_put_right { expect coalition.separate(b) == :separated }

  var refused = 0
  for round in 0..24 {
    day = date("2027-01-07").plus_days(round * 15) else panic("that's in 2027")
    for (token, place) in [(a, north), (b, south)] {
      if coalition.record(token, place, day) == :over_limit { refused += 1 }
    }
  }

  expect refused == if is_put_right { 0 } else { 24 }
}
