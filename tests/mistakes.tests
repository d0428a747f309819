// Staff put a mistaken visit or merge right.

import pantry { Coalition, PantryId }
import /helpers {
  correct, date, enter, key, north, own_visits, restart_if, south, three_records, visits, withdraw,
}

test "a visit belongs to the record that recorded it, and goes with it in a separation" {
  var coalition = Coalition.new(key, 3)
  (a, b, _) = three_records()
  restarts = each(false, true)
  for (token, visit) in [(a, "01-04@1"), (a, "01-07@1"), (b, "01-07@1")] {
    enter(edit coalition, token, [visit])
    restart_if(restarts, edit coalition)
  }

  if each(true, false) { coalition.merge(a, b) } else { coalition.merge(b, a) }
  restart_if(restarts, edit coalition)
  expect coalition.record(b, south, date("2027-01-10")) == :recorded
  restart_if(restarts, edit coalition)
  expect coalition.record(b, north, date("2027-01-04")) == :already_recorded
  restart_if(restarts, edit coalition)
  expect coalition.record(a, north, date("2027-01-11")) == :over_limit
  restart_if(restarts, edit coalition)

  expect coalition.record_count(b) == 2
  expect own_visits(coalition, a) == ["01-04@1", "01-07@1"]
  expect own_visits(coalition, b) == ["01-07@1", "01-10@2"]
  expect visits(coalition, a) == ["01-04@1", "01-07@1", "01-10@2"]

  expect coalition.separate(each(a, b)) == :separated
  restart_if(restarts, edit coalition)
  expect visits(coalition, a) == ["01-04@1", "01-07@1"]
  expect visits(coalition, b) == ["01-07@1", "01-10@2"]
  expect [a, b].all(token => coalition.is_allowed(token, date("2027-01-11")))
}

test "a household's records are counted once each, with or without visits" {
  var coalition = Coalition.new(key, 1)
  (a, b, c) = three_records()
  coalition.merge(a, a)
  expect coalition.record_count(a) == 1 and own_visits(coalition, a) == []

  coalition.merge(a, b)
  coalition.merge(b, a)
  enter(edit coalition, c, ["01-06@1"])
  expect [a, b, c].map(token => coalition.record_count(token)) == [2, 2, 1]

  coalition.merge(c, b)
  expect [a, b, c].map(token => coalition.record_count(token)) == [3, 3, 3]
  expect [a, b, c].map(token => own_visits(coalition, token).size) == [0, 0, 1]
}

test "withdrawing a visit that the household doesn't have changes nothing" {
  var coalition = Coalition.new(key, 1)
  (a, b, _) = three_records()
  enter(edit coalition, a, ["01-07@1"])
  before = coalition.save()
  expect withdraw(edit coalition, a, "01-07@2") == :no_such_visit
  expect withdraw(edit coalition, a, "01-08@1") == :no_such_visit
  expect withdraw(edit coalition, b, "01-07@1") == :no_such_visit
  expect not coalition.is_allowed(a, date("2027-01-08"))
  expect coalition.save() == before
}

test "a withdrawn visit stops counting, and may be recorded again" {
  var coalition = Coalition.new(key, 1)
  (a, _, _) = three_records()
  enter(edit coalition, a, ["01-07@1"])
  expect withdraw(edit coalition, a, "01-07@1") == :withdrawn
  expect visits(coalition, a) == [] and coalition.is_allowed(a, date("2027-01-08"))
  expect withdraw(edit coalition, a, "01-07@1") == :no_such_visit
  expect coalition.record(a, north, date("2027-01-07")) == :recorded
}

test "any of a household's tokens withdraws a visit from all of its records, and no others" {
  var coalition = Coalition.new(key, 3)
  (a, b, c) = three_records()
  for token in [a, b, c] { enter(edit coalition, token, ["01-07@1"]) }
  coalition.merge(a, b)
  expect withdraw(edit coalition, each(a, b), "01-07@1") == :withdrawn
  expect [a, b, c].map(token => own_visits(coalition, token).size) == [0, 0, 1]

  enter(edit coalition, b, ["01-07@1"])
  expect own_visits(coalition, a) == [] and own_visits(coalition, b) == ["01-07@1"]
}

test "the other records stay one household, even if only the separated one had joined them" {
  var coalition = Coalition.new(key, 2)
  (a, b, c) = three_records()
  enter(edit coalition, a, ["01-04@1"])
  enter(edit coalition, b, ["01-05@1"])
  enter(edit coalition, c, ["01-06@1"])
  coalition.merge(a, b)
  coalition.merge(a, c)

  expect coalition.separate(a) == :separated
  expect coalition.record_count(a) == 1 and visits(coalition, a) == ["01-04@1"]
  expect coalition.is_allowed(a, date("2027-01-07"))
  expect coalition.is_same_household(b, c)
  for token in [b, c] {
    expect coalition.record_count(token) == 2
    expect visits(coalition, token) == ["01-05@1", "01-06@1"]
    expect not coalition.is_allowed(token, date("2027-01-07"))
  }

  expect coalition.separate(a) == :not_merged
  coalition.merge(a, c)
  expect coalition.record_count(b) == 3
  expect visits(coalition, b) == ["01-04@1", "01-05@1", "01-06@1"]
}

test "separating a record that's alone changes nothing, even if it once wasn't" {
  var coalition = Coalition.new(key, 1)
  (a, b, c) = three_records()
  coalition.merge(a, b)
  enter(edit coalition, b, ["01-05@1"])
  expect coalition.separate(each(a, b)) == :separated

  before = coalition.save()
  expect coalition.separate(each(a, b, c)) == :not_merged
  expect coalition.save() == before
}

test "a separation isn't refused when it leaves a record over the limit" {
  var coalition = Coalition.new(key, 2)
  (a, b, _) = three_records()
  enter(edit coalition, a, ["01-04@1", "01-05@1"])
  coalition.merge(a, b)
  coalition = Coalition.restore(key, 1, coalition.save())
  expect coalition.separate(a) == :separated
  expect visits(coalition, a) == ["01-04@1", "01-05@1"] and visits(coalition, b) == []
}

test "a corrected visit is judged with the wrong one gone, and counts from its new date" {
  var coalition = Coalition.new(key, 1)
  (a, b, _) = three_records()
  enter(edit coalition, a, ["01-07@1"])
  expect correct(edit coalition, (a, "01-07@1"), (a, "01-17@1")) == :corrected
  expect visits(coalition, a) == ["01-17@1"]
  expect not coalition.is_allowed(a, date("2027-02-15"))
  expect coalition.is_allowed(a, date("2027-02-16"))

  expect correct(edit coalition, (a, "01-07@1"), (b, "01-07@1")) == :no_such_visit
  expect visits(coalition, b) == []
}

test "a correction to a household at its limit is refused, unless it has that visit already" {
  var coalition = Coalition.new(key, 1)
  (a, b, _) = three_records()
  enter(edit coalition, a, ["01-07@1"])
  enter(edit coalition, b, ["01-05@2"])
  expect correct(edit coalition, (a, "01-07@1"), (b, "01-07@1")) == :over_limit
  expect visits(coalition, a) == ["01-07@1"] and visits(coalition, b) == ["01-05@2"]

  expect correct(edit coalition, (a, "01-07@1"), (b, "01-05@2")) == :already_recorded
  expect visits(coalition, a) == [] and visits(coalition, b) == ["01-05@2"]
}

test "a wrong pantry is put right in a household that a merge left over the limit" {
  var coalition = Coalition.new(key, 1)
  (a, b, _) = three_records()
  enter(edit coalition, a, ["01-05@1"])
  enter(edit coalition, b, ["01-07@1"])
  coalition.merge(a, b)
  expect correct(edit coalition, (b, "01-07@1"), (b, "01-07@2")) == :corrected
  expect not coalition.is_allowed(a, date("2027-02-05"))
  expect coalition.is_allowed(a, date("2027-02-06"))

  expect coalition.separate(b) == :separated
  expect visits(coalition, a) == ["01-05@1"] and visits(coalition, b) == ["01-07@2"]
}

test "over the limit, a visit can move to another record, but not to another day or full household" {
  var coalition = Coalition.new(key, 1)
  (a, b, c) = three_records()
  enter(edit coalition, a, ["01-05@1"])
  enter(edit coalition, b, ["01-07@1"])
  enter(edit coalition, c, ["01-06@1"])
  coalition.merge(a, b)

  before = coalition.save()
  for right in [(b, "01-08@1"), (b, "01-06@1"), (c, "01-07@1")] {
    expect correct(edit coalition, (b, "01-07@1"), right) == :over_limit
    expect coalition.save() == before
  }

  expect correct(edit coalition, (b, "01-07@1"), (a, "01-07@1")) == :corrected
  expect coalition.separate(b) == :separated
  expect visits(coalition, a) == ["01-05@1", "01-07@1"]
  expect visits(coalition, b) == [] and visits(coalition, c) == ["01-06@1"]
}

test "a wrong pantry is put right even with a limit of 0" {
  var coalition = Coalition.new(key, 3)
  (a, _, _) = three_records()
  enter(edit coalition, a, ["01-05@1", "01-07@1", "01-07@2"])
  coalition = Coalition.restore(key, 0, coalition.save())
  expect correct(edit coalition, (a, "01-05@1"), (a, "01-05@3")) == :corrected
  expect correct(edit coalition, (a, "01-07@1"), (a, "01-07@2")) == :already_recorded
  expect correct(edit coalition, (a, "01-06@1"), (a, "01-06@2")) == :no_such_visit
  expect visits(coalition, a) == ["01-05@3", "01-07@2"]
}

test "a wrong pantry is put right in a household that a late entry left over the limit" {
  var coalition = Coalition.new(key, 1)
  (a, _, _) = three_records()
  enter(edit coalition, a, ["01-07@1", "01-05@1"])
  expect correct(edit coalition, (a, "01-07@1"), (a, "01-07@2")) == :corrected
  expect visits(coalition, a) == ["01-05@1", "01-07@2"]
}

test "a separation doesn't bring back a visit that was withdrawn or corrected" {
  var coalition = Coalition.new(key, 3)
  (a, b, _) = three_records()
  enter(edit coalition, a, ["01-04@1", "01-05@1", "01-07@1"])
  enter(edit coalition, b, ["01-07@1"])
  coalition.merge(a, b)
  expect withdraw(edit coalition, b, "01-04@1") == :withdrawn
  expect withdraw(edit coalition, b, "01-07@1") == :withdrawn
  expect correct(edit coalition, (a, "01-05@1"), (b, "01-05@1")) == :corrected

  restart_if(each(false, true), edit coalition)
  expect coalition.separate(a) == :separated
  expect visits(coalition, a) == [] and visits(coalition, b) == ["01-05@1"]
}

test "a refused correction leaves the wrong visit with all the records that had it" {
  var coalition = Coalition.new(key, 2)
  (a, b, _) = three_records()
  enter(edit coalition, a, ["01-07@1", "01-04@1"])
  enter(edit coalition, b, ["01-07@1", "01-05@1"])
  coalition.merge(a, b)

  before = coalition.save()
  expect correct(edit coalition, (a, "01-07@1"), (a, each("01-06@1", "01-08@1"))) == :over_limit
  expect own_visits(coalition, a) == ["01-04@1", "01-07@1"]
  expect own_visits(coalition, b) == ["01-05@1", "01-07@1"]
  expect coalition.save() == before
}

test "correcting a shared visit to itself leaves it with the right record alone" {
  var coalition = Coalition.new(key, 1)
  (a, b, _) = three_records()
  for token in [a, b] { enter(edit coalition, token, ["01-07@1"]) }
  coalition.merge(a, b)
  expect correct(edit coalition, (each(a, b), "01-07@1"), (b, "01-07@1")) == :corrected
  expect own_visits(coalition, a) == [] and own_visits(coalition, b) == ["01-07@1"]
}

test "a shared visit is corrected to itself in a household that's over the limit too" {
  var coalition = Coalition.new(key, 2)
  (a, b, _) = three_records()
  enter(edit coalition, a, ["01-07@1", "01-04@1"])
  enter(edit coalition, b, ["01-07@1", "01-05@1"])
  coalition.merge(a, b)
  expect correct(edit coalition, (a, "01-07@1"), (a, "01-07@1")) == :corrected
  expect own_visits(coalition, a) == ["01-04@1", "01-07@1"]
  expect own_visits(coalition, b) == ["01-05@1"]
}

test "a correction that's already recorded doesn't give the visit to another record" {
  var coalition = Coalition.new(key, 2)
  (a, b, c) = three_records()
  for token in [a, c] { enter(edit coalition, token, ["01-07@1"]) }
  coalition.merge(a, b)
  expect correct(edit coalition, (c, "01-07@1"), (b, "01-07@1")) == :already_recorded
  expect [a, b, c].map(token => own_visits(coalition, token).size) == [1, 0, 0]
}

test "a visit that a wrong merge took for a repeat is recorded after the separation" {
  var coalition = Coalition.new(key, 1)
  (a, b, _) = three_records()
  coalition.merge(a, b)
  enter(edit coalition, a, ["01-07@1"])
  expect coalition.record(b, north, date("2027-01-07")) == :already_recorded
  expect coalition.separate(b) == :separated
  expect visits(coalition, b) == []

  enter(edit coalition, b, ["01-07@1"])
  expect [a, b].all(token => visits(coalition, token) == ["01-07@1"])
}

test "a visit that a correction took from a wrongly merged family is recorded after the separation" {
  var coalition = Coalition.new(key, 1)
  (a, b, _) = three_records()
  for token in [a, b] { enter(edit coalition, token, ["01-07@1"]) }
  coalition.merge(a, b)
  expect correct(edit coalition, (a, "01-07@1"), (a, "01-07@2")) == :corrected
  expect coalition.separate(b) == :separated
  expect visits(coalition, a) == ["01-07@2"] and visits(coalition, b) == []

  enter(edit coalition, b, ["01-07@1"])
  expect not coalition.is_allowed(b, date("2027-01-08"))
}

test "two families that were wrongly merged lose half their visits, until they're separated" {
  var coalition = Coalition.new(key, 2)
  (a, b, _) = three_records()
  coalition.merge(a, b)
  is_put_right = each(false, true)
  if is_put_right { expect coalition.separate(b) == :separated }

  var refused = 0
  for round in 0..24 {
    day = date("2027-01-07").plus_days(round * 15) else panic("that's in 2027")
    for (token, place) in [(a, north), (b, south)] {
      if coalition.record(token, place, day) == :over_limit { refused += 1 }
    }
  }

  expect refused == if is_put_right { 0 } else { 24 }
}

test "a record that was left behind in a separation can be merged and separated again" {
  var coalition = Coalition.new(key, 3)
  (a, b, c) = three_records()
  enter(edit coalition, a, ["01-04@1"])
  coalition.merge(a, b)
  expect coalition.separate(b) == :separated
  enter(edit coalition, a, ["01-05@1"])
  coalition.merge(c, a)
  enter(edit coalition, c, ["01-06@2"])
  coalition.merge(a, c)
  expect not coalition.is_allowed(a, date("2027-01-07"))

  expect coalition.separate(c) == :separated
  expect visits(coalition, a) == ["01-04@1", "01-05@1"]
  expect visits(coalition, b) == [] and visits(coalition, c) == ["01-06@2"]
  expect [a, b, c].all(token => coalition.record_count(token) == 1)
}

test "a correction to an earlier day is judged like a late entry" {
  var coalition = Coalition.new(key, 1)
  (a, _, _) = three_records()
  enter(edit coalition, a, ["01-07@1", "02-10@1"])
  expect correct(edit coalition, (a, "02-10@1"), (a, "01-05@1")) == :corrected
  expect visits(coalition, a) == ["01-05@1", "01-07@1"]
  expect not coalition.is_allowed(a, date("2027-02-05"))
  expect coalition.is_allowed(a, date("2027-02-06"))
}

test "a visit that a wrong merge lost can't be recorded again if its family was at the limit" {
  var coalition = Coalition.new(key, 1)
  (a, b, _) = three_records()
  enter(edit coalition, a, ["01-07@1"])
  enter(edit coalition, b, ["01-07@1", "01-05@2"])
  coalition.merge(a, b)
  expect withdraw(edit coalition, a, "01-07@1") == :withdrawn
  expect coalition.separate(b) == :separated
  expect coalition.record(b, north, date("2027-01-07")) == :over_limit
  expect visits(coalition, a) == [] and visits(coalition, b) == ["01-05@2"]
}
