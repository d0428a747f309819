// Staff replace a wrong visit with the right one.

import pantry { Coalition }
import /helpers { correct, date, enter, key, own_visits, three_records, visits }

test "a corrected visit is judged with the wrong one gone, and counts from its new date" {
  var coalition = Coalition.new(key, 1)
  (a, b, _) = three_records()
  enter(edit coalition, a, ["01-07@1"])
  expect correct(edit coalition, (a, "01-07@1"), (a, "01-17@1")) == :corrected
  expect visits(coalition, a) == ["01-17@1"]
  expect not coalition.is_allowed(a, date("2027-02-15"))
  expect coalition.is_allowed(a, date("2027-02-16"))

  expect correct(edit coalition, (a, "01-07@1"), (b, "01-07@1")) == :no_such_visit
  expect visits(coalition, b) == []
}

test "a correction to an earlier day is judged like a late entry" {
  var coalition = Coalition.new(key, 1)
  (a, _, _) = three_records()
  enter(edit coalition, a, ["01-07@1", "02-10@1"])
  expect correct(edit coalition, (a, "02-10@1"), (a, "01-05@1")) == :corrected
  expect visits(coalition, a) == ["01-05@1", "01-07@1"]
  expect not coalition.is_allowed(a, date("2027-02-05"))
  expect coalition.is_allowed(a, date("2027-02-06"))
}

test "a correction to a household at its limit is refused, unless it has that visit already" {
  var coalition = Coalition.new(key, 1)
  (a, b, _) = three_records()
  enter(edit coalition, a, ["01-07@1"])
  enter(edit coalition, b, ["01-05@2"])
  expect correct(edit coalition, (a, "01-07@1"), (b, "01-07@1")) == :over_limit
  expect visits(coalition, a) == ["01-07@1"] and visits(coalition, b) == ["01-05@2"]

  expect correct(edit coalition, (a, "01-07@1"), (b, "01-05@2")) == :already_recorded
  expect visits(coalition, a) == [] and visits(coalition, b) == ["01-05@2"]
}

test "a wrong pantry is put right in a household that a merge left over the limit" {
  var coalition = Coalition.new(key, 1)
  (a, b, _) = three_records()
  enter(edit coalition, a, ["01-05@1"])
  enter(edit coalition, b, ["01-07@1"])
  coalition.merge(a, b)
  expect correct(edit coalition, (b, "01-07@1"), (b, "01-07@2")) == :corrected
  expect not coalition.is_allowed(a, date("2027-02-05"))
  expect coalition.is_allowed(a, date("2027-02-06"))

  expect coalition.separate(b) == :separated
  expect visits(coalition, a) == ["01-05@1"] and visits(coalition, b) == ["01-07@2"]
}

test "over the limit, a visit can move to another record, but not to another day or full household" {
  var coalition = Coalition.new(key, 1)
  (a, b, c) = three_records()
  enter(edit coalition, a, ["01-05@1"])
  enter(edit coalition, b, ["01-07@1"])
  enter(edit coalition, c, ["01-06@1"])
  coalition.merge(a, b)

  before = coalition.save()
  for right in [(b, "01-08@1"), (b, "01-06@1"), (c, "01-07@1")] {
    expect correct(edit coalition, (b, "01-07@1"), right) == :over_limit
    expect coalition.save() == before
  }

  expect correct(edit coalition, (b, "01-07@1"), (a, "01-07@1")) == :corrected
  expect coalition.separate(b) == :separated
  expect visits(coalition, a) == ["01-05@1", "01-07@1"]
  expect visits(coalition, b) == [] and visits(coalition, c) == ["01-06@1"]
}

test "a wrong pantry is put right even with a limit of 0" {
  var coalition = Coalition.new(key, 3)
  (a, _, _) = three_records()
  enter(edit coalition, a, ["01-05@1", "01-07@1", "01-07@2"])
  coalition = Coalition.restore(key, 0, coalition.save())
  expect correct(edit coalition, (a, "01-05@1"), (a, "01-05@3")) == :corrected
  expect correct(edit coalition, (a, "01-07@1"), (a, "01-07@2")) == :already_recorded
  expect correct(edit coalition, (a, "01-06@1"), (a, "01-06@2")) == :no_such_visit
  expect visits(coalition, a) == ["01-05@3", "01-07@2"]
}

test "a wrong pantry is put right in a household that a late entry left over the limit" {
  var coalition = Coalition.new(key, 1)
  (a, _, _) = three_records()
  enter(edit coalition, a, ["01-07@1", "01-05@1"])
  expect correct(edit coalition, (a, "01-07@1"), (a, "01-07@2")) == :corrected
  expect visits(coalition, a) == ["01-05@1", "01-07@2"]
}

test "a refused correction leaves the wrong visit with all the records that had it" {
  var coalition = Coalition.new(key, 2)
  (a, b, _) = three_records()
  enter(edit coalition, a, ["01-07@1", "01-04@1"])
  enter(edit coalition, b, ["01-07@1", "01-05@1"])
  coalition.merge(a, b)

  before = coalition.save()
  expect correct(edit coalition, (a, "01-07@1"), (a, each("01-06@1", "01-08@1"))) == :over_limit
  expect own_visits(coalition, a) == ["01-04@1", "01-07@1"]
  expect own_visits(coalition, b) == ["01-05@1", "01-07@1"]
  expect coalition.save() == before
}

test "correcting a shared visit to itself leaves it with the right record alone" {
  var coalition = Coalition.new(key, 1)
  (a, b, _) = three_records()
  for token in [a, b] { enter(edit coalition, token, ["01-07@1"]) }
  coalition.merge(a, b)
  expect correct(edit coalition, (each(a, b), "01-07@1"), (b, "01-07@1")) == :corrected
  expect own_visits(coalition, a) == [] and own_visits(coalition, b) == ["01-07@1"]
}

test "a shared visit is corrected to itself in a household that's over the limit too" {
  var coalition = Coalition.new(key, 2)
  (a, b, _) = three_records()
  enter(edit coalition, a, ["01-07@1", "01-04@1"])
  enter(edit coalition, b, ["01-07@1", "01-05@1"])
  coalition.merge(a, b)
  expect correct(edit coalition, (a, "01-07@1"), (a, "01-07@1")) == :corrected
  expect own_visits(coalition, a) == ["01-04@1", "01-07@1"]
  expect own_visits(coalition, b) == ["01-05@1"]
}

test "a correction that's already recorded doesn't give the visit to another record" {
  var coalition = Coalition.new(key, 2)
  (a, b, c) = three_records()
  for token in [a, c] { enter(edit coalition, token, ["01-07@1"]) }
  coalition.merge(a, b)
  expect correct(edit coalition, (c, "01-07@1"), (b, "01-07@1")) == :already_recorded
  expect [a, b, c].map(token => own_visits(coalition, token).size) == [1, 0, 0]
}
