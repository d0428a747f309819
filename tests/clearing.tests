// Staff clear out old visits.

import pantry { Clearing, Coalition }
import /helpers { date, enter, key, north, own_visits, restart_if, three_records, visits, withdraw }

fn keep_from(edit coalition: Coalition, first_kept: Str) -> Clearing {
  coalition.clear_old_visits(date("2027-01-07"), date(first_kept))
}

test "a clearing removes every household's visits before the first day to keep, and no others" {
  var coalition = Coalition.new(key, 2)
  (a, b, _) = three_records()
  enter(edit coalition, a, ["2026-01-06@1", "2026-01-07@2"])
  enter(edit coalition, b, ["2026-01-06@1", "2026-12-20@1"])
  expect keep_from(edit coalition, "2026-01-07") == :cleared(2)
  expect visits(coalition, a) == ["2026-01-07@2"] and visits(coalition, b) == ["2026-12-20@1"]
  expect keep_from(edit coalition, "2026-01-07") == :cleared(0)
}

test "a clearing can't reach into the thirty days that end today" {
  var coalition = Coalition.new(key, 1)
  (a, b, _) = three_records()
  enter(edit coalition, a, ["2026-12-09@1"])
  enter(edit coalition, b, ["2026-12-08@1"])
  before = coalition.save()
  expect keep_from(edit coalition, each("2026-12-10", "2027-02-01")) == :too_recent
  expect visits(coalition, a) == ["2026-12-09@1"] and visits(coalition, b) == ["2026-12-08@1"]
  expect coalition.save() == before

  expect keep_from(edit coalition, "2026-12-09") == :cleared(1)
  expect visits(coalition, b) == []
  expect not coalition.is_allowed(a, date("2027-01-07"))
  expect coalition.is_allowed(a, date("2027-01-08"))
}

test "a household that's left with no visits is forgotten, and its token still works" {
  var coalition = Coalition.new(key, 2)
  (a, b, _) = three_records()
  enter(edit coalition, a, ["2025-03-01@1"])
  enter(edit coalition, b, ["2026-12-20@1"])
  expect withdraw(edit coalition, b, "2026-12-20@1") == :withdrawn
  expect keep_from(edit coalition, "2026-01-07") == :cleared(1)
  expect coalition.save() == Coalition.new(key, 2).save()

  enter(edit coalition, a, ["01-07@1"])
  expect visits(coalition, a) == ["01-07@1"]
}

test "a merged household with no visits left still has one limit when it comes back" {
  var coalition = Coalition.new(key, 1)
  (a, b, _) = three_records()
  enter(edit coalition, a, ["2025-03-01@1"])
  coalition.merge(a, b)
  expect keep_from(edit coalition, "2026-01-07") == :cleared(1)
  restart_if(each(false, true), edit coalition)
  expect visits(coalition, a) == [] and coalition.record_count(a) == 2

  enter(edit coalition, a, ["01-06@1"])
  expect coalition.record(b, north, date("2027-01-07")) == :over_limit
}

test "separated records with no visits are forgotten by the next clearing that isn't refused" {
  var coalition = Coalition.new(key, 1)
  (a, b, _) = three_records()
  coalition.merge(a, b)
  expect coalition.separate(each(a, b)) == :separated
  before = coalition.save()
  expect keep_from(edit coalition, "2027-01-07") == :too_recent and coalition.save() == before
  expect keep_from(edit coalition, "2026-01-07") == :cleared(0)
  expect coalition.save() == Coalition.new(key, 1).save()
}

test "a shared visit is cleared once, and no restart or separation brings it back" {
  var coalition = Coalition.new(key, 3)
  (a, b, _) = three_records()
  enter(edit coalition, a, ["2025-06-01@1", "2026-12-20@1"])
  enter(edit coalition, b, ["2025-06-01@1", "2025-06-02@2", "2026-12-28@2"])
  if each(true, false) { coalition.merge(a, b) } else { coalition.merge(b, a) }
  expect keep_from(edit coalition, "2026-01-07") == :cleared(2)
  expect own_visits(coalition, a) == ["2026-12-20@1"]

  restart_if(each(false, true), edit coalition)
  expect coalition.separate(b) == :separated
  expect visits(coalition, a) == ["2026-12-20@1"] and visits(coalition, b) == ["2026-12-28@2"]
}

test "a cleared visit doesn't count against a late entry, and may be recorded again" {
  var coalition = Coalition.new(key, 1)
  (a, _, _) = three_records()
  enter(edit coalition, a, ["2026-01-05@1", "03-01@1"])
  expect coalition.record(a, north, date("2026-01-20")) == :over_limit
  expect keep_from(edit coalition, "2026-01-07") == :cleared(1)
  expect visits(coalition, a) == ["03-01@1"]
  expect withdraw(edit coalition, a, "2026-01-05@1") == :no_such_visit
  enter(edit coalition, a, ["2026-01-20@1", "2026-01-05@1"])
}

test "a clearing follows the calendar across a leap day, and to its first and last dates" {
  var coalition = Coalition.new(key, 1)
  (a, _, _) = three_records()
  enter(edit coalition, a, ["9999-12-31@1", "0000-01-01@1", "2028-01-31@1"])
  expect coalition.clear_old_visits(date("0000-01-29"), date("0000-01-01")) == :too_recent
  expect coalition.clear_old_visits(date("0000-01-01"), date("9999-12-31")) == :too_recent
  expect coalition.clear_old_visits(date("9999-12-31"), date("0000-01-01")) == :cleared(0)
  expect coalition.clear_old_visits(date("2028-03-01"), date("2028-02-02")) == :too_recent
  expect coalition.clear_old_visits(date("2028-03-01"), date("2028-02-01")) == :cleared(2)
  expect coalition.clear_old_visits(date("9999-12-31"), date("9999-12-02")) == :cleared(0)
  expect visits(coalition, a) == ["9999-12-31@1"]
}
