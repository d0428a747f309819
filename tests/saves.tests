// A coalition is saved and restored. old_save.tests has the saves that earlier versions wrote.

import pantry { Coalition, PantryId, Visit }
import /helpers { coalition_with_a_merge, date, key, north, other_key }

test "visits and merges survive a restart, at which the limit may change" {
  limit = each(1, 2)
  restored = Coalition.restore(key, limit, coalition_with_a_merge().save())
  annie = restored.token("Annie Lee", "12 Elm St")
  expect restored.visits(annie) == [Visit { date: date("2027-01-07"), pantry: north }]
  expect restored.is_allowed(annie, date("2027-01-08")) == (limit == 2)
}

test "a restart keeps to whatever limit it's given, and still counts the earlier visit" {
  limit = each(0, 1, 6, 1_000)
  var restored = Coalition.restore(key, limit, coalition_with_a_merge().save())
  ann = restored.token("Ann Lee", "12 Elm St")
  for place in 0..=limit {
    _ = restored.record(ann, PantryId(place), date("2027-01-08"))
  }

  expect restored.visits(ann).size == max(limit, 1)
}

test "a token from before a restart still works, and another coalition's still doesn't" {
  before = coalition_with_a_merge()
  restored = Coalition.restore(key, 1, before.save())
  expect restored.visits(before.token("Annie Lee", "12 Elm St")).size == 1
  expect not restored.accepts(Coalition.new(other_key, 1).token("Annie Lee", "12 Elm St"))
}

test "a pantry's number survives a restart, even if it's negative or the largest" {
  var coalition = Coalition.new(key, 3)
  ann = coalition.token("Ann Lee", "12 Elm St")
  today = date("2027-01-07")
  entered = [-1, 1, Int.max_value()].map(number => Visit { date: today, pantry: PantryId(number) })
  for visit in entered {
    expect coalition.record(ann, visit.pantry, today) == :recorded
  }

  coalition = Coalition.restore(key, 3, coalition.save())
  expect coalition.visits(ann) == entered
  expect coalition.record(ann, PantryId(-1), today) == :already_recorded
  expect coalition.record(ann, PantryId(0), today) == :over_limit
}

test "the error for an empty save says what may be wrong" {
  var message = ""
  { _ = Coalition.restore(key, 1, []) } catch e { message = "{e}" }
  expect message == "the saved visits are damaged, or were saved under another key"
}
