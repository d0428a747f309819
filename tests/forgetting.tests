// Staff have a household forgotten.

import pantry { Coalition, Token }
import /helpers { date, key }
import /tests/records { enter, three_records }

// What README.md tells staff to do, when they know one record's details.
fn forget(edit coalition: Coalition, token: Token) {
  _ = coalition.separate(token)
  _ = coalition.clear_old_visits(date("2027-01-07"), date("2026-01-07"))
}

test "a merged family is forgotten by any of its tokens, and each record can then come alone" {
  var coalition = Coalition.new(key, 1)
  (a, b, c) = three_records()
  named = each(a, b, c)
  enter(edit coalition, a, ["2025-03-01@1"])
  coalition.merge(a, b)
  coalition.merge(a, c)
  expect coalition.clear_old_visits(date("2027-01-07"), date("2026-01-07")) == :cleared(1)
  expect coalition.record_count(a) == 3

  forget(edit coalition, named)
  expect coalition.save().size == Coalition.new(key, 1).save().size

  coalition = Coalition.restore(key, 1, coalition.save())
  for token in [a, b, c] {
    expect coalition.record_count(token) == 1
    enter(edit coalition, token, ["01-07@1"])
  }
}
