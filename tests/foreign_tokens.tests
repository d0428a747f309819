// A token that was made under another key stops any call that's given it.

import pantry { Coalition }
import sim
import tasks
import /helpers { date, key, north, other_key }

test "another coalition's token doesn't pass for a new household" {
  coalition = Coalition.new(key, 1)
  stranger = Coalition.new(other_key, 1).token("Ann Lee", "12 Elm St")
  expect not coalition.accepts(stranger)

  sim.allow_panics(1)
  expect tasks.isolated(
    () => coalition.is_allowed(stranger, date("2027-01-07"))
  ) fails tasks.StopReport { .. }
}

type Call =
  | visits
  | own_visits
  | record_count
  | record
  | withdraw
  | correct_first
  | correct_second
  | merge_first
  | merge_second
  | separate
  | forget
  | compare_first
  | compare_second

fn call_with(call: Call, token_key: [u8; 16]) {
  var coalition = Coalition.new(key, 1)
  own = coalition.token("Bo Diaz", "")
  token = Coalition.new(token_key, 1).token("Ann Lee", "12 Elm St")
  today = date("2027-01-07")
  match call {
    :visits => _ = coalition.visits(token)
    :own_visits => _ = coalition.own_visits(token)
    :record_count => _ = coalition.record_count(token)
    :record => _ = coalition.record(token, north, today)
    :withdraw => _ = coalition.withdraw(token, north, today)
    :correct_first => _ = coalition.correct(token, north, today, own, north, today)
    :correct_second => _ = coalition.correct(own, north, today, token, north, today)
    :merge_first => coalition.merge(token, own)
    :merge_second => coalition.merge(own, token)
    :separate => _ = coalition.separate(token)
    :forget => _ = coalition.forget(token)
    :compare_first => _ = coalition.is_same_household(token, own)
    :compare_second => _ = coalition.is_same_household(own, token)
  }
}

test "every other call stops at another coalition's token too" {
  call = each(Call.all)
  call_with(call, key)

  sim.allow_panics(1)
  expect tasks.isolated(() => call_with(call, other_key)) fails tasks.StopReport { .. }
}
