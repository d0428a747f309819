import sim
import tasks
import ./helpers { date, key, north, other_key, south }

test "the limit counts visits to every pantry, and both boundary days" {
  var coalition = Coalition.new(key, 2)
  ann = coalition.token("Ann Lee", "12 Elm St")
  expect coalition.record(ann, north, date("2027-01-01")) == :recorded
  expect coalition.record(ann, south, date("2027-01-30")) == :recorded
  expect not coalition.is_allowed(ann, date("2027-01-30"))
  expect coalition.record(ann, north, date("2027-01-30")) == :over_limit
  expect coalition.is_allowed(ann, date("2027-01-31"))
  expect coalition.record(ann, north, date("2027-01-31")) == :recorded
  expect coalition.visits(ann).size == 3
}

test "a household is known however its details are typed, and its neighbor isn't affected" {
  var coalition = Coalition.new(key, 1)
  today = date("2027-01-07")
  expect coalition.record(coalition.token("Ann Lee", "12 Elm St"), north, today) == :recorded
  expect not coalition.is_allowed(coalition.token("ANN LEE ", "12 Elm St."), today)
  expect coalition.is_allowed(coalition.token("Bo Diaz", "12 Elm St"), today)
}

test "entering a visit twice counts it once, whether or not it reached the limit" {
  var coalition = Coalition.new(key, each(1, 2))
  ann = coalition.token("Ann Lee", "12 Elm St")
  expect coalition.record(ann, north, date("2027-01-07")) == :recorded
  expect coalition.record(ann, north, date("2027-01-07")) == :already_recorded
  expect coalition.visits(ann).size == 1
}

test "a limit of 0 allows nothing" {
  var coalition = Coalition.new(key, 0)
  ann = coalition.token("Ann Lee", "12 Elm St")
  expect coalition.record(ann, north, date("2027-01-07")) == :over_limit
}

test "a late entry is judged by its own thirty days, and then counts against later visits" {
  var coalition = Coalition.new(key, 1)
  ann = coalition.token("Ann Lee", "12 Elm St")
  expect coalition.record(ann, north, date("2027-03-10")) == :recorded
  expect coalition.record(ann, north, date("2027-03-05")) == :recorded
  expect coalition.record(ann, north, date("2027-03-06")) == :over_limit
}

test "a visit that's dated far in the future doesn't block today's" {
  var coalition = Coalition.new(key, 1)
  ann = coalition.token("Ann Lee", "12 Elm St")
  expect coalition.record(ann, north, date("9999-12-31")) == :recorded
  expect coalition.record(ann, north, date("2027-01-07")) == :recorded
}

test "another coalition's token doesn't pass for a new household" {
  coalition = Coalition.new(key, 1)
  stranger = Coalition.new(other_key, 1).token("Ann Lee", "12 Elm St")
  expect not coalition.accepts(stranger)

  sim.allow_panics(1)
  expect tasks.isolated(
    () => coalition.is_allowed(stranger, date("2027-01-07"))
  ) fails tasks.StopReport { .. }
}

type Call =
  | visits
  | own_visits
  | record_count
  | record
  | withdraw
  | correct_first
  | correct_second
  | merge_first
  | merge_second
  | separate
  | forget
  | compare_first
  | compare_second

fn call_with(call: Call, token_key: [u8; 16]) {
  var coalition = Coalition.new(key, 1)
  own = coalition.token("Bo Diaz", "")
  token = Coalition.new(token_key, 1).token("Ann Lee", "12 Elm St")
  today = date("2027-01-07")
  match call {
    :visits => _ = coalition.visits(token)
    :own_visits => _ = coalition.own_visits(token)
    :record_count => _ = coalition.record_count(token)
    :record => _ = coalition.record(token, north, today)
    :withdraw => _ = coalition.withdraw(token, north, today)
    :correct_first => _ = coalition.correct(token, north, today, own, north, today)
    :correct_second => _ = coalition.correct(own, north, today, token, north, today)
    :merge_first => coalition.merge(token, own)
    :merge_second => coalition.merge(own, token)
    :separate => _ = coalition.separate(token)
    :forget => _ = coalition.forget(token)
    :compare_first => _ = coalition.is_same_household(token, own)
    :compare_second => _ = coalition.is_same_household(own, token)
  }
}

test "every other call stops at another coalition's token too" {
  call = each(Call.all)
  call_with(call, key)

  sim.allow_panics(1)
  expect tasks.isolated(() => call_with(call, other_key)) fails tasks.StopReport { .. }
}

test "a merge counts a same-day visit once at the same pantry, and twice at different ones" {
  var coalition = Coalition.new(key, 4)
  ann = coalition.token("Ann Lee", "12 Elm St")
  annie = coalition.token("Annie Lee", "12 Elm St")
  expect coalition.record(ann, north, date("2027-01-04")) == :recorded
  expect coalition.record(annie, north, date("2027-01-04")) == :recorded
  expect coalition.record(ann, north, date("2027-01-05")) == :recorded
  expect coalition.record(annie, south, date("2027-01-05")) == :recorded

  coalition.merge(ann, annie)
  expect coalition.visits(ann).size == 3 and coalition.visits(annie) == coalition.visits(ann)
  expect coalition.record(annie, north, date("2027-01-06")) == :recorded
  expect coalition.record(ann, north, date("2027-01-07")) == :over_limit
}

test "a merge keeps visits beyond the limit, and the household waits until enough have passed" {
  var coalition = Coalition.new(key, 1)
  ann = coalition.token("Ann Lee", "12 Elm St")
  annie = coalition.token("Annie Lee", "12 Elm St")
  expect coalition.record(ann, north, date("2027-01-01")) == :recorded
  expect coalition.record(annie, north, date("2027-01-10")) == :recorded

  coalition.merge(ann, annie)
  expect coalition.visits(ann).size == 2
  expect not coalition.is_allowed(ann, date("2027-02-08"))
  expect coalition.is_allowed(ann, date("2027-02-09"))
}

test "merges add up, in any order, and repeating one changes nothing" {
  var coalition = Coalition.new(key, 1)
  records = ["a", "b", "c", "d"].map(name => coalition.token(name, ""))
  coalition.merge(records[0], records[1])
  coalition.merge(records[2], records[3])
  coalition.merge(records[each(0..2)], records[each(2..4)])
  expect coalition.record(records[3], north, date("2027-01-07")) == :recorded

  coalition.merge(records[each(0..4)], records[each(0..4)])
  expect records.all(token => coalition.visits(token).size == 1)
  expect coalition.is_same_household(coalition.token("A", ""), coalition.token("D", ""))
  expect not coalition.is_same_household(records[0], coalition.token("e", ""))
}

fn coalition_with_a_merge() -> Coalition {
  var coalition = Coalition.new(key, 1)
  ann = coalition.token("Ann Lee", "12 Elm St")
  coalition.merge(ann, coalition.token("Annie Lee", "12 Elm St"))
  _ = coalition.record(ann, north, date("2027-01-07"))
  coalition
}

test "visits and merges survive a restart, at which the limit may change" {
  limit = each(1, 2)
  restored = Coalition.restore(key, limit, coalition_with_a_merge().save())
  annie = restored.token("Annie Lee", "12 Elm St")
  expect restored.visits(annie) == [Visit { date: date("2027-01-07"), pantry: north }]
  expect restored.is_allowed(annie, date("2027-01-08")) == (limit == 2)
}

test "a restart keeps to whatever limit it's given, and still counts the earlier visit" {
  limit = each(0, 1, 6, 1_000)
  var restored = Coalition.restore(key, limit, coalition_with_a_merge().save())
  ann = restored.token("Ann Lee", "12 Elm St")
  for place in 0..=limit {
    _ = restored.record(ann, PantryId(place), date("2027-01-08"))
  }

  expect restored.visits(ann).size == max(limit, 1)
}

test "a token from before a restart still works, and another coalition's still doesn't" {
  before = coalition_with_a_merge()
  restored = Coalition.restore(key, 1, before.save())
  expect restored.visits(before.token("Annie Lee", "12 Elm St")).size == 1
  expect not restored.accepts(Coalition.new(other_key, 1).token("Annie Lee", "12 Elm St"))
}

test "a pantry's number survives a restart, even if it's negative or the largest" {
  var coalition = Coalition.new(key, 3)
  ann = coalition.token("Ann Lee", "12 Elm St")
  today = date("2027-01-07")
  entered = [-1, 1, Int.max_value()].map(number => Visit { date: today, pantry: PantryId(number) })
  for visit in entered {
    expect coalition.record(ann, visit.pantry, today) == :recorded
  }

  coalition = Coalition.restore(key, 3, coalition.save())
  expect coalition.visits(ann) == entered
  expect coalition.record(ann, PantryId(-1), today) == :already_recorded
  expect coalition.record(ann, PantryId(0), today) == :over_limit
}

test "the error for an empty save says what may be wrong" {
  var message = ""
  { _ = Coalition.restore(key, 1, []) } catch e { message = "{e}" }
  expect message == "the saved visits are damaged, or were saved under another key"
}

test "a save doesn't show a derived key" {
  coalition = coalition_with_a_merge()
  derived = u64(record_id(coalition.token(each("Ann Lee", "Annie Lee"), "12 Elm St")))
  expect bytes.encode(reveal coalition.households).contains(derived.le_bytes())
  expect not coalition.save().contains(derived.le_bytes())
}

test "a save that can't be read is refused, and isn't taken for an empty one" {
  saved = coalition_with_a_merge().save()
  expect Coalition.restore(other_key, 1, saved) fails :wrong_key_or_damaged
  expect Coalition.restore(key, 1, saved[..each(0, saved.size - 1)]) fails :wrong_key_or_damaged
  expect Coalition.restore(key, 1, cipher.encrypt(key, "something else")) fails :unknown_format
}

// A token can't cross a port, so a coalition that tasks share is asked by a household's details.
type SharedCoalition { coalition: Coalition }

shared port Desk = SharedCoalition { is_allowed, record, move_visit, clear_old_visits, forget }

fn SharedCoalition.is_allowed(self, name: Str, day: Date) -> Bool fails BlankName {
  @coalition.is_allowed(@coalition.token(name, ""), day)
}

fn SharedCoalition.record(edit self, name: Str, pantry: PantryId, day: Date) -> Outcome
    fails BlankName {
  @coalition.record(@coalition.token(name, ""), pantry, day)
}

fn SharedCoalition.move_visit(
  edit self,
  from: Str,
  to: Str,
  pantry: PantryId,
  day: Date,
) -> Correction fails BlankName {
  (wrong, right) = (@coalition.token(from, ""), @coalition.token(to, ""))
  @coalition.correct(wrong, pantry, day, right, pantry, day)
}

fn SharedCoalition.clear_old_visits(edit self, today: Date, first_kept: Date) -> Clearing {
  @coalition.clear_old_visits(today, first_kept)
}

fn SharedCoalition.forget(edit self, name: Str) -> Forgetting fails BlankName {
  @coalition.forget(@coalition.token(name, ""))
}

test "when several pantries are told yes at once, only one gets the last visit"
    with Desk = SharedCoalition { coalition: Coalition.new(key, 1) } {
  today = date("2027-01-07")
  outcomes = tasks.map_index(4, number => {
    expect Desk.is_allowed("Ann Lee", today)
    _ = tasks.sleep(1s)
    Desk.record("Ann Lee", PantryId(number), today)
  })

  expect outcomes.count(outcome => outcome == :recorded) == 1
}

test "when several pantries move a visit to one household at once, the refused ones stay put"
    with Desk = SharedCoalition { coalition: Coalition.new(key, 1) } {
  today = date("2027-01-07")
  answers = tasks.map_index(4, number => {
    expect Desk.record("Household {number}", PantryId(number), today) == :recorded
    _ = tasks.sleep(1s)
    Desk.move_visit("Household {number}", "Ann Lee", PantryId(number), today)
  })

  expect answers.count(answer => answer == :corrected) == 1
  for number, answer in answers {
    expect Desk.is_allowed("Household {number}", today) == (answer == :corrected)
  }
}

test "when several pantries clear at once, one removes the old visit, and today's all stay"
    with Desk = SharedCoalition { coalition: Coalition.new(key, 1) } {
  today = date("2027-01-07")
  expect Desk.record("Ann Lee", north, date("2025-03-01")) == :recorded
  answers = tasks.map_index(4, number => {
    _ = tasks.sleep(1s)
    expect Desk.record("Household {number}", PantryId(number), today) == :recorded
    Desk.clear_old_visits(today, date("2026-12-09"))
  })

  expect answers.count(answer => answer == :cleared(1)) == 1
  expect answers.count(answer => answer == :cleared(0)) == 3
  for number in 0..4 { expect not Desk.is_allowed("Household {number}", today) }
}

test "when some pantries forget a household as others record it, its one visit stays"
    with Desk = SharedCoalition { coalition: Coalition.new(key, 1) } {
  today = date("2027-01-07")
  recorded = simulate(only: [], () => tasks.map_index(4, number => {
    _ = Desk.forget("Ann Lee")
    _ = tasks.sleep(1s)
    outcome = Desk.record("Ann Lee", PantryId(number), today)
    _ = tasks.sleep(1s)
    expect Desk.forget("Ann Lee") == :has_visits
    outcome == :recorded
  }))

  expect recorded.count(is_recorded => is_recorded) == 1
}
