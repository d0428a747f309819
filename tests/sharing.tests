// Several tasks use one coalition at the same time.

import pantry { BlankName, Clearing, Coalition, Correction, Forgetting, Outcome, PantryId }
import tasks
import time { Date }
import /helpers { date, key, north }

// A token can't cross a port, so a coalition that tasks share is asked by a household's details.
type SharedCoalition { coalition: Coalition }

shared port Desk = SharedCoalition { is_allowed, record, move_visit, clear_old_visits, forget }

fn SharedCoalition.is_allowed(self, name: Str, day: Date) -> Bool fails BlankName {
  @coalition.is_allowed(@coalition.token(name, ""), day)
}

fn SharedCoalition.record(edit self, name: Str, pantry: PantryId, day: Date) -> Outcome
    fails BlankName {
  @coalition.record(@coalition.token(name, ""), pantry, day)
}

fn SharedCoalition.move_visit(
  edit self,
  from: Str,
  to: Str,
  pantry: PantryId,
  day: Date,
) -> Correction fails BlankName {
  (wrong, right) = (@coalition.token(from, ""), @coalition.token(to, ""))
  @coalition.correct(wrong, pantry, day, right, pantry, day)
}

fn SharedCoalition.clear_old_visits(edit self, today: Date, first_kept: Date) -> Clearing {
  @coalition.clear_old_visits(today, first_kept)
}

fn SharedCoalition.forget(edit self, name: Str) -> Forgetting fails BlankName {
  @coalition.forget(@coalition.token(name, ""))
}

test "when several pantries are told yes at once, only one gets the last visit"
    with Desk = SharedCoalition { coalition: Coalition.new(key, 1) } {
  today = date("2027-01-07")
  outcomes = tasks.map_index(4, number => {
    expect Desk.is_allowed("Ann Lee", today)
    _ = tasks.sleep(1s)
    Desk.record("Ann Lee", PantryId(number), today)
  })

  expect outcomes.count(outcome => outcome == :recorded) == 1
}

test "when several pantries move a visit to one household at once, the refused ones stay put"
    with Desk = SharedCoalition { coalition: Coalition.new(key, 1) } {
  today = date("2027-01-07")
  answers = tasks.map_index(4, number => {
    expect Desk.record("Household {number}", PantryId(number), today) == :recorded
    _ = tasks.sleep(1s)
    Desk.move_visit("Household {number}", "Ann Lee", PantryId(number), today)
  })

  expect answers.count(answer => answer == :corrected) == 1
  for number, answer in answers {
    expect Desk.is_allowed("Household {number}", today) == (answer == :corrected)
  }
}

test "when several pantries clear at once, one removes the old visit, and today's all stay"
    with Desk = SharedCoalition { coalition: Coalition.new(key, 1) } {
  today = date("2027-01-07")
  expect Desk.record("Ann Lee", north, date("2025-03-01")) == :recorded
  answers = tasks.map_index(4, number => {
    _ = tasks.sleep(1s)
    expect Desk.record("Household {number}", PantryId(number), today) == :recorded
    Desk.clear_old_visits(today, date("2026-12-09"))
  })

  expect answers.count(answer => answer == :cleared(1)) == 1
  expect answers.count(answer => answer == :cleared(0)) == 3
  for number in 0..4 { expect not Desk.is_allowed("Household {number}", today) }
}

test "when some pantries forget a household as others record it, its one visit stays"
    with Desk = SharedCoalition { coalition: Coalition.new(key, 1) } {
  today = date("2027-01-07")
  recorded = simulate(only: [], () => tasks.map_index(4, number => {
    _ = Desk.forget("Ann Lee")
    _ = tasks.sleep(1s)
    outcome = Desk.record("Ann Lee", PantryId(number), today)
    _ = tasks.sleep(1s)
    expect Desk.forget("Ann Lee") == :has_visits
    outcome == :recorded
  }))

  expect recorded.count(is_recorded => is_recorded) == 1
}
