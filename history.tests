import ./helpers { date, north, south }

fn counts_on(visited: Str, asked: Str) -> Bool {
  count_in_window([Visit { date: date(visited), pantry: north }], date(asked)) == 1
}

test "a visit counts on its own day and on the 29 that follow" {
  expect not counts_on("2027-01-01", "2026-12-31")
  expect counts_on("2027-01-01", "2027-01-01")
  expect counts_on("2027-01-01", "2027-01-30")
  expect not counts_on("2027-01-01", "2027-01-31")
}

test "the window follows the calendar across February and New Year" {
  expect counts_on("2027-02-01", "2027-03-02") and not counts_on("2027-02-01", "2027-03-03")
  expect counts_on("2028-02-01", "2028-03-01") and not counts_on("2028-02-01", "2028-03-02")
  expect counts_on("2026-12-15", "2027-01-13") and not counts_on("2026-12-15", "2027-01-14")
}

test "the first and last dates have windows too" {
  expect counts_on("0000-01-01", "0000-01-01") and counts_on("9999-12-02", "9999-12-31")
  expect not counts_on("0000-01-01", "9999-12-31") and not counts_on("9999-12-31", "0000-01-01")
}

test "a day at one pantry is one visit, and at two pantries is two" {
  today = date("2027-01-07")
  var history = History.new()
  for pantry in [north, north, south] { history.add(Visit { date: today, pantry }) }
  expect history.visits.map(visit => visit.pantry) == [north, south]
  expect count_in_window(history.visits, today) == 2
}
