// Saves aren't padded. These check what README.md says that their sizes show.

import pantry { Coalition, PantryId }
import /helpers { date, key, north }

fn bytes_added(pantry: Int, day: Str) -> Int {
  var coalition = Coalition.new(key, 2)
  ann = coalition.token("Ann Lee", "12 Elm St")
  expect coalition.record(ann, north, date("2027-01-05")) == :recorded
  before = coalition.save().size
  expect coalition.record(ann, PantryId(pantry), date(day)) == :recorded
  coalition.save().size - before
}

test "a visit's size shows how large its pantry's number is" {
  (pantry, size) = each((0, 4), (2, 4), (23, 4), (24, 5), (31, 5), (255, 5), (256, 6), (300, 6))
  expect bytes_added(pantry, "2027-01-07") == size
}

test "a visit's size shows its date only outside the years 1971 to 2148" {
  expect bytes_added(2, each("1971-01-01", "2072-01-07", "2148-12-31")) == 4
  expect bytes_added(2, each("1970-01-07", "2207-01-07")) != 4
}

test "a few derived keys take a byte less than the rest" {
  var counts = Map<Int, Int>()
  for n in 0..1_000 {
    var coalition = Coalition.new(key, 1)
    _ = coalition.record(coalition.token("Household {n}", ""), north, date("2027-01-07"))
    counts.increment(coalition.save().size)
  }

  expect counts == Map.of_pairs([(70, 996), (69, 4)])
}
