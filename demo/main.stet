// Two pantries share a limit of two visits, and find that one household has two records.

import pantry { Coalition, PantryId, Token }
import time { Date }

const north = PantryId(1)
const south = PantryId(2)

fn check_in(edit coalition: Coalition, household: Token, place: PantryId, day: Str) {
  date = Date.read(day) else panic("the demo's dates are valid")
  answer = match coalition.record(household, place, date) {
    :recorded => "welcome"
    :already_recorded => "already served here today"
    :over_limit => "at the limit"
  }

  Console.print("{date}, pantry {Int(place)}: {answer}")
}

fn main() {
  // A real coalition makes its key once, and keeps it secret.
  var key: [u8; 16] = [0; 16]
  for at, byte in Random.bytes(16) { key[at] = byte }
  var coalition = Coalition.new(key, 2)

  ann = coalition.token("Ann Lee", "12 Elm St")
  annie = coalition.token("Annie Lee", "12 Elm Street")
  check_in(edit coalition, ann, north, "2027-01-01")
  check_in(edit coalition, ann, north, "2027-01-01")
  check_in(edit coalition, annie, north, "2027-01-01")
  check_in(edit coalition, annie, south, "2027-01-15")

  coalition.merge(ann, annie)
  Console.print("merged: {coalition.visits(ann).size} visits")

  check_in(edit coalition, ann, south, "2027-01-30")
  check_in(edit coalition, ann, south, "2027-01-31")
}
