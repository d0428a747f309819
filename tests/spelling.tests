// Which ways of typing a name and an address are one household, and which are two.

import pantry { Coalition }
import /helpers { key }

fn is_same(one: (Str, Str), other: (Str, Str)) -> Bool {
  coalition = Coalition.new(key, 1)
  coalition.is_same_household(coalition.token(one.0, one.1), coalition.token(other.0, other.1))
}

test "it doesn't matter how a break between words is typed" {
  expect is_same(("Ann Lee", "12 Elm St., Apt. 4"), ("ANN  LEE", "12 Elm St,Apt.4"))
}

test "a break beside a longer word counts" {
  (one, other) = each(
    ("A. Lee", "Alee"),
    ("Li Nan", "Lin An"),
    ("Mc Donald", "McDonald"),
    ("A.B.C. Diaz", "AB C Diaz"),
    ("A.B.C. Diaz", "ABCDiaz"),
  )

  address = each("", "12 Elm St")
  expect not is_same((one, address), (other, address))
}

test "a break beside a digit counts" {
  (one, other) = each(
    ("1 2 Elm St", "12 Elm St"),
    ("1 23rd St", "12 3rd St"),
    ("1,200 Elm St", "1200 Elm St"),
    ("12 Elm St Apt 4 B", "12 Elm St Apt 4B"),
  )

  expect not is_same(("Ann Lee", one), ("Ann Lee", other))
}

test "letters don't join across the name and the address" {
  expect not is_same(("Ann B", "C Street"), ("Ann BC", "Street"))
  expect not is_same(("Ann B", "C Street"), ("Ann", "BC Street"))
}
