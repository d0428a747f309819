// A save only holds hashes, so a change to how details are spelled could silently lose its visits.

import codec
import pantry { Coalition, Limit, PantryId, Visit }
import time
import /helpers { date, enter, key, north, own_visits, restart_if, three_records, visits, withdraw }

fn restored(hex: Str, limit: Limit, saved_key: [u8; 16] = key) -> Coalition {
  Coalition.restore(saved_key, limit, codec.from_hex(hex) else panic("the save is in hex"))
}

// The first version of the package wrote this, so don't make it again with a later one. Each of the
// households below visited its own pantry on 2027-01-07, and the first was merged with Annie Lee.
const saved_hex =
  "e1722789478b2f896238ac1cddef5df632a584fc5bd3faf8267064873c2877ec9614bac1345c54c9a3766058"
    + "2afdd4dc2b5ce2e41f92cd3a4310ce5342bbf4704b17d5e0e0313a82b5af7dc17a15011b4a0c2059cdefaf6d"
    + "f775de513747dee8afcefadd8551bb8eca77cad3822f402644526171ae1b290ab6b2b91822c10a35ed73e4ac"
    + "239b43b25bd6ad02c734fa0074a83b8eb1f93811869b83f0c085a08d09a348cfb1245de7baa041d55f7c7137"
    + "0f1fa1e823c335e77d25ca083f"

test "an earlier save still finds its households" {
  coalition = restored(saved_hex, 1)
  (name, address, place) = each(
    ("Ann Lee", "12 Elm St., Apt. 4", 0),
    ("Annie Lee", "12 Elm St", 0),
    ("JR Lee", "PO Box 4", 1),
    ("José A. O’Brien", "1,200 Elm St Apt 4 B", 2),
    ("Ann B", "C Street", 3),
    ("J.-P. Roy", "c/o A Diaz", 4),
    ("王 小明", "", 5),
  )

  household = coalition.token(name, address)
  expect coalition.visits(household)
    == [Visit { date: date("2027-01-07"), pantry: PantryId(place) }]
  expect not coalition.is_allowed(household, date("2027-01-08"))
}

// The first version wrote this one too. Household n visited pantry n weekly from 2027-01-07, for
// n % 8 + 1 weeks, and every tenth one was merged with an alias.
const large_save: [u8] = embed "old_large_save.bin"

test "an earlier save of over 8 KB still finds every household" {
  expect large_save.size > 8 * 1024
  coalition = Coalition.restore(key, 9, large_save)
  for n in 0..300 {
    household = coalition.token("Household {n}", "{n} Main St")
    found = coalition.visits(household)
      .map(visit => (time.days_between(date("2027-01-07"), visit.date), Int(visit.pantry)))
    expect found.sorted() == List.filled_by(n % 8 + 1, week => (week * 7, n))
    expect coalition.is_same_household(household, coalition.token("Alias {n}", "")) == (n % 10 == 0)
  }
}

// A version that took only ’ for ' wrote this, so don't make it again with a later one. It has one
// visit, by "Pat O’Brien".
const apostrophe_hex =
  "e7873ad2e00ef44972c6af05b6f6c896323185a9494fa385cc2cd0a10fbbeeb6d498776a81281e760f9bd85a"
    + "3350f8e4633cbc2e8691c63897abfc9fb8"

test "an earlier save finds a household by any of the apostrophes" {
  coalition = restored(apostrophe_hex, 1)
  pat = coalition.token(each("Pat O’Brien", "Pat O'Brien", "Pat O´Brien"), "12 Elm St")
  expect coalition.visits(pat) == [Visit { date: date("2027-01-07"), pantry: north }]
  expect not coalition.is_allowed(pat, date("2027-01-08"))
}

// A version that didn't know whose visits were whose wrote this, so don't make it again with a
// later one. Of records a to f, b came on 01-06 and c on 01-04. Then a was merged with b, c with d
// and d with b, and a came on 01-05. Records e and f were merged too, and never came.
const merges_hex =
  "6c9c6a6d42ccd9ee91cc910fb88552726b0bbf5d53b675089ef6275b17caa30acc0cb84efbac8db4544dbb34"
    + "3efe2709775637dfa06658369e5a1954bbfdff1679543fe6cf1de8d90ed9f3bc28a7bb80e5cdd9a745f81eb0"
    + "921d289c795943461146cc42d09eef255d15abaf7f1114ec22ff3a9d1273415f34ac4e82f1bbeb546c568b96"
    + "d302e7bb1298782c39"

test "an earlier save keeps its merges, and its visits in their order" {
  coalition = restored(merges_hex, 3)
  tokens = ["a", "b", "c", "d", "e", "f"].map(name => coalition.token(name, ""))
  (one, other) = (each(0..6), each(0..6))
  expect coalition.is_same_household(tokens[one], tokens[other]) == ((one < 4) == (other < 4))
  expect coalition.visits(tokens[one]).map(visit => visit.date.day)
    == if one < 4 { [4, 6, 5] } else { [] }
}

test "each record of a household in an earlier save owns all of its visits" {
  var coalition = restored(merges_hex, 3)
  restart_if(each(false, true), edit coalition)
  for at, name in ["a", "b", "c", "d", "e", "f"] {
    token = coalition.token(name, "")
    expect coalition.record_count(token) == if at < 4 { 4 } else { 2 }
    expect coalition.own_visits(token) == coalition.visits(token)
  }
}

// That version wrote this one too. It has A 01-04@1, B 01-05@2 and C 01-06@1, with A and B merged.
const wrong_merge_hex =
  "c5a28d8b2dcc354b75d4ab5c31dc17095c9cf3a160aa4c517194ececa3912f891401d5c60f1ac4bd269a0ecf"
    + "32335fb72a69ec638b660e1cab72df4c82151e19f5823139484a0287169b54241caedcb31d1bd2ce443a59d5"
    + "4d4388daec67874bc8deaf23552222cd89"

test "a wrong merge in an earlier save is put right by separating and withdrawing" {
  var coalition = restored(wrong_merge_hex, 3)
  (a, b, c) = three_records()
  enter(edit coalition, b, ["01-10@1"])
  expect coalition.separate(b) == :separated
  expect visits(coalition, a) == ["01-04@1", "01-05@2"]
  expect visits(coalition, b) == ["01-04@1", "01-05@2", "01-10@1"]
  expect visits(coalition, c) == ["01-06@1"]

  expect withdraw(edit coalition, b, "01-04@1") == :withdrawn
  expect visits(coalition, a) == ["01-04@1", "01-05@2"]
  expect visits(coalition, b) == ["01-05@2", "01-10@1"]
}

test "an earlier save can be cleared" {
  var coalition = restored(wrong_merge_hex, 3)
  (a, b, c) = three_records()
  expect coalition.clear_old_visits(date("2027-03-01"), date("2027-01-05")) == :cleared(1)
  expect coalition.separate(b) == :separated
  expect visits(coalition, a) == ["01-05@2"] and visits(coalition, b) == ["01-05@2"]
  expect visits(coalition, c) == ["01-06@1"]
}

test "clearing all of a large earlier save leaves only its merges" {
  var coalition = Coalition.restore(key, 9, large_save), only_merges = Coalition.new(key, 9)
  visit_count = List.filled_by(300, n => n % 8 + 1).sum()
  expect coalition.clear_old_visits(date("2029-01-07"), date("2028-01-07")) == :cleared(visit_count)
  for n in 0..300 by 10 {
    household = coalition.token("Household {n}", "{n} Main St")
    alias = coalition.token("Alias {n}", "")
    expect coalition.is_same_household(household, alias)
    only_merges.merge(household, alias)
  }

  expect coalition.save().size == only_merges.save().size
}

test "a merged household in an earlier save can be forgotten, unless it has visits" {
  var coalition = restored(merges_hex, 3)
  tokens = ["a", "b", "c", "d", "e", "f"].map(name => coalition.token(name, ""))
  expect coalition.forget(tokens[each(0..4)]) == :has_visits
  expect coalition.forget(tokens[each(4..6)]) == :forgotten

  coalition = Coalition.restore(key, 3, coalition.save())
  expect tokens.map(token => coalition.record_count(token)) == [4, 4, 4, 4, 1, 1]
}

test "a record that joins a household from an earlier save doesn't come to own its visits" {
  var coalition = restored(wrong_merge_hex, 3)
  (a, _, c) = three_records()
  if each(true, false) { coalition.merge(a, c) } else { coalition.merge(c, a) }
  expect coalition.separate(c) == :separated
  expect visits(coalition, a) == ["01-04@1", "01-05@2"] and visits(coalition, c) == ["01-06@1"]
}

// A version that knew whose visits were whose wrote this, under a key of sixteen 9s, so don't make
// it again with a later one. It recorded A 01-04@1, B 01-04@1, B 01-05@2 and C 01-06@1, merged A
// with B and C with D, and separated D. So C and D are the two shapes of a household of one record.
const own_visits_hex =
  "f96de8080452926c542e524c29718c22d8ad8e2a5bbbba4bb23abecbb3d82c661a8242781dcd0dec10"
    + "e2b1e2f7c4da84398cd5450ec7fe0d75cfc45c931be34eb4fef11fcadaddf164f351517caa7e64f0f1"
    + "38fd36b5836441026b1cd28d12c3523110ae254c06102e268a380a5e0010772de8fe56cf19a014a9af"
    + "58b55f55181cfdc2771acadd284650558189a75ae2c650a4829a5717d1b4dcc47bd69ad683dc557175"
    + "1f90cd3b089cf923b36d6deb8dc36dee640c6c8a001bb7e2749e308de3c62d84bd145bada57720de90"

test "a save that says whose visits are whose keeps its owners, merges and separations" {
  var coalition = restored(own_visits_hex, 2, saved_key: [9; 16])
  a = coalition.token("Ann Lee", "12 Elm St")
  b = coalition.token("Anne Lee", "12 Elm St")
  c = coalition.token("Ann Lee", "12 Elm Street")
  d = coalition.token("Bo Diaz", "")
  expect [a, b, c, d].map(token => coalition.record_count(token)) == [2, 2, 1, 1]
  expect own_visits(coalition, a) == ["01-04@1"]
  expect own_visits(coalition, b) == ["01-04@1", "01-05@2"]
  expect own_visits(coalition, c) == ["01-06@1"] and own_visits(coalition, d) == []
  expect not coalition.is_allowed(a, date("2027-01-07"))

  expect coalition.separate(c) == :not_merged
  enter(edit coalition, c, ["01-07@2"])
  expect coalition.separate(a) == :separated
  expect visits(coalition, a) == ["01-04@1"] and visits(coalition, b) == ["01-04@1", "01-05@2"]
}
