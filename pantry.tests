// Tests that have to see inside the package. The rest are in tests/, in a file for each subject.

import ./helpers { coalition_with_a_merge, key, other_key }

test "a save doesn't show a derived key" {
  coalition = coalition_with_a_merge()
  derived = u64(record_id(coalition.token(each("Ann Lee", "Annie Lee"), "12 Elm St")))
  expect bytes.encode(reveal coalition.households).contains(derived.le_bytes())
  expect not coalition.save().contains(derived.le_bytes())
}

test "a save that can't be read is refused, and isn't taken for an empty one" {
  saved = coalition_with_a_merge().save()
  expect Coalition.restore(other_key, 1, saved) fails :wrong_key_or_damaged
  expect Coalition.restore(key, 1, saved[..each(0, saved.size - 1)]) fails :wrong_key_or_damaged
  expect Coalition.restore(key, 1, cipher.encrypt(key, "something else")) fails :unknown_format
}
