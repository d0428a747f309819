import codec
import ./helpers { key, other_key }

const sample = "more than one block of 32 bytes, and a bit"

// These bytes were worked out separately, with Python's hmac module.
test "it encrypts as the construction says" {
  expect codec.hex(encrypt(key, sample))
    == "e74c9e880dcf6adf55d3abe32356e82daf34c2b3346811927d95ffeb73ca61c6"
      + "9adf7850bb50995df01049c3b776ce9bb9f2bb1bc4a4a496d8604dcf4c56b02baa1e27bbaf7acfd3a1c5"
}

test "what's encrypted decrypts, but only under its own key" (plain: List<u8>) {
  encrypted = encrypt(key, plain)
  expect decrypt(key, encrypted) == plain
  expect decrypt(other_key, encrypted) is none
}

test "a changed byte or a lost ending is noticed" {
  var encrypted = encrypt(key, sample)
  at = each(0..encrypted.size)
  expect decrypt(key, encrypted[..at]) is none
  encrypted[at] ^= 1
  expect decrypt(key, encrypted) is none
}
