import codec
import sha256
import ./helpers { key, other_key }

const sample = "more than one block of 32 bytes, and a bit"

// These bytes were worked out separately, with Python's hmac module.
test "it encrypts as the construction says" {
  expect codec.hex(encrypt(key, sample))
    == "e74c9e880dcf6adf55d3abe32356e82daf34c2b3346811927d95ffeb73ca61c6"
      + "9adf7850bb50995df01049c3b776ce9bb9f2bb1bc4a4a496d8604dcf4c56b02baa1e27bbaf7acfd3a1c5"
}

// So were these digests. The longest message has over 65,536 blocks, so their numbers need 3 bytes.
test "it encrypts a message of any length as the construction says" {
  (size, digest) = each(
    (0, "f89c827c970463b004223e8f49e12d719d6c163fb9f6199e0fcdcedf27ad73b3"),
    (32, "8713cb096841aa8e5541741d14d9f8110e7d3cdb03d9791b5662e87f75e7bb34"),
    (10_000, "267b5550a32ec5799fc71d77502aa3776ad9b963519945e444ac489240f3c69b"),
    (2_100_000, "75bc35c58aac318e9f05de0192157ececa821cb7b64c5e1375a28128d779b0e9"),
  )

  plain = List.filled_by(size, at => u8(at % 251))
  expect codec.hex(sha256.sha256(encrypt(key, plain))) == digest
}

// Zeros encrypt to the key stream itself. If a block of it were used twice, XORing those two parts
// of a save would cancel the key out.
test "no block of key stream is used twice, in one message or in two" {
  var blocks = Set<List<u8>>()
  for block_count in [1_000, 1_001] {
    stream = encrypt(key, List.filled(block_count * 32, u8(0)))
    for block in stream[32..].chunks(32) { blocks.add(copy block) }
  }

  expect blocks.size == 2_001
}

test "what's encrypted decrypts, but only under its own key" (plain: List<u8>) {
  encrypted = encrypt(key, plain)
  expect decrypt(key, encrypted) == plain
  expect decrypt(other_key, encrypted) is none
}

test "a changed byte or a lost ending is noticed" {
  var encrypted = encrypt(key, sample)
  at = each(0..encrypted.size)
  expect decrypt(key, encrypted[..at]) is none
  encrypted[at] ^= 1
  expect decrypt(key, encrypted) is none
}
