// Encrypts saved visits, so that the keys derived from households' details stay in the package.
//
// This is the SIV construction over HMAC-SHA-256. The message's tag also seeds its key stream, so
// it needs no random numbers. Besides a message's size, it reveals only whether two are the same.

import sha256

const digest_size = 32

pub fn encrypt(key: [u8; 16], plain: [u8]) -> List<u8> {
  claim is_encryption(result, key, plain)

  tag = sha256.hmac_bytes(tag_key(key), plain)
  concat([tag, apply_stream(key, tag, plain)])
}

// Returns none if the bytes were changed, or were encrypted under another key.
pub fn decrypt(key: [u8; 16], encrypted: [u8]) -> List<u8>? {
  claim if result is some(plain) { is_encryption(encrypted, key, plain) }
  claim every plain: List<u8> {
    if is_encryption(encrypted, key, plain) { result == plain }
  }

  tag = try encrypted.slice(0, digest_size)
  plain = apply_stream(key, tag, encrypted[digest_size..])
  if sha256.verify(tag_key(key), plain, tag) { plain } else { none }
}

fn tag_key(key: [u8; 16]) -> [u8; 32] { sha256.hmac_bytes(key, "pantry tag") }

// XORs a message with its key stream, which both encrypts and decrypts it.
fn apply_stream(key: [u8; 16], tag: [u8], message: [u8]) -> List<u8> {
  claim result.size == message.size
  claim every at, byte in message { result[at] == byte ^ stream_byte(key, tag, at) }

  stream_key = sha256.hmac_bytes(key, "pantry stream")
  var output = List<u8>(), pad: [u8; 32] = [0; 32]
  for at, byte in message {
    // Partway through a block, the pad is that block of the key stream.
    invariant at % digest_size == 0 or pad == stream_block(key, tag, at / digest_size)

    if at % digest_size == 0 {
      pad = sha256.hmac_bytes(stream_key, concat([tag, u64(at / digest_size).be_bytes()]))
    }

    output.push(byte ^ pad[at % digest_size])
  }

  output
}

pub proof fn decrypt_undoes_encrypt(key: [u8; 16], plain: List<u8>) {
  claim decrypt(key, encrypt(key, plain)) == plain
}

// The format of every save so far, which earlier saves need to stay as it is. It shares no constant
// or helper with the code above, so that one slip can't change both.
pub spec fn is_encryption(encrypted: [u8], key: [u8; 16], plain: [u8]) -> Bool {
  tag = sha256.hmac_of(sha256.hmac_of(key, "pantry tag"), plain)
  encrypted.size == 32 + plain.size
    and encrypted[..32] == tag
    and every at, byte in plain { encrypted[32 + at] == byte ^ stream_byte(key, tag, at) }
}

spec fn stream_byte(key: [u8; 16], tag: [u8], at: Size) -> u8 {
  stream_block(key, tag, at / 32)[at % 32]
}

spec fn stream_block(key: [u8; 16], tag: [u8], number: Size) -> [u8] {
  sha256.hmac_of(sha256.hmac_of(key, "pantry stream"), tag + u64(number).be_bytes())
}
