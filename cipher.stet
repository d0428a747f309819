// Encrypts saved visits, so that the keys derived from households' details stay in the package.
//
// This is the SIV construction over HMAC-SHA-256. The message's tag also seeds its key stream, so
// it needs no random numbers. Besides a message's size, it reveals only whether two are the same.

import sha256

const digest_size = 32

pub fn encrypt(key: [u8; 16], plain: [u8]) -> List<u8> {
  tag = sha256.hmac_bytes(tag_key(key), plain)
  concat([tag, apply_stream(key, tag, plain)])
}

// Returns none if the bytes were changed, or were encrypted under another key.
pub fn decrypt(key: [u8; 16], encrypted: [u8]) -> List<u8>? {
  tag = try encrypted.slice(0, digest_size)
  plain = apply_stream(key, tag, encrypted[digest_size..])
  if sha256.verify(tag_key(key), plain, tag) { plain } else { none }
}

fn tag_key(key: [u8; 16]) -> [u8; 32] { sha256.hmac_bytes(key, "pantry tag") }

// XORs a message with its key stream, which both encrypts and decrypts it.
fn apply_stream(key: [u8; 16], tag: [u8], message: [u8]) -> List<u8> {
  stream_key = sha256.hmac_bytes(key, "pantry stream")
  var output = List<u8>(), pad: [u8; 32] = [0; 32]
  for at, byte in message {
    if at % digest_size == 0 {
      pad = sha256.hmac_bytes(stream_key, concat([tag, u64(at / digest_size).be_bytes()]))
    }

    output.push(byte ^ pad[at % digest_size])
  }

  output
}
