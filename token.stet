// Tokens, which stand for records without saying whose they are. A record is one name and address,
// in all the spellings that are alike, and a household is one record or several that were merged.

import siphash
import ./details

// Code outside this module can't open, print, compare or encode what's inside. It lists no port
// that it may cross, since a host in another language could look inside.
sealed Opaque

pub type Token { record: Opaque<RecordId>, key_fingerprint: Opaque<u64> }

// The key that's derived from a record's details. It must never leave the package.
pub type RecordId = distinct u64

// Makes tokens under the coalition's secret key.
pub type Issuer { key: Opaque<[u8; 16]>, key_fingerprint: Opaque<u64> }
  claim opened(@key_fingerprint) == keyed_hash(opened(@key), [])

pub data BlankName {}

BlankName is Shown {
  fn text(self) -> Text { "a household's name can't be blank" }
}

pub fn Issuer.new(key: [u8; 16]) -> Issuer {
  claim result.has_key(key)

  // No record's standard form is empty, so this isn't the hash of anyone's details.
  Issuer { key: Opaque(key), key_fingerprint: Opaque(siphash.siphash(key, [])) }
}

pub fn Issuer.issue(self, name: Str, address: Str) -> Token fails BlankName {
  claim if succeeds { @accepts(result) }

  standard = details.standard_form(name, address) else fail BlankName {}
  id = RecordId(siphash.siphash(reveal @key, standard))
  Token { record: Opaque(id), key_fingerprint: @key_fingerprint }
}

// Whether a token was made under this key.
pub fn Issuer.accepts(self, token: Token) -> Bool {
  reveal token.key_fingerprint == reveal @key_fingerprint
}

// This isn't a method, because the package's users could call a method on their tokens.
pub fn record_id(token: Token) -> RecordId {
  claim result == opened(token.record)

  reveal token.record
}

// A token is its two hashes and nothing more, so it has no room for a name or an address.
pub proof fn token_holds_only_hashes(one: Token, other: Token) {
  require opened(one.record) == opened(other.record)
  require opened(one.key_fingerprint) == opened(other.key_fingerprint)
  claim identical(one, other)
}

pub spec fn Issuer.has_key(self, key: [u8; 16]) -> Bool { opened(@key) == key }

// Whether a token carries this key's fingerprint.
pub spec fn is_made_under(token: Token, key: [u8; 16]) -> Bool {
  opened(token.key_fingerprint) == keyed_hash(key, [])
}

// Whether a token holds the hash of all of a standard form, under this key.
pub spec fn stands_for(token: Token, key: [u8; 16], standard: [u8]) -> Bool {
  is_made_under(token, key) and u64(opened(token.record)) == keyed_hash(key, standard)
}

// The token that the same coalition gives to another record.
pub spec fn with_id(token: Token, id: RecordId) -> Token { Token { ..token, record: Opaque(id) } }

// Earlier saves are filed under SipHash-2-4, so no other hash would find their records.
spec fn keyed_hash(key: [u8; 16], input: [u8]) -> u64 { siphash.siphash_spec(key, input, 2, 4) }

// Claims call this, since they can't say `reveal` themselves.
fn opened<T: Plain>(seal: Opaque<T>) -> T { reveal seal }
