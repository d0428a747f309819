import ./helpers { key, other_key }

fn id_of(issuer: Issuer, name: Str, address: Str) -> RecordId {
  record_id(issuer.issue(name, address))
}

// The number comes from a separate SipHash-2-4 of "ann lee", a line break and "12 elm st".
test "a token holds the keyed hash of the standard spelling" {
  expect id_of(Issuer.new(key), "Ann  LEE", "12 Elm St.") == RecordId(0x462245351a5f7ac8)
}

test "another name, address or key gives another token" {
  issuer = Issuer.new(key)
  ann = id_of(issuer, "Ann Lee", "12 Elm St")
  expect id_of(issuer, "Bo Lee", "12 Elm St") != ann
  expect id_of(issuer, "Ann Lee", "13 Elm St") != ann
  expect id_of(Issuer.new(other_key), "Ann Lee", "12 Elm St") != ann
}

test "a token is accepted only under the key that made it" {
  token = Issuer.new(key).issue("Ann Lee", "12 Elm St")
  expect Issuer.new(key).accepts(token)
  expect not Issuer.new(other_key).accepts(token)
}

test "a blank name gets no token" {
  expect Issuer.new(key).issue(" ", "12 Elm St") fails BlankName {}
}
