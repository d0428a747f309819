import codec
import sha256

test "case doesn't matter, and any run of spaces, periods and commas is one break" {
  typed = each("12 Elm St., Apt. 4", " 12  ELM st apt 4\n", "12\u{a0}Elm\tSt,Apt.4")
  expect standardize(typed) == "12 elm st apt 4"
}

test "it doesn't matter how a keyboard encodes a character" {
  expect standardize(each("José", "JOSE\u{301}", "Jo\u{200b}sé", "Ｊｏｓé")) == "josé"
  expect standardize("O’Brien") == standardize("O'Brien")
  expect standardize("Straße") == standardize("STRASSE")
}

test "differences that could mean another household are kept" {
  (one, other) =
    each(("1-23 Elm", "12-3 Elm"), ("1 23rd St", "12 3rd St"), ("Lê", "Lệ"), ("王", "李"))
  expect standardize(one) != standardize(other)
}

test "a name can't run into an address" {
  expect standard_form("Ann Lee", "12 Elm") != standard_form("Ann", "Lee 12 Elm")
  expect standard_form("Ann\nLee", "12 Elm") != standard_form("Ann", "Lee\n12 Elm")
}

test "a name is needed, and an address isn't" {
  expect standard_form(each("", " \t", ".", "\u{200b}"), "12 Elm") is none
  expect standard_form("Ann Lee", "") is not none
}

test "a standard spelling has no line break" (typed: Text) {
  expect not standardize(typed).contains("\n")
}

// The first version of the package gave these digests, so don't make them again with a later one.
// A character whose spelling changes, even with new Unicode tables, loses its households in earlier
// saves. Python's unicodedata agreed on each letter and digit of Unicode 14 but 4 invisible
// fillers.
test "every character is spelled as the first version spelled it" {
  (first, end, digest) = each(
    (0x0, 0x250, "f95dc0387073e95cc5cc5683dbd744b33198a951bd4faec0ac79d4276cecd5d8"),
    (0x250, 0x2000, "1a154e7f03fb971edcca795bbef7f1a04902265e1e62fcd9cf46f21b53a800eb"),
    (0x2000, 0x3400, "58babbb1aa6056265190e10bca049a72d43b7bdfb6952a914e35a63db930e1a3"),
    (0x3400, 0x10000, "6024b327e4a49623881ecde7938f7635dbe601f2c167a7e55abdf03ecf1c7d81"),
    (0x10000, 0x20000, "a1f8f42f173571c00041cf98c4d01690a7f15d2b36472530b47cf839980da205"),
    (0x20000, 0x32400, "a0cd79469c227279888941ad064d1c7632cd5951ab388479dc52e4047d6cb678"),
    (0xe0000, 0xe1000, "de1e1ee5ce1e4e1b6c80467b6d311fe6043775c447fb008bc9939f8f3211071e"),
  )

  var hash = sha256.Sha256.new()
  for number in first..end {
    c = Char.of(u32(number)) else continue
    hash.add(standard_form("Ann{c}Lee", "12{c}34") else panic("that name isn't blank"))
  }

  expect codec.hex(hash.digest()) == digest
}

// A character that's spelled as some other one is left to that one's turn. Unicode's label for a
// category begins with L for a letter, and with M for a mark.
test "in every script, only a letter stands alone, and only a mark may be added to it" {
  (first, end) = each((0x0, 0x3400), (0x3400, 0x10000), (0x10000, 0x20000), (0x20000, 0x32400))
  for number in first..end {
    c = Char.of(u32(number)) else continue
    if standardize("{c}") != "{c}" { continue }
    label = unicode.category(c).label
    expect (standardize("{c} {c}") == standardize("{c}{c}")) == label.starts_with("L")
    expect (standardize("a{c} b") == standardize("a{c}b")) == label.starts_with("M")
  }
}
