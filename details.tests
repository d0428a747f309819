import codec
import sha256

test "case doesn't matter, and any run of spaces, periods and commas is one break" {
  typed = each("12 Elm St., Apt. 4", " 12  ELM st apt 4\n", "12\u{a0}Elm\tSt,Apt.4")
  expect standardize(typed) == "12 elm st apt 4"
}

test "it doesn't matter how a keyboard encodes a character" {
  expect standardize(each("José", "JOSE\u{301}", "Jo\u{200b}sé", "Ｊｏｓé")) == "josé"
  expect standardize("O’Brien") == standardize("O'Brien")
  expect standardize("Straße") == standardize("STRASSE")
}

test "differences that could mean another household are kept" {
  (one, other) =
    each(("1-23 Elm", "12-3 Elm"), ("1 23rd St", "12 3rd St"), ("Lê", "Lệ"), ("王", "李"))
  expect standardize(one) != standardize(other)
}

test "a name can't run into an address" {
  expect standard_form("Ann Lee", "12 Elm") != standard_form("Ann", "Lee 12 Elm")
  expect standard_form("Ann\nLee", "12 Elm") != standard_form("Ann", "Lee\n12 Elm")
}

test "a name is needed, and an address isn't" {
  expect standard_form(each("", " \t", ".", "\u{200b}"), "12 Elm") is none
  expect standard_form("Ann Lee", "") is not none
}

test "a standard spelling has no line break" (typed: Text) {
  expect not standardize(typed).contains("\n")
}

// Only these characters may mean something other than in the first version. The lists include the
// wide, narrow, small, vertical and Greek characters that stand for an apostrophe or a break.
const added_apostrophes = "\u{2018}\u{2bb}\u{2bc}\u{b4}\u{60}\u{ff40}\u{1fef}\u{1ffd}"
const added_breaks = "\u{60c}\u{6d4}\u{3001}\u{3002}\u{ff64}\u{ff61}\u{fe11}\u{fe12}\u{fe51}"
const apostrophe_n = '\u{149}'

fn is_ignored_control(c: Char) -> Bool {
  Int(c) is 0x0..=0x8 | 0xe..=0x1f | 0x7f..=0x84 | 0x86..=0x9f
}

fn has_new_meaning(c: Char) -> Bool {
  added_apostrophes.contains("{c}")
    or added_breaks.contains("{c}")
    or c == apostrophe_n
    or is_ignored_control(c)
}

// Letters that may stand alone, and characters that compose with what's beside them or reorder.
table Neighbor | text: Str {
  letter       | "e"
  digit        | "4"
  space        | " "
  accent       | "\u{301}"
  dot_below    | "\u{323}"
  iota_below   | "\u{345}"
  diaeresis    | "\u{a8}"
  korean_start | "\u{1100}"
  korean_vowel | "\u{1161}"
}

type Neighbors = List<Neighbor> where it.size <= 3

test "no choice of apostrophe, break or ignored character changes a spelling" (
  start: Text,
  left: Neighbors,
  right: Neighbors,
  end: Text,
) {
  before = each("", start[..]) + left.map(neighbor => neighbor.text).join("")
  after = right.map(neighbor => neighbor.text).join("") + each("", end[..])
  controls = List.filled_by(0x100, n => Char(u8(n))).filter(c => is_ignored_control(c))
  for (plain, alike) in [
    ("'", "’\u{ff07}{added_apostrophes}".char_list()),
    ("'n", [apostrophe_n]),
    (" ", ".,\t\n\u{b}\u{c}\r\u{85}{added_breaks}".char_list()),
    ("", ['\u{200b}', '\u{ad}'] + controls),
  ] {
    expected = standardize("{before}{plain}{after}")
    for c in alike { expect standardize("{before}{c}{after}") == expected }
  }
}

// The first version of the package gave these digests, so don't make them again with a later one.
// A character whose spelling changes, even with new Unicode tables, loses its households in earlier
// saves. Python's unicodedata agreed on each letter and digit of Unicode 14 but 4 invisible
// fillers.
test "every other character is spelled as the first version spelled it" {
  (first, end, digest) = each(
    (0x0, 0x250, "a706bd50e225f0019b1659dbf448c987959798cf0bcd4c4965ecaf2af73b4536"),
    (0x250, 0x2000, "84f37c63aaaf36f90256c6d8923ccab00306ce6a760262080f55e3b2f24d4a68"),
    (0x2000, 0x3400, "8f2da0334976bfc4f4c8614b92fd888c7fa6ec1e42fd80d3192a23d6dd42e4e2"),
    (0x3400, 0x10000, "f11e997855586eb0692e20e2a457b200073b12892fc1f91e7a42220841d3cff7"),
    (0x10000, 0x20000, "a1f8f42f173571c00041cf98c4d01690a7f15d2b36472530b47cf839980da205"),
    (0x20000, 0x32400, "a0cd79469c227279888941ad064d1c7632cd5951ab388479dc52e4047d6cb678"),
    (0xe0000, 0xe1000, "de1e1ee5ce1e4e1b6c80467b6d311fe6043775c447fb008bc9939f8f3211071e"),
  )

  var hash = sha256.Sha256.new()
  for number in first..end {
    c = Char.of(u32(number)) else continue
    if has_new_meaning(c) { continue }
    hash.add(standard_form("Ann{c}Lee", "12{c}34") else panic("that name isn't blank"))
  }

  expect codec.hex(hash.digest()) == digest
}

// A character that's spelled as some other one is left to that one's turn. Unicode's label for a
// category begins with L for a letter, and with M for a mark.
test "in every script, only a letter stands alone, and only a mark may be added to it" {
  (first, end) = each((0x0, 0x3400), (0x3400, 0x10000), (0x10000, 0x20000), (0x20000, 0x32400))
  for number in first..end {
    c = Char.of(u32(number)) else continue
    if standardize("{c}") != "{c}" { continue }
    label = unicode.category(c).label
    expect (standardize("{c} {c}") == standardize("{c}{c}")) == label.starts_with("L")
    expect (standardize("a{c} b") == standardize("a{c}b")) == label.starts_with("M")
  }
}
