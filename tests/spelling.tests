// Which ways of typing a name and an address are one household, and which are two.

import pantry { BlankName, Coalition }
import /helpers { date, key, north, south }

fn is_same(one: (Str, Str), other: (Str, Str)) -> Bool {
  coalition = Coalition.new(key, 1)
  coalition.is_same_household(coalition.token(one.0, one.1), coalition.token(other.0, other.1))
}

test "a household gets one limit, however its P.O. box is typed" {
  var coalition = Coalition.new(key, 1)
  first = coalition.token("Ann Lee", "P.O. Box 4")
  expect coalition.record(first, north, date("2027-01-07")) == :recorded

  again = coalition.token("Ann Lee", each("PO Box 4", "p o box 4", "P. O. Box 4", "P.O.Box 4"))
  expect not coalition.is_allowed(again, date("2027-01-08"))
  expect not coalition.is_allowed(again, date("2027-02-05"))
  expect coalition.is_allowed(again, date("2027-02-06"))
  expect coalition.is_allowed(coalition.token("Ann Lee", "PO Box 5"), date("2027-01-08"))
}

test "initials without their periods don't win a second visit on the same day" {
  var coalition = Coalition.new(key, 1)
  today = date("2027-01-07")
  dotted = coalition.token("J.R. Lee", "12 Elm St N.W.")
  plain = coalition.token("JR Lee", "12 Elm St NW")
  expect coalition.record(dotted, north, today) == :recorded
  expect coalition.record(plain, north, today) == :already_recorded
  expect coalition.record(plain, south, today) == :over_limit
  expect coalition.visits(plain).size == 1
}

test "lone letters in a row are the same as those letters run together" {
  (one, other) =
    each(("A.B.C. Diaz", "ABC Diaz"), ("A.B.C. Diaz", "A, B, C Diaz"), ("É. J. Roy", "ÉJ Roy"))

  expect is_same((one, ""), (other, ""))
}

test "lone letters join in any script, even if they carry a vowel sign or compose" {
  (one, other) = each(("王 小 明", "王小明"), ("जे. पी. राय", "जेपी राय"), ("ㄱ. ㅏ.", "ㄱㅏ"))
  expect is_same((one, ""), (other, ""))
}

test "initials that spell a word are that word" {
  expect is_same(("A. L. Lee", "12 Elm St"), ("Al Lee", "12 Elm St"))
}

test "a whole row of lone letters joins, even across a comma" {
  expect not is_same(("Ann Lee", "Apt B, P.O. Box 4"), ("Ann Lee", "Apt B, PO Box 4"))
}

test "the Turkish dotless i isn't paired with I" {
  expect not is_same(("Ayşe Yılmaz", ""), ("AYŞE YILMAZ", ""))
}

test "ß is the same as ss even where it stands alone, so it doesn't join" {
  expect is_same(("ß A", ""), ("ss a", ""))
  expect not is_same(("ß A", ""), ("ssa", ""))
}

test "a letter that touches another sign doesn't stand alone" {
  expect is_same(("Ann Lee", "c/o J.R. Lee"), ("Ann Lee", "c/o JR Lee"))

  (one, other) = each(
    ("Apt 4-B C", "Apt 4-BC"),
    ("A O'Neil", "AO'Neil"),
    ("(P.O. Box)", "(PO Box)"),
    ("(P.O. Box 4)", "(PO Box 4)"),
  )

  expect not is_same(("Ann Lee", one), ("Ann Lee", other))
}

test "it doesn't matter how a break between words is typed" {
  expect is_same(("Ann Lee", "12 Elm St., Apt. 4"), ("ANN  LEE", "12 Elm St,Apt.4"))
}

test "a household gets one limit, however its apostrophe is typed" {
  var coalition = Coalition.new(key, 1)
  straight = coalition.token("'Ofa Tui", "12 Elm St")
  expect coalition.record(straight, north, date("2027-01-07")) == :recorded

  curly = coalition.token("‘Ofa Tui", "12 Elm St")
  expect coalition.record(curly, south, date("2027-01-08")) == :over_limit

  okina = coalition.token("ʻOfa Tui", "12 Elm St")
  expect not coalition.is_allowed(okina, date("2027-02-05"))
  expect coalition.is_allowed(okina, date("2027-02-06"))
  expect coalition.is_allowed(coalition.token("Ofa Tui", "12 Elm St"), date("2027-01-08"))
}

fn each_apostrophe() -> Str { each("'", "’", "‘", "ʻ", "ʼ", "´", "`", "\u{ff40}") }

test "the apostrophes are alike, in a name and in an address" {
  name = "Pat O{each_apostrophe()}Brien"
  address = "3 O{each_apostrophe()}Hare Rd"
  expect is_same((name, address), ("Pat O'Brien", "3 O'Hare Rd"))
  expect is_same(("Jose´ Diaz", ""), ("Jose' Diaz", ""))
}

test "an apostrophe counts, however it's typed" {
  typed = "Pat O{each_apostrophe()}Brien"
  expect not is_same((typed, "3 O'Hare Rd"), (each("Pat OBrien", "Pat O Brien"), "3 O'Hare Rd"))
}

test "an accent on a letter is an accent, and not an apostrophe" {
  expect is_same(("Jos\u{e9} Diaz", ""), ("Jose\u{301} Diaz", ""))

  accented = each("Jos\u{e9} Diaz", "Jose\u{301} Diaz")
  expect not is_same((accented, ""), (each("Jose´ Diaz", "Jose' Diaz"), ""))
}

test "an Arabic or Chinese comma or period is a break" {
  address = each(
    "12 Elm St\u{60c} Apt 4",
    "12 Elm St\u{6d4}Apt 4",
    "12 Elm St、Apt 4。",
    "12 Elm St\u{ff64}Apt 4\u{ff61}",
  )

  expect is_same(("Ann Lee", address), ("Ann Lee", "12 Elm St Apt 4"))
  expect is_same(("J。R。Lee", ""), ("JR Lee", ""))
  expect is_same(("Lee\u{60c} Ann", ""), ("Lee, Ann", ""))
  expect is_same(("Lee Jr。", ""), ("Lee Jr.", ""))
}

test "a control character is ignored, unless it's a space such as a tab" {
  expect is_same((each("Ann Lee\u{7f}", "A\u{0}nn Lee", "Ann\tLee"), ""), ("Ann Lee", ""))
  expect is_same(("Ann\u{1}Lee", ""), ("AnnLee", ""))
  expect not is_same(("Ann\u{1}Lee", ""), ("Ann Lee", ""))
  expect is_same(("Ann Lee", "P\u{1}.O. Box 4"), ("Ann Lee", "PO Box 4"))
}

test "a name of only breaks and ignored characters is blank" {
  name = each("\u{7f}", "。", " \u{60c} \u{1}")
  expect Coalition.new(key, 1).token(name, "12 Elm St") fails BlankName {}
}

test "the error for a blank name says so" {
  var message = ""
  { _ = Coalition.new(key, 1).token(" ", "12 Elm St") } catch e { message = "{e}" }
  expect message == "a household's name can't be blank"
}

// These are a prime, a reversed quote, a Greek tonos, a half ring, a danda and a middle dot.
test "a look-alike that isn't listed counts" {
  sign = each("\u{2032}", "\u{201b}", "\u{384}", "\u{2be}", "\u{964}", "\u{b7}")
  expect not is_same(("Ann{sign}Lee", ""), (each("Ann'Lee", "Ann Lee", "AnnLee"), ""))
}

test "a wide, raised or circled digit is the same as the plain one" {
  expect is_same(("Ann Lee", each("12２ Elm", "12² Elm", "12② Elm")), ("Ann Lee", "122 Elm"))
}

test "a name of only a sign isn't blank" {
  expect Coalition.new(key, 1).token(each("?", "‘"), "") succeeds
}

test "a break beside a longer word counts" {
  (one, other) = each(
    ("A. Lee", "Alee"),
    ("Li Nan", "Lin An"),
    ("Mc Donald", "McDonald"),
    ("A.B.C. Diaz", "AB C Diaz"),
    ("A.B.C. Diaz", "ABCDiaz"),
  )

  address = each("", "12 Elm St")
  expect not is_same((one, address), (other, address))
}

test "the README's other pairs are two records" {
  (one, other) = each(
    ("王 小明", "王小明"),
    ("Γιώργος", "ΓΙΩΡΓΟΣ"),
    ("Ștefan", "Ştefan"),
    ("عل\u{64a}", "عل\u{6cc}"),
    ("Smith-Lee", "Smith\u{2011}Lee"),
  )

  expect not is_same((one, ""), (other, ""))
}

test "a break beside a digit counts" {
  (one, other) = each(
    ("1 2 Elm St", "12 Elm St"),
    ("1 23rd St", "12 3rd St"),
    ("1,200 Elm St", "1200 Elm St"),
    ("1\u{60c}200 Elm St", "1200 Elm St"),
    ("12 Elm St Apt 4 B", "12 Elm St Apt 4B"),
  )

  expect not is_same(("Ann Lee", one), ("Ann Lee", other))
}

test "letters don't join across the name and the address" {
  expect not is_same(("Ann B", "C Street"), ("Ann BC", "Street"))
  expect not is_same(("Ann B", "C Street"), ("Ann", "BC Street"))
}

test "the last letter or digit counts, however long the details are" {
  start = "Long Lane ".repeat(each(1, 30, 10_000))
  expect not is_same(("{start}Lee", ""), ("{start}Leo", ""))
  expect not is_same(("Ann Lee", "{start}Apt 41"), ("Ann Lee", "{start}Apt 42"))
}

test "a suffix, a year, a zero or an abbreviation makes another record" {
  (one, other) = each(
    ("Al Lee", "Al Lee Jr"),
    ("Al Lee Jr", "Al Lee Sr"),
    ("Al Lee 1961", "Al Lee 1991"),
    ("Al Lee", "Lee Al"),
    ("Apt 4", "Apt 04"),
    ("Elm St", "Elm Street"),
  )

  expect not is_same((one, ""), (other, ""))
  expect not is_same(("Ann Lee", one), ("Ann Lee", other))
}
