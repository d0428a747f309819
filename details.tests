test "case doesn't matter, and any run of spaces, periods and commas is one break" {
  typed = each("12 Elm St., Apt. 4", " 12  ELM st apt 4\n", "12\u{a0}Elm\tSt,Apt.4")
  expect standardize(typed) == "12 elm st apt 4"
}

test "it doesn't matter how a keyboard encodes a character" {
  expect standardize(each("José", "JOSE\u{301}", "Jo\u{200b}sé", "Ｊｏｓé")) == "josé"
  expect standardize("O’Brien") == standardize("O'Brien")
  expect standardize("Straße") == standardize("STRASSE")
}

test "differences that could mean another household are kept" {
  (one, other) =
    each(("1-23 Elm", "12-3 Elm"), ("1 23rd St", "12 3rd St"), ("Lê", "Lệ"), ("王", "李"))
  expect standardize(one) != standardize(other)
}

test "a name can't run into an address" {
  expect standard_form("Ann Lee", "12 Elm") != standard_form("Ann", "Lee 12 Elm")
  expect standard_form("Ann\nLee", "12 Elm") != standard_form("Ann", "Lee\n12 Elm")
}

test "a name is needed, and an address isn't" {
  expect standard_form(each("", " \t", ".", "\u{200b}"), "12 Elm") is none
  expect standard_form("Ann Lee", "") is not none
}

test "a standard spelling has no line break" (typed: Text) {
  expect not standardize(typed).contains("\n")
}
