// Turns the details that a volunteer types into one standard spelling.

import unicode

// Returns the bytes that stand for a household, or none if its name is blank. The address may be
// blank, since not everyone has one.
pub fn standard_form(name: Str, address: Str) -> List<u8>? {
  standard_name = standardize(name)
  if standard_name.is_empty() { return none }

  // A standard spelling has no line break, so a name can't run into an address.
  concat([standard_name, "\n", standardize(address)])
}

// Only differences that can't tell two households apart are dropped. Staff can merge two records of
// one household, but nobody can split a record that two households share.
fn standardize(typed: Str) -> Text {
  var visible = ""
  for c in typed.chars {
    if not unicode.is_default_ignorable(c) { visible.push_char(c) }
  }

  folded = unicode.nfkc(unicode.fold_full(unicode.nfkc(visible)))

  // Phones type a curly apostrophe where keyboards type a straight one.
  unicode.words(folded.replace("’", "'").replace(".", " ").replace(",", " ")).join(" ")
}
