// Turns the details that a volunteer types into one standard spelling.

import unicode

// Returns the bytes that stand for a record, or none if its name is blank. The address may be
// blank, since not everyone has one.
pub fn standard_form(name: Str, address: Str) -> List<u8>? {
  standard_name = standardize(name)
  if standard_name.is_empty() { return none }

  // A standard spelling has no line break, so a name can't run into an address.
  concat([standard_name, "\n", standardize(address)])
}

// Only differences that can't tell two households apart are dropped. Staff can merge two records of
// one household, but nobody can split a record that two households share.
fn standardize(typed: Str) -> Text {
  var visible = ""
  for c in typed.chars {
    // Both encodings of ´ are read first, since NFKC would turn them into a space and an accent.
    if c is '´' | '\u{1ffd}' {
      visible.push('\'')
    } else if not is_ignored(c) {
      visible.push_char(c)
    }
  }

  // Signs are read after NFKC, which turns their wide and narrow forms into the plain ones.
  folded = unicode.nfkc(unicode.fold_full(unicode.nfkc(visible)))
  var plain = ""
  for c in folded.chars { plain.push_char(plain_sign(c)) }
  join_words(unicode.words(plain))
}

// A control character that's a space, such as a tab, is a break instead.
fn is_ignored(c: Char) -> Bool {
  unicode.is_default_ignorable(c) or (unicode.category(c) == :control and not c.is_space())
}

// Makes an apostrophe straight, and a period or a comma a space. Adding a character here would lose
// the households that have it from earlier saves.
fn plain_sign(c: Char) -> Char {
  match c {
    '’' | '‘' | '\u{2bb}' | '\u{2bc}' | '`' => '\''
    '.' | ',' => ' '
    '\u{6d4}' | '\u{60c}' => ' '    // The Arabic period and comma.
    '\u{3002}' | '\u{3001}' => ' '  // The Chinese ones.
    else => c
  }
}

// Puts a space between words, but runs lone letters in a row together, so that "p o" is "po".
fn join_words(words: [Str]) -> Text {
  var joined = "", follows_lone_letter = false, has_run = false
  for word in words {
    is_lone = is_lone_letter(word)
    if is_lone and follows_lone_letter {
      has_run = true
    } else if not joined.is_empty() {
      joined.push(' ')
    }

    joined.add(word)
    follows_lone_letter = is_lone
  }

  // Some letters compose once they touch, as the parts of a Korean syllable do.
  if has_run { unicode.nfc(joined) } else { joined }
}

// Whether a word is one letter, with any accents or other marks that it carries.
fn is_lone_letter(word: Str) -> Bool {
  (first, size) = word.decode_char(0) else return false
  unicode.is_letter(first) and word[size..].chars.all(c => is_mark(c))
}

fn is_mark(c: Char) -> Bool {
  unicode.category(c) is :nonspacing_mark | :spacing_mark | :enclosing_mark
}
