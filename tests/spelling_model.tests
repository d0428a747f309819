// Draws details, retypes them in many ways, and compares the package with rule 11 of NOTES.md. It
// catches both a household that gets two records and two households that get one.

import pantry { Coalition }
import /helpers { key }

type Kind = letter | apostrophe | other

// Each has two forms, which differ only in case, in how a keyboard encodes them, or in which
// apostrophe they are.
table Symbol  | usual: Str        | other: Str         | kind: Kind {
  a           | "a"               | "A"                | :letter
  b           | "b"               | "Ｂ"               | :letter
  a_acute     | "á"               | "A\u{301}"         | :letter
  two_accents | "\u{1ecd}\u{300}" | "O\u{300}\u{323}"  | :letter
  dotted_i    | "İ"               | "i\u{307}"         | :letter
  sigma       | "ς"               | "Σ"                | :letter
  han         | "王"              | "\u{738b}\u{fe00}" | :letter
  one         | "1"               | "１"               | :other
  two         | "2"               | "２"               | :other
  hyphen      | "-"               | "－"               | :other
  apostrophe  | "'"               | "’"                | :apostrophe
  turned      | "‘"               | "\u{2bb}"          | :apostrophe
  acute       | "´"               | "\u{2bc}"          | :apostrophe
  grave       | "`"               | "\u{ff40}"         | :apostrophe
}

table Gap   | text: Str   | is_break: Bool {
  nothing   | ""          | false
  invisible | "\u{200b}"  | false
  control   | "\u{1}"     | false
  space     | " "         | true
  tab       | "\t"        | true
  period    | "."         | true
  comma     | ","         | true
  arabic    | "\u{60c}"   | true
  chinese   | "。"        | true
  several   | ".,\u{a0} " | true
}

// A symbol, and what's typed before it.
data Piece { gap: Gap, symbol: Symbol, is_usual: Bool }

type Pieces = List<Piece> where 1 <= it.size <= 8

fn typed(pieces: [Piece]) -> Text {
  pieces.map(p => "{p.gap.text}{if p.is_usual { p.symbol.usual } else { p.symbol.other }}").join("")
}

fn is_lone_letter(pieces: [Piece], at: Int) -> Bool {
  pieces[at].symbol.kind == :letter
    and (at == 0 or pieces[at].gap.is_break)
    and (at == pieces.size - 1 or pieces[at + 1].gap.is_break)
}

// Two spellings are one household exactly when this leaves them equal. It keeps every symbol, with
// all apostrophes alike, and every break but those between two lone letters.
fn what_counts(pieces: [Piece]) -> List<Piece> {
  List.filled_by(pieces.size, at => {
    has_break = at > 0
      and pieces[at].gap.is_break
      and not (is_lone_letter(pieces, at - 1) and is_lone_letter(pieces, at))
    Piece {
      gap: if has_break { :space } else { :nothing },
      symbol: if pieces[at].symbol.kind == :apostrophe { :apostrophe } else { pieces[at].symbol },
      is_usual: true,
    }
  })
}

// Returns the plainest spelling, and each one that differs in a single piece.
fn retypings(pieces: [Piece]) -> List<List<Piece>> {
  var all: List<List<Piece>> = [what_counts(pieces)]
  for at, piece in pieces {
    changes = Gap.all.map(gap => Piece { ..piece, gap })
      + Symbol.all.map(symbol => Piece { ..piece, symbol, is_usual: not piece.is_usual })
    for changed in changes {
      var retyped = copy pieces
      retyped[at] = changed
      all.push(retyped)
    }
  }

  all
}

test "two spellings are one household exactly when the rule says so" (pieces: Pieces, ending: Gap) {
  coalition = Coalition.new(key, 1)
  first = typed(pieces) + ending.text
  for retyped in retypings(pieces) {
    second = typed(retyped)
    expected = what_counts(retyped) == what_counts(pieces)
    expect coalition.is_same_household(coalition.token(first, ""), coalition.token(second, ""))
      == expected
    expect coalition.is_same_household(coalition.token("A", first), coalition.token("A", second))
      == expected
  }
}
