// An excerpt in one line, with its match in brackets.
pub fn marked(quote: Excerpt) -> Text {
  opening = if quote.has_more_before { "…" } else { "" }
  closing = if quote.has_more_after { "…" } else { "" }
  "{opening}{quote.before}[{quote.found}]{quote.after}{closing}"
}

fn quoted(text: Str, phrase: Str) -> Text { excerpt(text, phrase).map(marked) else "no match" }

test quoted {
  "A food bank. The food bank.", " food  bank " => "A [food bank]. The food bank."
  "The Food \r\n\n Bank  grew", "food bank"     => "The [Food \r\n\n Bank]  grew"
  "\n\n a\tb\u{a0}c \n", "\u{a0}A B\nC"         => "\n\n [a\tb\u{a0}c] \n"
  "foodbank", "food bank"                       => "no match"
  "food bank", "foodbank"                       => "no match"
  "Café Bleu", "CAFÉ"                           => "[Café] Bleu"
  "Café Bleu", "cafe"                           => "no match"
  "ΟΔΟΣ", "οδος"                                => "[ΟΔΟΣ]"
  "Straße", "STRASSE"                           => "no match"
  "İpek", "ipek"                                => "no match"
  "\u{212a}\u{212a} ẞ ok", "ß O"                => "\u{212a}\u{212a} [ẞ o]k"
  "aaab", "aab"                                 => "a[aab]"
  "Any text", ".*"                              => "no match"
}

test "only a side with more than 60 characters is cut" {
  (left, right) = (each(59, 60, 61), each(59, 60, 61))
  expect excerpt("{"İ".repeat(left)}ok{"🎓".repeat(right)}", "OK") == Excerpt {
    has_more_before: left == 61,
    before: "İ".repeat(min(left, 60)),
    found: "ok",
    after: "🎓".repeat(min(right, 60)),
    has_more_after: right == 61,
  }
}

test "a phrase has 2 to 100 characters, between the white space at its ends" {
  for refused in ["", " \n ", " a ", "\u{a0}🎓\u{3000}", "a".repeat(101), "a{" ".repeat(99)}b"] {
    expect Phrase.of(refused) is none
  }

  for accepted in ["ab", "a b", " {"🎓".repeat(100)}\n"] { expect Phrase.of(accepted) is not none }
}

// ## Against a plain model

// Some of these change their length in bytes when their case is folded.
table Piece    | written: Str | same_as: Str {
  small_e      | "é"          | "é"
  capital_e    | "É"          | "é"
  bare_e       | "e"          | "e"
  k            | "k"          | "k"
  kelvin       | "\u{212a}"   | "k"
  dotted_i     | "İ"          | "İ"
  cap          | "🎓"         | "🎓"
  single       | "'"          | "'"
  left_single  | "‘"          | "'"
  right_single | "’"          | "'"
  double       | `"`          | `"`
  left_double  | "“"          | `"`
  right_double | "”"          | `"`
  low_double   | "„"          | "„"
  prime        | "′"          | "′"
  space        | " "          | " "
  line         | "\n"         | " "
  wide         | "\u{3000}"   | " "
}

fn written(pieces: [Piece]) -> Text { pieces.map(it => Text(it.written)).join("") }

fn meaning(pieces: [Piece]) -> Text {
  pieces.map(it => Text(it.same_as)).join("").words().list().join(" ")
}

// Tries every stretch of the text that has no white space at its ends.
fn slow_excerpt(text: [Piece], phrase: [Piece]) -> Excerpt? {
  for start in 0..text.size {
    for end in (start + 1)..=text.size {
      if text[start].same_as == " " or text[end - 1].same_as == " " { continue }
      if meaning(text[start..end]) != meaning(phrase) { continue }
      return Excerpt {
        has_more_before: start > 60,
        before: written(text[..start].last_items(60)),
        found: written(text[start..end]),
        after: written(text[end..].first_items(60)),
        has_more_after: text.size - end > 60,
      }
    }
  }

  none
}

test "one piece finds another exactly when they mean the same" {
  for piece in Piece.all {
    for sought in Piece.all {
      expect excerpt("a{piece.written}b", "a{sought.written}b")?.found
        == if piece.same_as == sought.same_as { some("a{piece.written}b") } else { none }
    }
  }
}

type Few = List<Piece> where it.size <= 12

test "an excerpt is the one that a plain search gives" (left: Few, phrase: Few, right: Few) {
  if meaning(phrase).is_empty() { return }
  padding = List.filled(each(0, 55), Piece.cap)
  respelled =
    phrase.map(piece => Piece.all.last_where(it => it.same_as == piece.same_as) else never)
  for middle in [phrase, phrase.reversed(), respelled] {
    text = padding + left + middle + right + padding
    expect excerpt(written(text), written(phrase)) == slow_excerpt(text, phrase)
  }
}
