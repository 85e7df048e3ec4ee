// Finds a phrase in a text, whatever its case and spacing, and quotes the words around it.
import unicode

pub type Phrase = Text
  where 2 <= unicode.trim(it).char_count() <= 100, "Enter a phrase of 2 to 100 characters."

const context = 60

// `before`, `found` and `after` follow each other in the text, just as it was written.
pub data Excerpt {
  has_more_before: Bool = false,
  before: Text,
  found: Text,
  after: Text,
  has_more_after: Bool = false,
}

// Quotes the first match, or returns none if there isn't one.
pub fn excerpt(text: Str, phrase: Str) -> Excerpt? {
  (searched, wanted) = (plain(text), plain(unicode.trim(phrase)))
  (skipped, some(_)) = searched.cut_text(wanted) else return none
  chars = text.char_list()
  start = position(chars, skipped.char_count())
  end = position(chars, skipped.char_count() + wanted.char_count())
  (first, last) = (max(start - context, 0), min(end + context, chars.size))
  Excerpt {
    has_more_before: first > 0,
    before: Text.from_chars(chars[first..start]),
    found: Text.from_chars(chars[start..end]),
    after: Text.from_chars(chars[end..last]),
    has_more_after: last < chars.size,
  }
}

// The text with its case folded, letter for letter, and one space for each run of white space.
fn plain(text: Str) -> Text {
  var folded = "", follows_space = false
  for char in text.chars {
    if not char.is_space() {
      folded.push_char(unicode.fold_char(char))
    } else if not follows_space {
      folded.push_char(' ')
    }

    follows_space = char.is_space()
  }

  folded
}

// Where a text has got to, once `count` characters of its plain form have gone by.
fn position(chars: [Char], count: Int) -> Int {
  var passed = 0
  for at, char in chars {
    if at > 0 and char.is_space() and chars[at - 1].is_space() { continue }
    if passed == count { return at }
    passed += 1
  }

  chars.size
}
