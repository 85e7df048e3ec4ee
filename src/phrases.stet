// Finds a phrase in a text, whatever its case, spacing and curly quotes, and quotes the words
// around it.
part proofs/phrases

import unicode

pub type Phrase = Text
  where 2 <= unicode.trim(it).char_count() <= 100, "Enter a phrase of 2 to 100 characters."

const context = 60

// `before`, `found` and `after` follow each other in the text, just as it was written.
pub data Excerpt {
  has_more_before: Bool = false,
  before: Text,
  found: Text,
  after: Text,
  has_more_after: Bool = false,
}

pub spec fn is_in(text: Str, phrase: Str) -> Bool {
  plain(text.char_list()).contains(plain(unicode.trim(phrase).char_list()))
}

pub spec fn Excerpt.is_from(self, text: Str) -> Bool {
  opaque
  chars = text.char_list()
  any start in 0..=chars.size {
    any end in start..=chars.size { @quotes(chars, start, end) }
  }
}

spec fn Excerpt.quotes(self, chars: [Char], start: Int, end: Int) -> Bool {
  0 <= start <= end <= chars.size
    and @found.char_list() == chars[start..end]
    and @before.char_list() == chars[max(start - 60, 0)..start]
    and @after.char_list() == chars[end..min(end + 60, chars.size)]
    and @has_more_before == (start > 60)
    and @has_more_after == (chars.size - end > 60)
}

pub spec fn Excerpt.highlights(self, phrase: Str) -> Bool {
  opaque
  plain_form(@found.char_list()) == plain_form(unicode.trim(phrase).char_list())
}

// The characters with their case folded, letter for letter, their quotes straight, and a space for
// each run of white space.
spec fn plain_form(chars: [Char]) -> [Char] {
  last = chars.last() else return []
  earlier = plain_form(chars[..chars.size - 1])
  if is_in_a_run(chars, chars.size - 1) { return earlier }
  earlier + [counts_as(last)]
}

spec fn counts_as(char: Char) -> Char {
  if char.is_space() { return ' ' }
  if char == '‘' or char == '’' { return '\'' }
  if char == '“' or char == '”' { return '"' }
  unicode.fold_char(char)
}

spec fn is_in_a_run(chars: [Char], at: Int) -> Bool {
  0 < at < chars.size and chars[at - 1].is_space() and chars[at].is_space()
}

// Quotes the first match, or returns none if there isn't one.
pub fn excerpt(text: Str, phrase: Str) -> Excerpt? {
  claim (result is not none) == is_in(text, phrase)
  claim if result is some(given) { given.is_from(text) and given.highlights(phrase) }

  chars = text.char_list()
  (searched, wanted) = (plain(chars), plain(unicode.trim(phrase).char_list()))
  (skipped, some(rest)) = searched.cut_text(wanted) else return none
  start = position(chars, skipped.char_count())
  end = position(chars, skipped.char_count() + wanted.char_count())
  proof chars_of_three(searched, skipped, wanted, rest)
  proof middle_is_plain(
    chars,
    start,
    end,
    skipped.char_list(),
    wanted.char_list(),
    rest.char_list(),
  )
  (first, last) = (max(start - context, 0), min(end + context, chars.size))
  quote = Excerpt {
    has_more_before: first > 0,
    before: Text.from_chars(chars[first..start]),
    found: Text.from_chars(chars[start..end]),
    after: Text.from_chars(chars[end..last]),
    has_more_after: last < chars.size,
  }

  prove quote.quotes(chars, start, end)
  quote
}

fn plain(chars: [Char]) -> Text {
  claim result.char_list() == plain_form(chars)

  var folded = ""
  for at, char in chars {
    invariant folded.char_list() == plain_form(chars[..at])

    if adds_to_a_run(chars, at) { continue }
    folded.push_char(match char {
      '‘' | '’' => '\''
      '“' | '”' => '"'
      else => if char.is_space() { ' ' } else { unicode.fold_char(char) }
    })
  }

  folded
}

// Where a text has got to, once `count` characters of its plain form have gone by.
fn position(chars: [Char], count: Int) -> Int {
  claim 0 <= result <= chars.size and not is_in_a_run(chars, result)
  claim if 0 <= count <= plain_form(chars).size { plain_form(chars[..result]).size == count }

  var passed = 0
  for at in 0..chars.size {
    invariant passed == plain_form(chars[..at]).size and (count < 0 or passed <= count)

    if adds_to_a_run(chars, at) { continue }
    if passed == count { return at }
    passed += 1
  }

  chars.size
}

fn adds_to_a_run(chars: [Char], at: Int) -> Bool {
  at > 0 and chars[at].is_space() and chars[at - 1].is_space()
}
