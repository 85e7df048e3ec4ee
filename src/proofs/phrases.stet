// The steps behind the claims in phrases.stet.
part of phrases

proof fn chars_of_three(whole: Str, first: Str, second: Str, third: Str) {
  require whole == first + second + third

  claim whole.char_list() == first.char_list() + second.char_list() + third.char_list()
  claim first.char_list().size == first.char_count()
  claim second.char_list().size == second.char_count()

  utf8_chars_join(first, second)
  utf8_chars_join(first + second, third)
  utf8_chars_size(first)
  utf8_chars_size(second)
}

// A text can be made plain in two parts, unless that splits a run of white space.
proof fn splits(chars: [Char], at: Int) {
  require 0 <= at <= chars.size, not is_in_a_run(chars, at)

  claim plain_form(chars) == plain_form(chars[..at]) + plain_form(chars[at..])

  if at < chars.size { splits(chars[..chars.size - 1], at) }
}

proof fn middle_is_plain(
  chars: [Char],
  start: Int,
  end: Int,
  left: [Char],
  middle: [Char],
  right: [Char],
) {
  require plain_form(chars) == left + middle + right
  require 0 <= start <= chars.size, 0 <= end <= chars.size
  require not is_in_a_run(chars, start), not is_in_a_run(chars, end)
  require plain_form(chars[..start]).size == left.size
  require plain_form(chars[..end]).size == left.size + middle.size

  claim start <= end and plain_form(chars[start..end]) == middle

  splits(chars, end)
  if start <= end { splits(chars[..end], start) } else { splits(chars[..start], end) }
}
