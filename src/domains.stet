// Writes a domain in ASCII, which is the form that mail goes to.
import smtp
import unicode
import ./punycode

pub fn in_ascii(domain: Str) -> Text {
  if domain.is_ascii() { return domain }
  var labels = List<Text>()
  for label in unicode.split_where(domain, char => char is '.' | '。' | '．' | '｡') {
    labels.push(ascii_label(label) else label.lower_ascii())
  }

  labels.join(".")
}

// Returns none if it's in ASCII already, or can't be.
fn ascii_label(typed: Str) -> Text? {
  if typed.is_ascii() { return none }
  label = unicode.nfkc(typed)
  if label.has('.') { return none }

  // smtp only converts a whole address, and only if its local part is ASCII.
  address = (try smtp.Address.parse_international("x@{label}")).with_ascii_domain()
  if address.as_str().is_ascii() { return address.as_str()[2..] }

  // It leaves out symbols, as in ☃.net, which browsers have always converted.
  chars = unicode.lower_simple(label).replace("\u{fe0f}", "").char_list()
  if chars.any(is_symbol)
      and chars.all(char => is_symbol(char) or unicode.is_word_char(char) or char == '-') {
    punycode.encode(chars)
  } else {
    none
  }
}

fn is_symbol(char: Char) -> Bool { unicode.category(char) is :other_symbol }

expect in_ascii("müller.example") == "xn--mller-kva.example"
expect in_ascii("I❤\u{fe0f}.ws") == "xn--i-7iq.ws"
expect in_ascii("a\u{2024}b.example") == "a\u{2024}b.example"
