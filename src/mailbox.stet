// Tells whether two email addresses are the same person's, as far as that can be told.
import smtp
import unicode
import ./punycode

// Most providers deliver ann+coach@… to ann@…, which would otherwise let one person count as
// several referees, or read their own file from the office. This is only ever a reason to refuse.
// To sign in or open a request takes the exact address, in either form of its domain.
pub fn of(address: Str) -> Text {
  (local_part, domain) = address.cut_last('@')
  unicode.name_key("{local_part.cut('+').0}@{ascii_domain(unicode.nfkc(domain else ""))}")
}

// The address that mail goes to, given what someone typed.
pub fn in_ascii_form(typed: Str) -> Text {
  address = unicode.trim(typed)
  (local_part, some(domain)) = address.cut_last('@') else return address
  "{local_part}@{ascii_domain(domain)}"
}

// Mail for müller.example goes to xn--mller-kva.example, and an account may be spelled either way.
fn ascii_domain(domain: Str) -> Text {
  if domain.is_ascii() { return domain }
  var labels = List<Text>()
  for label in unicode.split_where(domain, char => char is '.' | '。' | '．' | '｡') {
    labels.push(ascii_label(label) else label.lower_ascii())
  }

  labels.join(".")
}

// Returns none if it's in ASCII already, or can't be.
fn ascii_label(typed: Str) -> Text? {
  if typed.is_ascii() { return none }
  label = unicode.nfkc(typed)
  if label.has('.') { return none }

  // smtp only converts a whole address, and only if its local part is ASCII.
  address = (try smtp.Address.parse_international("x@{label}")).with_ascii_domain()
  if address.as_str().is_ascii() { return address.as_str()[2..] }

  // It leaves out symbols, as in ☃.net, which browsers have always converted.
  chars = unicode.lower_simple(label).replace("\u{fe0f}", "").char_list()
  if chars.any(is_symbol)
      and chars.all(char => is_symbol(char) or unicode.is_word_char(char) or char == '-') {
    punycode.encode(chars)
  } else {
    none
  }
}

fn is_symbol(char: Char) -> Bool { unicode.category(char) is :other_symbol }

pub proof fn tags_are_ignored(tagged: Str, plain: Str, name: Str, tag: Str, domain: Str) {
  require tagged == "{name}+{tag}@{domain}", plain == "{name}@{domain}"
  require not name.has('+'), not domain.has('@')

  claim of(tagged) == of(plain)
}

expect of("Ann+coach@Example.com") == "ann@example.com"
expect of("ÅSA+one+two@MÜLLER.example") == of("åsa@müller.example")
expect of("ann@example.com") != of("ann@example.org")
expect of("ann@example.com") != of("anna@example.com")
expect of("ann@☃.example") == of("ann@xn--n3h.example")
expect of("max@straße.example") != of("max@strasse.example")
expect in_ascii_form(" Åsa+x@Straße.example\n") == "Åsa+x@xn--strae-oqa.example"
expect in_ascii_form("x@I❤\u{fe0f}.ws") == "x@xn--i-7iq.ws"
expect in_ascii_form("x@a\u{2024}b.example") == "x@a\u{2024}b.example"
