// Tells whether two email addresses are the same person's, as far as that can be told.
import smtp
import unicode

// Most providers deliver ann+coach@… to ann@…, which would otherwise let one person count as
// several referees, or read their own file from the office. This is only ever a reason to refuse.
// To open a request takes the exact address.
pub fn of(address: Str) -> Text {
  (local_part, domain) = address.cut_last('@')
  unicode.name_key("{local_part.cut('+').0}@{ascii_domain(domain else "")}")
}

// Mail for müller.example goes to xn--mller-kva.example, and an account may be spelled either way.
fn ascii_domain(domain: Str) -> Text {
  // smtp only converts a whole address, and only if its local part is ASCII.
  address = smtp.Address.parse_international("x@{unicode.nfkc(domain)}") else return domain
  address.with_ascii_domain().as_str().cut('@').1 else panic("an address has an @")
}

pub proof fn tags_are_ignored(tagged: Str, plain: Str, name: Str, tag: Str, domain: Str) {
  require tagged == "{name}+{tag}@{domain}", plain == "{name}@{domain}"
  require not name.has('+'), not domain.has('@')

  claim of(tagged) == of(plain)
}

expect of("Ann+coach@Example.com") == "ann@example.com"
expect of("ÅSA+one+two@MÜLLER.example") == of("åsa@müller.example")
expect of("ann@example.com") != of("ann@example.org")
expect of("ann@example.com") != of("anna@example.com")
