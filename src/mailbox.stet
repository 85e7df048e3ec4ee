// Tells whether two email addresses are the same person's, as far as that can be told.
import charset
import unicode

// Most providers deliver ann+coach@… to ann@…, which would otherwise let one person count as
// several referees, or read their own file from the office. This is only ever a reason to refuse.
// To sign in or open a request takes the exact address, in either form of its domain.
pub fn of(address: Str) -> Text {
  (local_part, domain) = address.cut_last('@')
  unicode.name_key("{local_part.cut('+').0}@{ascii_domain(unicode.nfkc(domain else ""))}")
}

// The address that mail goes to, given what someone typed.
pub fn in_ascii_form(typed: Str) -> Text {
  address = unicode.trim(typed)
  (local_part, some(domain)) = address.cut_last('@') else return address
  "{local_part}@{ascii_domain(domain)}"
}

// Mail for müller.example goes to xn--mller-kva.example, and an account may be spelled either way.
fn ascii_domain(domain: Str) -> Text {
  if domain.is_ascii() { return domain }
  if charset.url_host_to_ascii(domain) is :ascii(converted) { converted } else { domain }
}

pub proof fn tags_are_ignored(tagged: Str, plain: Str, name: Str, tag: Str, domain: Str) {
  require tagged == "{name}+{tag}@{domain}", plain == "{name}@{domain}"
  require not name.has('+'), not domain.has('@')

  claim of(tagged) == of(plain)
}

expect of("Ann+coach@Example.com") == "ann@example.com"
expect of("ÅSA+one+two@MÜLLER.example") == of("åsa@müller.example")
expect of("ann@example.com") != of("ann@example.org")
expect of("ann@example.com") != of("anna@example.com")
expect of("ann@☃.example") == of("ann@xn--n3h.example")
expect of("max@straße.example") != of("max@strasse.example")
expect in_ascii_form(" Åsa+x@Straße.example\n") == "Åsa+x@xn--strae-oqa.example"
