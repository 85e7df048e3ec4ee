// Tells whether two email addresses are the same person's, as far as that can be told.
import unicode
import ./domains

// Most providers deliver ann+coach@… to ann@…, which would otherwise let one person count as
// several referees, or read their own file from the office. This is only ever a reason to refuse.
// To sign in or open a request takes the exact address, as addresses.stet says.
pub fn of(address: Str) -> Text {
  (local_part, domain) = address.cut_last('@')
  unicode.name_key("{local_part.cut('+').0}@{domains.in_ascii(unicode.nfkc(domain else ""))}")
}

pub proof fn tags_are_ignored(tagged: Str, plain: Str, name: Str, tag: Str, domain: Str) {
  require tagged == "{name}+{tag}@{domain}", plain == "{name}@{domain}"
  require not name.has('+'), not domain.has('@')

  claim of(tagged) == of(plain)
}

expect of("Ann+coach@Example.com") == "ann@example.com"
expect of("ÅSA+one+two@MÜLLER.example") == of("åsa@müller.example")
expect of("ann@example.com") != of("ann@example.org")
expect of("ann@example.com") != of("anna@example.com")
expect of("ann@☃.example") == of("ann@xn--n3h.example")
expect of("max@straße.example") != of("max@strasse.example")
