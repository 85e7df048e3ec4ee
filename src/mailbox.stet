// Tells whether two email addresses are the same person's, as far as that can be told.

// Most providers deliver ann+coach@… to ann@…, which would otherwise let one person count as
// several referees. This only ever refuses a request. To open one takes the exact address.
pub fn of(address: Str) -> Text {
  (local_part, domain) = address.cut_last('@')
  "{local_part.cut('+').0}@{domain else ""}".lower_ascii()
}

expect of("Ann+coach@Example.com") == of("ann@example.com")
expect of("ann@example.com") != of("ann@example.org")
expect of("ann@example.com") != of("anna@example.com")
