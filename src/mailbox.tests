// The claims about who is who all rely on `of`, so they'd hold even if it missed a spelling.
import smtp

table Name | plain: Str {
  ann      | "ann"
  anna     | "anna"
  asa      | "åsa"
}

table Domain | plain: Str {
  ascii      | "muller.example"
  accented   | "müller.example"
  nested     | "post.müller.example"
  cyrillic   | "школа.example"
  japanese   | "がっこう.example"
}

type Lettering = plain | capitals | separate_accents | full_width

data Spelling { name: Lettering, domain: Lettering, has_tag: Bool, has_ascii_domain: Bool }

fn lettered(text: Str, lettering: Lettering) -> Text {
  match lettering {
    :plain => text
    :capitals => unicode.upper(text)
    :separate_accents => unicode.nfd(text)
    :full_width => text.replace("example", "ｅｘａｍｐｌｅ")
  }
}

fn spelled(name: Name, domain: Domain, spelling: Spelling) -> Text {
  as_mailed = (smtp.Address.parse_international("x@{domain.plain}") else never).with_ascii_domain()
  host = if spelling.has_ascii_domain { as_mailed.as_str()[2..] } else { domain.plain }
  tag = if spelling.has_tag { "+work" } else { "" }
  "{lettered(name.plain, spelling.name)}{tag}@{lettered(host, spelling.domain)}"
}

test "two spellings have the same mailbox exactly when they're of the same address" (
  first: Spelling,
  second: Spelling,
  name: Name,
  domain: Domain,
) {
  for other_name in Name.all {
    for other_domain in Domain.all {
      (one, other) = (spelled(name, domain, first), spelled(other_name, other_domain, second))
      expect (of(one) == of(other)) == (name == other_name and domain == other_domain)
    }
  }
}
