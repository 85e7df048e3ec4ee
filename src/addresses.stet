// What an address means: where its mail goes, which account it names, and who opens its requests.
// For whether two different addresses are one person's, see mailbox.stet.
//
// A domain has two forms, such as müller.example and xn--mller-kva.example, and either one works.
// What's typed now is saved in ASCII, but ADMIN_EMAIL and earlier releases may have saved an
// account in either form, or one in each. So `for_account` and `opened_by` both go by one rule: an
// address means the account that has just that form, or else the one that has the other.
import calls
import email { Email }
import unicode
import server/account as logins
import server/members { Members }
import ./domains
import ./mailbox
import ./state { database, State }

// ## Reading what's typed in a field called "email"

// Every typed address is read by this first.
fn in_ascii_form(typed: Str) -> Text {
  address = unicode.trim(typed)
  (local_part, some(domain)) = address.cut_last('@') else return address
  "{local_part}@{domains.in_ascii(domain)}"
}

expect in_ascii_form(" Åsa+x@Straße.example\n") == "Åsa+x@xn--strae-oqa.example"

// The address of the account that someone means. If there's none, this is the address for one.
pub fn for_account(db: State, accounts: Members, typed: Str) -> Text {
  address = in_ascii_form(typed)
  forms = saved_forms(db, accounts, address)

  // If each form has an account, the one that was typed wins. A third spelling gets the first.
  as_typed = forms.first_where(form => unicode.name_key(form) == unicode.name_key(typed))
  if (as_typed else forms.first()) is some(saved) { return saved }
  if not logins.is_email(address) {
    fail calls.invalid("Enter an email address, such as ann@example.com.", field: "email")
  }

  address
}

// The same, outside a transaction.
pub fn for_account_now(typed: Str) -> Text {
  for_account(database.state(), database.members(), typed)
}

// The address to save in a request. It has to be ASCII before the @ too, unlike an account's.
pub fn for_request(typed: Str) -> Text {
  // With no claim here, the proofs about referees.ask get lost in how the address is converted.
  claim if succeeds { not result.is_empty() }

  address = Email.read(in_ascii_form(typed)) else fail calls.invalid(
    "Enter an email address, such as ann@example.com, with no accents before the @.",
    field: "email",
  )
  "{address}"
}

// ## Accounts that are saved in either form

// Each spelling of this ASCII address that has an account.
fn saved_forms(db: State, accounts: Members, address: Str) -> List<Text> {
  // Profiles are indexed by mailbox. An invitee has no profile until they accept, and only their
  // account has their address, so every one of them has to be looked at.
  ids = db.profiles.all_with_key(it => it.mailbox, mailbox.of(address)).keys()
    + db.invitees.all().keys()
  ids
    .filter_map(id => accounts.get(id)?.name)
    .filter(name => unicode.equals_no_case(in_ascii_form(name), address))
}

// The address whose requests this account opens. A request's is always in ASCII, so an account in
// the other form gets that one's requests, unless someone has joined with it.
pub fn opened_by(db: State, user_id: Str) -> Text? {
  own = (try db.profiles.get(user_id)).email
  in_ascii = in_ascii_form(own)
  if in_ascii == own { return own }
  others = db.profiles.all_with_key(it => it.mailbox, mailbox.of(own)).values()
  if others.any(it => it.email == in_ascii) { own } else { in_ascii }
}
