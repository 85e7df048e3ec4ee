// Joining, signing in, and a user's own account.
import calls
import unicode
import server/account as logins
import server/backend { Password, Session, User }
import server/members { Members }
import ./access
import ./account_mail
import ./mailbox
import ./roles { Role }
import ./state { database, Profile, State, UserName }

pub fn name_of(db: State, user_id: Str) -> Text {
  db.profiles.get(user_id)?.name else db.invitees.get(user_id) else ""
}

// The address of the account that someone means, given what they typed in a field called "email".
// ADMIN_EMAIL and earlier releases may have saved either form of its domain, or both, and then the
// one that was typed wins. If it has no account yet, this is the address for one.
pub fn address_for(db: State, accounts: Members, typed: Str) -> Text {
  address = mailbox.in_ascii_form(typed)
  ids = db.profiles.all_with_key(it => it.mailbox, mailbox.of(address)).keys()
    + db.invitees.all().keys()
  saved = ids
    .filter_map(id => accounts.get(id)?.name)
    .filter(name => unicode.equals_no_case(mailbox.in_ascii_form(name), address))
  if saved.max_by(name => unicode.name_key(name) == unicode.name_key(typed)) is some(name) {
    return name
  }

  if not logins.is_email(address) {
    fail calls.invalid("Enter an email address, such as ann@example.com.", field: "email")
  }

  address
}

// The same, outside a transaction.
pub fn current_address_for(typed: Str) -> Text {
  address_for(database.state(), database.members(), typed)
}

pub data Me { name: Text, is_office: Bool, is_admin: Bool }

export query me(user: User, db: State) -> Me {
  Me {
    name: name_of(db, user.id),
    is_office: access.is_office(user),
    is_admin: user.role >= Role.admin.rank(),
  }
}

// The page calls this twice: the first call mails a code, and the second brings it. Without that, a
// stranger could take someone's address, and be given their records by staff who go by it. The
// profile is saved in the transaction that adds the account.
export mutation join(
  edit session: Session,
  name: UserName,
  email: Text,
  password: Password,
  code: Text?,
) by anyone {
  safe to repeat

  account_mail.check_can_send()
  backend.sign_up_with_code(
    edit session,
    current_address_for(email),
    password,
    code,
    database,
    (draft, user) => {
      draft.state.profiles.insert(user.id, Profile(name, user.name))
    },
  )
}

export mutation sign_in(edit session: Session, email: Text, password: Password) by anyone {
  safe to repeat

  backend.sign_in(edit session, current_address_for(email), password, database)
}

export mutation change_password(
  edit session: Session,
  user: User,
  old_password: Password,
  new_password: Password,
) {
  backend.change_password(edit session, user, old_password, new_password, database, (_, _) => {})
}
