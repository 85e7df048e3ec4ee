// Joining, signing in, and a user's own account.
import server/backend { Password, Session, User }
import ./access
import ./account_mail
import ./addresses
import ./roles { Role }
import ./state { database, Profile, State, UserName }

pub fn name_of(db: State, user_id: Str) -> Text {
  db.profiles.get(user_id)?.name else db.invitees.get(user_id) else ""
}

pub data Me { name: Text, is_office: Bool, is_admin: Bool }

export query me(user: User, db: State) -> Me {
  Me {
    name: name_of(db, user.id),
    is_office: access.is_office(user),
    is_admin: user.role >= Role.admin.rank(),
  }
}

// The page calls this twice: the first call mails a code, and the second brings it. Without that, a
// stranger could take someone's address, and be given their records by staff who go by it. The
// profile is saved in the transaction that adds the account.
export mutation join(
  edit session: Session,
  name: UserName,
  email: Text,
  password: Password,
  code: Text?,
) by anyone {
  safe to repeat

  account_mail.check_can_send()
  backend.sign_up_with_code(
    edit session,
    addresses.for_account_now(email),
    password,
    code,
    database,
    (draft, user) => {
      draft.state.profiles.insert(user.id, Profile(name, user.name))
    },
  )
}

export mutation sign_in(edit session: Session, email: Text, password: Password) by anyone {
  safe to repeat

  backend.sign_in(edit session, addresses.for_account_now(email), password, database)
}

export mutation change_password(
  edit session: Session,
  user: User,
  old_password: Password,
  new_password: Password,
) {
  backend.change_password(edit session, user, old_password, new_password, database, (_, _) => {})
}
