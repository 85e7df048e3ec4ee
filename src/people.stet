// What staff and admins do to other people's accounts. Each can change those of a lower rank, and
// admins can also demote or disable each other. Nobody can change their own, so an admin is always
// left.
//
// Nothing here sets a password or an address, since whoever can do that can sign in as anyone, and
// read what's private to them. People choose their own passwords, by a link that's mailed to them.
import server/backend { After, Staff, Tx }
import server/members
import server/password_reset
import ./access
import ./account
import ./account_mail
import ./addresses
import ./mailbox
import ./roles { Role }
import ./state { database, Profile, State, UserName }

// If the role went to whoever joined first, a stranger could take over a new server. If no admin
// can sign in, a new ADMIN_EMAIL adds another, who can then disable the old ones.
pub fn add_first_admin() {
  members.add_admin_from_env_with(
    "ADMIN_EMAIL",
    "ADMIN_PASSWORD",
    database,
    Role.admin.rank(),
    (draft, admin) => {
      draft.state.profiles.insert(admin.id, Profile("Admin", admin.name))
    },
  )
}

// `has_applied` goes by their mailbox, as the bar on joining the office does.
pub data Person {
  key id: Text,
  name: Text,
  email: Text,
  role: Role,
  is_invited: Bool,
  is_disabled: Bool,
  has_applied: Bool,
  may_change: Bool,
}

export query list(staff: Staff) -> List<Person> {
  // Asking State.has_applied about each account would be slow if many of them had one mailbox.
  db = database.state()
  applicants =
    Set.of(db.applications.all().map(row => mailbox.of(db.applicant_of(row.value()).email)))
  database.members().list().items.map(member => Person {
    id: member.id,
    name: account.name_of(db, member.id),
    email: member.name,
    role: roles.with_rank(member.role),
    is_invited: member.invited,
    is_disabled: member.disabled,
    has_applied: applicants.has(mailbox.of(member.name)),
    may_change: member.role < staff.role
      or (member.role == staff.role and staff.role >= Role.admin.rank() and member.id != staff.id),
  })
}

// Adds a member, and mails them a link. Until they've used it, inviting them again sends a new one.
// Checking the mail settings needs a port, which a transaction can't use. So this returns `After`,
// and Invitation's `save` is the transaction.
export mutation invite(_: Staff, name: UserName, email: Text, role: Role) -> After<Invitation, ()> {
  account_mail.check_can_send()
  After(Invitation { name, email, role })
}

data Invitation { name: UserName, email: Text, role: Role }

Invitation is backend.Change {
  fn save(self, staff: Staff, edit db: State, edit tx: Tx) {
    if @role is not :member { roles.check_at_least(staff.role, :admin) }
    address = addresses.for_account(db, tx.members, @email)
    access.check_may_be_given(db, address, @role)
    member = password_reset.invite(edit tx, address, members.as_staff(staff), database)
    give_role(db, edit tx, staff, member.id, @role)
    db.invitees.put(member.id, @name)
  }
}

// Choosing a password accepts an invitation, if there is one.
pub fn accept_invitation(edit db: State, user_id: Str, email: Str) {
  name = db.invitees.get(user_id) else return
  db.invitees.remove(user_id)

  // Someone who was first invited by an earlier release already has a profile.
  if not db.profiles.has(user_id) { db.profiles.insert(user_id, Profile(name, email)) }
}

// Removes someone who hasn't accepted, which ends their link and frees their address.
export mutation withdraw(staff: Staff, edit db: State, edit tx: Tx, id: Text) {
  members.withdraw_invitation(edit tx, id, members.as_staff(staff), database)
  db.invitees.remove(id)
}

export mutation set_role(staff: Staff, edit db: State, edit tx: Tx, id: Text, role: Role) {
  roles.check_at_least(staff.role, :admin)
  give_role(db, edit tx, staff, id, role)
}

// Apart from ADMIN_EMAIL, this is the only way to a role, as main.stet claims.
fn give_role(db: State, edit tx: Tx, staff: Staff, id: Str, role: Role) {
  // An applicant's mailbox gets no role in the office, except as a step down from a higher one.
  claim before members.set_role(_, given_to, rank, _, _) {
    if (old tx).members.get(given_to) is some(member) and db.has_applied(member.name) {
      rank < Role.staff.rank() or rank < member.role
    }
  }

  // Older data or ADMIN_EMAIL may have made an applicant an admin, who can still be demoted.
  if tx.members.get(id) is some(member) and role.rank() >= member.role {
    access.check_may_be_given(db, member.name, role)
  }

  members.set_role(edit tx, id, role.rank(), members.as_staff(staff), database)
}

// For someone who has left. They're signed out and can't sign in, and their rows stay.
export mutation set_disabled(
  staff: Staff,
  edit _db: State,
  edit tx: Tx,
  id: Text,
  is_disabled: Bool,
) {
  if is_disabled {
    members.disable(edit tx, id, members.as_staff(staff), database)
  } else {
    members.enable(edit tx, id, members.as_staff(staff), database)
  }
}
