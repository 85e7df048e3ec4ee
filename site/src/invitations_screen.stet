// Everyone who has asked this user for a reference.
import avatar { Avatar }
import ../../src/statements { Invitation }
import ./layout { Shell }
import ./scholarship_parts { Deadline }

pub fn needs_answer(invitation: Invitation) -> Bool {
  invitation.status is :waiting and invitation.scholarship.is_open
}

view InvitationsScreen() at "/requests" in Shell {
  live invitations = await Server.statements.invitations()

  <title>"Reference requests"</title>
  <main class="flow medium">
    <hgroup>
      <h1>"Reference requests"</h1>
      <p>
        "Applicants who name you as a referee, by the address that you sign in with, appear here."
      </p>
    </hgroup>
    if @invitations.is_empty() { <p class="empty">"Nobody has asked you for a reference."</p> }
    <InvitationList invitations={@invitations.sorted_by(it => not needs_answer(it))}/>
  </main>
}

pub view InvitationList(invitations: List<Invitation>) {
  <ul class="list people">
    for invitation in invitations {
      title = invitation.scholarship.terms.title
      verb = if needs_answer(invitation) { "Write" } else { "Open" }
      <li class="invitation">
        <Avatar name={invitation.applicant}/>
        <div>
          <strong>{invitation.applicant}</strong>
          <small>{title}</small>
          <Deadline scholarship={invitation.scholarship}/>
        </div>
        <span class="row">
          <InvitationBadge invitation={invitation}/>
          <a
            class="button"
            class.primary={needs_answer(invitation)}
            href="/requests/{invitation.id}"
            aria-label="{verb} reference for {invitation.applicant}, {title}"
          >
            {verb}
          </a>
        </span>
      </li>
    }
  </ul>
}

view InvitationBadge(invitation: Invitation) {
  match invitation.status {
    :waiting if invitation.scholarship.is_open => <span class="badge warning">
      "Waiting for you"
    </span>
    :waiting => <span class="badge">"Not sent"</span>
    :answered(_) => <span class="badge success">"Sent"</span>
    :declined => <span class="badge">"Declined"</span>
    :withdrawn => <span class="badge">"Withdrawn"</span>
  }
}
