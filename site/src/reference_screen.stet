// Where a referee answers one request, and rereads what they sent.
import icons { Icon }
import widgets/dialog
import ../../src/statements { Invitation, Reference }
import ./layout { BackLink, Shell }
import ./reference_forms { NewReference, ReferenceEditor }
import ./scholarship_parts { Deadline }

view ReferenceScreen(id: Text) at "/requests/{id}" in Shell {
  live invitation = await Server.statements.invitation(id)
  live sent = await Server.statements.sent(id)

  <title>"A reference for {@invitation.applicant}"</title>
  <main class="flow">
    <hgroup>
      <BackLink href="/requests" label="All requests"/>
      <h1>"A reference for {@invitation.applicant}"</h1>
      <Deadline scholarship={@invitation.scholarship}/>
    </hgroup>
    <div class="with-aside">
      <div class="stack">
        if @sent is some(sent) {
          <SentReference invitation={@invitation} sent={sent}/>
        } else if @invitation.status is :withdrawn {
          <p class="alert">"{@invitation.applicant} has withdrawn this request."</p>
        } else if not @invitation.scholarship.is_open {
          <p class="alert">"The deadline has passed, so a statement can no longer be sent."</p>
        } else {
          if @invitation.status is :declined {
            <p class="alert">
              "You declined. If you change your mind, you can write until the deadline."
            </p>
          }
          <NewReference invitation={@invitation}/>
        }
      </div>
      <Background invitation={@invitation}/>
    </div>
  </main>
}

view SentReference(invitation: Invitation, sent: Reference) {
  var is_revising = false

  if @is_revising {
    <ReferenceEditor invitation={invitation} sent={sent} on.close={@is_revising = false}/>
  } else {
    <p class="alert success" role="status">
      "Thank you. Your statement is in {invitation.applicant}'s file."
    </p>
    <article class="card stack letter">
      <header class="row">
        <span class="muted">"You know them as"</span>
        for kind in sent.ticks { <span class="badge primary">{kind}</span> }
        if invitation.scholarship.is_open {
          <button class="end" on.click={@is_revising = true}>
            <Icon name={icons.pencil}/>"Revise"
          </button>
        }
      </header>
      <p class="written statement">{sent.text}</p>
    </article>
  }
}

view Background(invitation: Invitation) {
  live terms = invitation.scholarship.terms

  <aside class="card stack background">
    <div>
      <h3>{invitation.applicant}</h3>
      <small class="muted">{invitation.applicant_email}</small>
    </div>
    if not invitation.message.is_blank() {
      <blockquote class="written">{invitation.message}</blockquote>
    }
    <div>
      <strong>"Applying for {@terms.title}"</strong>
      <p class="muted written">{@terms.summary}</p>
    </div>
    if invitation.status is :waiting and invitation.scholarship.is_open {
      <button
        on.click={
          detail = "They'll be told, so that they can ask someone else."
          if await dialog.confirm(
            "Decline {invitation.applicant}'s request?",
            detail,
            accept: "Decline",
          ) {
            await Server.statements.decline(invitation.id)
          }
        }
      >
        "I can't give this reference"
      </button>
    }
  </aside>
}
