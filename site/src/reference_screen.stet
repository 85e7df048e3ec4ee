// Where a referee answers one request, and rereads what they sent.
import icons { Icon }
import widgets/dialog
import ../../src/statements { Reference, ShownRequest }
import ./layout { BackLink, Shell }
import ./reference_forms { NewReference, ReferenceEditor }
import ./scholarship_parts { Deadline }

view ReferenceScreen(id: Text) at "/requests/{id}" in Shell {
  live request = await Server.statements.invitation(id)
  live sent = await Server.statements.sent(id)

  <title>"A reference for {@request.applicant}"</title>
  <main class="flow">
    <hgroup>
      <BackLink href="/requests" label="All requests"/>
      <h1>"A reference for {@request.applicant}"</h1>
      <Deadline scholarship={@request.scholarship}/>
    </hgroup>
    <div class="with-aside">
      <div class="stack">
        if @sent is some(sent) {
          <SentReference request={@request} sent={sent}/>
        } else if @request.status is :withdrawn {
          <p class="alert">"{@request.applicant} has withdrawn this request."</p>
        } else if not @request.scholarship.is_open {
          <p class="alert">"The deadline has passed, so a statement can no longer be sent."</p>
        } else {
          if @request.status is :declined {
            <p class="alert">
              "You declined. If you change your mind, you can write until the deadline."
            </p>
          }
          <NewReference request={@request}/>
        }
      </div>
      <Background request={@request}/>
    </div>
  </main>
}

view SentReference(request: ShownRequest, sent: Reference) {
  var is_revising = false

  if @is_revising {
    <ReferenceEditor request={request} sent={sent} on.close={@is_revising = false}/>
  } else {
    <p class="alert success" role="status">
      "Thank you. Your statement is in {request.applicant}'s file."
    </p>
    <article class="card stack letter">
      <header class="row">
        <span class="muted">"You know them as"</span>
        for kind in sent.ticks { <span class="badge primary">{kind}</span> }
        if request.scholarship.is_open {
          <button class="end" on.click={@is_revising = true}>
            <Icon name={icons.pencil}/>"Revise"
          </button>
        }
      </header>
      <p class="written statement">{sent.text}</p>
    </article>
  }
}

view Background(request: ShownRequest) {
  live terms = request.scholarship.terms

  <aside class="card stack background">
    <div>
      <h3>{request.applicant}</h3>
      <small class="muted">{request.applicant_email}</small>
    </div>
    if not request.message.is_blank() {
      <blockquote class="written">{request.message}</blockquote>
    }
    <div>
      <strong>"Applying for {@terms.title}"</strong>
      <p class="muted written">{@terms.summary}</p>
    </div>
    if request.status is :waiting and request.scholarship.is_open {
      <button
        on.click={
          detail = "They'll be told, so that they can ask someone else."
          if await dialog.confirm(
            "Decline {request.applicant}'s request?",
            detail,
            accept: "Decline",
          ) {
            await Server.statements.decline(request.id)
          }
        }
      >
        "I can't give this reference"
      </button>
    }
  </aside>
}
