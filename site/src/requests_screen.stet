// Everyone who has asked this user for a reference.
import avatar { Avatar }
import ../../src/statements { ShownRequest }
import ./layout { Shell }
import ./scholarship_parts { Deadline }

pub fn needs_answer(request: ShownRequest) -> Bool {
  request.status is :waiting and request.scholarship.is_open
}

view RequestsScreen() at "/requests" in Shell {
  live requests = await Server.statements.invitations()

  <title>"Reference requests"</title>
  <main class="flow medium">
    <hgroup>
      <h1>"Reference requests"</h1>
      <p>
        "Applicants who name you as a referee, by the address that you sign in with, appear here."
      </p>
    </hgroup>
    if @requests.is_empty() { <p class="empty">"Nobody has asked you for a reference."</p> }
    <RequestList requests={@requests.sorted_by(it => not needs_answer(it))}/>
  </main>
}

pub view RequestList(requests: List<ShownRequest>) {
  <ul class="list people">
    for request in requests {
      title = request.scholarship.terms.title
      verb = if needs_answer(request) { "Write" } else { "Open" }
      <li class="request">
        <Avatar name={request.applicant}/>
        <div>
          <strong>{request.applicant}</strong>
          <small>{title}</small>
          <Deadline scholarship={request.scholarship}/>
        </div>
        <span class="row">
          <RequestBadge request={request}/>
          <a
            class="button"
            class.primary={needs_answer(request)}
            href="/requests/{request.id}"
            aria-label="{verb} reference for {request.applicant}, {title}"
          >
            {verb}
          </a>
        </span>
      </li>
    }
  </ul>
}

view RequestBadge(request: ShownRequest) {
  match request.status {
    :waiting if request.scholarship.is_open => <span class="badge warning">"Waiting for you"</span>
    :waiting => <span class="badge">"Not sent"</span>
    :answered(_) => <span class="badge success">"Sent"</span>
    :declined => <span class="badge">"Declined"</span>
    :withdrawn => <span class="badge">"Withdrawn"</span>
  }
}
