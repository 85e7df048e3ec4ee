// A file's referees, and the form that names another.
import avatar { Avatar }
import icons { Icon }
import locale
import widgets/relative_time { RelativeTime }
import widgets/toasts
import ../../share/exclusion { Exclusion }
import ../../src/files { ApplicantFile, Referee }
import ../../src/referees
import ./layout { EmailField, Field }

// `children` are the row's buttons.
pub view RefereeRow(referee: Referee, children: view()) {
  <li class="referee">
    <Avatar name={referee.name}/>
    <div>
      <strong>{referee.name}</strong>
      <small>{referee.email} " · " <LatestNews referee={referee}/></small>
      <WhatIsExcluded exclusion={referee.exclusion}/>
    </div>
    <span class="row">children()<StatusBadge referee={referee}/></span>
  </li>
}

pub view WhatIsExcluded(exclusion: Exclusion) {
  if exclusion.is_set_aside {
    <small class="exclusion">"The office set this statement aside, so it doesn't count."</small>
  }
  if not exclusion.struck.is_empty() {
    outcome = if exclusion.struck.size == 1 { "that tick doesn't" } else { "those ticks don't" }
    <small class="exclusion">
      "The office struck {locale.list(exclusion.struck)}, so {outcome} count."
    </small>
  }
}

view LatestNews(referee: Referee) {
  if referee.status is :answered(answer) {
    "arrived " <RelativeTime at={answer.arrived_at} is_past={true}/>
  } else {
    "asked as {referee.asked_as} " <RelativeTime at={referee.asked_at} is_past={true}/>
  }
}

view StatusBadge(referee: Referee) {
  match referee.status {
    :waiting if referee.has_failed_mail => <span class="badge danger">"Couldn't be emailed"</span>
    :waiting => <span class="badge warning">"Waiting"</span>
    :answered(_) => <span class="badge success"><Icon name={icons.lock}/>"Received"</span>
    :declined => <span class="badge">"Declined"</span>
    :withdrawn => <span class="badge">"Withdrawn"</span>
  }
}

pub view AskForm(file: ApplicantFile) {
  live kinds = file.scholarship.terms.kinds

  // allow(unchecked-edit): It only suggests a kind, and replaces nothing.
  <form
    class="card"
    on.submit={
      await Server.referees.ask(file.id, form)
      form.reset()
      toasts.show("Your referee has been asked.", kind: :success)
    }
  >
    <h2>"Ask a referee"</h2>
    <Field label="Their name" name="name" required autocomplete="off"/>
    <EmailField label="Their email" autocomplete="off"/>
    <div>
      <label>
        "Ask them as"
        <select name="asked_as" value={file.unasked.first() else @kinds[0].name}>
          for kind in @kinds key kind.name { <option value={kind.name}>{kind.name}</option> }
        </select>
      </label>
      <small class="muted">
        "They'll tick every way they know you, and count wherever that helps most."
      </small>
    </div>
    <div>
      <label>"A note to them (optional)" <textarea name="message" rows="2"></textarea></label>
    </div>
    <button class="primary">"Send request"</button>
  </form>
}
