// The forms in which a referee writes a statement, and revises it.
import drafts
import editing { Draft }
import icons { Icon }
import ../../src/statements { Reference, ShownRequest }

// Nothing is ticked to begin with, since a tick is the referee's word and not the applicant's.
pub view NewReference(request: ShownRequest) {
  var draft = Draft<Reference>.blank()

  <form
    edits={edit @draft}
    key={request.id}
    on.submit={await Server.statements.send(request.id, form)}
  >
    <ReferenceFields request={request} draft={edit @draft}/>
    <drafts.Autosave name="statement"/>
    <footer><button class="primary">"Send statement"</button></footer>
  </form>
}

pub view ReferenceEditor(request: ShownRequest, sent: Reference, on.close) {
  var draft = Draft.of(sent)

  <form
    edits={edit @draft}
    key={request.id}
    on.submit={
      await Server.statements.revise(request.id, form)
      on.close()
    }
  >
    <ReferenceFields request={request} draft={edit @draft}/>
    <drafts.Autosave name="revision"/>
    <footer>
      <button
        type="button"
        on.click={
          form.reset()
          on.close()
        }
      >
        "Cancel"
      </button>
      <button class="primary">"Save changes"</button>
    </footer>
  </form>
}

view ReferenceFields(request: ShownRequest, edit draft: Draft<Reference>) {
  <fieldset class="stack" form-part={edit @draft.ticks}>
    <legend>"How do you know {request.applicant}?"</legend>
    <small class="muted">
      "You were asked as {request.asked_as}, but tick every one that's true. You'll count once, wherever it helps most."
    </small>
    <div class="capacities">
      for kind in request.scholarship.terms.kinds key kind.name {
        <label>
          <input
            type="checkbox"
            aria-label={kind.name}
            value={kind.name}
            checked={edit @draft.ticks}
          />
          <span><strong>{kind.name}</strong><small class="muted">{kind.hint}</small></span>
        </label>
      }
    </div>
  </fieldset>
  <div>
    <label>
      "Your statement"
      <textarea
        class="statement"
        placeholder="How long have you known them? What have you seen them do that the office should know about?"
        value={edit @draft.text}
        required
      ></textarea>
    </label>
    <small class="muted">
      "{@draft.text.text().char_count().with_commas()} of 10,000 characters"
    </small>
  </div>
  <p class="note">
    <Icon name={icons.lock}/>
    "{request.applicant} will see that it arrived and what you ticked, but can never read it. The scholarship office reads it once the file is complete."
  </p>
}
