// The forms in which a referee writes a statement, and revises it.
import drafts
import editing { Draft }
import icons { Icon }
import ../../src/statements { Invitation, Reference }

// Nothing is ticked to begin with, since a tick is the referee's word and not the applicant's.
pub view NewReference(invitation: Invitation) {
  var draft = Draft<Reference>.blank()

  <form
    edits={edit @draft}
    key={invitation.id}
    on.submit={await Server.statements.send(invitation.id, form)}
  >
    <ReferenceFields invitation={invitation} draft={edit @draft}/>
    <drafts.Autosave name="statement"/>
    <footer><button class="primary">"Send statement"</button></footer>
  </form>
}

pub view ReferenceEditor(invitation: Invitation, sent: Reference, on.close) {
  var draft = Draft.of(sent)

  <form
    edits={edit @draft}
    key={invitation.id}
    on.submit={
      await Server.statements.revise(invitation.id, form)
      on.close()
    }
  >
    <ReferenceFields invitation={invitation} draft={edit @draft}/>
    <drafts.Autosave name="revision"/>
    <footer>
      <button
        type="button"
        on.click={
          form.reset()
          on.close()
        }
      >
        "Cancel"
      </button>
      <button class="primary">"Save changes"</button>
    </footer>
  </form>
}

view ReferenceFields(invitation: Invitation, edit draft: Draft<Reference>) {
  <fieldset class="stack" form-part={edit @draft.ticks}>
    <legend>"How do you know {invitation.applicant}?"</legend>
    <small class="muted">
      "You were asked as {invitation.asked_as}, but tick every one that's true. You'll count once, wherever it helps most."
    </small>
    <div class="capacities">
      for kind in invitation.scholarship.terms.kinds key kind.name {
        <label>
          <input
            type="checkbox"
            aria-label={kind.name}
            value={kind.name}
            checked={edit @draft.ticks}
          />
          <span><strong>{kind.name}</strong><small class="muted">{kind.hint}</small></span>
        </label>
      }
    </div>
  </fieldset>
  <div>
    <label>
      "Your statement"
      <textarea
        class="statement"
        placeholder="How long have you known them? What have you seen them do that the office should know about?"
        value={edit @draft.text}
        required
      ></textarea>
    </label>
    <small class="muted">
      "{@draft.text.text().char_count().with_commas()} of 10,000 characters"
    </small>
  </div>
  <p class="note">
    <Icon name={icons.lock}/>
    "{invitation.applicant} will see that it arrived and what you ticked, but can never read it. The scholarship office reads it once the file is complete."
  </p>
}
