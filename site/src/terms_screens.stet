// Where the office sets up a scholarship, and changes or deletes one.
import calls
import editing { Draft }
import icons { Icon }
import router
import widgets/dialog
import ../../share/terms { Kind, Terms, max_kinds, max_of_a_kind }
import ../../src/scholarships
import ./layout { Field, OfficeOnly }

const usual_kinds: List<Kind> = [
  Kind { id: 1, name: "Teacher", hint: "Has taught the applicant in a class" },
  Kind { id: 2, name: "Employer", hint: "Has supervised the applicant at work" },
  Kind { id: 3, name: "Community member", hint: "Knows them through a club or volunteering" },
]

view NewScholarship() at "/office/new" in OfficeOnly {
  var draft = Draft<Terms>.blank().preset((edit new) => new.kinds.set(usual_kinds))

  <title>"New scholarship"</title>
  <main class="flow medium">
    <h1>"New scholarship"</h1>
    <form
      edits={edit @draft}
      key={1}
      on.submit={
        id = await Server.scholarships.add(form)
        router.push("/office/{id}")
      }
    >
      <TermsFields draft={edit @draft}/>
      <KindFields draft={edit @draft} is_locked={false}/>
      <footer>
        <button type="button" on.click={router.push("/")}>"Cancel"</button>
        <button class="primary">"Publish"</button>
      </footer>
    </form>
  </main>
}

view EditScholarship(id: Text) at "/office/{id}/edit" in OfficeOnly {
  live scholarship = await Server.scholarships.one(id)
  live decision = calls.deciding_on(@scholarship.terms)
  var draft = Draft.of(@scholarship.terms)

  // If someone applies meanwhile, the kinds are locked, so what was typed in them has to go.
  task restore_kinds {
    restart on @scholarship.has_applicants

    if @scholarship.has_applicants { @draft.kinds.set(@scholarship.terms.kinds) }
  }

  action delete() {
    skip if running

    question = "Delete {@scholarship.terms.title}?"
    if not await dialog.confirm(question, accept: "Delete", is_destructive: true) { return }
    await Server.scholarships.delete(id, @decision.seen)
    router.push("/")
  }

  <title>"Edit scholarship"</title>
  <main class="flow medium">
    <header>
      <h1>"Edit scholarship"</h1>
      if not @scholarship.has_applicants {
        <button class="ghost" on.click={delete()}>
          <Icon name={icons.trash}/>"Delete this scholarship"
        </button>
      }
    </header>
    <form
      edits={edit @draft}
      key={id}
      on.submit={
        await Server.scholarships.update(id, form)
        router.push("/office/{id}")
      }
    >
      <TermsFields draft={edit @draft}/>
      <KindFields draft={edit @draft} is_locked={@scholarship.has_applicants}/>
      <footer>
        <button type="button" on.click={router.push("/office/{id}")}>"Cancel"</button>
        <button class="primary">"Save"</button>
      </footer>
    </form>
  </main>
}

view TermsFields(edit draft: Draft<Terms>) {
  <Field label="Title" value={edit @draft.title} required/>
  <div>
    <label>
      "What it offers, and who it's for" <textarea rows="3" value={edit @draft.summary}></textarea>
    </label>
  </div>
  <div>
    <Field label="Deadline" class="date" type="date" value={edit @draft.deadline} required/>
    <small class="muted">
      "Statements are accepted until this date has ended in every time zone."
    </small>
  </div>
}

view KindFields(edit draft: Draft<Terms>, is_locked: Bool) {
  <fieldset class="stack" disabled={is_locked} form-part={edit @draft.kinds}>
    <legend>"References required"</legend>
    <small class="muted">
      "Each takes a different referee. They're fixed once someone has applied."
    </small>
    for i, _ in @draft.kinds {
      <div class="kind-fields">
        <Field
          label="Kind"
          aria-label="Name of kind {i + 1}"
          value={edit @draft.kinds[i].name}
          required
        />
        <Field
          label="Who counts"
          aria-label="Who counts as kind {i + 1}"
          value={edit @draft.kinds[i].hint}
        />
        <label>
          "How many"
          <select aria-label="How many of kind {i + 1}" value={edit @draft.kinds[i].count}>
            for count in 1..=max_of_a_kind { <option value="{count}">"{count}"</option> }
          </select>
        </label>
        <button
          type="button"
          class="ghost icon"
          aria-label="Remove kind {i + 1}"
          disabled={@draft.kinds.size == 1}
          on.click={_ = @draft.kinds.remove(i)}
        >
          <Icon name={icons.x}/>
        </button>
      </div>
    }
    <div>
      <button
        type="button"
        disabled={@draft.kinds.size >= max_kinds}
        on.click={@draft.kinds.add().id.set(Random.below(1 << 50))}
      >
        <Icon name={icons.plus}/>"Add a kind"
      </button>
    </div>
  </fieldset>
}
