// The office's box for finding a phrase in one scholarship's statements, and what it finds.
import icons { Icon }
import ../../src/finding { Findings, Hit }
import ../../src/phrases { Phrase }
import ./layout { Field }

// By scholarship, so that a reader can open a file and come back to their results. A phrase may
// quote a statement, so it's kept out of the address and off the device.
var asked = Map<Text, Phrase>()

pub view StatementFinder(scholarship_id: Text) {
  live current = @asked.get(scholarship_id)

  fn find(phrase: Phrase) { @asked[scholarship_id] = phrase }

  <div class="card stack finder">
    <form role="search" data-never-store="" on.submit={find(form)}>
      <Field label="Find in statements" name="phrase" value={@current else ""} autocomplete="off"/>
      <button><Icon name={icons.text_search}/>"Find"</button>
      if @current is not none {
        <button
          type="button"
          class="ghost"
          on.click={
            _ = @asked.swap_remove(scholarship_id)
            form.reset()
          }
        >
          "Clear"
        </button>
      }
    </form>
    if @current is some(phrase) {
      <Results scholarship_id={scholarship_id} phrase={phrase}/>
    }
  </div>
}

view Results(scholarship_id: Text, phrase: Phrase) {
  live findings = Server.finding.find(scholarship_id, phrase)

  <p role="status">
    if @findings.failure is some(error) {
      {error.message}
    } else if @findings is some(found) {
      {summary(found, phrase)}
    } else {
      "Looking…"
    }
  </p>
  <p class="note">
    <Icon name={icons.lock}/>
    "Sealed statements, such as those in an incomplete file, aren't searched."
  </p>
  if @findings is some(found) and not found.shown.is_empty() {
    <ul class="list hits">
      for hit in found.shown { <HitRow hit={hit}/> }
    </ul>
  }
}

fn summary(found: Findings, phrase: Str) -> Text {
  quoted: Text = "“{phrase.words().list().join(" ")}”"
  if found.statement_count == 0 { return "{quoted} isn't in any statement that you can read." }
  statements = found.statement_count.with_noun("statement", "statements")
  counts: Text = "{quoted} is in {statements} in {found.file_count.with_noun("file", "files")}."
  if found.shown.size == found.statement_count { return counts }
  "{counts} The first {found.shown.size} are shown."
}

view HitRow(hit: Hit) {
  live excerpt = hit.excerpt

  <li>
    <div>
      <div class="row">
        <a href="/read/{hit.file_id}">{hit.applicant}</a>
        <span class="muted">{hit.applicant_email}</span>
      </div>
      <div class="row">
        <span class="writer">"From {hit.referee}"</span>
        <span class="muted">{hit.referee_email}</span>
        if hit.is_set_aside { <span class="badge danger">"Set aside"</span> }
      </div>
      <p class="statement">
        if @excerpt.has_more_before { "…" }
        {@excerpt.before} <mark>{@excerpt.found}</mark> {@excerpt.after}
        if @excerpt.has_more_after { "…" }
      </p>
    </div>
  </li>
}
