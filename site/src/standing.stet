// How near a file is to complete, in words and as a meter.
import icons { Icon }
import locale
import ../../src/coverage { Coverage }
import ../../src/files { ApplicantFile }

pub view Standing(file: ApplicantFile) {
  live missing = file.coverage.missing
  live also_helpful = file.coverage.also_helpful
  live required = file.coverage.places.size

  <div class="standing" class.complete={@missing.is_empty()} role="status">
    <Icon name={if @missing.is_empty() { icons.badge_check } else { icons.circle_dashed }}/>
    <div>
      <h2>{headline(file)}</h2>
      if file.scholarship.is_open and not @also_helpful.is_empty() {
        lead = if @missing.size == 1 {
          "Any one of those will do"
        } else {
          also_helps(file.coverage)
        }
        <p>"{lead}, since a referee who fits several kinds can move over."</p>
      }
    </div>
    <Meter filled={@required - @missing.size} required={@required}/>
  </div>
}

pub view Meter(filled: Int, required: Int) {
  <span class="meter">
    <span aria-hidden="true">
      for place in 0..required { <i class.filled={place < filled}></i> }
    </span>
    "{filled} of {required}"
  </span>
}

pub fn headline(file: ApplicantFile) -> Text {
  if file.coverage.missing.is_empty() { return "This file is complete" }
  lead = if file.scholarship.is_open { "Still missing" } else { "Closed, and missing" }
  "{lead}: {what_is_missing(file.coverage)}"
}

// With one place left, any kind that helps completes the file, so they're offered as equals.
fn what_is_missing(found: Coverage) -> Text {
  if found.missing.size == 1 {
    one_of(found.missing + found.also_helpful)
  } else {
    all_of(found.missing)
  }
}

// Names every kind that the applicant is told of, in one line.
pub fn what_would_help(found: Coverage) -> Text {
  if found.missing.size == 1 or found.also_helpful.is_empty() { return what_is_missing(found) }
  "{what_is_missing(found)}. {also_helps(found)}."
}

fn also_helps(found: Coverage) -> Text { "Another {one_of(found.also_helpful)} would help too" }

fn one_of(kinds: [Text]) -> Text { locale.list(kinds, :disjunction) }

// Names each kind once, as in "Teacher × 2 and Employer".
pub fn all_of(kinds: [Text]) -> Text {
  var counts = Map<Text, Int>()
  for kind in kinds { counts.get_or_insert(kind, 0) += 1 }
  locale.list(counts.map((kind, count) => if count == 1 { "{kind}" } else { "{kind} × {count}" }))
}
