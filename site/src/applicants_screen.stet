// The office's view of one scholarship: its totals, and a row for each file.
import fields
import icons { Icon }
import locale
import extra/data_table { DataTable }
import ../../src/office { ListedFile, Stage }
import ../../src/scholarships
import ./layout { BackLink, Shell }
import ./scholarship_parts { Deadline }
import ./standing { Meter, what_would_help }
import ./statement_finder { StatementFinder }

view ApplicantsScreen(id: Text) at "/office/{id}" in Shell {
  live scholarship = await Server.scholarships.one(id)
  live listed = await Server.office.list(id)
  live complete = @listed.count(file => file.coverage.missing.is_empty())

  <title>{@scholarship.terms.title}</title>
  <main class="flow">
    <header>
      <hgroup>
        <BackLink href="/" label="All scholarships"/>
        <h1>{@scholarship.terms.title}</h1>
        <Deadline scholarship={@scholarship}/>
      </hgroup>
      <a class="button" href="/office/{id}/edit"><Icon name={icons.pencil}/>"Edit"</a>
    </header>
    <dl class="stats">
      <div><dt>"Applicants"</dt><dd>"{@listed.size}"</dd></div>
      <div><dt>"Complete files"</dt><dd>"{@complete}"</dd></div>
      <div>
        <dt>"One reference short"</dt>
        <dd>"{@listed.count(file => file.coverage.missing.size == 1)}"</dd>
      </div>
      <div><dt>"Unanswered requests"</dt><dd>"{@listed.sum(file => file.awaited)}"</dd></div>
    </dl>
    <StatementFinder scholarship_id={id}/>
    <FileTable listed={@listed}/>
  </main>
}

data Row {
  id: Text,
  applicant: Text,
  email: Text,
  stage: Stage,
  more_time: Text,
  filled: Int,
  required: Int,
  missing: Text,
  awaited: Int,
}

Row is fields.Fields

fn Row.new(file: ListedFile) -> Row {
  (required, missing) = (file.coverage.places.size, file.coverage.missing.size)
  Row {
    id: file.id,
    applicant: file.applicant,
    email: file.email,
    stage: file.stage,
    more_time: if file.extended_to is some(date) { "More time: {locale.date(date)}" } else { "" },
    filled: required - missing,
    required,
    missing: what_would_help(file.coverage),
    awaited: file.awaited,
  }
}

table label(stage: Stage) -> Str {
  :ready      => "Ready to read"
  :done       => "Read"
  :incomplete => "Incomplete"
  :own_file   => "Your own"
}

view FileTable(listed: List<ListedFile>) {
  live rows = listed.map(file => Row(file))
  live columns = [
    data_table.column("applicant", "Applicant", also_shows: ["email", "more_time"]),
    data_table.column("stage", "Status", options: Stage.all.map(stage => data_table.FilterOption {
      value: stage.name,
      label: label(stage),
    })),
    data_table.column("filled", "References"),
    data_table.column("missing", "Missing", cell_class: "wrap"),
    data_table.column("awaited", "Unanswered"),
  ]
  live table = data_table.table(@rows, row => row.id, @columns, default_sort: "stage,-filled")

  <DataTable table={@table} class="file-table" label="Files" empty="Nobody has applied yet.">
    view cell(row, field) {
      match field {
        "applicant" => <div class="two-lines">
          <a class="row-link" href="/read/{row.id}">{row.applicant}</a><small>{row.email}</small>
          if not row.more_time.is_empty() {
            <span class="badge warning more-time">{row.more_time}</span>
          }
        </div>
        "stage" => <span
          class="badge"
          class.primary={row.stage is :ready}
          class.success={row.stage is :done}
        >
          {label(row.stage)}
        </span>
        "filled" => <Meter filled={row.filled} required={row.required}/>
        else => "{@table.cell_text(row, field)}"
      }
    }
  </DataTable>
}
