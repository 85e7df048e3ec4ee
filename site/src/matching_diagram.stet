// Draws the statements on one side and the requirements on the other, with a line for each tick
// that counts.
import icons { Icon }
import ../../share/exclusion { Exclusion }
import ../../src/coverage { Place }
import ../../src/files { ApplicantFile }

// `position` is the one by which a Place knows its holder.
pub data Writer {
  key position: Int,
  name: Text,
  ticks: List<Text>,
  exclusion: Exclusion = Exclusion {},
}

fn Writer.remaining(self) -> List<Text> { @exclusion.remaining(@ticks) }

pub fn writers_in(file: ApplicantFile) -> List<Writer> {
  var writers = List<Writer>()
  for position, referee in file.referees {
    if referee.status is :answered(answer) {
      writers.push(Writer {
        position,
        name: referee.name,
        ticks: answer.ticks,
        exclusion: referee.exclusion,
      })
    }
  }

  writers
}

// Those who count come in the order of their places, so that no two solid lines cross.
fn arranged(writers: [Writer], places: [Place]) -> List<Writer> {
  writers.sorted_by(writer => {
    places.find_where(place => place.holder == writer.position) else places.size
  })
}

pub view MatchingDiagram(writers: List<Writer>, places: List<Place>) {
  live in_order = arranged(writers, places)

  <figure class="matching">
    <div class="column-name">"Statements"</div>
    <div class="column-name last">"Required"</div>
    <ul class="writers">
      if writers.is_empty() { <li class="vacant"><small>"None has arrived"</small></li> }
      for writer in @in_order {
        <WriterBox
          writer={writer}
          is_counted={places.any(place => place.holder == writer.position)}
        />
      }
    </ul>
    <Lines writers={@in_order} places={places}/>
    <ul class="places">
      for i, place in places key i {
        holder: read Writer? = writers.first_where(writer => place.holder == writer.position)
        <li class={if holder is none { "vacant" } else { "filled" }}>
          <Icon name={if holder is none { icons.circle_dashed } else { icons.circle_check }}/>
          <div title={place.kind}>
            <strong>{place.kind}</strong>
            <small>{holder?.name else "Missing"}</small>
          </div>
        </li>
      }
    </ul>
    if not writers.is_empty() {
      <figcaption>
        <span class="solid">"Counts as"</span><span>"Also fits"</span>
        if writers.any(writer => writer.remaining() != writer.ticks) { <del>"Doesn't count"</del> }
      </figcaption>
    }
  </figure>
}

view WriterBox(writer: Writer, is_counted: Bool) {
  live remaining = writer.remaining()

  <li class.counted={is_counted} class.excluded={@remaining.is_empty()}>
    <Icon name={if @remaining.is_empty() { icons.mail_x } else { icons.mail }}/>
    <div title="{writer.name}: {writer.ticks.join(", ")}">
      <strong>{writer.name}</strong>
      <small>
        if writer.exclusion.is_set_aside {
          "Set aside · "
        } else if not is_counted and not @remaining.is_empty() {
          "Spare · "
        }
        for i, kind in writer.ticks key kind {
          if i > 0 { ", " }
          if @remaining.has(kind) { "{kind}" } else { <del>{kind}</del> }
        }
      </small>
    </div>
  </li>
}

// The drawing is stretched to fit between the columns, and each of their rows is 2 units high.
view Lines(writers: List<Writer>, places: List<Place>) {
  live rows = max(writers.size, places.size)

  <svg class="lines" viewBox="0 0 2 {@rows * 2}" preserveAspectRatio="none" aria-hidden="true">
    for i, writer in writers {
      for j, place in places key j {
        if not writer.remaining().has(place.kind) { continue }
        (from, to) = (middle(i, writers.size, @rows), middle(j, places.size, @rows))
        <path
          class={if place.holder == writer.position { "counts" } else { "fits" }}
          d="M0 {from} C1 {from} 1 {to} 2 {to}"
        />
      }
    }
  </svg>
}

// How far down the middle of an item is, in a column of `count` that's centered in `rows`.
fn middle(index: Int, count: Int, rows: Int) -> Int { rows - count + 2 * index + 1 }
