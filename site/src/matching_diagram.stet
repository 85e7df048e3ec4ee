// Draws the statements on one side and the requirements on the other, with a line for each tick.
import icons { Icon }
import ../../src/coverage { Place }
import ../../src/files { ApplicantFile }

// `position` is the one by which a Place knows its holder.
pub data Writer { key position: Int, name: Text, ticks: List<Text> }

pub fn writers_in(file: ApplicantFile) -> List<Writer> {
  var writers = List<Writer>()
  for position, referee in file.referees {
    if referee.status is :answered(answer) {
      writers.push(Writer { position, name: referee.name, ticks: answer.ticks })
    }
  }

  writers
}

// Those who count come in the order of their places, so that no two solid lines cross.
fn arranged(writers: [Writer], places: [Place]) -> List<Writer> {
  writers.sorted_by(writer => {
    places.find_where(place => place.holder == writer.position) else places.size
  })
}

pub view MatchingDiagram(writers: List<Writer>, places: List<Place>) {
  live in_order = arranged(writers, places)

  <figure class="matching">
    <div class="column-name">"Statements"</div>
    <div class="column-name last">"Required"</div>
    <ul class="writers">
      if writers.is_empty() { <li class="vacant"><small>"None has arrived"</small></li> }
      for writer in @in_order {
        is_counted = places.any(place => place.holder == writer.position)
        <li class.counted={is_counted}>
          <Icon name={icons.mail}/>
          <div title="{writer.name}: {writer.ticks.join(", ")}">
            <strong>{writer.name}</strong>
            <small>
              if not is_counted { "Spare · " } {writer.ticks.join(", ")}
            </small>
          </div>
        </li>
      }
    </ul>
    <Lines writers={@in_order} places={places}/>
    <ul class="places">
      for i, place in places key i {
        holder: read Writer? = writers.first_where(writer => place.holder == writer.position)
        <li class={if holder is none { "vacant" } else { "filled" }}>
          <Icon name={if holder is none { icons.circle_dashed } else { icons.circle_check }}/>
          <div title={place.kind}>
            <strong>{place.kind}</strong>
            <small>{holder?.name else "Missing"}</small>
          </div>
        </li>
      }
    </ul>
    if not writers.is_empty() {
      <figcaption><span class="solid">"Counts as"</span><span>"Also fits"</span></figcaption>
    }
  </figure>
}

// The drawing is stretched to fit between the columns, and each of their rows is 2 units high.
view Lines(writers: List<Writer>, places: List<Place>) {
  live rows = max(writers.size, places.size)

  <svg class="lines" viewBox="0 0 2 {@rows * 2}" preserveAspectRatio="none" aria-hidden="true">
    for i, writer in writers {
      for j, place in places key j {
        if not writer.ticks.has(place.kind) { continue }
        (from, to) = (middle(i, writers.size, @rows), middle(j, places.size, @rows))
        <path
          class={if place.holder == writer.position { "counts" } else { "fits" }}
          d="M0 {from} C1 {from} 1 {to} 2 {to}"
        />
      }
    }
  </svg>
}

// How far down the middle of an item is, in a column of `count` that's centered in `rows`.
fn middle(index: Int, count: Int, rows: Int) -> Int { rows - count + 2 * index + 1 }
