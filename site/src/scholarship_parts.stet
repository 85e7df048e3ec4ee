// The pieces of a scholarship that several screens show.
import icons { Icon }
import locale
import time
import ../../src/scholarships { ShownScholarship }

pub view ScholarshipCard(scholarship: ShownScholarship, children: view()) {
  <li class="card stack scholarship">
    <div>
      <h3>{scholarship.terms.title}</h3>
      <Deadline scholarship={scholarship}/>
    </div>
    <p class="written">{scholarship.terms.summary}</p>
    <ul class="kinds" aria-label="References required">
      for kind in scholarship.terms.kinds key kind.name {
        <li class="badge">
          {kind.name} if kind.count > 1 { " × {kind.count}" }
        </li>
      }
    </ul>
    <footer class="row">children()</footer>
  </li>
}

pub view Deadline(scholarship: ShownScholarship) {
  var now = Clock.now()
  live today = locale.local_date(@now) else time.date(@now)
  live days_left = time.days_between(@today, scholarship.terms.deadline)
  live date = locale.date(scholarship.terms.deadline)

  task keep_time {
    loop {
      await sleep(10m)
      @now = Clock.now()
    }
  }

  <span class="deadline" class.warning={scholarship.is_open and @days_left <= 7}>
    <Icon name={icons.calendar}/>
    if not scholarship.is_open {
      "Closed {@date}"
    } else if @days_left <= 0 {
      "Due {@date} · last day"
    } else {
      "Due {@date} · {@days_left.with_noun("day", "days")} left"
    }
  </span>
}
