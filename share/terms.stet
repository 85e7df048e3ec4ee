// What the office asks of a scholarship's applicants. A form shows the message after each `where`.
import time
import unicode

pub const max_kinds = 6
pub const max_of_a_kind = 3

pub type Title = Text
  where not it.is_blank() and it.char_count() <= 100, "Enter a title of up to 100 characters."

pub type Summary = Text where it.char_count() <= 1_000, "Keep this to 1,000 characters."

pub type KindName = Text
  where not it.is_blank() and it.char_count() <= 40, "Name the kind, in up to 40 characters."

pub type KindHint = Text where it.char_count() <= 200, "Keep this to 200 characters."
pub type KindCount = Int where 1 <= it <= max_of_a_kind, "Choose from 1 to 3."

// A kind of reference, and how many are required. Requests and ticks refer to it by its name, and
// `id` only tells the rows of the office's form apart.
pub data Kind { key id: Int, name: KindName, hint: KindHint = "", count: KindCount = 1 }

pub type Kinds = List<Kind>
  where 1 <= it.size <= max_kinds and have_different_names(it),
    "List 1 to 6 kinds of reference, each with a different name."

pub fn have_different_names(kinds: [Kind]) -> Bool {
  Set.of(kinds.map(kind => unicode.name_key(kind.name))).size == kinds.size
}

pub data Terms { title: Title, summary: Summary, deadline: time.Date, kinds: Kinds }

// The last place on Earth ends a date 36 hours after it began in UTC. So nobody is turned away
// while their own calendar still shows the deadline.
pub fn is_over(deadline: time.Date, now: Moment) -> Bool { now >= deadline.start_of_day() + 36h }

pub fn Terms.is_open(self, now: Moment) -> Bool { not is_over(@deadline, now) }

pub fn Terms.has_kind(self, name: Str) -> Bool { @kinds.any(kind => kind.name == name) }
