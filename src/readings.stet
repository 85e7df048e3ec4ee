// Who in the office has read each file, as it now stands.
import ./account
import ./state { State }

pub fn reader_names(db: State, file_id: Str) -> List<Text> {
  db.readings.all().under(file_id).keys().map(((_, reader_id)) => account.name_of(db, reader_id))
}

// A new or revised statement makes the file unread again, so that nobody misses it.
pub fn clear(edit db: State, file_id: Str) {
  claim every key: (Text, Text) {
    db.readings.row(key) == if key.0 == file_id { none } else { (old db).readings.row(key) }
  }

  _ = db.readings.remove_range(:under(file_id))
}
