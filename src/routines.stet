// The routines that seniors have assigned.
import calls
import fields
import time
import unicode
import server/backend { Now, Staff, Tx, User }
import ../share/assignment { Area, Details }
import ../share/stage { Stage }
import ../share/wording { as_read }
import ./access
import ./account { name_of }
import ./apprentices
import ./progress
import ./state { Routine, State }
import ./village

pub data Summary {
  key id: Text,
  title: Text,
  area: Area,
  author: Text,
  stage: Stage,
  latest_version: Int,
  due: time.Date?,
  is_overdue: Bool,
}

pub Summary is fields.Fields

pub fn summarize(db: State, now: Moment, id: Str, routine: Routine) -> Summary {
  due = progress.due_date(db, id, routine)
  Summary {
    id,
    title: routine.details.title,
    area: routine.details.area,
    author: name_of(db, routine.author_id),
    stage: progress.stage_of(db, id),
    latest_version: progress.latest_version(db, id),
    due,
    is_overdue: is_past(due, now),
  }
}

fn is_past(date: time.Date?, now: Moment) -> Bool { date is some(day) and day < village.today(now) }

export query list(user: User, db: State, now: Now) -> List<Summary> {
  access.routines(db, user).map(((id, routine)) => summarize(db, now, id, routine))
}

// Returns the new routine's id.
export mutation assign(
  _: Staff,
  edit db: State,
  edit tx: Tx,
  details: Details,
  author_id: Text,
) -> Text {
  id = tx.new_id()
  check_title(db, id, details.title)
  check_due(details.due, tx.now)
  check_author(db, tx, id, author_id)
  db.routines.insert(id, Routine {
    details,
    author_id,
    assigned_by: tx.user_id,
    assigned_at: tx.now,
  })

  id
}

// With two routines of one name, the crew couldn't tell which to follow.
pub fn check_title(db: State, id: Str, title: Str) {
  others = db.routines.all().keys().filter(other_id => other_id != id)
  taken = others.flat_map(other_id => titles_in_use(db, other_id))
  wanted = unicode.name_key(as_read(title))
  if taken.any(other => unicode.name_key(as_read(other)) == wanted) {
    fail calls.invalid("Another routine already has that name.", field: "title")
  }
}

// A routine that has been renamed can still be in the handbook, or get there, under an old title.
pub fn titles_in_use(db: State, id: Str) -> List<Text> {
  routine = db.routines.get(id) else return []
  if routine.is_retired { return [] }
  var titles: List<Text> = [routine.details.title]
  latest = progress.latest_version(db, id)
  for number in [latest, db.handbook.get(id)?.version else latest] {
    if db.versions.get((id, number)) is some(version) { titles.push(version.title) }
  }

  titles
}

pub fn check_due(due: time.Date?, now: Moment) {
  if is_past(due, now) {
    fail calls.invalid("That date has already passed.", field: "due")
  }
}

pub fn check_author(db: State, tx: Tx, id: Str, author_id: Str) {
  if not apprentices.is_active(tx.members.get(author_id)) {
    fail calls.invalid("Choose one of the apprentices.", field: "author_id")
  }

  if db.trials.get((id, author_id))?.status.is_open == true {
    fail calls.invalid("They're testing this routine, so they can't write it.", field: "author_id")
  }
}
