// The procedures that have passed, which the whole crew may read.
import calls
import server/backend { User }
import ../share/assignment { Area }
import ../share/wording { Wording }
import ./access
import ./account { name_of }
import ./state { State }

pub data Entry {
  key id: Text,
  title: Text,
  area: Area,
  version: Int,
  wording: Wording,
  author: Text,
  tester: Text,
  senior: Text,
  passed_at: Moment,
}

// Gives them chapter by chapter, in the order of their titles.
export query entries(user: User, db: State) -> List<Entry> {
  listed = db.handbook.all().keys().filter_map(id => find_entry(db, user, id))
  listed.sorted_by(it => (Int(it.area), it.title.lower_ascii()))
}

export query entry(user: User, db: State, id: Text) -> Entry {
  find_entry(db, user, id) else fail calls.not_found("That procedure isn't in the handbook.")
}

fn find_entry(db: State, user: User, id: Str) -> Entry? {
  (routine, pass) = try access.published(db, id)
  version = db.versions.get((id, pass.version)) else panic("a version is never removed")
  closing = db.trials.get((id, pass.tester_id))?.closing else panic("a pass has a confirmed trial")
  Entry {
    id,
    title: version.title,
    area: routine.details.area,
    version: pass.version,
    wording: access.wording(db, user, id, pass.version)
      else panic("anyone may read what's published"),
    author: name_of(db, version.author_id()),
    tester: name_of(db, pass.tester_id),
    senior: name_of(db, closing.senior_id),
    passed_at: closing.at,
  }
}
