// The procedures that have passed, which the whole crew may read.
import calls
import server/backend { User }
import ../share/assignment { Area }
import ../share/wording { Wording }
import ./access
import ./account { name_of }
import ./flags
import ./invariants { is_valid }
import ./state { State }
import ./warnings { Warning }

pub data Entry {
  key id: Text,
  title: Text,
  area: Area,
  version: Int,
  wording: Wording,
  author: Text,
  tester: Text,
  senior: Text,
  passed_at: Moment,
  flagged_steps: List<Int>,
  warnings: List<Warning>,
}

spec fn is_listed(db: State, id: Str) -> Bool {
  db.handbook.row(id) is not none and db.routines.row(id)?.is_retired == false
}

// What a reader takes for granted: someone other than the author followed these very words without
// help, the senior who is named confirmed it, and no warning has been left off.
spec fn can_be_relied_on(db: State, shown: Entry) -> Bool {
  db.handbook.row(shown.id) is some(pass)
    and db.versions.row((shown.id, shown.version)) is some(version)
    and db.trials.row((shown.id, pass.tester_id)) is some(trial)
    and trial.closing is some(closing)
    and version.says(shown.wording)
    and shown.title == version.title
    and trial.version == shown.version
    and trial.status is :confirmed
    and not trial.marks.is_empty()
    and trial.marks.all(mark => mark is :clear)
    and pass.tester_id != version.author_id()
    and shown.author == name_of(db, version.author_id())
    and shown.tester == name_of(db, pass.tester_id)
    and shown.senior == name_of(db, closing.senior_id)
    and shown.passed_at == closing.at
    and warnings.are_right_for_page(db, shown.id, shown.version, shown.warnings)
}

// Gives them chapter by chapter, in the order of their titles.
export query entries(user: User, db: State) -> List<Entry> {
  claim succeeds
  claim if is_valid(db) and succeeds {
    every shown in result { can_be_relied_on(db, shown) }
  }

  claim if succeeds {
    every id: Text { is_listed(db, id) == result.any(it => it.id == id) }
  }

  found = db.handbook.all().keys().map(id => find_entry(db, user, id))
  prove every id: Text {
    if is_listed(db, id) { found.any(it => it?.id == id) }
  }

  found.filter_map(it => it).sorted_by(it => (Int(it.area), it.title.lower_ascii()))
}

export query entry(user: User, db: State, id: Text) -> Entry {
  claim succeeds == is_listed(db, id)
  claim if is_valid(db) and succeeds { result.id == id and can_be_relied_on(db, result) }

  find_entry(db, user, id) else fail calls.not_found("That procedure isn't in the handbook.")
}

fn find_entry(db: State, user: User, id: Str) -> Entry? {
  claim (result is not none) == is_listed(db, id)
  claim if result is some(shown) {
    shown.id == id and (not is_valid(db) or can_be_relied_on(db, shown))
  }

  (routine, pass) = try access.published(db, id)
  version = db.version_at(id, pass.version)
  closing = db.trials.get((id, pass.tester_id))?.closing else panic("a pass has a confirmed trial")
  Entry {
    id,
    title: version.title,
    area: routine.details.area,
    version: pass.version,
    wording: access.wording(db, user, id, pass.version)
      else panic("anyone may read what's published"),
    author: name_of(db, version.author_id()),
    tester: name_of(db, pass.tester_id),
    senior: name_of(db, closing.senior_id),
    passed_at: closing.at,
    flagged_steps: flags.flagged_steps(db, id, pass.version, version.step_count),
    warnings: warnings.for_page(db, id, pass.version),
  }
}
