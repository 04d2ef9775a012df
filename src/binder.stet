// The pages to pull from the paper binder: those that have passed and aren't in the handbook now.
// This is worked out from the rows, and never saved.
import unicode
import server/backend { User }
import ../share/wording { as_read }
import ./access
import ./progress
import ./state { State }
import ./take_outs { Notice }

// Only the routine's author and the seniors get a take-out's notice.
pub type Departure = taken_out(notice: Notice?) | replaced(by: Int) | retired

// A routine's page in the handbook now, to print in place of an old one.
pub data Current { version: Int, title: Text }

// `id` is the routine's.
pub data Line {
  id: Text,
  version: Int,
  title: Text,
  passed_at: Moment,
  departure: Departure,
  current: Current?,
}

export query pages_to_pull(user: User, db: State) -> List<Line> {
  lines = db.routines.all().keys().map(id => lines_of(db, user, id)).flat_map(it => it)
  lines.sorted_by(it => (unicode.name_key(as_read(it.title)), -it.passed_at.ms()))
}

data Passed { version: Int, at: Moment }

fn lines_of(db: State, user: User, id: Str) -> List<Line> {
  passes = db.trials.all().under(id).to_list().filter_map(((_, trial)) => {
    if not trial.is_pass() { return none }
    Passed { version: trial.version, at: trial.closing?.at else panic("a pass is confirmed") }
  })

  List
    .filled_by(progress.latest_version(db, id), index => line(db, user, id, index + 1, passes))
    .filter_map(it => it)
}

fn line(db: State, user: User, id: Str, number: Int, passes: [Passed]) -> Line? {
  // An earlier release let a version pass again after a take-out.
  pass = try passes.filter(it => it.version == number).max_by(it => it.at)
  published = access.published(db, id)?.1.version
  if published == number { return none }

  next = passes.filter(it => it.version > number).min_by(it => it.version)
  departure: Departure = if take_outs.notice(db, id, number) is some(notice) {
    :taken_out(if access.may_see_record(db, user, id) { notice } else { none })
  } else if next is some(later) {
    :replaced(later.version)
  } else if db.handbook.get(id)?.version == number {
    :retired
  } else {
    :taken_out(none)  // An earlier release saved nothing about its take-outs.
  }

  Line {
    id,
    version: number,
    title: title_of(db, id, number),
    passed_at: pass.at,
    departure,
    current: published.map(version => Current { version, title: title_of(db, id, version) }),
  }
}

fn title_of(db: State, id: Str, number: Int) -> Text {
  db.versions.get((id, number))?.title else panic("a version is never removed")
}
