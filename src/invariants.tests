// Each test spoils a valid State in one way. The checks are proved equal to `is_valid`, so these
// would notice if that were weakened.
import server/private_rows { Private }
import ../share/marks { Status }
import ../share/wording { Wording }
import ./crew { stuck }
import ./rows { blank, routine_by, trial, version_by }
import ./state { Pass, Routine }

// Di wrote version 1, which Bo passed. Ann wrote version 2, which Cy is testing, and has a draft.
fn with_edit(make_edit: fn(edit State)) -> State {
  var db = State {}
  db.routines.insert("r", routine_by("ann", past_authors: ["di"]))
  db.drafts.insert("r", Private("ann", Wording {}))
  db.versions.insert(("r", 1), version_by("di"))
  db.versions.insert(("r", 2), version_by("ann"))
  db.trials.insert(("r", "bo"), trial(:confirmed))
  db.trials.insert(("r", "cy"), trial(:under_way, version: 2))
  db.handbook.insert("r", Pass { version: 1, tester_id: "bo" })
  make_edit(edit db)
  db
}

test "two routines may each be in a trial, with the same tester" {
  db = with_edit(db => {
    db.routines.insert("r2", routine_by("bo"))
    db.versions.insert(("r2", 1), version_by("bo"))
    db.trials.insert(("r2", each("ann", "cy")), trial(:arranged, marks: blank))
  })

  expect drafts_fit(db) and versions_fit(db) and trials_fit(db)
  expect open_trials_fit(db) and open_trials_are_alone(db) and passes_fit(db)
}

test "a draft is its routine's present author's" {
  (id, writer) = each(("r", "di"), ("r", "bo"), ("missing", "ann"))
  expect not drafts_fit(with_edit(db => db.drafts.put(id, Private(writer, Wording {}))))
}

test "a version has its number, a step and one of its routine's authors" {
  (key, version) = each(
    (("r", 0), version_by("ann")),
    (("r", 4), version_by("ann")),
    (("r", 3), version_by("ann", step_count: 0)),
    (("r", 3), version_by("bo")),
    (("missing", 1), version_by("ann")),
  )
  expect not versions_fit(with_edit(db => db.versions.put(key, version)))
}

test "a trial has a mark for each step of a version that someone else wrote" {
  (tester_id, closed) = each(
    ("ed", trial(:confirmed, version: 3)),
    ("ed", trial(:confirmed, marks: [:clear])),
    ("di", trial(:confirmed)),
  )
  expect not trials_fit(with_edit(db => db.trials.put(("r", tester_id), closed)))
}

test "an open trial is of the latest version of someone else's routine, which is in use" {
  expect not open_trials_fit(with_edit(db => db.versions.put(("r", 3), version_by("ann"))))
  changed = each(
    Routine { ..routine_by("ann"), is_retired: true },
    routine_by("cy"),
    routine_by("ann", past_authors: ["cy"]),
  )
  expect not open_trials_fit(with_edit(db => db.routines.put("r", changed)))
}

test "a routine has one open trial" {
  second = trial(each(Status.arranged, Status.under_way, Status.handed_in), version: 2)
  expect not open_trials_are_alone(with_edit(db => db.trials.put(("r", each("al", "ed")), second)))
}

test "what's in the handbook has a confirmed trial in which every step was clear" {
  spoiled = each(
    trial(:confirmed, marks: stuck),
    trial(:confirmed, marks: []),
    trial(:confirmed, version: 2),
    trial(:handed_in),
    trial(:set_aside),
  )
  expect not passes_fit(with_edit(db => db.trials.put(("r", "bo"), spoiled)))
  expect not passes_fit(with_edit(db => db.trials.remove(("r", "bo"))))
}
