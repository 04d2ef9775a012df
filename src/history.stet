// A routine's whole record, for its author and the seniors.
import server/backend { Now, User }
import server/members { Members }
import ../share/assignment { Details }
import ../share/wording { Wording }
import ./access
import ./account { name_of }
import ./apprentices { Apprentice }
import ./flag_reports { FlagReport }
import ./flags
import ./progress { Passed }
import ./routines { Summary }
import ./state { database, State, Trial }
import ./take_outs { Notice }
import ./trials { Report }

// A version that has passed leaves the handbook when a later one passes, or a senior takes it out.
pub type Outcome = undecided | needed_help | passed_earlier | in_handbook

pub data TriedVersion {
  key number: Int,
  title: Text,
  author: Text,
  handed_in_at: Moment,
  change_note: Text,
  wording: Wording,
  outcome: Outcome,
  take_out: Notice?,
  reports: List<Report>,
  flags: List<FlagReport>,  // oldest first
}

pub data Record {
  summary: Summary,
  is_stalled: Bool,  // It waits for an author who has left.
  details: Details,
  assigned_by: Text,
  assigned_at: Moment,
  versions: List<TriedVersion>,  // oldest first
  open_trial: Report?,
  passed_version: Int?,  // It's in the handbook, or will be when a retired routine is brought back.
  may_write: Bool,
  may_manage: Bool,
  may_arrange: Bool,
  may_decide: Bool,
}

export query record(user: User, now: Now, id: Text) -> Record {
  record_of(database.state(), database.members(), user, now, id)
}

pub fn record_of(db: State, everyone: Members, user: User, now: Moment, id: Str) -> Record {
  routine = access.routine(db, user, id)
  latest = progress.latest_version(db, id)
  summary = routines.summarize(db, now, id, routine)
  (tried, passes) = (progress.trials(db, id), progress.passes_of(db, id))
  Record {
    is_stalled: progress.is_stalled(summary.stage, everyone, routine),
    summary,
    details: routine.details,
    assigned_by: name_of(db, routine.assigned_by),
    assigned_at: routine.assigned_at,
    versions: List.filled_by(
      latest,
      index => tried_version(db, user, id, index + 1, tried, passes),
    ),
    open_trial: trials.open_report(db, id),
    passed_version: db.handbook.get(id)?.version,
    may_write: access.may_write(user, routine),
    may_manage: access.may_manage(user),
    may_arrange: access.may_arrange(user, routine)
      and latest > 0
      and progress.obstacle_to_trial(db, id) is none,
    may_decide: access.may_decide(user, routine),
  }
}

fn tried_version(
  db: State,
  user: User,
  id: Str,
  number: Int,
  tried: [(Text, Trial)],
  passes: [Passed],
) -> TriedVersion {
  version = db.version_at(id, number)
  its_trials = tried.filter(((_, trial)) => trial.version == number)
  outcome: Outcome = if access.published(db, id) is some((_, pass)) and pass.version == number {
    :in_handbook
  } else if passes.any(it => it.version == number) {
    :passed_earlier
  } else if its_trials.any(((_, trial)) => trial.status is :confirmed) {
    :needed_help
  } else {
    :undecided
  }

  TriedVersion {
    number,
    title: version.title,
    author: name_of(db, version.author_id()),
    handed_in_at: version.handed_in_at,
    change_note: version.change_note,
    wording: access.wording(db, user, id, number) else panic("they may see the whole routine"),
    outcome,
    take_out: take_outs.notice(db, id, number),
    reports: its_trials.map(((tester_id, trial)) => Report(db, id, tester_id, trial)),
    flags: flags.on_version(db, id, number).map(key => FlagReport(db, key)),
  }
}

// The apprentices who could still test a routine. Only a senior, who picks one, gets their names.
pub data FreshTesters { count: Int, choices: List<Apprentice> }

export query fresh_testers(user: User, id: Text) -> FreshTesters {
  db = database.state()
  routine = access.routine(db, user, id)
  fresh = apprentices.active(db, database.members())
    .filter(it => access.tester_refusal(db, id, routine, it.id) is none)
  FreshTesters { count: fresh.size, choices: if access.may_manage(user) { fresh } else { [] } }
}
