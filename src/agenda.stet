// What's waiting for the person who is signed in.
import time
import server/backend { Now, User }
import server/members { Members }
import ../share/stage { Stage }
import ./access
import ./flag_reports { FlagReport }
import ./flags
import ./progress
import ./routines { Summary, summarize }
import ./state { database, Routine, State }
import ./trials { Report }

pub type Duty = confirm | supervise | arrange | decide | reassign | revise | write | chase

// `trial` is the routine's open one. `flags` counts those that wait for this person to decide, and
// the duty is only :decide if the routine needs nothing else of them.
pub data Task { duty: Duty, summary: Summary, trial: Report?, flags: Int }

export query tasks(user: User, now: Now) -> List<Task> {
  tasks_of(database.state(), database.members(), user, now)
}

// Those that keep someone else waiting come first, and then those that are due soonest.
pub fn tasks_of(db: State, everyone: Members, user: User, now: Moment) -> List<Task> {
  access.routines(db, user)
    .map(((id, routine)) => task_for(db, everyone, user, now, id, routine))
    .filter_map(it => it)
    .sorted_by(it => (Int(it.duty), it.summary.due is none, it.summary.due else time.date(now)))
}

fn task_for(
  db: State,
  everyone: Members,
  user: User,
  now: Moment,
  id: Str,
  routine: Routine,
) -> Task? {
  summary = summarize(db, now, id, routine)
  to_decide = if access.may_decide(user, routine) { flags.waiting(db, id).size } else { 0 }
  if access.may_manage(user) and progress.is_stalled(summary.stage, everyone, routine) {
    return Task { duty: :reassign, summary, trial: none, flags: to_decide }
  }

  may_supervise = match progress.open_trial(db, id) {
    some((tester_id, trial)) => access.may_supervise(db, user, id, tester_id, trial)
    none => access.may_arrange(user, routine)
  }

  is_author = access.may_write(user, routine)
  match duty_of(summary.stage, is_author, may_supervise, summary.is_overdue) {
    some(duty) => Task { duty, summary, trial: trials.open_report(db, id), flags: to_decide }
    none if to_decide > 0 => Task { duty: :decide, summary, trial: none, flags: to_decide }
    none => none
  }
}

table duty_of(stage: Stage, is_author: Bool, may_supervise: Bool, is_overdue: Bool) -> Duty? {
  :writing      | true | _    | _    => :write
  :revising     | true | _    | _    => :revise
  :writing      | _    | true | true => :chase
  :needs_tester | _    | true | _    => :arrange
  :in_trial     | _    | true | _    => :supervise
  :to_confirm   | _    | true | _    => :confirm
  _             | _    | _    | _    => none
}

pub data OwnTrial { title: Text, report: Report }

// The trials in which the user is the tester, newest first.
export query own_trials(user: User, db: State) -> List<OwnTrial> {
  own = access.own_trials(db, user).map(((id, trial)) => OwnTrial {
    title: db.version_at(id, trial.version).title,
    report: Report(db, id, user.id, trial),
  })

  own.sorted_by(it => it.report.at).reversed()
}

pub data OwnFlag { title: Text, report: FlagReport }

// The flags that the user has raised, newest first.
export query own_flags(user: User, db: State) -> List<OwnFlag> {
  // Nobody is shown someone else's here.
  claim if succeeds {
    every shown in result {
      db.flags.row((shown.report.id, shown.report.version, shown.report.number))?.flagger_id
        == user.id
    }
  }

  own = access.own_flags(db, user)
    .map(key => OwnFlag { title: db.version_at(key.0, key.1).title, report: FlagReport(db, key) })

  own.sorted_by(it => it.report.at).reversed()
}
