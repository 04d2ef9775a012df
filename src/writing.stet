// An author's draft, and handing it in as the routine's next version.
import calls { Edit, Seen }
import server/backend { Tx, User }
import server/private_rows { Private }
import ../share/marks { Mark }
import ../share/wording { Note, Step, Wording }
import ./access
import ./account { name_of }
import ./flag_reports { Concern }
import ./flags
import ./progress
import ./state { Routine, State, Version }
import ./take_outs { Notice }

// With enough of them, a routine's record would be too big to open.
const max_versions = 50

// A place where a tester needed help. `step` is as it was worded for them.
pub data Snag { step: Step, tester: Text, note: Note }

// What the author has in front of them as they write version `number`.
pub data Desk {
  title: Text,
  brief: Text,
  number: Int,
  wording: Wording,
  snags: List<Snag>,
  take_outs: List<Notice>,
  warnings: List<Concern>,
}

export query desk(user: User, db: State, id: Text) -> Desk {
  routine = access.routine_to_write(db, user, id)
  Desk {
    title: routine.details.title,
    brief: routine.details.brief,
    number: progress.latest_version(db, id) + 1,
    wording: current_draft(db, user, id),
    snags: latest_snags(db, user, id),
    take_outs: take_outs.unanswered(db, id),
    warnings: flag_reports.concerns(db, user, flags.standing(db, id)),
  }
}

// A revision starts from the last version, and a first draft from one blank step.
fn current_draft(db: State, user: User, id: Str) -> Wording {
  if access.draft(db, user, id) is some(saved) { return saved }
  latest_wording(db, user, id) else Wording { steps: [Step { id: 0 }] }
}

fn latest_wording(db: State, user: User, id: Str) -> Wording? {
  access.wording(db, user, id, progress.latest_version(db, id))
}

// Where testers got stuck, in the confirmed trials of the latest version.
fn latest_snags(db: State, user: User, id: Str) -> List<Snag> {
  tested = latest_wording(db, user, id) else return []
  latest = progress.latest_version(db, id)
  marks_by_tester = progress.trials(db, id)
    .filter(((_, trial)) => trial.version == latest and trial.status is :confirmed)
    .map(((tester_id, trial)) => (name_of(db, tester_id), trial.marks))
  snags_in(tested, marks_by_tester)
}

fn snags_in(tested: Wording, marks_by_tester: [(Text, List<Mark>)]) -> List<Snag> {
  var snags = List<Snag>()
  for (tester, marks) in marks_by_tester {
    for index, mark in marks {
      :needed_help(note) = mark else continue
      snags.push(Snag { step: tested.steps[index], tester, note })
    }
  }

  snags
}

// allow(mass-assignment): the author sets all of a Wording.
export mutation save(user: User, edit db: State, id: Text, change: Edit<Wording>) -> Wording {
  _ = access.routine_to_write(db, user, id)
  typed = change.over(current_draft(db, user, id))
  if not typed.has_distinct_ids() { fail calls.invalid("Two of those steps have the same id.") }
  db.drafts.put(id, Private(user.id, typed))
  typed
}

// The saved draft, exactly as it would be handed in.
pub data Proposal { id: Text, number: Int, title: Text, wording: Wording }

// `obstacle` says why it can't be handed in yet.
pub data Review { proposal: Proposal, previous: Wording?, obstacle: Text? }

export query review(user: User, db: State, id: Text) -> Review {
  review_of(db, user, id, access.routine_to_write(db, user, id))
}

fn review_of(db: State, user: User, id: Str, routine: Routine) -> Review {
  proposal = Proposal {
    id,
    number: progress.latest_version(db, id) + 1,
    title: routine.details.title,
    wording: current_draft(db, user, id).tidied(),
  }

  previous = latest_wording(db, user, id)
  Review { obstacle: obstacle_to(db, proposal, previous), proposal, previous }
}

fn obstacle_to(db: State, proposal: Proposal, previous: Wording?) -> Text? {
  if proposal.number > max_versions {
    return "A routine can have up to {max_versions} versions. Your draft is kept. A senior can retire this routine and assign it anew."
  }

  steps = proposal.wording.steps
  if steps.is_empty() { return "Write at least one step first." }
  if steps.find_where(step => step.text.is_empty()) is some(index) {
    return "Step {index + 1} has a caution, but doesn't say what to do."
  }

  // Testers are scarce, so one isn't spent on words that have already been replaced.
  last = proposal.number - 1
  if progress.open_trial(db, proposal.id) is not none {
    return "Version {last} is in a trial. You can hand this in when that's over."
  }

  has_same_title = db.versions.get((proposal.id, last))?.title == proposal.title
  if has_same_title and previous is some(earlier) and earlier.has_same_text_as(proposal.wording) {
    return "Nothing has changed since version {last}."
  }

  none
}

// allow(mass-assignment): what was seen is only compared.
export mutation hand_in(
  user: User,
  edit db: State,
  edit tx: Tx,
  seen: Seen<Proposal>,
  change_note: Note = "",
) {
  // What's tested is what the author read through.
  claim if succeeds {
    db.versions.row((seen.value.id, seen.value.number)) is some(saved)
      and saved.says(seen.value.wording)
      and saved.title == seen.value.title
  }

  id = seen.value.id
  routine = access.routine_to_write(db, user, id)
  Review { proposal, obstacle, .. } = review_of(db, user, id, routine)
  seen.check_unchanged(proposal)
  if obstacle is some(reason) { fail calls.invalid(reason) }

  version = Version {
    title: routine.details.title,
    wording: Private(user.id, proposal.wording),
    step_count: proposal.wording.steps.size,
    change_note,
    handed_in_at: tx.now,
  }

  db.versions.insert((id, proposal.number), version)
  db.drafts.remove(id)
}
