// The apprentices, who are the only people that can be asked to write or to test.
import fields
import server/backend { Staff }
import server/members { Member, Members }
import ./account { name_of }
import ./progress
import ./roles
import ./state { database, State }

pub data Apprentice { key id: Text, name: Text }

// Someone who has been invited counts already, so that their work is waiting when they sign in.
pub fn is_active(member: Member?) -> Bool {
  member is some(person) and roles.with_rank(person.role) is :apprentice and not person.disabled
}

// The active apprentices, in the order of their names.
pub fn active(db: State, everyone: Members) -> List<Apprentice> {
  everyone.list().items
    .filter(member => is_active(member))
    .map(member => Apprentice { id: member.id, name: name_of(db, member.id) })
    .sorted_by(apprentice => apprentice.name.lower_ascii())
}

export query list(_: Staff) -> List<Apprentice> { active(database.state(), database.members()) }

pub data PassedRoutine { key id: Text, title: Text }

// How an apprentice is getting on. `tested` counts their confirmed trials of other people's
// routines.
pub data Figures {
  id: Text,
  name: Text,
  in_progress: Int = 0,
  tested: Int = 0,
  passed: List<PassedRoutine> = [],
}

pub Figures is fields.Fields

// An export's name is its address, so renaming this one would change what callers have to send.
export query standings(_: Staff) -> List<Figures> {
  db = database.state()
  active(db, database.members()).map(apprentice => figures_of(db, apprentice))
}

fn figures_of(db: State, apprentice: Apprentice) -> Figures {
  var figures = Figures { id: apprentice.id, name: apprentice.name }
  for (id, routine) in db.routines.all().to_list() {
    if routine.author_id == apprentice.id and progress.stage_of(db, id) is not :passed | :retired {
      figures.in_progress += 1
    }

    if db.trials.get((id, apprentice.id))?.status == :confirmed { figures.tested += 1 }
    if wrote_a_pass(db, id, apprentice.id) {
      figures.passed.push(PassedRoutine { id, title: routine.details.title })
    }
  }

  figures
}

// A pass is theirs for good, even if the routine is later retired or given to someone else.
fn wrote_a_pass(db: State, id: Str, author_id: Str) -> Bool {
  progress.passes_of(db, id).any(it => db.version_at(id, it.version).author_id() == author_id)
}
