// The apprentices, who are the only people that can be asked to write or to test.
import server/backend { Staff }
import server/members { Member, Members }
import ./account { name_of }
import ./roles
import ./state { database, State }

pub data Apprentice { key id: Text, name: Text }

// Someone who has been invited counts already, so that their work is waiting when they sign in.
pub fn is_active(member: Member?) -> Bool {
  member is some(person) and roles.with_rank(person.role) is :apprentice and not person.disabled
}

// The active apprentices, in the order of their names.
pub fn active(db: State, everyone: Members) -> List<Apprentice> {
  everyone.list().items
    .filter(member => is_active(member))
    .map(member => Apprentice { id: member.id, name: name_of(db, member.id) })
    .sorted_by(apprentice => apprentice.name.lower_ascii())
}

export query list(_: Staff) -> List<Apprentice> { active(database.state(), database.members()) }
