// The routines that seniors have assigned.
import server/backend { User }
import ../share/assignment { Details }
import ./access
import ./account { name_of }
import ./state { State }

pub data Summary { key id: Text, details: Details, author: Text }

export query list(user: User, db: State) -> List<Summary> {
  access.routines(db, user).map(((id, routine)) => Summary {
    id,
    details: routine.details,
    author: name_of(db, routine.author_id),
  })
}
