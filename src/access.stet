// Who may see and do what. Queries and mutations get their rows from these functions, and don't
// test the user themselves.
import server/backend { User }
import ./roles
import ./state { Routine, State }

fn may_follow(user: User, routine: Routine) -> Bool {
  roles.is_senior(user.role) or routine.author_id == user.id
}

// The routines whose whole record the user may see, with their ids, oldest first.
pub fn routines(db: State, user: User) -> List<(Text, Routine)> {
  db.routines.all().to_list().filter(((_, routine)) => may_follow(user, routine))
}
