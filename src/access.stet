// Who may see and do what. Queries and mutations get their rows from these functions, and don't
// test the user themselves. One that takes `Staff` is only for commissioners and admins.
import server/backend { User }
import ./roles { Role }
import ./state { Exercise, State }

pub fn is_commissioner(user: User) -> Bool { user.role >= Role.commissioner.rank() }

fn may_see(user: User, exercise: Exercise) -> Bool {
  exercise.stage != :setup or is_commissioner(user)
}

// The exercises that this user may see, newest first, with their ids.
pub fn exercises(db: State, user: User) -> List<(Text, Exercise)> {
  db.exercises.all().reversed().to_list().filter(((_, saved)) => may_see(user, saved))
}
