// Who may see and do what. Queries and mutations get their rows from these functions, and don't
// test the user themselves. One that takes `Staff` is only for commissioners and admins.
import calls
import server/backend { Staff, User }
import ./roles { Role }
import ./state { Exercise, State }

pub fn is_commissioner(user: User) -> Bool { user.role >= Role.commissioner.rank() }

fn may_see(user: User, exercise: Exercise) -> Bool {
  exercise.stage != :setup or is_commissioner(user)
}

// The exercises that this user may see, newest first, with their ids.
pub fn exercises(db: State, user: User) -> List<(Text, Exercise)> {
  db.exercises.all().reversed().to_list().filter(((_, saved)) => may_see(user, saved))
}

const no_such_exercise = "There's no such exercise."

pub fn exercise(db: State, user: User, id: Str) -> Exercise {
  if db.exercises.get(id) is some(saved) and may_see(user, saved) { return saved }
  fail calls.not_found(no_such_exercise)
}

pub fn exercise_to_manage(db: State, _: Staff, id: Str) -> Exercise {
  db.exercises.get(id) else fail calls.not_found(no_such_exercise)
}

pub fn exercise_to_set_up(db: State, staff: Staff, id: Str) -> Exercise {
  saved = exercise_to_manage(db, staff, id)
  if saved.stage != :setup {
    fail calls.invalid(
      "This exercise has been opened to residents, so its map has to stay as it is."
    )
  }

  saved
}
