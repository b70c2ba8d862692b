// The exercises that a commission runs.
import server/backend { Staff, Tx, User }
import ../share/limits { Limits }
import ../share/town { Town }
import ./access
import ./state { Exercise, State }

pub type Title = state.Title
pub type Stage = state.Stage

pub data Listed { key id: Text, title: Text, stage: Stage, town: Town }

export query list(user: User, db: State) -> List<Listed> {
  access.exercises(db, user).map(((id, exercise)) => Listed {
    id,
    title: exercise.title,
    stage: exercise.stage,
    town: exercise.town,
  })
}

export query town_of(user: User, db: State, id: Text) -> Town { access.exercise(db, user, id).town }

export mutation create(
  _: Staff,
  edit db: State,
  edit tx: Tx,
  title: Title,
  limits: Limits,
) -> Text {
  id = tx.new_id()
  db.exercises.insert(id, Exercise { title, town: Town { limits } })
  id
}
