// The exercises that a commission runs.
import server/backend { Staff, Tx, User }
import ../share/limits { Limits }
import ./access
import ./state { Exercise, State }

pub type Title = state.Title
pub type Stage = state.Stage

pub data Listed { key id: Text, title: Text, stage: Stage, limits: Limits }

export query list(user: User, db: State) -> List<Listed> {
  access.exercises(db, user).map(((id, exercise)) => Listed {
    id,
    title: exercise.title,
    stage: exercise.stage,
    limits: exercise.limits,
  })
}

export mutation create(
  _: Staff,
  edit db: State,
  edit tx: Tx,
  title: Title,
  limits: Limits,
) -> Text {
  id = tx.new_id()
  db.exercises.insert(id, Exercise { title, limits })
  id
}
