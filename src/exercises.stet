// The exercises that a commission runs, from their creation until they're closed.
import calls { Edit, Seen }
import server/backend { Now, Staff, Tx, User }
import ../share/correction { Correction }
import ../share/limits { Limits }
import ../share/readiness
import ../share/town { Town }
import ./access
import ./sample_town
import ./state { State }

pub type Title = state.Title
pub type Details = state.Details
pub type Stage = state.Stage

// An exercise as the page shows it. Once its deadline has passed, its stage is `closed`.
pub data Exercise {
  key id: Text,
  details: Details,
  stage: Stage,
  town: Town,
  corrections: List<Correction>,
}

fn shown(id: Str, saved: state.Exercise, now: Moment) -> Exercise {
  is_over = saved.stage == :open and not saved.takes_proposals(now)
  stage: Stage = if is_over { :closed } else { saved.stage }
  Exercise { id, details: saved.details, stage, town: saved.town, corrections: saved.corrections }
}

// How far the user has got with an exercise.
pub type Progress = not_begun | drafting | submitted

pub data Listed { exercise: Exercise, progress: Progress }

export query list(user: User, db: State, now: Now) -> List<Listed> {
  access.exercises(db, user).map(((id, saved)) => Listed {
    exercise: shown(id, saved, now),
    progress: progress(db, user, id),
  })
}

fn progress(db: State, user: User, id: Str) -> Progress {
  if access.own_proposal(db, user, id) is not none { return :submitted }
  if access.own_draft(db, user, id).plan.districts.is_empty() { :not_begun } else { :drafting }
}

export query get(user: User, db: State, now: Now, id: Text) -> Exercise {
  shown(id, access.exercise(db, user, id), now)
}

export query get_to_manage(staff: Staff, db: State, now: Now, id: Text) -> Exercise {
  shown(id, access.exercise_to_manage(db, staff, id), now)
}

export mutation create(
  _: Staff,
  edit db: State,
  edit tx: Tx,
  title: Title,
  limits: Limits,
) -> Text {
  id = tx.new_id()
  db.exercises.insert(id, state.Exercise { details: Details { title }, town: Town { limits } })
  id
}

export mutation add_sample(_: Staff, edit db: State, edit tx: Tx) -> Text {
  details = Details { title: sample_town.title, guidance: sample_town.guidance }
  id = tx.new_id()
  db.exercises.insert(id, state.Exercise {
    details,
    town: sample_town.alder_bay(),
    is_arranged_by_hand: true,
  })

  id
}

// The copy is in setup, so this is how a map that has been opened is redrawn or used again.
export mutation duplicate(staff: Staff, edit db: State, edit tx: Tx, id: Text) -> Text {
  original = access.exercise_to_manage(db, staff, id)
  title = Title.of("{original.details.title} (copy)") else original.details.title
  details = Details { title, guidance: original.details.guidance }
  copy_id = tx.new_id()
  db.exercises.insert(copy_id, state.Exercise {
    ..original,
    details,
    stage: :setup,
    corrections: [],
  })

  copy_id
}

export mutation describe(
  staff: Staff,
  edit db: State,
  edit tx: Tx,
  id: Text,
  details: Edit<Details>,
) -> Details {
  var exercise = access.exercise_to_manage(db, staff, id)
  edited = details.over(exercise.details)
  if edited.deadline != exercise.details.deadline and edited.is_past_deadline(tx.now) {
    fail calls.invalid("Choose a time that's still to come.", field: "deadline")
  }

  exercise.details = edited
  db.exercises.put(id, exercise)
  edited
}

// Opening fixes all but the populations, so the map has to be the one that was on the screen.
export mutation open(staff: Staff, edit db: State, edit tx: Tx, id: Text, seen: Seen<Town>) {
  var exercise = access.exercise_to_manage(db, staff, id)
  seen.check_unchanged(exercise.town)
  if readiness.obstacles(exercise.town).first() is some(obstacle) { fail calls.invalid(obstacle) }
  if exercise.details.is_past_deadline(tx.now) {
    fail calls.invalid("The deadline has passed. Change it or clear it first.")
  }

  exercise.stage = :open
  db.exercises.put(id, exercise)
}

export mutation close(staff: Staff, edit db: State, id: Text) {
  var exercise = access.exercise_to_close(db, staff, id)
  exercise.stage = :closed
  db.exercises.put(id, exercise)
}

export mutation delete(staff: Staff, edit db: State, id: Text, seen: Seen<Town>) {
  seen.check_unchanged(access.exercise_to_set_up(db, staff, id).town)
  db.exercises.remove(id)
}
