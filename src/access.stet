// Who may see and do what. Queries and mutations get their rows from these functions, and don't
// test the user themselves. One that takes `Staff` is only for commissioners and admins.
import calls
import server/backend { Staff, User }
import server/private_rows
import ../share/plan { Plan }
import ./roles { Role }
import ./state { Exercise, Proposal, State }

pub fn is_commissioner(user: User) -> Bool { user.role >= Role.commissioner.rank() }

// ## Exercises

fn may_see(user: User, exercise: Exercise) -> Bool {
  exercise.stage != :setup or is_commissioner(user)
}

// The exercises that this user may see, newest first, with their ids.
pub fn exercises(db: State, user: User) -> List<(Text, Exercise)> {
  db.exercises.all().reversed().to_list().filter(((_, saved)) => may_see(user, saved))
}

const no_such_exercise = "There's no such exercise."

pub fn exercise(db: State, user: User, id: Str) -> Exercise {
  if db.exercises.get(id) is some(saved) and may_see(user, saved) { return saved }
  fail calls.not_found(no_such_exercise)
}

pub fn exercise_to_manage(db: State, _: Staff, id: Str) -> Exercise {
  db.exercises.get(id) else fail calls.not_found(no_such_exercise)
}

pub fn exercise_to_set_up(db: State, staff: Staff, id: Str) -> Exercise {
  saved = exercise_to_manage(db, staff, id)
  if saved.stage != :setup {
    fail calls.invalid(
      "This exercise has been opened to residents, so its map has to stay as it is."
    )
  }

  saved
}

fn check_opened(saved: Exercise) {
  if saved.stage == :setup { fail calls.invalid("This exercise hasn't been opened yet.") }
}

pub fn exercise_to_close(db: State, staff: Staff, id: Str) -> Exercise {
  saved = exercise_to_manage(db, staff, id)
  check_opened(saved)
  saved
}

pub fn exercise_to_correct(db: State, staff: Staff, id: Str, now: Moment) -> Exercise {
  saved = exercise_to_manage(db, staff, id)
  check_opened(saved)
  if not saved.takes_proposals(now) {
    fail calls.invalid("This exercise has closed, so it can't be corrected until it's reopened.")
  }

  saved
}

pub fn exercise_to_draw(db: State, user: User, id: Str) -> Exercise {
  saved = exercise(db, user, id)
  check_opened(saved)
  saved
}

pub fn exercise_taking_proposals(db: State, user: User, id: Str, now: Moment) -> Exercise {
  saved = exercise_to_draw(db, user, id)
  if not saved.takes_proposals(now) {
    fail calls.invalid("This exercise has closed, so proposals can't be submitted or withdrawn.")
  }

  saved
}

// ## Drafts

// The name is that of the saved row's owner, by which the access test can trace a stray draft.
pub data AuthoredDraft { author: Text? = none, plan: Plan = Plan {} }

// This is the only way into a draft, as main.stet claims. One that hasn't been begun is empty.
pub fn own_draft(db: State, user: User, id: Str) -> AuthoredDraft {
  claim before private_rows.read_as(owner) { owner == user.id }

  stored = db.drafts.get((id, user.id)) else return AuthoredDraft {}
  draft =
    stored.read(private_rows.read_as(user.id)) else panic("a draft is saved under its owner's id")
  AuthoredDraft { author: db.names.get(stored.owner), plan: draft.plan }
}

// ## Proposals

pub fn check_may_submit(user: User) {
  if is_commissioner(user) {
    fail calls.forbidden("Commissioners can't submit proposals.")
  }
}

pub fn own_proposal(db: State, user: User, id: Str) -> Proposal? { db.proposals.get((id, user.id)) }

// An exercise's proposals, with their authors' ids.
pub fn proposals(db: State, _: Staff, id: Str) -> List<(Text, Proposal)> {
  claim result.all_distinct(row => row.0)
  claim every (author_id, proposal) in result { db.proposals.row((id, author_id)) == proposal }
  claim every author_id: Text {
    db.proposals.row((id, author_id)) is none or result.any(row => row.0 == author_id)
  }

  rows = db.proposals.all().under(id).to_list()
  prove rows.all(row => row.0.0 == id)

  rows.map(((key, proposal)) => (key.1, proposal))
}

pub fn proposal_by(db: State, _: Staff, id: Str, author_id: Str) -> Proposal? {
  db.proposals.get((id, author_id))
}
