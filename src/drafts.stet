// Each person's own work in progress, which nobody else can see.
import calls { Seen }
import server/backend { User }
import server/private_rows { Private }
import ../share/plan { Plan }
import ../share/validity
import ./access
import ./state { Draft, State }

pub type AuthoredDraft = access.AuthoredDraft

export query mine(user: User, db: State, id: Text) -> AuthoredDraft {
  _ = access.exercise(db, user, id)
  access.own_draft(db, user, id)
}

// `seen` is the draft that the change was made to, so one device can't wipe out another's work.
export mutation save(user: User, edit db: State, id: Text, seen: Seen<Plan>, plan: Plan) {
  // It goes in her own row, and no trace of it is left anywhere that others could read.
  claim if succeeds {
    db.drafts.row((id, user.id)) == Private(user.id, Draft { plan })
  }

  claim db.drafts.differs_only_at(old db.drafts, (id, user.id))
  claim identical(db, State { ..old db, drafts: db.drafts })

  exercise = access.exercise_to_draw(db, user, id)
  if not validity.is_well_formed(exercise.town, plan) { fail calls.invalid(validity.malformed) }
  seen.check_unchanged(
    access.own_draft(db, user, id).plan,
    message: "Your draft had changed, perhaps in another window, so that step wasn't saved.",
  )

  db.drafts.put((id, user.id), Private(user.id, Draft { plan }))
}
