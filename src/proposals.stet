// The one proposal that each resident may put before the commission.
import calls { Seen }
import server/backend { Tx, User }
import ../share/plan { Plan }
import ../share/validity
import ./access
import ./roles { Role }
import ./state { Proposal, State }

pub data Submitted { plan: Plan, at: Moment }

export query mine(user: User, db: State, id: Text) -> Submitted? {
  _ = access.exercise(db, user, id)
  access.own_proposal(db, user, id).map(it => Submitted { plan: it.plan, at: it.submitted_at })
}

// The page sends the plan that she's looking at, since her saved draft may have moved on. It takes
// the place of any that she submitted before.
export mutation submit(user: User, edit db: State, edit tx: Tx, id: Text, plan: Plan) {
  // The store's rules would be kept by refusing everything, or by saving some other valid plan.
  claim succeeds
    == (db.exercises.row(id) is some(saved)
      and saved.takes_proposals(tx.now)
      and validity.meets_the_rule(saved.town, plan)
      and validity.fills_in_only_what_is_placed(plan)
      and user.role < Role.commissioner.rank())
  claim if succeeds { db.proposals.row((id, tx.user_id))?.plan == plan }
  claim changes_one_proposal(old db, db, (id, tx.user_id))

  exercise = access.exercise_taking_proposals(db, user, id, tx.now)
  access.check_may_submit(user)
  if not (validity.is_valid(exercise.town, plan) and validity.fills_in_only_what_is_placed(plan)) {
    fail calls.invalid(validity.problems(exercise.town, plan).join(" "))
  }

  db.proposals.put((id, tx.user_id), Proposal { plan, submitted_at: tx.now })
}

export mutation withdraw(user: User, edit db: State, edit tx: Tx, id: Text, seen: Seen<Plan>) {
  claim if succeeds and user.id == tx.user_id { db.proposals.row((id, user.id)) is none }
  claim changes_one_proposal(old db, db, (id, tx.user_id))

  _ = access.exercise_taking_proposals(db, user, id, tx.now)
  proposal = access.own_proposal(db, user, id) else return
  seen.check_unchanged(proposal.plan)
  db.proposals.remove((id, tx.user_id))
}

// The store's rules would let her own drafts and other proposals be lost.
spec fn changes_one_proposal(before: State, after: State, key: (Text, Text)) -> Bool {
  after.proposals.differs_only_at(before.proposals, key)
    and identical(after, State { ..before, proposals: after.proposals })
}
