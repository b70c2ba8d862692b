// Proves that what a user is sent doesn't depend on anyone else's draft or proposal. Nothing calls
// this code.
import calls { CallError, Seen }
import server/backend { Staff, Tx, User }
import server/private_rows { Private }
import ../share/plan { Plan }
import ../share/town { Place, Population }
import ./corrections
import ./drafts { AuthoredDraft }
import ./exercises { Listed }
import ./proposals { Submitted }
import ./results { Summary, Tallies }
import ./state { Draft, Proposal, State }

// A refusal can give something away too, so it's compared like a reply.
type Outcome<T, E> = replied(T) | refused(E)

fn outcome<T, E>(call: fn() -> T fails E) -> Outcome<T, E> {
  :replied(call() catch refusal { return :refused(refusal) })
}

// Every export that any user may call and that reads drafts or proposals. Add a case for a new one.
pub type Call =
  | list_exercises
  | read_draft
  | save_draft(Seen<Plan>, Plan)
  | read_proposal
  | submit(Plan)
  | withdraw(Seen<Plan>)

type Reply = exercises(List<Listed>) | draft(AuthoredDraft) | proposal(Submitted?) | done

fn reply_to(edit db: State, edit tx: Tx, user: User, id: Text, call: Call) -> Reply {
  match call {
    :list_exercises => return :exercises(exercises.list(user, db, tx.now))
    :read_draft => return :draft(drafts.mine(user, db, id))
    :read_proposal => return :proposal(proposals.mine(user, db, id))
    :save_draft(seen, plan) => drafts.save(user, edit db, id, seen, plan)
    :submit(plan) => proposals.submit(user, edit db, edit tx, id, plan)
    :withdraw(seen) => proposals.withdraw(user, edit db, edit tx, id, seen)
  }

  :done
}

fn dry_run(db: State, tx: Tx, user: User, id: Text, call: Call) -> Reply {
  var scratch = copy db, scratch_tx = copy tx

  // allow(lost-edit): only the reply is wanted.
  reply_to(edit scratch, edit scratch_tx, user, id, call)
}

// All that one author has in one exercise.
pub data Work { exercise_id: Text, author_id: Text, draft: Private<Draft>?, proposal: Proposal? }

fn replace_work(edit db: State, work: Work) {
  key = (work.exercise_id, work.author_id)
  if work.draft is some(draft) { db.drafts.put(key, draft) } else { db.drafts.remove(key) }
  if work.proposal is some(it) { db.proposals.put(key, it) } else { db.proposals.remove(key) }
}

// Adding, changing or removing someone else's work makes no difference, whatever the user's role.
pub fn others_work_changes_no_reply(
  edit db: State,
  tx: Tx,
  user: User,
  id: Text,
  call: Call,
  work: Work,
) -> ProofOnly<Bool> fails nothing {
  claim result

  if work.author_id == user.id { return proof_only(true) }
  before = outcome(() => dry_run(db, tx, user, id, call))
  replace_work(edit db, work)
  after = outcome(() => dry_run(db, tx, user, id, call))
  proof_only(identical(before, after))
}

// Every export that tells commissioners of the proposals, as a correction's refusal may.
pub type Report =
  | tallies
  | summaries
  | plan_by(author_id: Text)
  | correct(Place, Seen<Int>, Population, accepts_no_plan: Bool)

type Findings = tallies(Tallies) | summaries(List<Summary>) | plan(Plan?) | corrected

fn findings(db: State, tx: Tx, staff: Staff, id: Text, report: Report) -> Findings {
  match report {
    :tallies => :tallies(results.tallies(staff, db, id))
    :summaries => :summaries(results.summaries(staff, db, id))
    :plan_by(author_id) => :plan(results.plan_by(staff, db, id, author_id))
    :correct(place, seen, population, accepts_no_plan) => {
      var scratch = copy db, scratch_tx = copy tx

      // allow(lost-edit): only the reply is wanted.
      corrections.correct(
        staff,
        edit scratch,
        edit scratch_tx,
        id,
        place,
        seen,
        population,
        accepts_no_plan,
      )
      :corrected
    }
  }
}

// The results would be the same if nobody had a draft at all.
pub fn drafts_change_no_results(
  edit db: State,
  tx: Tx,
  staff: Staff,
  id: Text,
  report: Report,
) -> ProofOnly<Bool> fails nothing {
  claim result

  before = outcome(() => findings(db, tx, staff, id, report))
  db.drafts.clear()
  after = outcome(() => findings(db, tx, staff, id, report))
  proof_only(identical(before, after))
}
