// What the commission learns from the submitted proposals.
import server/backend { Staff }
import ../share/plan { Plan }
import ./access
import ./account
import ./state { State }
import ./tally

// `together[a][b]` is how many of the residents put places a and b in one district.
pub data Tallies { residents: Int, together: List<List<Int>> }

export query tallies(staff: Staff, db: State, id: Text) -> Tallies {
  exercise = access.exercise_to_manage(db, staff, id)
  var plans = List<Plan>()
  for (author_id, proposal) in take access.proposals(db, staff, id) {
    if is_counted(db, author_id) { plans.push(proposal.plan) }
  }

  Tallies { residents: plans.size, together: tally.times_together(exercise.town.size(), plans) }
}

// Disabling an account is how the commission deals with someone who has joined twice.
fn is_counted(db: State, author_id: Str) -> Bool { not db.disabled_at.has(author_id) }

pub data Summary {
  key author_id: Text,
  author: Text,
  submitted_at: Moment,
  populations: List<Int>,
  is_counted: Bool,
}

// The newest comes first.
export query summaries(staff: Staff, db: State, id: Text) -> List<Summary> {
  town = access.exercise_to_manage(db, staff, id).town
  all = access.proposals(db, staff, id).map(((author_id, proposal)) => Summary {
    author_id,
    author: account.name_of(db, author_id),
    submitted_at: proposal.submitted_at,
    populations: proposal.plan.districts.map(places => town.population(places)),
    is_counted: is_counted(db, author_id),
  })

  all.sorted_by(summary => summary.submitted_at).reversed()
}

export query plan_by(staff: Staff, db: State, id: Text, author_id: Text) -> Plan? {
  access.proposal_by(db, staff, id, author_id)?.plan
}
