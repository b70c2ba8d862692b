// What the commission learns from the submitted proposals.
import server/backend { Staff }
import ../share/plan { Plan }
import ./access
import ./account
import ./state { Proposal, State }
import ./tally

// `together[a][b]` is how many of the residents chose to put places a and b in one district, out of
// the `with_a_say[a][b]` who placed at least one of the two themselves.
pub data Tallies { residents: Int, together: List<List<Int>>, with_a_say: List<List<Int>> }

export query tallies(staff: Staff, db: State, id: Text) -> Tallies {
  spec counted = counted_proposals(db, staff, id)
  claim succeeds == (db.exercises.row(id) is not none)
  claim if succeeds and db.exercises.row(id) is some(saved) {
    result.residents == counted.size
      and result.together.size == saved.town.size()
      and every a, counts in result.together {
        counts.size == saved.town.size() and every b, count in counts {
          count == counted.count(((_, proposal)) => tally.keeps_together(proposal.plan, a, b))
        }
      }
  }

  claim if succeeds and db.exercises.row(id) is some(saved) {
    result.with_a_say.size == saved.town.size() and every a, counts in result.with_a_say {
      counts.size == saved.town.size() and every b, count in counts {
        count == counted.count(((_, proposal)) => tally.has_a_say(proposal.plan, a, b))
      }
    }
  }

  size = access.exercise_to_manage(db, staff, id).town.size()
  plans = counted_proposals(db, staff, id).map(((_, proposal)) => proposal.plan)
  Tallies {
    residents: plans.size,
    together: tally.times_together(size, plans),
    with_a_say: tally.times_with_a_say(size, plans),
  }
}

// The proposals that the tallies count, with their authors' ids.
fn counted_proposals(db: State, staff: Staff, id: Str) -> List<(Text, Proposal)> {
  // Each resident who has a proposal counts once, unless she's disabled, and nobody else does.
  claim every resident: Text {
    is_due = db.proposals.row((id, resident)) is not none and db.disabled_at.row(resident) is none
    result.count(((author_id, _)) => author_id == resident) == if is_due { 1 } else { 0 }
  }

  claim every (author_id, proposal) in result { db.proposals.row((id, author_id)) == proposal }

  var counted = access.proposals(db, staff, id)
  counted.retain(((author_id, _)) => is_counted(db, author_id))
  counted
}

// Disabling an account is how the commission deals with someone who has joined twice.
fn is_counted(db: State, author_id: Str) -> Bool { not db.disabled_at.has(author_id) }

pub data Summary {
  key author_id: Text,
  author: Text,
  submitted_at: Moment,
  populations: List<Int>,
  filled_in: Int,
  is_counted: Bool,
}

// The newest comes first.
export query summaries(staff: Staff, db: State, id: Text) -> List<Summary> {
  town = access.exercise_to_manage(db, staff, id).town
  all = access.proposals(db, staff, id).map(((author_id, proposal)) => Summary {
    author_id,
    author: account.name_of(db, author_id),
    submitted_at: proposal.submitted_at,
    populations: proposal.plan.districts.map(places => town.population(places)),
    filled_in: proposal.plan.filled_in.size,
    is_counted: is_counted(db, author_id),
  })

  all.sorted_by(summary => summary.submitted_at).reversed()
}

export query plan_by(staff: Staff, db: State, id: Text, author_id: Text) -> Plan? {
  access.proposal_by(db, staff, id, author_id)?.plan
}
