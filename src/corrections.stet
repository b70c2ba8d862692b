// Corrects a population while residents are drawing.
import calls { Seen }
import server/backend { Staff, Tx }
import ../share/correction { Correction, no_plan_found, times_corrected }
import ../share/plan { Plan }
import ../share/readiness
import ../share/search
import ../share/town { Place, Population, Town }
import ../share/validity
import ./access
import ./state { State }

// `seen` is how many times this place had been corrected when the form was opened. If no valid
// plan is found, the form asks, and sends the figure again with `accepts_no_plan`. The search is
// here and not in the page, so that it follows every other refusal, and sees the latest figures.
export mutation correct(
  staff: Staff,
  edit db: State,
  edit tx: Tx,
  id: Text,
  place: Place,
  seen: Seen<Int>,
  population: Population,
  accepts_no_plan: Bool = false,
) {
  // No other row changes, so every draft and proposal stays as it is.
  claim db.exercises.differs_only_at(old db.exercises, id)
  claim identical(db, State { ..old db, exercises: db.exercises })

  // The store's rules would be kept by refusing everything, or by saving some other figure.
  claim succeeds
    == ((old db).exercises.row(id) is some(was)
      and was.takes_proposals(tx.now)
      and place < was.town.size()
      and seen.value == was.corrections.count(it => it.place == place)
      and (population == was.town.people_at(place)
        or is_acceptable(old db, id, was.town.with_population(place, population), accepts_no_plan)))
  claim if succeeds and (old db).exercises.row(id) is some(was) {
    db.exercises.row(id) is some(saved)
      and saved.town.people_at(place) == population
      and if population == was.town.people_at(place) { saved == was }
  }

  // Residents are never left with a town that can't be finished, unless the commissioner agreed.
  claim if succeeds and not accepts_no_plan and (old db).has_valid_proposals() {
    db.exercises.row(id) is some(saved)
      and ((old db).exercises.row(id) == saved
        or any plan: Plan { validity.meets_the_rule(saved.town, plan) })
  }

  var exercise = access.exercise_to_correct(db, staff, id, tx.now)
  neighborhood = copy exercise.town.neighborhoods.get(place)
    else fail calls.not_found("There's no such neighborhood.")
  current = neighborhood.population
  seen.check_unchanged(
    times_corrected(exercise.corrections, place),
    message: "Someone has corrected {neighborhood.name} to {current.with_commas()} since you opened this form, so their figure was kept. To change it, open the form again.",
  )

  if population == current { return }

  corrected = exercise.town.with_population(place, population)
  if readiness.obstacles(corrected).first() is some(obstacle) {
    fail calls.invalid(obstacle, field: "population")
  }

  check_proposals_fit(db, staff, id, corrected)
  prove every author_id: Text {
    if db.proposals.row((id, author_id)) is some(proposal)
        and validity.meets_the_rule(exercise.town, proposal.plan) {
      validity.meets_the_rule(corrected, proposal.plan)
    }
  } by {
    if db.proposals.row((id, author_id)) is some(proposal)
        and validity.meets_the_rule(exercise.town, proposal.plan) {
      validity.stays_valid(exercise.town, corrected, proposal.plan)
    }
  }

  if not accepts_no_plan { check_has_plan(db, staff, id, corrected) }

  exercise.town = corrected
  exercise.corrections.push(Correction { place, from: current, to: population, at: tx.now })
  db.exercises.put(id, exercise)
}

spec fn is_acceptable(db: State, id: Text, corrected: Town, accepts_no_plan: Bool) -> Bool {
  has_proposal = any author_id: Text { db.proposals.row((id, author_id)) is not none }
  readiness.is_ready(corrected)
    and (accepts_no_plan or has_proposal or search.find_plan(corrected) is not none)
    and every author_id: Text {
      if db.proposals.row((id, author_id)) is some(proposal) {
        every places in proposal.plan.districts {
          corrected.limits.smallest <= corrected.people_in(places) <= corrected.limits.largest
        }
      }
    }
}

// A submitted proposal has to stay valid, and only its author can change it. That includes a
// disabled account's, which may count again.
fn check_proposals_fit(db: State, staff: Staff, id: Str, corrected: Town) {
  in_the_way = access.proposals(db, staff, id)
    .count(((_, proposal)) => not validity.is_within_limits(corrected, proposal.plan))
  if in_the_way > 0 {
    proposals = in_the_way.with_noun("submitted proposal", "submitted proposals")
    fail calls.invalid(
      "That would put a district outside the limits in {proposals}. To use this figure, make a copy of the exercise.",
      field: "population",
    )
  }
}

// A proposal that still fits is a valid plan, even if the search would miss it.
fn check_has_plan(db: State, staff: Staff, id: Str, corrected: Town) {
  if access.proposals(db, staff, id).is_empty() and search.find_plan(corrected) is none {
    fail calls.invalid(
      "With this figure, a quick search found no valid plan. There may be none, and then no resident could finish a proposal."
    ).with_code(no_plan_found)
  }
}
