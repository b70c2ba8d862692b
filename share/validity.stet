// Whether a plan may be submitted. The page asks so as to explain, and the server so as to decide.
import ./pieces
import ./plan { Plan, district_name }
import ./town { Place, Town }

// The commission's rule: every neighborhood is in exactly one district, and every district is in
// one piece and within the limits.
pub spec fn meets_the_rule(town: Town, plan: Plan) -> Bool {
  is_each_placed_once = every place in 0..town.neighborhoods.size {
    times_placed(plan.districts, place) == 1
  }

  is_each_placed_once and every places in plan.districts { is_lawful_district(town, places) }
}

pub spec fn times_placed(districts: [List<Place>], place: Int) -> Int {
  districts.sum(places => places.count(it => it == place))
}

spec fn is_lawful_district(town: Town, places: [Place]) -> Bool {
  places.all(place => place < town.neighborhoods.size)
    and pieces.is_one_piece(town, places)
    and town.limits.smallest
      <= places.sum(place => town.neighborhoods[place].population)
      <= town.limits.largest
}

pub fn is_valid(town: Town, plan: Plan) -> Bool {
  claim result == meets_the_rule(town, plan)

  is_on_the_map(town, plan)
    and town.places().all(place => times_used(plan, place) == 1)
    and plan.districts.all(places => condition(town, places) == :sound)
}

// This is all that a valid plan can lose when a population changes, and it's far quicker to check.
pub fn is_within_limits(town: Town, plan: Plan) -> Bool {
  plan.districts.all(places => town.limits.allows(town.population(places)))
}

pub proof fn stays_valid(town: Town, corrected: Town, plan: Plan) {
  require corrected.size() == town.size()
  require every a: Place {
    every b: Place { corrected.touches(a, b) == town.touches(a, b) }
  }

  require meets_the_rule(town, plan) and is_within_limits(corrected, plan)
  claim meets_the_rule(corrected, plan)
}

// Even a draft has to be this much.
pub fn is_well_formed(town: Town, plan: Plan) -> Bool {
  is_on_the_map(town, plan)
    and town.places().all(place => times_used(plan, place) <= 1)
    and fills_in_only_what_is_placed(plan)
}

pub fn fills_in_only_what_is_placed(plan: Plan) -> Bool {
  plan.filled_in.all(place => {
    plan.district_of(place) is not none and plan.filled_in.count(it => it == place) == 1
  })
}

fn is_on_the_map(town: Town, plan: Plan) -> Bool {
  plan.districts.all(places => not places.is_empty() and places.all(place => place < town.size()))
}

fn times_used(plan: Plan, place: Place) -> Int {
  plan.districts.sum(places => places.count(it => it == place))
}

pub table Condition | complaint: Str {
  sound             | ""
  in_pieces         | "isn't in one piece"
  too_small         | "has too few people"
  too_large         | "has too many people"
}

pub fn condition(town: Town, places: [Place]) -> Condition {
  people = town.population(places)
  if not pieces.is_connected(town, places) { return :in_pieces }
  if people < town.limits.smallest { return :too_small }
  if people > town.limits.largest { return :too_large }
  :sound
}

pub const malformed = "That plan doesn't fit this map."

// What has to be put right before a plan is valid, in words.
pub fn problems(town: Town, plan: Plan) -> List<Text> {
  if not is_well_formed(town, plan) { return [malformed] }

  var found = List<Text>()
  left_out = plan.unassigned(town)
  if not left_out.is_empty() { found.push("No district has {town.names(left_out)} yet.") }
  for district, places in plan.districts {
    state = condition(town, places)
    if state != :sound { found.push("{district_name(district)} {state.complaint}.") }
  }

  found
}
