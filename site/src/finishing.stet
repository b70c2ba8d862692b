// Whether a draft can be finished, and how. The search tries every district that could be made
// around one place, and then divides the rest in the same way. It has no clock, so a draft always
// gets the same answer.
import ../../share/plan { Plan }
import ../../share/town { Place, Town }
import ../../share/validity
import ./hunches { Hunches }
import ./puzzle { Puzzle }

pub type Outlook = can_finish(Plan) | cant_finish | not_sure

// The search never gives up on a town of up to this many neighborhoods.
pub const always_sure_up_to = 12

// How many places and borders each attempt may look at in a larger one. Many short attempts are
// best at finding a plan, and a long one at ruling them all out.
const usual_efforts: List<Int> = List.filled(7, 300_000) + [900_000]

// A plan finishes a draft if it's valid, and has all that she placed under the same numbers.
pub spec fn finishes(town: Town, draft: Plan, plan: Plan) -> Bool {
  validity.meets_the_rule(town, plan) and keeps(draft.districts, plan.districts)
}

spec fn keeps(drawn: [List<Place>], districts: [List<Place>]) -> Bool {
  drawn.size <= districts.size and every number, places in drawn {
    every place in places { districts[number].has(place) }
  }
}

// The draft has to be well formed.
pub fn outlook(town: Town, draft: Plan, efforts: [Int] = usual_efforts) -> Outlook {
  require efforts.size > 0
  claim if result is :can_finish(plan) { finishes(town, draft, plan) }

  // All that it places is marked as filled in, and nothing else is newly marked or unmarked.
  claim if result is :can_finish(plan) {
    every place in 0..town.size() {
      plan.filled_in.has(place)
        == (draft.filled_in.has(place) or not draft.districts.any(it => it.has(place)))
    }
  }

  puzzle = Puzzle(town, draft)
  if draft.districts.any(it => narrow(puzzle, it, town.places()) is none) { return :cant_finish }

  var search = Search { hunches: Hunches(puzzle) }
  for attempt, effort in efforts {
    if town.size() > always_sure_up_to { search.effort_left = effort }
    match search.divide(puzzle, town.places()) {
      :divided(districts) => return :can_finish(fill_in(town, draft, districts))
      :impossible => return :cant_finish
      :gave_up => search.hunches.start_again(attempt)
    }
  }

  :not_sure
}

// Puts each free place where the search did. Her districts keep their numbers and their order.
fn fill_in(town: Town, draft: Plan, found: [List<Place>]) -> Plan {
  claim finishes(town, draft, result)
  claim result.filled_in == draft.filled_in + draft.unassigned(town)

  free = draft.unassigned(town)
  var districts = copy draft.districts
  for district in found.map(it => it.sorted()).sorted() {
    invariant keeps(draft.districts, districts)

    added = district.filter(place => free.has(place))
    match district.filter_map(place => draft.district_of(place)).first() {
      some(number) => districts[number].extend(added)
      none => districts.push(added)
    }
  }

  plan = Plan { districts, filled_in: draft.filled_in + free }
  if not validity.is_valid(town, plan) { panic("the search only makes valid plans") }
  plan
}

type Outcome = divided(List<List<Place>>) | impossible | gave_up

type Search {
  hunches: Hunches,
  dead_ends: Set<List<Place>> = Set(),  // The areas that have turned out to be impossible.
  effort_left: Int? = none,
}

// Divides some land into whole districts.
fn Search.divide(edit self, puzzle: Puzzle, land: [Place]) -> Outcome {
  areas = puzzle.split(land).sorted_by(area => area.size)
  if areas.any(area => not puzzle.town.is_usable(area) or @dead_ends.has(area)) {
    return :impossible
  }

  var districts = List<List<Place>>()
  for area in areas {
    seed = @hunches.seed(puzzle, area)
    match @grow(puzzle, area, [seed], area) {
      :divided(more) => districts.extend(more)
      :gave_up => return :gave_up
      :impossible => {
        _ = @dead_ends.add(area)
        @hunches.blame(seed)
        return :impossible
      }
    }
  }

  :divided(districts)
}

// Divides the land so that one district has all of `least`, and nothing outside `most`.
fn Search.grow(edit self, puzzle: Puzzle, land: [Place], least: [Place], most: [Place]) -> Outcome {
  if @effort_left is some(left) {
    if left <= 0 { return :gave_up }
    @effort_left = left - puzzle.town.size() - land.sum(place => puzzle.neighbors[place].size)
  }

  (district, reach) = narrow(puzzle, least, most) else return :impossible

  // It has to take whatever it cuts off that's too small for another district.
  rest = puzzle.split(puzzle.without(land, district))
  if rest.first_where(piece => puzzle.is_too_small(piece)) is some(scrap) {
    return @grow(puzzle, land, district + scrap, reach)
  }

  if hunches.has_its_share(puzzle, land, district) {
    outcome = @close(puzzle, land, district)
    if outcome is :impossible { @extend(puzzle, land, district, reach) } else { outcome }
  } else {
    outcome = @extend(puzzle, land, district, reach)
    if outcome is :impossible { @close(puzzle, land, district) } else { outcome }
  }
}

// Tightens the least and the most that a district can have, or gives none if no district fits them.
fn narrow(puzzle: Puzzle, least: [Place], most: [Place]) -> (List<Place>, List<Place>)? {
  var district: List<Place> = least, allowed: List<Place> = most

  // With any of one of her districts, it has all of that one, and none of another.
  if least.filter_map(place => puzzle.drawn_in[place]).first() is some(number) {
    district += puzzle.without(puzzle.draft.districts[number], least)
    allowed.retain(place => (puzzle.drawn_in[place] else number) == number)
  }

  if puzzle.town.population(district) > puzzle.town.limits.largest { return none }
  reach = try puzzle.split(allowed).first_where(piece => piece.has(district[0]))
  if puzzle.is_too_small(reach) or not puzzle.without(district, reach).is_empty() { return none }
  (district, reach)
}

// Divides the land so that this is one of its districts.
fn Search.close(edit self, puzzle: Puzzle, land: [Place], district: [Place]) -> Outcome {
  if puzzle.is_too_small(district) or puzzle.split(district).size > 1 { return :impossible }
  outcome = @divide(puzzle, puzzle.without(land, district))
  if outcome is :divided(others) { :divided(others + [district]) } else { outcome }
}

// Divides the land so that this district gains at least one place in its reach.
fn Search.extend(
  edit self,
  puzzle: Puzzle,
  land: [Place],
  district: [Place],
  reach: [Place],
) -> Outcome {
  offered = puzzle.bordering(district, reach)
  costs = @hunches.costs(puzzle, land, district, reach)
  room = puzzle.town.limits.largest - puzzle.town.population(district)
  var allowed: List<Place> = reach
  for next in offered.sorted_by(place => costs[place]) {
    if puzzle.town.population([next]) <= room {
      outcome = @grow(puzzle, land, district + [next], allowed)
      if outcome is not :impossible { return outcome }
    }

    // Every district that has this place has now been tried.
    allowed.retain(place => place != next)
  }

  :impossible
}
