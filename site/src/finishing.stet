// Whether a draft can be finished, and how. The search tries every district that could be made
// around one place, and then divides the rest in the same way. It has no clock, so a draft always
// gets the same answer.
import ../../share/pieces
import ../../share/plan { Plan }
import ../../share/town { Place, Town }
import ../../share/validity
import ./hunches { Hunches }
import ./puzzle { Puzzle }
import ./ruling_out { can_divide, could_be, includes, is_fit, is_ruled_out }

pub type Outlook = can_finish(Plan) | cant_finish | not_sure

// The search never gives up on a town of up to this many neighborhoods.
pub const always_sure_up_to = 12

// How many places and borders each attempt may look at in a larger one. Many short attempts are
// best at finding a plan, and a long one at ruling them all out.
const usual_efforts: List<Int> = List.filled(7, 300_000) + [900_000]

// A plan finishes a draft if it's valid, and has all that she placed under the same numbers.
pub spec fn finishes(town: Town, draft: Plan, plan: Plan) -> Bool {
  validity.meets_the_rule(town, plan) and keeps(draft.districts, plan.districts)
}

spec fn keeps(drawn: [List<Place>], districts: [List<Place>]) -> Bool {
  drawn.size <= districts.size and every number, places in drawn {
    every place in places { districts[number].has(place) }
  }
}

// The draft has to be well formed.
pub fn outlook(town: Town, draft: Plan, efforts: [Int] = usual_efforts) -> Outlook {
  require efforts.size > 0
  claim if result is :can_finish(plan) { finishes(town, draft, plan) }
  claim if result is :cant_finish {
    every plan: Plan { not finishes(town, draft, plan) }
  }

  claim if town.size() <= 12 { result is not :not_sure }

  // All that it places is marked as filled in, and nothing else is newly marked or unmarked.
  claim if result is :can_finish(plan) {
    every place in 0..town.size() {
      plan.filled_in.has(place)
        == (draft.filled_in.has(place) or not draft.districts.any(it => it.has(place)))
    }
  }

  puzzle = Puzzle(town, draft)
  for number, drawn in draft.districts {
    if narrow(puzzle, drawn, town.places()) is not none { continue }
    prove every plan: Plan { not finishes(town, draft, plan) } by {
      if finishes(town, draft, plan) {
        ruling_out.district_is_fit(puzzle, plan, plan.districts[number])
      }
    }

    return :cant_finish
  }

  var search = Search { hunches: Hunches(puzzle) }
  for attempt, effort in efforts {
    invariant search.is_sound(puzzle)
    invariant town.size() > always_sure_up_to or (attempt == 0 and search.effort_left is none)

    if town.size() > always_sure_up_to { search.effort_left = effort }
    match search.divide(puzzle, town.places()) {
      :divided(districts) => return :can_finish(fill_in(town, draft, districts))
      :impossible => return :cant_finish
      :gave_up => search.hunches.start_again(attempt)
    }
  }

  :not_sure
}

// Puts each free place where the search did. Her districts keep their numbers and their order.
fn fill_in(town: Town, draft: Plan, found: [List<Place>]) -> Plan {
  claim finishes(town, draft, result)
  claim result.filled_in == draft.filled_in + draft.unassigned(town)

  free = draft.unassigned(town)
  var districts = copy draft.districts
  for district in found.map(it => it.sorted()).sorted() {
    invariant keeps(draft.districts, districts)

    added = district.filter(place => free.has(place))
    match district.filter_map(place => draft.district_of(place)).first() {
      some(number) => districts[number].extend(added)
      none => districts.push(added)
    }
  }

  plan = Plan { districts, filled_in: draft.filled_in + free }
  if not validity.is_valid(town, plan) { panic("the search only makes valid plans") }
  plan
}

type Outcome = divided(List<List<Place>>) | impossible | gave_up

type Search {
  hunches: Hunches,
  dead_ends: Set<List<Place>> = Set(),  // The areas that have turned out to be impossible.
  effort_left: Int? = none,
}

spec fn Search.is_sound(self, puzzle: Puzzle) -> Bool {
  every area: List<Place> {
    if @dead_ends.has(area) { not can_divide(puzzle, area) }
  }
}

// Each part of the search keeps its dead ends true, and only gives up if its effort is limited.
spec fn goes_on(puzzle: Puzzle, before: Search, after: Search, outcome: Outcome) -> Bool {
  after.is_sound(puzzle)
    and if before.effort_left is none { after.effort_left is none and outcome is not :gave_up }
}

// Divides some land into whole districts.
fn Search.divide(edit self, puzzle: Puzzle, land: [Place]) -> Outcome {
  proved require @is_sound(puzzle)
  claim goes_on(puzzle, old self, self, result)
  claim if result is :impossible { not can_divide(puzzle, land) }

  areas = puzzle.split(land).sorted_by(area => area.size)
  prove every area in areas {
    if can_divide(puzzle, land) {
      can_divide(puzzle, area) and puzzle.town.fills_districts(area)
    }
  } by {
    ruling_out.piece_divides(puzzle, land, area)
  }

  if areas.any(area => not puzzle.town.is_usable(area) or @dead_ends.has(area)) {
    return :impossible
  }

  var districts = List<List<Place>>()
  for area in areas {
    invariant goes_on(puzzle, old self, self, :impossible)

    seed = @hunches.seed(puzzle, area)
    match @grow(puzzle, area, [seed], area) {
      :divided(more) => districts.extend(more)
      :gave_up => return :gave_up
      :impossible => {
        prove not can_divide(puzzle, area) by {
          if can_divide(puzzle, area) { ruling_out.has_a_district(puzzle, area, seed) }
        }

        _ = @dead_ends.add(area)
        @hunches.blame(seed)
        return :impossible
      }
    }
  }

  :divided(districts)
}

// Divides the land so that one district has all of `least`, and nothing outside `most`.
fn Search.grow(edit self, puzzle: Puzzle, land: [Place], least: [Place], most: [Place]) -> Outcome {
  proved require @is_sound(puzzle)
  claim goes_on(puzzle, old self, self, result)
  claim if result is :impossible { is_ruled_out(puzzle, land, least, most) }

  if @effort_left is some(left) {
    if left <= 0 { return :gave_up }
    @effort_left = left - puzzle.town.size() - land.sum(place => puzzle.neighbors[place].size)
  }

  proof ruling_out.all_are_fit(puzzle, land)
  (district, reach) = narrow(puzzle, least, most) else return :impossible

  // It has to take whatever it cuts off that's too small for another district.
  rest = puzzle.without(land, district)
  if puzzle.split(rest).first_where(piece => puzzle.is_too_small(piece)) is some(scrap) {
    prove every whole: List<Place> {
      if could_be(puzzle, land, whole) and includes(whole, district) {
        includes(whole, district + scrap)
      }
    } by {
      ruling_out.takes_its_scrap(puzzle, land, whole, rest, scrap)
    }

    return @grow(puzzle, land, district + scrap, reach)
  }

  if hunches.has_its_share(puzzle, land, district) {
    outcome = @close(puzzle, land, district)
    if outcome is :impossible { @extend(puzzle, land, district, reach) } else { outcome }
  } else {
    outcome = @extend(puzzle, land, district, reach)
    if outcome is :impossible { @close(puzzle, land, district) } else { outcome }
  }
}

// Tightens the least and the most that a district can have, or gives none if no district fits them.
fn narrow(puzzle: Puzzle, least: [Place], most: [Place]) -> (List<Place>, List<Place>)? {
  claim every whole: List<Place> {
    if is_fit(puzzle, whole) and includes(whole, least) and includes(most, whole) {
      result is some((district, reach)) and includes(whole, district) and includes(reach, whole)
    }
  }

  claim if result is some((district, _)) { district.size > 0 and district.all_distinct(it => it) }

  (district, allowed) = follow_the_draft(puzzle, least, most)
  prove every whole: List<Place> {
    if includes(whole, district) {
      puzzle.town.people_in(district) <= puzzle.town.people_in(whole)
    }
  } by {
    ruling_out.part_has_fewer_people(puzzle.town, whole, district)
  }

  if puzzle.town.population(district) > puzzle.town.limits.largest { return none }
  start = district[0]
  reach = try puzzle.piece_around(start, allowed)
  prove every whole: List<Place> {
    if is_fit(puzzle, whole) and whole.has(start) and includes(allowed, whole) {
      includes(reach, whole) and puzzle.town.people_in(whole) <= puzzle.town.people_in(reach)
    }
  } by {
    pieces.is_inside_or_outside(puzzle.town, allowed, reach, whole)
    ruling_out.part_has_fewer_people(puzzle.town, reach, whole)
  }

  if puzzle.is_too_small(reach) or not puzzle.has_all(reach, district) { return none }
  (district, reach)
}

// A district that has any of one of hers has all of that one, and none of another.
fn follow_the_draft(puzzle: Puzzle, least: [Place], most: [Place]) -> (List<Place>, List<Place>) {
  claim result.0.all_distinct(place => place)
  claim every whole: List<Place> {
    if is_fit(puzzle, whole) and includes(whole, least) and includes(most, whole) {
      includes(whole, result.0) and includes(result.1, whole)
    }
  }

  (is_needed, all) = (puzzle.flags(least), puzzle.town.places())
  drawn = least.first_where(it => puzzle.drawn_in[it] is not none)
    else return (all.filter(it => is_needed[it]), most)

  home = puzzle.drawn_in[drawn]
  (
    all.filter(it => is_needed[it] or puzzle.drawn_in[it] == home),
    most.filter(it => puzzle.drawn_in[it] is none or puzzle.drawn_in[it] == home),
  )
}

// Divides the land so that this is one of its districts.
fn Search.close(edit self, puzzle: Puzzle, land: [Place], district: [Place]) -> Outcome {
  proved require @is_sound(puzzle)
  claim goes_on(puzzle, old self, self, result)
  claim if result is :impossible { is_ruled_out(puzzle, land, district, district) }

  (first_part, rest) = (puzzle.split(district)[0], puzzle.without(land, district))
  prove every whole: List<Place> {
    if could_be(puzzle, land, whole) and includes(whole, district) and includes(district, whole) {
      puzzle.town.people_in(district) >= puzzle.town.limits.smallest
        and includes(first_part, district)
        and can_divide(puzzle, rest)
    }
  } by {
    ruling_out.all_are_fit(puzzle, land)
    ruling_out.part_has_fewer_people(puzzle.town, district, whole)
    pieces.is_inside_or_outside(puzzle.town, district, first_part, whole)
    prove whole.has(first_part[0])
    ruling_out.rest_divides(puzzle, land, whole, rest)
  }

  if puzzle.is_too_small(district) or not puzzle.has_all(first_part, district) {
    return :impossible
  }

  outcome = @divide(puzzle, rest)
  if outcome is :divided(others) { :divided(others + [district]) } else { outcome }
}

// Divides the land so that this district gains at least one place in its reach.
fn Search.extend(
  edit self,
  puzzle: Puzzle,
  land: [Place],
  district: [Place],
  reach: [Place],
) -> Outcome {
  proved require @is_sound(puzzle) and district.size > 0 and district.all_distinct(place => place)
  claim goes_on(puzzle, old self, self, result)
  claim if result is :impossible {
    every whole: List<Place> {
      if could_be(puzzle, land, whole) and includes(whole, district) and includes(reach, whole) {
        includes(district, whole)
      }
    }
  }

  proof ruling_out.all_are_fit(puzzle, land)
  costs = @hunches.costs(puzzle, land, district, reach)
  offered = puzzle.bordering(district, reach).sorted_by(place => costs[place])
  room = puzzle.town.limits.largest - puzzle.town.population(district)
  var allowed: List<Place> = reach
  for done, next in offered {
    invariant goes_on(puzzle, old self, self, :impossible)
    invariant every place in offered[..done] { not allowed.has(place) }
    invariant every whole: List<Place> {
      if could_be(puzzle, land, whole) and includes(whole, district) and includes(reach, whole) {
        includes(allowed, whole)
      }
    }

    larger = district + [next]
    prove every whole: List<Place> {
      if includes(whole, larger) {
        puzzle.town.people_in(larger) <= puzzle.town.people_in(whole)
      }
    } by {
      ruling_out.part_has_fewer_people(puzzle.town, whole, larger)
    }

    if puzzle.town.population([next]) <= room {
      outcome = @grow(puzzle, land, larger, allowed)
      if outcome is not :impossible { return outcome }
    }

    // Every district that has this place has now been tried.
    allowed.retain(place => place != next)
  }

  prove every whole: List<Place> {
    if could_be(puzzle, land, whole) and includes(whole, district) and includes(reach, whole) {
      includes(district, whole)
    }
  } by {
    prove every place in whole { not offered.has(place) }
    pieces.has_no_separate_part(puzzle.town, whole, district)
  }

  :impossible
}
