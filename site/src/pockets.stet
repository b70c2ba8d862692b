// Finds the parts of a town that a draft has cut off, and that can't fill a whole number of
// districts. A pocket is a connected group of neighborhoods that are in no district.
import ../../share/dividing
import ../../share/pieces
import ../../share/plan { Plan }
import ../../share/town { Place, Town }
import ../../share/validity

// The land that each warning is about. warnings.stet works out the rest.
pub fn find(town: Town, plan: Plan) -> List<List<Place>> {
  spec cut_off = pieces.split(town, plan.unassigned(town))

  // A warning's people really can't fill whole districts, and it's about a whole pocket or area.
  claim every warning in result { not town.fills_districts(warning) }
  claim every warning in result {
    pieces.split(town, unsettled(town, plan)).has(warning)
      or any pocket in cut_off { includes(warning, pocket) }
  }

  // No pocket is missed that's no use by itself, or with the districts that grow into it.
  claim every at, pocket in cut_off {
    town.fills_districts(pocket)
      or town.fills_districts(pocket + growing_into(town, plan.districts, cut_off, at))
      or is_warned_of(result, pocket)
  }

  // Whatever "grow into" means, a pocket that no unfinished district borders has no excuse.
  claim every pocket in cut_off {
    town.fills_districts(pocket)
      or plan.districts.any(it => is_too_small(town, it) and are_beside(town, it, pocket))
      or is_warned_of(result, pocket)
  }

  // Starting a district in land that can't be divided doesn't hide that.
  claim every area in pieces.split(town, unsettled(town, plan)) {
    town.fills_districts(area) or result.has(area)
  }

  // Whatever she has drawn on land that finished districts cut off, she's told if it's no use.
  claim every land: List<Place> {
    if is_cut_off(town, plan, land) { town.fills_districts(land) or is_warned_of(result, land) }
  }

  // Someone who has drawn some of a valid plan's districts is never warned off it.
  claim every finished: Plan {
    if leads_to(town, plan, finished) { result.is_empty() }
  }

  free = plan.unassigned(town)
  pockets = pieces.split(town, free)
  (growing, areas) = (growth(town, plan, pockets), unusable_areas(town, plan))
  var found = List<List<Place>>()
  for at, pocket in pockets {
    invariant every i in 0..at {
      town.fills_districts(pockets[i])
        or town.fills_districts(pockets[i] + growing[i])
        or is_warned_of(found, pockets[i])
    }

    invariant found.is_empty() or any i in 0..at {
      not growing[i].is_empty() or not town.fills_districts(pockets[i])
    }

    warning = warning_for(town, pocket, growing[at], areas) else continue
    if not found.has(warning) { found.push(warning) }
  }

  prove every at, pocket in pockets {
    growing[at].is_empty()
      or plan.districts.any(it => is_too_small(town, it) and are_beside(town, it, pocket))
  } by {
    only_neighbors_grow(town, plan.districts, pockets, at)
  }

  prove every finished: Plan {
    if leads_to(town, plan, finished) { found.is_empty() }
  } by {
    dividing.leaves_whole_districts(town, plan, finished, free)
    prove every pocket in pockets { town.fills_districts(pocket) } by {
      dividing.piece_is_usable(town, finished, free, pocket)
    }
  }

  found + areas.filter(area => not found.has(area))
}

// An area is connected land that's free or in unfinished districts, as far as it reaches.
fn unusable_areas(town: Town, plan: Plan) -> List<List<Place>> {
  spec all_areas = pieces.split(town, unsettled(town, plan))
  claim every area in result { not town.fills_districts(area) and all_areas.has(area) }
  claim every area in all_areas { town.fills_districts(area) or result.has(area) }
  claim every piece: List<Place> {
    if is_cut_off(town, plan, piece) { town.fills_districts(piece) or is_warned_of(result, piece) }
  }

  claim every finished: Plan {
    if leads_to(town, plan, finished) { result.is_empty() }
  }

  land = unsettled(town, plan)
  areas = pieces.split(town, land)
  prove every finished: Plan {
    if leads_to(town, plan, finished) {
      every area in areas { town.fills_districts(area) }
    }
  } by {
    dividing.leaves_whole_districts(town, plan, finished, plan.unassigned(town))
    dividing.leaves_whole_districts(town, plan, finished, land)
    prove every area in areas { town.fills_districts(area) } by {
      dividing.piece_is_usable(town, finished, land, area)
    }
  }

  prove every piece: List<Place> {
    if is_cut_off(town, plan, piece) {
      any area in areas { is_permutation(area, piece) }
    }
  } by {
    prove pieces.is_piece_of(town, land, piece)
    prove areas.count(area => area.has(piece[0])) == 1
    prove every area in areas {
      if area.has(piece[0]) { is_permutation(area, piece) }
    } by {
      pieces.are_the_same(town, land, area, piece)
    }
  }

  areas.filter(area => not town.is_usable(area))
}

// The places that are free, or in a district that's still too small.
fn unsettled(town: Town, plan: Plan) -> List<Place> {
  claim every place: Place {
    result.has(place)
      == (plan.unassigned(town).has(place)
        or plan.districts.any(it => it.has(place) and is_too_small(town, it)))
  }

  unfinished = plan.districts.filter(it => town.population(it) < town.limits.smallest)
  unfinished.flatten() + plan.unassigned(town)
}

fn includes(land: [Place], part: [Place]) -> Bool {
  claim result == every place in part { land.has(place) }

  part.all(place => land.has(place))
}

// An unfinished district has yet to take its share of the pocket that it grows into. So those are
// judged together, or almost every first step would get a warning.
fn warning_for(
  town: Town,
  pocket: [Place],
  growing: [Place],
  areas: [List<Place>],
) -> List<Place>? {
  proved require every area in areas { not town.fills_districts(area) }
  claim if result is some(warning) {
    not town.fills_districts(warning) and includes(warning, pocket)
  } else {
    town.fills_districts(pocket) or town.fills_districts(pocket + growing)
  }

  claim if growing.is_empty() and town.fills_districts(pocket) { result is none }

  if not growing.is_empty() and areas.first_where(it => includes(it, pocket)) is some(area) {
    return area
  }

  // A pocket that's usable by itself isn't stranded, since the districts may grow another way.
  together = (pocket + growing).sorted()
  if town.is_usable(pocket) or town.is_usable(together) { none } else { together }
}

// For each pocket, the places of the districts that grow into it.
fn growth(town: Town, plan: Plan, pockets: [List<Place>]) -> List<List<Place>> {
  claim result.size == pockets.size and every at in 0..pockets.size {
    result[at] == growing_into(town, plan.districts, pockets, at)
  }

  var growing = List.filled(pockets.size, List<Place>())
  for done, district in plan.districts {
    invariant growing.size == pockets.size and every at in 0..pockets.size {
      growing[at] == growing_into(town, plan.districts[..done], pockets, at)
    }

    if pocket_to_grow_into(town, district, pockets) is some(at) { growing[at].extend(district) }
  }

  growing
}

fn pocket_to_grow_into(town: Town, district: [Place], pockets: [List<Place>]) -> Size? {
  claim every at in 0..pockets.size { (result == at) == grows_into(town, district, pockets, at) }

  if town.population(district) >= town.limits.smallest { return none }
  var largest: Size? = none
  for at, pocket in pockets {
    invariant if largest is some(best) {
      best < at and grows_into(town, district, pockets[..at], best)
    } else {
      every i in 0..at { not is_within_reach(town, district, pockets[i]) }
    }

    if not pocket.any(place => has_room(town, district, [place])) { continue }
    if largest is some(best) and town.population(pockets[best]) >= town.population(pocket) {
      continue
    }

    largest = at
  }

  largest
}

// Whether a district borders these places, and could take them all.
pub fn has_room(town: Town, district: [Place], places: [Place]) -> Bool {
  town.population(district) + town.population(places) <= town.limits.largest
    and places.any(place => town.borders_any(place, district))
}

// A district that could take in all of a warning's land, which is `preferred` if that one can.
pub fn rescuer(town: Town, plan: Plan, land: [Place], preferred: Size) -> Size? {
  if can_take_in(town, plan.places_in(preferred), land) { return preferred }
  plan.districts.find_where(district => can_take_in(town, district, land))
}

fn can_take_in(town: Town, district: [Place], land: [Place]) -> Bool {
  not district.any(place => land.has(place)) and has_room(town, district, land)
}

// ## What the claims mean

spec fn leads_to(town: Town, draft: Plan, finished: Plan) -> Bool {
  validity.meets_the_rule(town, finished) and draft.districts.all(it => finished.districts.has(it))
}

spec fn is_warned_of(warnings: [List<Place>], land: [Place]) -> Bool {
  any warning in warnings { includes(warning, land) }
}

spec fn is_too_small(town: Town, district: [Place]) -> Bool {
  town.people_in(district) < town.limits.smallest
}

spec fn is_in_a_finished_district(town: Town, plan: Plan, place: Place) -> Bool {
  plan.districts.any(it => it.has(place))
    and not plan.districts.any(it => it.has(place) and is_too_small(town, it))
}

// Connected land that's in no finished district, but has only those around it.
spec fn is_cut_off(town: Town, plan: Plan, land: [Place]) -> Bool {
  land.size > 0
    and land.all_distinct(place => place)
    and pieces.is_one_piece(town, land)
    and land.all(place => place < town.size() and not is_in_a_finished_district(town, plan, place))
    and every place in land {
      every other in 0..town.size() {
        if town.touches(place, other) {
          land.has(other) or is_in_a_finished_district(town, plan, other)
        }
      }
    }
}

spec fn are_beside(town: Town, district: [Place], pocket: [Place]) -> Bool {
  any place in pocket {
    any member in district { town.touches(place, member) }
  }
}

spec fn is_within_reach(town: Town, district: [Place], pocket: [Place]) -> Bool {
  any place in pocket {
    town.people_in(district) + town.people_at(place) <= town.limits.largest
      and any member in district { town.touches(place, member) }
  }
}

// A district that's too small grows into the largest pocket in its reach, or the first of equals.
spec fn grows_into(town: Town, district: [Place], pockets: [List<Place>], at: Int) -> Bool {
  chosen = pockets.get(at) else return false
  is_too_small(town, district)
    and is_within_reach(town, district, chosen)
    and every i, other in pockets {
      if is_within_reach(town, district, other) {
        town.people_in(other) < town.people_in(chosen)
          or (town.people_in(other) == town.people_in(chosen) and at <= i)
      }
    }
}

spec fn growing_into(
  town: Town,
  districts: [List<Place>],
  pockets: [List<Place>],
  at: Int,
) -> [Place] {
  districts.filter(it => grows_into(town, it, pockets, at)).flat_map(it => it)
}

proof fn only_neighbors_grow(
  town: Town,
  districts: [List<Place>],
  pockets: [List<Place>],
  at: Int,
) {
  require 0 <= at < pockets.size
  claim growing_into(town, districts, pockets, at).size == 0
    or districts.any(it => is_too_small(town, it) and are_beside(town, it, pockets[at]))
}
