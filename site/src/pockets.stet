// Finds the parts of a town that a draft has cut off, and that can't fill a whole number of
// districts.
import ../../share/pieces
import ../../share/plan { Plan }
import ../../share/town { Place, Town }

// A district that's still too small has yet to take its share of the land beside it. So the largest
// piece of that land is judged together with the district, and not by itself, or almost every first
// step would get a warning.
pub fn find(town: Town, plan: Plan) -> List<List<Place>> {
  claim every pocket in result { not town.limits.can_fill(town.population(pocket)) }

  free = plan.unassigned(town)
  unfinished = plan.districts.filter(it => town.population(it) < town.limits.smallest)
  var suspects = List<List<Place>>()
  for area in pieces.split(town, free + unfinished.flat_map(it => it)) {
    var parts = pieces.split(town, area.filter(it => free.has(it)))
    parts.sort_by(part => town.population(part))
    largest = parts.pop() else continue
    is_being_drawn_on = unfinished.any(it => largest.any(place => has_room(town, it, [place])))
    suspects.append(parts)
    suspects.push(if is_being_drawn_on { area } else { largest })
  }

  suspects.filter(places => not town.limits.can_fill(town.population(places)))
}

// Whether a district borders these places, and could take them all.
pub fn has_room(town: Town, district: [Place], places: [Place]) -> Bool {
  town.population(district) + town.population(places) <= town.limits.largest
    and places.any(place => town.borders_any(place, district))
}

// A district that could take in a whole pocket, which is `preferred` if that one can.
pub fn rescuer(town: Town, plan: Plan, pocket: [Place], preferred: Size) -> Size? {
  if pocket.any(place => plan.district_of(place) is not none) { return none }
  if has_room(town, plan.places_in(preferred), pocket) { return preferred }
  plan.districts.find_where(district => has_room(town, district, pocket))
}

// Whether a pocket is the bulk of what's left to draw, and not a corner that has been left behind.
pub fn is_the_rest(town: Town, plan: Plan, pocket: [Place]) -> Bool {
  town.population(pocket) > town.limits.largest and pocket.size * 2 > plan.unassigned(town).size
}

// The free places in corners that have been left behind.
pub fn stranded(town: Town, plan: Plan) -> List<Place> {
  corners = find(town, plan).filter(pocket => not is_the_rest(town, plan, pocket))
  corners.flat_map(it => it).filter(place => plan.district_of(place) is none)
}
