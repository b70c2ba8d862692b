// Finds the parts of a town that a draft has cut off, and that can't fill a whole number of
// districts.
import ../../share/pieces
import ../../share/plan { Plan }
import ../../share/town { Place, Town }

// A district that's still too small, and the largest pocket that it can grow into.
data Unfinished { places: List<Place>, grows_into: List<Place>? }

// The places that each warning is about.
pub fn find(town: Town, plan: Plan) -> List<List<Place>> {
  claim every pocket in result { not town.fills_districts(pocket) }

  free = plan.unassigned(town)
  too_small = plan.districts.filter(it => town.population(it) < town.limits.smallest)
  (pockets, areas) = (pieces.split(town, free), pieces.split(town, free + too_small.flatten()))
  unfinished = too_small.map(places => Unfinished {
    places,
    grows_into: largest_to_grow_into(town, places, pockets),
  })

  var found = List<List<Place>>()
  for pocket in pockets {
    places = warning_for(town, pocket, unfinished, areas) else continue
    if not found.has(places) { found.push(places) }
  }

  found
}

// An unfinished district has yet to take its share of the pocket that it grows into. So those are
// judged together, or almost every first step would get a warning. An area is all the pockets that
// such districts join, with the districts themselves.
fn warning_for(
  town: Town,
  pocket: List<Place>,
  unfinished: [Unfinished],
  areas: [List<Place>],
) -> List<Place>? {
  growing = unfinished.filter(it => it.grows_into == pocket).flat_map(it => it.places)
  if not growing.is_empty()
      and areas.first_where(it => it.has(pocket[0])) is some(area)
      and not town.is_usable(area) {
    return area
  }

  // A pocket that's usable by itself isn't stranded, since the districts may grow another way.
  together = (pocket + growing).sorted()
  if town.is_usable(pocket) or town.is_usable(together) { none } else { together }
}

fn largest_to_grow_into(town: Town, district: [Place], pockets: [List<Place>]) -> List<Place>? {
  within_reach = pockets.filter(pocket => pocket.any(place => has_room(town, district, [place])))
  within_reach.max_by(pocket => town.population(pocket))
}

// Whether a district borders these places, and could take them all.
pub fn has_room(town: Town, district: [Place], places: [Place]) -> Bool {
  town.population(district) + town.population(places) <= town.limits.largest
    and places.any(place => town.borders_any(place, district))
}

// A district that could take in a whole pocket, which is `preferred` if that one can.
pub fn rescuer(town: Town, plan: Plan, pocket: [Place], preferred: Size) -> Size? {
  if pocket.any(place => plan.district_of(place) is not none) { return none }
  if has_room(town, plan.places_in(preferred), pocket) { return preferred }
  plan.districts.find_where(district => has_room(town, district, pocket))
}

// Whether a pocket is the bulk of what's left to draw, and not a corner that has been left behind.
pub fn is_the_rest(town: Town, plan: Plan, pocket: [Place]) -> Bool {
  town.population(pocket) > town.limits.largest and pocket.size * 2 > plan.unassigned(town).size
}

// The free places in corners that have been left behind.
pub fn stranded(town: Town, plan: Plan) -> List<Place> {
  corners = find(town, plan).filter(pocket => not is_the_rest(town, plan, pocket))
  corners.flat_map(it => it).filter(place => plan.district_of(place) is none)
}
