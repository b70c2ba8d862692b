// A town and a draft of it, with what a search keeps asking about them worked out in advance.
import ../../share/pieces
import ../../share/plan { Plan }
import ../../share/town { Place, Town }

pub type Puzzle {
  pub readonly town: Town,
  pub readonly draft: Plan,
  pub readonly neighbors: List<List<Place>>,
  pub readonly drawn_in: List<Size?>,  // Each place's district in the draft.
}
  claim pieces.lists_neighbors(@town, @neighbors)

pub fn Puzzle.new(town: Town, draft: Plan) -> Puzzle {
  drawn_in = town.places().map(place => draft.district_of(place))
  Puzzle { town, draft, neighbors: town.neighbor_lists(), drawn_in }
}

pub fn Puzzle.split(self, places: [Place]) -> List<List<Place>> {
  pieces.split_by(@town, @neighbors, places)
}

// For each place in the town, whether it's one of these.
pub fn Puzzle.flags(self, places: [Place]) -> List<Bool> {
  var flags = List.filled(@town.size(), false)
  for place in places { flags[place] = true }
  flags
}

pub fn Puzzle.without(self, places: [Place], others: [Place]) -> List<Place> {
  is_other = @flags(others)
  places.filter(place => not is_other[place])
}

// The places among some that border a district from outside.
pub fn Puzzle.bordering(self, district: [Place], among: [Place]) -> List<Place> {
  is_inside = @flags(district)
  among.filter(place => not is_inside[place] and @neighbors[place].any(it => is_inside[it]))
}

pub fn Puzzle.is_too_small(self, places: [Place]) -> Bool {
  @town.population(places) < @town.limits.smallest
}
