// A town and a draft of it, with what a search keeps asking about them worked out in advance.
import ../../share/pieces
import ../../share/plan { Plan }
import ../../share/town { Place, Town }

pub type Puzzle {
  pub readonly town: Town,
  pub readonly draft: Plan,
  pub readonly neighbors: List<List<Place>>,
  pub readonly drawn_in: List<Size?>,  // Each place's district in the draft.
}
  claim pieces.lists_neighbors(@town, @neighbors)
  claim @drawn_in.size == @town.size() and every place, home in @drawn_in {
    if home is some(number) {
      number < @draft.districts.size and @draft.districts[number].has(place)
    }
  }

pub fn Puzzle.new(town: Town, draft: Plan) -> Puzzle {
  drawn_in = town.places().map(place => draft.district_of(place))
  Puzzle { town, draft, neighbors: town.neighbor_lists(), drawn_in }
}

pub fn Puzzle.split(self, places: [Place]) -> List<List<Place>> {
  pieces.split_by(@town, @neighbors, places)
}

pub fn Puzzle.piece_around(self, place: Place, among: [Place]) -> List<Place>? {
  claim if result is some(piece) {
    piece.has(place) and pieces.is_piece_of(@town, among, piece)
  } else {
    not among.has(place)
  }

  @split(among).first_where(piece => piece.has(place))
}

// For each place in the town, whether it's one of these.
pub fn Puzzle.flags(self, places: [Place]) -> List<Bool> {
  claim result.size == @town.size() and every it in 0..@town.size() { result[it] == places.has(it) }

  var flags = List.filled(@town.size(), false)
  for place in places { flags[place] = true }
  flags
}

pub fn Puzzle.without(self, places: [Place], others: [Place]) -> List<Place> {
  claim every place: Place {
    result.has(place) == (places.has(place) and not others.has(place))
  }

  is_other = @flags(others)
  places.filter(place => not is_other[place])
}

pub fn Puzzle.has_all(self, whole: [Place], part: [Place]) -> Bool {
  claim result == every place in part { whole.has(place) }

  is_inside = @flags(whole)
  part.all(place => is_inside[place])
}

// The places among some that border a district from outside.
pub fn Puzzle.bordering(self, district: [Place], among: [Place]) -> List<Place> {
  claim every place in among {
    if not district.has(place) and district.any(it => @town.touches(place, it)) {
      result.has(place)
    }
  }

  claim every place in result { not district.has(place) }

  is_inside = @flags(district)
  among.filter(place => not is_inside[place] and @neighbors[place].any(it => is_inside[it]))
}

pub fn Puzzle.is_too_small(self, places: [Place]) -> Bool {
  @town.population(places) < @town.limits.smallest
}
