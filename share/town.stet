// What a commissioner enters: the neighborhoods, their borders and the limits on a district.
import ./geometry { Spot }
import ./limits { Limits }

pub const max_neighborhoods = 200

// A neighborhood's position in its town's list. It never changes once residents can see the town.
pub type Place = Size

pub type Name = Text
  where not it.is_blank() and it.char_count() <= 40, "Enter a name of up to 40 characters."

pub type Population = Int
  where 0 <= it <= 1_000_000_000, "Enter a whole number from 0 to 1,000,000,000."

// `borders` needn't list a neighbor that lists this one, so ask `Town.touches`.
pub data Neighborhood {
  name: Name,
  population: Population,
  borders: List<Place> = [],
  spot: Spot = Spot {},
}

pub data Town { limits: Limits, neighborhoods: List<Neighborhood> = [] }
  where neighborhoods.size <= max_neighborhoods

pub fn Town.size(self) -> Size { @neighborhoods.size }
pub fn Town.name(self, place: Place) -> Text { @neighborhoods[place].name }

pub fn Town.places(self) -> List<Place> {
  claim result.size == @size() and every place in 0..@size() { result[place] == place }
  claim every place: Place { result.has(place) == (place < @size()) }

  List.filled_by(@size(), place => place)
}

// Two neighborhoods share a border if one was entered between them, on either side.
spec fn Town.has_border(self, a: Place, b: Place) -> Bool {
  any place, neighborhood in @neighborhoods {
    any other in neighborhood.borders { (place == a and other == b) or (place == b and other == a) }
  }
}

pub fn Town.touches(self, a: Place, b: Place) -> Bool {
  // The code and the claims about pieces both call this, so only this would notice a mistake in it.
  claim result == @has_border(a, b)

  @lists(a, b) or @lists(b, a)
}

fn Town.lists(self, a: Place, b: Place) -> Bool { a < @size() and @neighborhoods[a].borders.has(b) }

pub fn Town.borders_any(self, place: Place, others: [Place]) -> Bool {
  others.any(other => @touches(place, other))
}

pub fn Town.neighbors(self, place: Place) -> List<Place> {
  @places().filter(other => @touches(place, other))
}

// Every place's neighbors at once, in no particular order.
pub fn Town.neighbor_lists(self) -> List<List<Place>> {
  claim result.size == @size() and every a in 0..@size() {
    every b: Place { result[a].has(b) == @touches(a, b) }
  }

  var lists = @neighborhoods.map(it => it.borders)
  for place, neighborhood in @neighborhoods {
    invariant lists.size == @size() and every a in 0..@size() {
      every b: Place {
        lists[a].has(b) == (@lists(a, b) or (b < place and @lists(b, a)))
      }
    }

    spec earlier = lists
    for done, other in neighborhood.borders {
      invariant lists.size == @size() and every a in 0..@size() {
        every b: Place {
          lists[a].has(b)
            == (earlier[a].has(b) or (b == place and neighborhood.borders[..done].has(a)))
        }
      }

      lists[other].push(place)
    }
  }

  lists
}

pub spec fn Town.people_at(self, place: Place) -> Int {
  @neighborhoods.get(place)?.population else 0
}

pub spec fn Town.people_in(self, places: [Place]) -> Int { places.sum(place => @people_at(place)) }

pub fn Town.population(self, places: [Place]) -> Int {
  claim result == @people_in(places)

  places.sum(place => @neighborhoods[place].population)
}

pub spec fn Town.fills_districts(self, places: [Place]) -> Bool {
  any count: Int { @limits.fills(@people_in(places), count) }
}

// Whether the people in these places can fill a whole number of districts.
pub fn Town.is_usable(self, places: [Place]) -> Bool {
  claim result == @fills_districts(places)

  @limits.can_fill(@population(places))
}

pub fn Town.with_population(self, place: Place, population: Population) -> Town {
  // The mutation and the store's rule both call this, so only this would notice a mistake in it.
  claim result.limits == @limits and result.size() == @size() and every at, was in @neighborhoods {
    result.neighborhoods[at] == if at == place { Neighborhood { ..was, population } } else { was }
  }

  claim every a: Place {
    every b: Place { result.touches(a, b) == @touches(a, b) }
  }

  var town = copy self
  town.neighborhoods[place].population = population
  town
}

pub fn Town.total_population(self) -> Int { @neighborhoods.sum(it => it.population) }

// Names places in a sentence, as in "Ash, Birch and Cedar". A long list is cut short.
pub fn Town.names(self, places: [Place]) -> Text {
  var names = places.map(place => @name(place))
  if names.size > 4 { return "{names[..3].join(", ")} and {names.size - 3} more" }
  last = names.pop() else return ""
  if names.is_empty() { last } else { "{names.join(", ")} and {last}" }
}
