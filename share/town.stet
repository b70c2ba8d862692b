// What a commissioner enters: the neighborhoods, their borders and the limits on a district.
import ./geometry { Spot }
import ./limits { Limits }

pub const max_neighborhoods = 200

// A neighborhood's position in its town's list. It never changes once residents can see the town.
pub type Place = Size

pub type Name = Text
  where not it.is_blank() and it.char_count() <= 40, "Enter a name of up to 40 characters."

pub type Population = Int
  where 0 <= it <= 1_000_000_000, "Enter a whole number from 0 to 1,000,000,000."

// `borders` needn't list a neighbor that lists this one, so ask `Town.touches`.
pub data Neighborhood {
  name: Name,
  population: Population,
  borders: List<Place> = [],
  spot: Spot = Spot {},
}

pub data Town { limits: Limits, neighborhoods: List<Neighborhood> = [] }
  where neighborhoods.size <= max_neighborhoods

pub fn Town.size(self) -> Size { @neighborhoods.size }
pub fn Town.places(self) -> List<Place> { List.filled_by(@size(), place => place) }
pub fn Town.name(self, place: Place) -> Text { @neighborhoods[place].name }

// Whether two neighborhoods share a border.
pub fn Town.touches(self, a: Place, b: Place) -> Bool { @lists(a, b) or @lists(b, a) }

fn Town.lists(self, a: Place, b: Place) -> Bool { a < @size() and @neighborhoods[a].borders.has(b) }

pub fn Town.borders_any(self, place: Place, others: [Place]) -> Bool {
  others.any(other => @touches(place, other))
}

pub fn Town.neighbors(self, place: Place) -> List<Place> {
  @places().filter(other => @touches(place, other))
}

// Every place's neighbors at once, in no particular order.
pub fn Town.neighbor_lists(self) -> List<List<Place>> {
  var lists = @neighborhoods.map(it => it.borders)
  for place, neighborhood in @neighborhoods {
    for other in neighborhood.borders { lists[other].push(place) }
  }

  lists
}

pub fn Town.population(self, places: [Place]) -> Int {
  places.sum(place => @neighborhoods[place].population)
}

pub fn Town.total_population(self) -> Int { @neighborhoods.sum(it => it.population) }

// Names places in a sentence, as in "Ash, Birch and Cedar". A long list is cut short.
pub fn Town.names(self, places: [Place]) -> Text {
  var names = places.map(place => @name(place))
  if names.size > 4 { return "{names[..3].join(", ")} and {names.size - 3} more" }
  last = names.pop() else return ""
  if names.is_empty() { last } else { "{names.join(", ")} and {last}" }
}
