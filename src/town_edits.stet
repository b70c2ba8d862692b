// Changes to a town that's being set up. A refused change may leave the town half edited, which is
// harmless because its mutation then saves nothing.
import calls
import unicode
import ../share/entries { Entry }
import ../share/town { Name, Neighborhood, Place, Town, max_neighborhoods }

pub fn find(town: Town, name: Str) -> Place? {
  key = unicode.name_key(name)
  town.neighborhoods.find_where(it => unicode.name_key(it.name) == key)
}

// The entries may border each other, in any order.
pub fn add(edit town: Town, entries: [Entry]) {
  first = town.size()
  if first + entries.size > max_neighborhoods {
    fail calls.invalid("A map can have at most {max_neighborhoods} neighborhoods.")
  }

  for entry in entries {
    name = free_name(town, town.size(), entry.name)
    town.neighborhoods.push(Neighborhood { name, population: entry.population })
  }

  for i, entry in entries {
    town.neighborhoods[first + i].borders = places_bordering(town, first + i, entry.borders)
  }
}

pub fn update(edit town: Town, place: Place, entry: Entry) {
  name = free_name(town, place, entry.name)
  borders = places_bordering(town, place, entry.borders)
  for edit other in town.neighborhoods { other.borders.retain(it => it != place) }
  edit saved = town.neighborhoods[place]
  saved.name = name
  saved.population = entry.population
  saved.borders = borders
}

fn free_name(town: Town, place: Place, typed: Str) -> Name {
  name = Name.of(unicode.trim(typed)) else fail calls.invalid("Enter a name.")
  if find(town, name) is some(other) and other != place {
    fail calls.invalid("There's already a neighborhood called {town.name(other)}.")
  }

  name
}

fn places_bordering(town: Town, place: Place, names: [Text]) -> List<Place> {
  var places = List<Place>()
  for name in names {
    other = find(town, name)
      else fail calls.invalid("{town.name(place)} can't border {name}, which isn't on the map.")
    if other == place {
      fail calls.invalid("{town.name(place)} can't border itself.")
    }

    if not places.has(other) { places.push(other) }
  }

  places
}

// The neighborhoods after it move up by one, and so do the borders that refer to them.
pub fn remove(edit town: Town, place: Place) {
  _ = town.neighborhoods.remove(place)
  for edit other in town.neighborhoods {
    other.borders.retain(it => it != place)
    for edit border in other.borders {
      if border > place { border -= 1 }
    }
  }
}
