// Changes to a town that's being set up. A refused change may leave the town half edited, which is
// harmless because its mutation then saves nothing.
import calls
import unicode
import ../share/entries { Entry, find }
import ../share/town { Name, Neighborhood, Place, Town, max_neighborhoods }

// The entries may border each other, in any order.
pub fn add(edit town: Town, entries: [Entry]) {
  // Those that were there stay as they were, and each newcomer has the people that were entered.
  claim if succeeds {
    town.size() == (old town).size() + entries.size
      and (every place, earlier in (old town).neighborhoods {
        town.neighborhoods[place] == earlier
      })
      and every i, entry in entries { town.people_at((old town).size() + i) == entry.population }
  }

  first = town.size()
  if first + entries.size > max_neighborhoods {
    fail calls.invalid("A map can have at most {max_neighborhoods} neighborhoods.")
  }

  for entry in entries {
    name = free_name(town, town.size(), entry.name)
    town.neighborhoods.push(Neighborhood { name, population: entry.population })
  }

  for i, entry in entries {
    town.neighborhoods[first + i].borders = places_bordering(town, first + i, entry.borders)
  }
}

pub fn update(edit town: Town, place: Place, entry: Entry) {
  // It then borders just those that the entry names, and no other border has changed.
  claim if succeeds {
    every other in 0..town.size() {
      town.touches(place, other) == is_named(old town, entry.borders, other)
    }
  }

  claim every a in 0..town.size() {
    every b in 0..town.size() {
      a == place or b == place or town.touches(a, b) == (old town).touches(a, b)
    }
  }

  claim if succeeds {
    town.size() == (old town).size() and every other in 0..town.size() {
      town.people_at(other)
        == if other == place { entry.population } else { (old town).people_at(other) }
    }
  }

  name = free_name(town, place, entry.name)
  borders = places_bordering(town, place, entry.borders)
  forget_borders_with(edit town, place)
  edit saved = town.neighborhoods[place]
  saved.name = name
  saved.population = entry.population
  saved.borders = borders
}

// Takes a place out of every neighborhood's list.
fn forget_borders_with(edit town: Town, place: Place) {
  claim town.size() == (old town).size() and every a in 0..town.size() {
    town.neighborhoods[a].borders == (old town).neighborhoods[a].borders.filter(it => it != place)
  }

  for edit other in town.neighborhoods { other.borders.retain(it => it != place) }
}

fn free_name(town: Town, place: Place, typed: Str) -> Name {
  name = Name.of(unicode.trim(typed)) else fail calls.invalid("Enter a name.")
  if find(town, name) is some(other) and other != place {
    fail calls.invalid("There's already a neighborhood called {town.name(other)}.")
  }

  name
}

spec fn is_named(town: Town, names: [Text], place: Place) -> Bool {
  any name in names { find(town, name) == place }
}

fn places_bordering(town: Town, place: Place, names: [Text]) -> List<Place> {
  claim if succeeds {
    not result.has(place)
      and every other: Place { result.has(other) == is_named(town, names, other) }
  }

  var places = List<Place>()
  for name in names {
    other = find(town, name)
      else fail calls.invalid("{town.name(place)} can't border {name}, which isn't on the map.")
    if other == place {
      fail calls.invalid("{town.name(place)} can't border itself.")
    }

    if not places.has(other) { places.push(other) }
  }

  places
}

// The neighborhoods after it move up by one, and so do the borders that refer to them.
pub fn remove(edit town: Town, place: Place) {
  claim town.size() == (old town).size() - 1
  claim every a in 0..town.size() {
    every b in 0..town.size() {
      town.touches(a, b)
        == (old town).touches(if a < place { a } else { a + 1 }, if b < place { b } else { b + 1 })
    }
  }

  claim every a in 0..town.size() {
    town.people_at(a) == (old town).people_at(if a < place { a } else { a + 1 })
  }

  _ = town.neighborhoods.remove(place)
  spec others = town.neighborhoods
  for edit other in town.neighborhoods { other.borders = renumbered(other.borders, place) }
  prove every a in 0..town.size() {
    every b in 0..town.size() {
      town.neighborhoods[a].borders.has(b)
        == others[a].borders.has(if b < place { b } else { b + 1 })
    }
  }
}

fn renumbered(borders: [Place], removed: Place) -> List<Place> {
  claim every place in 0..max_neighborhoods {
    result.has(place) == borders.has(if place < removed { place } else { place + 1 })
  }

  borders.filter(it => it != removed).map(it => if it > removed { it - 1 } else { it })
}
