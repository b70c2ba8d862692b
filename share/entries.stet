// A neighborhood as a commissioner enters it. Its borders go by name, so that an entry still means
// the same after someone else has removed a row above it.
import unicode
import ./town { Name, Place, Population, Town }

pub data Entry { name: Name, population: Population, borders: List<Text> = [] }

pub fn Entry.new(town: Town, place: Place) -> Entry {
  Entry {
    name: town.neighborhoods[place].name,
    population: town.neighborhoods[place].population,
    borders: town.neighbors(place).map(other => town.name(other)),
  }
}

// An exact match comes first, since a saved map may have two names that only differ in spacing.
pub fn find(town: Town, name: Str) -> Place? {
  if town.neighborhoods.find_where(it => it.name == name) is some(place) { return place }
  key = name_key(name)
  town.neighborhoods.find_where(it => name_key(it.name) == key)
}

fn name_key(name: Str) -> Text { unicode.name_key(unicode.words(name).join(" ")) }
