// A neighborhood as a commissioner enters it. Its borders go by name, so that an entry still means
// the same after someone else has removed a row above it.
import ./town { Name, Place, Population, Town }

pub data Entry { name: Name, population: Population, borders: List<Text> = [] }

pub fn Entry.new(town: Town, place: Place) -> Entry {
  Entry {
    name: town.neighborhoods[place].name,
    population: town.neighborhoods[place].population,
    borders: town.neighbors(place).map(other => town.name(other)),
  }
}
