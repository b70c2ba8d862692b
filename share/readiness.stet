// What would make a town impossible to divide. A map can't be corrected once it's open, so these
// have to be dealt with first.
import ./pieces
import ./town { Town }

pub fn obstacles(town: Town) -> List<Text> {
  if town.size() < 2 { return ["Add at least two neighborhoods."] }

  var found = List<Text>()
  for neighborhood in town.neighborhoods {
    if neighborhood.population > town.limits.largest {
      found.push("{neighborhood.name} alone has more people than the largest district may.")
    }
  }

  islands = pieces.split(town, town.places())
  for island in islands {
    people = town.population(island)
    if town.limits.can_fill(people) { continue }
    area = if islands.size == 1 {
      "The map"
    } else {
      "A cut-off part of the map ({town.names(island)})"
    }

    found.push("{area} has {people.with_noun("person", "people")}, {town.limits.misfit(people)}.")
  }

  found
}
