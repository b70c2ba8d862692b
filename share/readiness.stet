// What would make a town impossible to divide. A map can't be opened with any of these, and no
// correction may bring one in afterward.
import ./dividing
import ./pieces
import ./plan { Plan }
import ./town { Town }
import ./validity

pub spec fn is_ready(town: Town) -> Bool {
  town.size() >= 2
    and town.neighborhoods.all(it => it.population <= town.limits.largest)
    and every island in pieces.split(town, town.places()) { town.fills_districts(island) }
}

// No commissioner is kept from opening a map that residents could have finished.
pub proof fn divisible_town_is_ready(town: Town, plan: Plan) {
  require town.size() >= 2 and validity.meets_the_rule(town, plan)
  claim is_ready(town)

  prove every island in pieces.split(town, town.places()) { town.fills_districts(island) } by {
    dividing.piece_is_usable(town, plan, town.places(), island)
  }
}

pub fn obstacles(town: Town) -> List<Text> {
  claim result.is_empty() == is_ready(town)

  if town.size() < 2 { return ["Add at least two neighborhoods."] }

  var found = List<Text>()
  for done, neighborhood in town.neighborhoods {
    invariant found.is_empty()
      == town.neighborhoods[..done].all(it => it.population <= town.limits.largest)

    if neighborhood.population > town.limits.largest {
      found.push("{neighborhood.name} alone has more people than the largest district may.")
    }
  }

  islands = pieces.split(town, town.places())
  spec all_fit = found.is_empty()
  for done, island in islands {
    invariant found.is_empty()
      == (all_fit and every i in 0..done { town.fills_districts(islands[i]) })

    if town.is_usable(island) { continue }
    people = town.population(island)
    area = if islands.size == 1 {
      "The map"
    } else {
      "A cut-off part of the map ({town.names(island)})"
    }

    found.push("{area} has {people.with_noun("person", "people")}, {town.limits.misfit(people)}.")
  }

  found
}
