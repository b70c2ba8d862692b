// Looks for one valid plan of a whole town, so that a commissioner is warned before opening a map,
// or correcting a population, if nobody might then be able to finish. It tries random cuts, so it
// may miss a plan, but whatever it gives has passed the real check.
//
// The search in site/src/finishing.stet is for a resident's outlook. It keeps what she has drawn
// and goes through the possibilities in turn, so it can also tell that there's no plan at all.
import random
import ./pieces
import ./plan { Plan }
import ./town { Place, Town }
import ./validity

// How many places all of the search's trees may have between them, which limits its time.
const effort = 150_000
const trees_for_a_district = 40

type Search { neighbors: List<List<Place>>, dice: random.Rng, effort_left: Int = effort }

pub fn find_plan(town: Town) -> Plan? {
  claim if result is some(found) { validity.meets_the_rule(town, found) }

  var search = Search { neighbors: town.neighbor_lists(), dice: random.new(1) }

  islands = pieces.split(town, town.places())
  while search.effort_left > 0 {
    if search.try_dividing(town, islands) is some(plan) and validity.is_valid(town, plan) {
      return plan
    }
  }

  none
}

// Cuts one district at a time off each island, until what's left is a district too.
fn Search.try_dividing(edit self, town: Town, islands: [List<Place>]) -> Plan? {
  @effort_left -= town.size()
  var plan = Plan {}
  for island in islands {
    if not town.limits.can_fill(town.population(island)) { return none }
    var rest = copy island
    while not town.limits.allows(town.population(rest)) {
      district = try @cut_district(town, rest)
      rest.retain(place => not district.has(place))
      plan.districts.push(district)
    }

    plan.districts.push(rest)
  }

  plan
}

// A branch of a tree is connected, and so is the tree without it. So this grows random trees across
// the borders, until one has a branch of the right population.
fn Search.cut_district(edit self, town: Town, area: [Place]) -> List<Place>? {
  total = town.population(area)
  for _ in 0..trees_for_a_district {
    tree = @random_tree(area)
    var branch_people: List<Int> = town.neighborhoods.map(it => Int(it.population))
    for (place, parent) in reverse tree {
      people = branch_people[place]
      if town.limits.allows(people) and town.limits.can_fill(total - people) {
        return branch(tree, place)
      }

      branch_people[parent] += people
    }
  }

  none
}

// Each place but the root, with its parent. A parent comes before its children.
fn Search.random_tree(edit self, area: [Place]) -> List<(Place, Place)> {
  @effort_left -= area.size
  var is_waiting = List.filled(@neighbors.size, false), tree = List<(Place, Place)>()
  for place in area { is_waiting[place] = true }

  root = area[@dice.below(area.size)]
  var frontier: List<(Place, Place)> = [(root, root)]
  while not frontier.is_empty() {
    (place, parent) = frontier.swap_remove(@dice.below(frontier.size))
    if not replace(edit is_waiting[place], false) { continue }
    if place != root { tree.push((place, parent)) }
    for next in @neighbors[place] {
      if is_waiting[next] { frontier.push((next, place)) }
    }
  }

  tree
}

fn branch(tree: [(Place, Place)], top: Place) -> List<Place> {
  var places: List<Place> = [top]
  for (place, parent) in tree {
    if places.has(parent) { places.push(place) }
  }

  places
}
