// Which neighborhoods hang together.
import ./town { Place, Town }

// What "connected" means: however these places are put on two sides, with some on each, a border
// joins the sides.
pub spec fn is_one_piece(town: Town, places: [Place]) -> Bool {
  every side: List<Place> {
    if no_border_leaves(town, places, side) {
      every a in places {
        every b in places { side.has(a) == side.has(b) }
      }
    }
  }
}

spec fn no_border_leaves(town: Town, places: [Place], side: [Place]) -> Bool {
  every a in places {
    every b in places {
      if town.touches(a, b) { side.has(a) == side.has(b) }
    }
  }
}

// The places that someone could walk to from `start`, without leaving `among`.
fn reachable(town: Town, start: Place, among: [Place]) -> List<Place> {
  proved require among.has(start)
  claim is_joined_to(town, start, among, result)
  claim no_border_leaves(town, among, result)

  var found: List<Place> = [start], explored = 0
  while explored < found.size {
    invariant 0 <= explored <= found.size and is_joined_to(town, start, among, found)
    invariant every i in 0..explored { has_neighbors_of(town, found[i], among, found) }

    here = found[explored]
    for tried, other in among {
      invariant explored < found.size and found[explored] == here
      invariant is_joined_to(town, start, among, found)
      invariant every i in 0..explored { has_neighbors_of(town, found[i], among, found) }
      invariant has_neighbors_of(town, here, among[..tried], found)

      if town.touches(here, other) and not found.has(other) { found.push(other) }
    }

    explored += 1
  }

  found
}

spec fn is_joined_to(town: Town, start: Place, among: [Place], found: [Place]) -> Bool {
  found.has(start) and found.all(place => among.has(place)) and every side: List<Place> {
    if no_border_leaves(town, among, side) {
      every place in found { side.has(place) == side.has(start) }
    }
  }
}

spec fn has_neighbors_of(town: Town, place: Place, among: [Place], found: [Place]) -> Bool {
  every other in among {
    if town.touches(place, other) { found.has(other) }
  }
}

pub fn is_connected(town: Town, places: [Place]) -> Bool {
  claim result == is_one_piece(town, places)

  start = places.first() else return true
  found = reachable(town, start, places)
  places.all(place => found.has(place))
}

// Sorts places into groups, each of which is connected and cut off from the rest. The page does
// this for every choice that it offers, so it visits each border once, where `reachable` tries
// every pair.
pub fn split(town: Town, places: [Place]) -> List<List<Place>> {
  neighbors = town.neighbor_lists()
  var is_waiting = List.filled(town.size(), false), groups = List<List<Place>>()
  for place in places { is_waiting[place] = true }

  for start in places {
    var group = List<Place>(), frontier: List<Place> = [start]
    while frontier.pop() is some(place) {
      if not replace(edit is_waiting[place], false) { continue }
      group.push(place)
      frontier.extend(neighbors[place])
    }

    if not group.is_empty() { groups.push(group.sorted()) }
  }

  groups
}
