// Which neighborhoods hang together.
import ./town { Place, Town }

// What "connected" means: however these places are put on two sides, with some on each, a border
// joins the sides.
pub spec fn is_one_piece(town: Town, places: [Place]) -> Bool {
  every side: List<Place> {
    if no_border_leaves(town, places, side) {
      every a in places {
        every b in places { side.has(a) == side.has(b) }
      }
    }
  }
}

spec fn no_border_leaves(town: Town, places: [Place], side: [Place]) -> Bool {
  every a in places {
    every b in places {
      if town.touches(a, b) { side.has(a) == side.has(b) }
    }
  }
}

// The places that someone could walk to from `start`, without leaving `among`.
fn reachable(town: Town, start: Place, among: [Place]) -> List<Place> {
  proved require among.has(start)
  claim is_joined_to(town, start, among, result)
  claim no_border_leaves(town, among, result)

  var found: List<Place> = [start], explored = 0
  while explored < found.size {
    // All that's been found is joined to the start, and has the neighbors of what's been explored.
    invariant 0 <= explored <= found.size and is_joined_to(town, start, among, found)
    invariant every i in 0..explored { has_neighbors_of(town, found[i], among, found) }

    here = found[explored]
    for tried, other in among {
      invariant is_joined_to(town, start, among, found)
      invariant every i in 0..explored { has_neighbors_of(town, found[i], among, found) }
      invariant has_neighbors_of(town, here, among[..tried], found)

      if town.touches(here, other) and not found.has(other) { found.push(other) }
    }

    explored += 1
  }

  found
}

spec fn is_joined_to(town: Town, start: Place, among: [Place], found: [Place]) -> Bool {
  found.has(start) and found.all(place => among.has(place)) and every side: List<Place> {
    if no_border_leaves(town, among, side) {
      every place in found { side.has(place) == side.has(start) }
    }
  }
}

spec fn has_neighbors_of(town: Town, place: Place, among: [Place], found: [Place]) -> Bool {
  every other in among {
    if town.touches(place, other) { found.has(other) }
  }
}

pub fn is_connected(town: Town, places: [Place]) -> Bool {
  claim result == is_one_piece(town, places)

  start = places.first() else return true
  found = reachable(town, start, places)
  places.all(place => found.has(place))
}

// A piece of some places is connected, and no border joins it to the rest of them.
pub spec fn is_piece_of(town: Town, places: [Place], piece: [Place]) -> Bool {
  piece.size > 0
    and piece.all_distinct(place => place)
    and piece.all(place => places.has(place))
    and is_one_piece(town, piece)
    and no_border_leaves(town, places, piece)
}

// Sorts places into their pieces. The page does this for every choice that it offers, so it visits
// each border once, where `reachable` tries every pair.
pub fn split(town: Town, places: [Place]) -> List<List<Place>> {
  claim every piece in result { is_piece_of(town, places, piece) }
  claim every place in places { result.count(piece => piece.has(place)) == 1 }
  claim every place in places { place < town.size() }

  split_by(town, town.neighbor_lists(), places)
}

pub spec fn lists_neighbors(town: Town, neighbors: [List<Place>]) -> Bool {
  neighbors.size == town.size() and every a in 0..town.size() {
    every b: Place { neighbors[a].has(b) == town.touches(a, b) }
  }
}

// The same, for a caller that splits one town many times.
pub fn split_by(town: Town, neighbors: [List<Place>], places: [Place]) -> List<List<Place>> {
  proved require lists_neighbors(town, neighbors)
  claim every piece in result { is_piece_of(town, places, piece) }
  claim every place in places { result.count(piece => piece.has(place)) == 1 }
  claim every place in places { place < town.size() }

  var is_waiting = List.filled(town.size(), false), pieces = List<List<Place>>()
  for done, place in places {
    invariant every it in 0..town.size() { is_waiting[it] == places[..done].has(it) }
    invariant every it in places[..done] { it < town.size() }

    is_waiting[place] = true
  }

  for done, start in places {
    invariant every it in 0..town.size() {
      if is_waiting[it] { places.has(it) }
    }

    invariant every it in places[..done] { not is_waiting[it] }

    // Whole pieces are taken, so no border joins a waiting place to one that has gone.
    invariant every a in places {
      every b in places {
        if town.touches(a, b) { is_waiting[a] == is_waiting[b] }
      }
    }

    invariant every place in places {
      pieces.count(piece => piece.has(place)) == if is_waiting[place] { 0 } else { 1 }
    }

    if not is_waiting[start] { continue }
    piece = take_piece(town, neighbors, edit is_waiting, start)
    prove no_border_leaves(town, places, piece)
    pieces.push(piece)
  }

  pieces
}

// The waiting places that someone could walk to from `start`, which are then no longer waiting.
fn take_piece(
  town: Town,
  neighbors: [List<Place>],
  edit is_waiting: List<Bool>,
  start: Place,
) -> List<Place> {
  proved require lists_neighbors(town, neighbors)
  proved require start < is_waiting.size == town.size() and is_waiting[start]
  claim are_taken(result, old is_waiting, is_waiting)
  claim result.has(start) and is_one_piece(town, result)
  claim every a in result {
    every b in 0..is_waiting.size {
      if town.touches(a, b) { not is_waiting[b] }
    }
  }

  var piece = List<Place>(), frontier: List<Place> = [start]
  while frontier.pop() is some(place) {
    invariant are_taken(piece, old is_waiting, is_waiting) and is_one_piece(town, piece)

    // The frontier borders the piece, and has each of its neighbors that's still waiting.
    invariant if piece.is_empty() {
      frontier == [start]
    } else {
      piece.has(start) and every next in frontier {
        any it in piece { town.touches(it, next) }
      }
    }

    invariant every a in piece {
      every b in 0..is_waiting.size {
        if town.touches(a, b) and is_waiting[b] { frontier.has(b) }
      }
    }

    if not replace(edit is_waiting[place], false) { continue }
    piece.push(place)
    frontier.extend(neighbors[place])
  }

  spec unsorted = piece
  piece.sort()
  proof order_is_ignored(town, unsorted, piece)
  piece
}

// The places that have stopped waiting are just these, once each.
spec fn are_taken(places: [Place], was_waiting: [Bool], is_waiting: [Bool]) -> Bool {
  is_waiting.size == was_waiting.size
    and places.all_distinct(place => place)
    and places.all(place => place < was_waiting.size and was_waiting[place])
    and every it in 0..is_waiting.size {
      is_waiting[it] == (was_waiting[it] and not places.has(it))
    }
}

proof fn order_is_ignored(town: Town, piece: [Place], reordered: [Place]) {
  require is_one_piece(town, piece) and is_permutation(reordered, piece)
  claim is_one_piece(town, reordered)
}

// A connected group can't be partly in a piece, unless it's partly outside the places too.
pub proof fn is_inside_or_outside(town: Town, places: [Place], piece: [Place], group: [Place]) {
  require is_piece_of(town, places, piece) and is_one_piece(town, group)
  require every a in group {
    every b in group { places.has(a) == places.has(b) }
  }

  claim every a in group {
    every b in group { piece.has(a) == piece.has(b) }
  }
}

// If nothing else in a connected group borders a part of it, that part is the whole group.
pub proof fn has_no_separate_part(town: Town, group: [Place], part: List<Place>) {
  require is_one_piece(town, group) and part.size > 0 and group.has(part[0])
  require every place in group {
    part.has(place) or not part.any(it => town.touches(place, it))
  }

  claim every place in group { part.has(place) }

  prove no_border_leaves(town, group, part)
}

// Two pieces that share a place differ only in their order.
pub proof fn are_the_same(town: Town, places: [Place], piece: [Place], other: [Place]) {
  require is_piece_of(town, places, piece) and is_piece_of(town, places, other)
  require other.any(place => piece.has(place))
  claim is_permutation(piece, other)

  is_inside_or_outside(town, places, piece, other)  // One is all inside the other,
  is_inside_or_outside(town, places, other, piece)  // and the other way around.
  prove every place: Place { piece.has(place) == other.has(place) }
}
