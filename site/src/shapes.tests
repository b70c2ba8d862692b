import ../../share/geometry { Spot }
import ../../share/town { six_blocks }

fn on_a_grid() -> Town {
  var town = six_blocks()
  for place in 0..6 {
    town.neighborhoods[place].spot = Spot { x: 300 + place % 3 * 200, y: 250 + place / 3 * 200 }
  }

  town
}

fn east_edge(town: Town, place: Place) -> F64 {
  (Shapes(town).outlines[place].map(it => it.x).max() else never).round()
}

test "neighbors meet halfway, and water parts those that aren't neighbors" {
  var town = on_a_grid()
  expect east_edge(town, 0) == 400.0 and Shapes(town).bridges.is_empty()
  town.neighborhoods[0].borders = [3]
  expect east_edge(town, 0) == 386.0
}

test "a border between neighborhoods that lie apart is a bridge" {
  var town = on_a_grid()
  town.neighborhoods[5].borders = [0]
  expect Shapes(town).bridges == [(0, 5)]
}

test "neighborhoods on the very same spot still get land" {
  expect Shapes(six_blocks()).outlines.all(outline => outline.size >= 3)
}
