import ../share/town { Neighborhood, grid_town, six_blocks }

fn distance(town: Town, a: Place, b: Place) -> F64 {
  town.neighborhoods[a].spot.point().distance(town.neighborhoods[b].spot.point())
}

fn nearest(town: Town, place: Place) -> Place {
  town.places().filter(it => it != place).min_by(it => distance(town, place, it)) else never
}

test "in a grid, the nearest neighborhood is always one across a border" {
  (columns, rows) = each((2, 1), (9, 1), (3, 2), (5, 5), (8, 3), (20, 10))
  var town = grid_town(columns, rows)
  arrange(edit town)
  expect town.places().all(place => town.touches(place, nearest(town, place)))
}

test "neighborhoods that have no borders yet are spread out" {
  var town = six_blocks()
  for edit neighborhood in town.neighborhoods { neighborhood.borders.clear() }
  arrange(edit town)
  expect town.places().all(place => distance(town, place, nearest(town, place)) > 80.0)
}

test "a newcomer is fitted in beside its neighbor, and the rest stay put" {
  var town = six_blocks()
  arrange(edit town)
  before = copy town.neighborhoods
  town.neighborhoods.push(Neighborhood { name: "Oak", population: 1, borders: [5] })
  fit_in(edit town, 6)
  expect town.neighborhoods[..6] == before
  expect nearest(town, 6) == 5 and distance(town, 6, 5) > 80.0
}

test "no newcomer hides another neighborhood, however full the map is" {
  set_time_limit(2m)
  (columns, rows) = each((20, 10), (4, 25), (100, 1))
  var town = grid_town(columns, rows)
  for place in town.places() { fit_in(edit town, place) }
  expect town.places().all(place => distance(town, place, nearest(town, place)) >= 20.0)
}

test "a long town lies along the map's width" {
  var town = grid_town(3, 9)
  arrange(edit town)
  (low, high) = bounds(town.neighborhoods.map(it => it.spot.point()))
  expect high.x - low.x > 750.0
}
