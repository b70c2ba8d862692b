import ./town { Neighborhood, six_blocks }

expect is_connected(six_blocks(), [3, 2, 0, 1]) and is_connected(six_blocks(), [4])
expect not is_connected(six_blocks(), [0, 4])  // They only meet at a corner.
expect split(six_blocks(), [5, 0, 2, 3]) == [[2, 5], [0, 3]]

type OneOfSix = Int where 0 <= it < 6

test "the groups match those from merging along each border" (
  borders: List<(OneOfSix, OneOfSix)>,
  left_out: OneOfSix,
) {
  var town = six_blocks(), labels = town.places()
  for edit neighborhood in town.neighborhoods { neighborhood.borders.clear() }
  for (a, b) in borders {
    town.neighborhoods[a].borders.push(b)
    (from, to) = (labels[a], labels[b])
    if a != left_out and b != left_out {
      labels = labels.map(it => if it == from { to } else { it })
    }
  }

  places = town.places().filter(it => it != left_out)
  groups = split(town, places)
  expect groups.sum(group => group.size) == 5
  for place in places {
    expect groups.has(places.filter(it => labels[it] == labels[place]))
  }
}
