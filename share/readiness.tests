import ./limits { Limits }
import ./town { Neighborhood, six_blocks }

expect obstacles(six_blocks()).is_empty()
expect obstacles(Town { limits: six_blocks().limits }) == ["Add at least two neighborhoods."]

expect obstacles(six_blocks(Limits { smallest: 10, largest: 40 }))
  == ["Dale alone has more people than the largest district may."]

expect obstacles(six_blocks(Limits { smallest: 61, largest: 89 }))
  == ["The map has 180 people, too many for 2 districts and too few for 3."]

test "an island has to fill its own districts" {
  var town = six_blocks()
  town.neighborhoods.push(Neighborhood { name: "Gull", population: 49 })
  expect obstacles(town)
    == ["A cut-off part of the map (Gull) has 49 people, too few for a district."]
  town.neighborhoods[6].population = 50
  expect obstacles(town).is_empty()
}
