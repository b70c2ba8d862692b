// Most tests use this town of 180 people, whose districts may have 50 to 70. Each neighborhood
// borders those beside, above and below it.
//
//     0 Ash 10    1 Birch 20    2 Cedar 30
//     3 Dale 45   4 Elm 40      5 Fern 35
pub fn six_blocks(limits: Limits = Limits { smallest: 50, largest: 70 }) -> Town {
  Town {
    limits,
    neighborhoods: [
      Neighborhood { name: "Ash", population: 10, borders: [1, 3] },
      Neighborhood { name: "Birch", population: 20, borders: [2, 4] },
      Neighborhood { name: "Cedar", population: 30, borders: [5] },
      Neighborhood { name: "Dale", population: 45, borders: [4] },
      Neighborhood { name: "Elm", population: 40, borders: [5] },
      Neighborhood { name: "Fern", population: 35 },
    ],
  }
}

// Blocks of 10 people each, numbered along the rows.
pub fn grid_town(
  columns: Size,
  rows: Size,
  limits: Limits = Limits { smallest: 10, largest: 100 },
) -> Town {
  neighborhoods = List.filled_by(columns * rows, place => {
    var block = Neighborhood { name: "Block {place}", population: 10 }
    if place % columns > 0 { block.borders.push(place - 1) }
    if place >= columns { block.borders.push(place - columns) }
    block
  })

  Town { limits, neighborhoods }
}

// Blocks of 10 in a row. A district takes three or four, so 1, 2 or 5 can't be used.
pub fn street(blocks: Size = 12) -> Town {
  grid_town(blocks, 1, Limits { smallest: 30, largest: 40 })
}

// Neighborhoods called A, B, C and so on, in a row.
pub fn row_town(populations: [Int], smallest: Int, largest: Int) -> Town {
  var town = grid_town(populations.size, 1, Limits { smallest, largest })
  for place, population in populations {
    town.neighborhoods[place].name = "{Char(u8('A' + place))}"
    town.neighborhoods[place].population = population
  }

  town
}

// A to F are in a row, with 10 people each.
pub fn the_row(smallest: Int = 20, largest: Int = 30) -> Town {
  row_town([10; 6], smallest, largest)
}

test "a border goes both ways" {
  expect six_blocks().neighbors(1) == [0, 2, 4]
  expect six_blocks().neighbors(5) == [2, 4]
}

expect six_blocks().population([0, 4]) == 50 and six_blocks().total_population() == 180

expect six_blocks().names([4]) == "Elm"
expect six_blocks().names([0, 1, 2, 3]) == "Ash, Birch, Cedar and Dale"
expect six_blocks().names([0, 1, 2, 3, 4]) == "Ash, Birch, Cedar and 2 more"
