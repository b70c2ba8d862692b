import ./limits { Limits }
import ./plan { by_columns }
import ./town { six_blocks }

fn problems_of(districts: List<List<Place>>) -> List<Text> {
  problems(six_blocks(), Plan { districts })
}

expect problems(six_blocks(), by_columns).is_empty()
expect problems_of([[0, 3], [1, 4]]) == ["No district has Cedar and Fern yet."]

expect problems_of([[0, 4], [1, 3], [2, 5]])
  == ["District 1 isn't in one piece.", "District 2 isn't in one piece."]

expect problems_of([[0, 1, 2], [3], [4, 5]])
  == ["District 2 has too few people.", "District 3 has too many people."]

expect problems_of([[0, 3], [0, 1, 4], [2, 5]]) == [malformed]
expect problems_of([[0, 0, 3], [1, 4], [2, 5]]) == [malformed]
expect problems_of([[0, 3], [1, 4], [2, 5, 6]]) == [malformed]
expect problems_of([[0, 3], [1, 4], [2, 5], []]) == [malformed]

test "a place can only be filled in once, and only if it's in a district" {
  plan = Plan { districts: [[0, 3]], filled_in: [3] }
  expect is_well_formed(six_blocks(), plan)
  expect not is_well_formed(six_blocks(), Plan { ..plan, filled_in: each([3, 3], [1], [6]) })
}

test "both limits are inclusive" {
  expect is_valid(six_blocks(Limits { smallest: 55, largest: 65 }), by_columns)
  expect not is_valid(six_blocks(Limits { smallest: 56, largest: 65 }), by_columns)
  expect not is_valid(six_blocks(Limits { smallest: 55, largest: 64 }), by_columns)
}

test "a plan has a problem to show exactly when it isn't valid" {
  town = six_blocks(Limits { smallest: 45, largest: 100 })
  for choices in 0..Int(4).pow(6) {
    var plan = Plan {}
    for place in 0..6 {
      district = choices / Int(4).pow(place) % 4
      if district < 3 { plan.assign(place, district) }
    }

    expect problems(town, plan).is_empty() == is_valid(town, plan)
  }
}
