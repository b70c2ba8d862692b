import ../../share/limits { Limits }
import ../../share/plan { by_columns }
import ../../share/town { grid_town, six_blocks }
import ../../share/validity

fn pockets_of(town: Town, districts: List<List<Place>>) -> List<List<Place>> {
  find(town, Plan { districts })
}

// Twelve blocks of 10 in a row. A district takes three or four, so 1, 2 or 5 can't be used.
fn street() -> Town { grid_town(12, 1, Limits { smallest: 30, largest: 40 }) }

expect pockets_of(six_blocks(), []).is_empty() and find(six_blocks(), by_columns).is_empty()

test "a pocket may be too small, or fall between two whole numbers of districts" {
  expect pockets_of(street(), [[2, 3, 4, 5]]) == [[0, 1]]
  expect pockets_of(street(), [[5, 6, 7]]) == [[0, 1, 2, 3, 4]]
  expect pockets_of(street(), [[1, 2, 3], [7, 8, 9]]) == [[0], [10, 11]]
}

test "the very first step can strand a pocket" {
  expect pockets_of(street(), [[1]]) == [[0]]
  expect pockets_of(street(), [[5]]) == [[0, 1, 2, 3, 4]]
}

test "land that an unfinished district will draw on is judged together with it" {
  expect pockets_of(street(), [[0, 1, 2], [3, 4, 5], [6]]).is_empty()
  expect pockets_of(street(), [[0, 1, 2], [3, 4, 5, 6], [7]]) == [[7, 8, 9, 10, 11]]
}

test "land that an unfinished district has no room for is judged by itself" {
  expect pockets_of(six_blocks(), [[0, 1, 2], [3]]) == [[4, 5]]
}

test "a rescuer has to border the pocket, and have room for all of it" {
  plan = Plan { districts: [[7, 8, 9], [1, 2, 3]] }
  expect rescuer(street(), plan, [0], preferred: 0) == 1
  expect rescuer(street(), plan, [10, 11], preferred: 0) is none
}

// Every way to put some of six places in up to three districts.
fn all_plans() -> List<Plan> {
  List.filled_by(4096, choices => {
    var plan = Plan {}
    for place in 0..6 {
      district = choices / Int(4).pow(place) % 4
      if district < 3 { plan.assign(place, district) }
    }

    plan
  })
}

test "between districts, every unusable pocket is found, and a plan that will work gets no warning" {
  town = six_blocks(Limits { smallest: each(30, 45, 50), largest: each(60, 70, 100) })
  for plan in all_plans() {
    if plan.districts.any(it => town.population(it) < town.limits.smallest) { continue }
    unusable = pieces.split(town, plan.unassigned(town)).filter(piece => {
      people = town.population(piece)
      not [1, 2, 3, 4, 5, 6].any(n => n * town.limits.smallest <= people <= n * town.limits.largest)
    })

    expect find(town, plan) == unusable

    if not validity.is_valid(town, plan) { continue }
    for done in 0..plan.districts.size {
      expect pockets_of(town, plan.districts[..done]).is_empty()
    }
  }
}
