import random
import ../../share/limits { Limits }
import ../../share/town { grid_town, row_town }

test "a district that's in pieces is joined up, and what was filled in stays so" {
  draft = Plan { districts: [[2, 0]], filled_in: [2] }
  expect outlook(row_town([20, 30, 10, 50], 50, 70), draft)
    == :can_finish(Plan { districts: [[2, 0, 1], [3]], filled_in: [2, 1, 3] })
}

test "two districts never merge" {
  draft = Plan { districts: [[2, 3], [0], [1]] }
  expect outlook(row_town([20, 30, 10, 50], 50, 70), draft) == :cant_finish
}

// The largest town, whose districts take 19 to 21 blocks.
fn county() -> Town { grid_town(20, 10, Limits { smallest: 190, largest: 210 }) }

test "in the largest town, a district takes the corner that it surrounds" {
  (corner, around): (Place, List<Place>) =
    each((0, [1, 21, 20]), (19, [18, 38, 39]), (180, [160, 161, 181]), (199, [198, 178, 179]))
  expect outlook(county(), Plan { districts: [around] }) is :can_finish(plan)
    and plan.districts.size == 10
    and plan.districts[0].has(corner)
}

test "and it can be finished until it has no room for that corner" {
  (width, town) = (each(2, 5, 11, 20), county())
  var draft = Plan { districts: [[1, 21, 20]] }
  others = draft.unassigned(town).filter(place => place > 0 and place % 20 < width)
  for place in (others + [2, 3])[..18] {
    expect outlook(town, draft) is :can_finish(_)
    draft.assign(place, 0)
  }

  expect outlook(town, draft) == :cant_finish
}

test "a search that runs out of effort isn't sure, unless the town has 12 neighborhoods or fewer" {
  expect outlook(grid_town(13, 1), Plan {}, efforts: [1]) == :not_sure
  expect outlook(grid_town(12, 1), Plan {}, efforts: [1]) is :can_finish(_)
}

// ## A plain model

// Tries each free place in each district, and in a new one.
fn has_a_way_to_finish(town: Town, draft: Plan) -> Bool {
  if draft.districts.any(it => town.population(it) > town.limits.largest) { return false }
  place = draft.unassigned(town).first() else return validity.is_valid(town, draft)
  for district in 0..=draft.districts.size {
    var next = copy draft
    next.assign(place, district)
    if has_a_way_to_finish(town, next) { return true }
  }

  false
}

fn expect_plain_outlook(town: Town, draft: Plan) {
  found = outlook(town, draft)
  if not has_a_way_to_finish(town, draft) {
    expect found == :cant_finish
    return
  }

  :can_finish(plan) = found else panic("a way to finish was missed")
  expect validity.problems(town, plan).is_empty() and plan.filled_in == draft.unassigned(town)
  for number, places in draft.districts { expect plan.districts[number][..places.size] == places }
}

test "any draft of a small town gets the model's outlook, with islands, parks and pieces" (
  seed: u32,
) {
  var dice = random.new(seed)
  for _ in 0..5 {
    smallest = 1 + dice.below(12)
    var town = grid_town(8, 1, Limits { smallest, largest: smallest + dice.below(10) })
    var draft = Plan {}
    density = 2 + dice.below(5)
    for place in 0..8 {
      town.neighborhoods[place].population = dice.below(8)
      town.neighborhoods[place].borders =
        town.places()[..place].filter(_ => dice.below(8) < density)
    }

    for _ in 0..8 {
      expect_plain_outlook(town, draft)
      draft.assign(dice.below(8), dice.below(draft.districts.size + 1))
    }
  }
}
