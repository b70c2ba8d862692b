import random
import ../../share/limits { Limits }
import ../../share/plan { by_columns }
import ../../share/town { grid_town, six_blocks, street }
import ../../share/validity
import ./warnings

fn land_warned_of(town: Town, districts: List<List<Place>>) -> List<List<Place>> {
  find(town, Plan { districts })
}

expect land_warned_of(six_blocks(), []).is_empty() and find(six_blocks(), by_columns).is_empty()

test "a pocket may be too small, or fall between two whole numbers of districts" {
  expect land_warned_of(street(), [[2, 3, 4, 5]]) == [[0, 1]]
  expect land_warned_of(street(), [[5, 6, 7]]) == [[0, 1, 2, 3, 4]]
  expect land_warned_of(street(), [[1, 2, 3], [7, 8, 9]]) == [[0], [10, 11]]
}

test "the very first step can strand a pocket" {
  expect land_warned_of(street(), [[1]]) == [[0]]
  expect land_warned_of(street(), [[5]]) == [[0, 1, 2, 3, 4]]
}

test "land that an unfinished district will draw on is judged together with it" {
  expect land_warned_of(street(), [[0, 1, 2], [3, 4, 5], [6]]).is_empty()
  expect land_warned_of(street(), [[0, 1, 2], [3, 4, 5, 6], [7]]) == [[7, 8, 9, 10, 11]]
}

test "land that an unfinished district has no room for is judged by itself" {
  expect land_warned_of(six_blocks(), [[0, 1, 2], [3]]) == [[4, 5]]
}

test "land that won't divide keeps its warning when a district that's begun there can't grow" {
  var town = grid_town(4, 1, Limits { smallest: 50, largest: 70 })
  for place, people in [50, 20, 30, 60] { town.neighborhoods[place].population = people }
  expect land_warned_of(town, [[0, 1]]) == [[2, 3]]
  expect land_warned_of(town, [[0, 1], [2]]) == [[2, 3]]
}

test "districts that are too small are judged together, even with no free land beside them" {
  var town = grid_town(4, 1, Limits { smallest: 50, largest: 70 })
  for place, people in [20, 20, 10, 50] { town.neighborhoods[place].population = people }
  expect land_warned_of(town, [[2, 3], [0], [1]]) == [[0, 1]]
  town.neighborhoods[1].population = 30
  expect land_warned_of(town, [[2, 3], [0], [1]]).is_empty()
}

test "a pocket isn't excused by another one, on the far side of the district" {
  // The town's 150 people are usable, and so are the 60 on the left, but neither 70 nor 90 is.
  town = grid_town(15, 1, Limits { smallest: 50, largest: 60 })
  expect land_warned_of(town, [[6, 7]]) == [[6, 7, 8, 9, 10, 11, 12, 13, 14]]
}

test "a pocket that's usable by itself gets no warning while the district can grow another way" {
  expect land_warned_of(street(9), [[4]]).is_empty()
}

test "each unfinished district is judged with a pocket of its own" {
  expect land_warned_of(street(), [[0], [3]]).is_empty()
}

test "of two pockets that are as large as each other, a district only excuses one" {
  expect land_warned_of(street(11), [[5]]) == [[6, 7, 8, 9, 10]]
}

test "a rescuer has to border the pocket, and have room for all of it" {
  plan = Plan { districts: [[7, 8, 9], [1, 2, 3]] }
  expect rescuer(street(), plan, [0], preferred: 0) == 1
  expect rescuer(street(), plan, [10, 11], preferred: 0) is none
}

test "drawn land is only taken in from outside, whether or not some of it is free" {
  town = grid_town(10, 1, Limits { smallest: 30, largest: 50 })
  expect rescuer(town, Plan { districts: [[0], [1], [2, 3, 4]] }, [0, 1], preferred: 1) == 2
  expect rescuer(town, Plan { districts: [[0], [2, 3, 4]] }, [0, 1], preferred: 0) == 1
}

// Every way to put some of six places in up to three districts.
fn all_plans() -> List<Plan> {
  List.filled_by(4096, choices => {
    var plan = Plan {}
    for place in 0..6 {
      district = choices / Int(4).pow(place) % 4
      if district < 3 { plan.assign(place, district) }
    }

    plan
  })
}

test "between districts, every unusable pocket is found, and a plan that will work gets no warning" {
  town = six_blocks(Limits { smallest: each(30, 45, 50), largest: each(60, 70, 100) })
  for plan in all_plans() {
    if plan.districts.any(it => town.population(it) < town.limits.smallest) { continue }
    unusable = pieces.split(town, plan.unassigned(town)).filter(piece => {
      people = town.population(piece)
      not [1, 2, 3, 4, 5, 6].any(n => n * town.limits.smallest <= people <= n * town.limits.largest)
    })

    expect find(town, plan) == unusable

    if not validity.is_valid(town, plan) { continue }
    for done in 0..plan.districts.size {
      expect land_warned_of(town, plan.districts[..done]).is_empty()
    }
  }
}

// ## A plain model
// It follows NOTES.md, and shares no code with `find`.

fn people_in(town: Town, places: [Place]) -> Int {
  places.sum(place => town.neighborhoods[place].population)
}

fn fills_districts(town: Town, places: [Place]) -> Bool {
  for count in 1..100 {
    if count * town.limits.smallest <= people_in(town, places) <= count * town.limits.largest {
      return true
    }
  }

  false
}

fn plain_pieces(town: Town, places: [Place]) -> List<List<Place>> {
  var groups = List<List<Place>>()
  for place in places {
    beside = groups.filter(group => group.any(other => town.touches(place, other)))
    groups.retain(group => not beside.has(group))
    groups.push((beside.flatten() + [place]).sorted())
  }

  groups.sorted()
}

fn plain_warnings(town: Town, plan: Plan) -> Set<List<Place>> {
  free = town.places().filter(place => not plan.districts.flatten().has(place))
  too_small = plan.districts.filter(it => people_in(town, it) < town.limits.smallest)
  areas = plain_pieces(town, free + too_small.flatten())
  var lands = Set.of(areas.filter(it => not fills_districts(town, it))), waiting = copy too_small
  for pocket in plain_pieces(town, free).sorted_by(it => -people_in(town, it)) {
    growing = waiting.filter(district => pocket.any(place => {
      district.any(it => town.touches(it, place))
        and people_in(town, district + [place]) <= town.limits.largest
    }))

    waiting.retain(district => not growing.has(district))
    together = (pocket + growing.flatten()).sorted()
    area = areas.filter(it => it.has(pocket[0])).flatten()
    if not fills_districts(town, area) and not growing.is_empty() { continue }
    if not fills_districts(town, pocket) and not fills_districts(town, together) {
      _ = lands.add(together)
    }
  }

  lands
}

fn expect_plain_warnings(town: Town, plan: Plan) {
  found = find(town, plan)
  expect Set.of(found) == plain_warnings(town, plan)
  expect Set.of(found).size == found.size  // The page uses each as a key.

  // A warning's free places are all marked on the map, unless they're most of those that are left.
  warned = warnings.find(town, plan)
  (free, left_behind) = (plan.unassigned(town), warnings.left_behind(warned))
  var red = Set.of(left_behind)
  for warning in found {
    inside = free.filter(place => warning.has(place))
    expect inside.size > free.size - inside.size or inside.all(place => left_behind.has(place))
    expect_plain_rescuer(town, plan, warning)
    if not inside.is_empty() { continue }
    for place in warning { _ = red.add(place) }
  }

  expect left_behind.all(place => free.has(place) and found.any(it => it.has(place)))
  expect Set.of(warnings.stranded(warned)) == red
}

fn expect_plain_rescuer(town: Town, plan: Plan, land: [Place]) {
  could = plan.districts.map(district => {
    Set.of(district + land).size == district.size + land.size
      and district.any(member => land.any(place => town.touches(member, place)))
      and people_in(town, district + land) <= town.limits.largest
  })

  for preferred in 0..=plan.districts.size {
    expected = if could.get(preferred) == true { some(preferred) } else { could.find(true) }
    expect rescuer(town, plan, land, preferred) == expected
  }
}

test "every draft of six places gets the model's warnings, even in the middle of a district" {
  limits = Limits { smallest: each(30, 45, 50), largest: each(60, 70, 100) }
  var street_of_six = six_blocks(limits)
  for place in 0..6 {
    street_of_six.neighborhoods[place].borders = grid_town(6, 1).neighbors(place)
  }

  for plan in all_plans() {
    expect_plain_warnings(six_blocks(limits), plan)
    expect_plain_warnings(street_of_six, plan)
  }
}

test "so does each step of a random draft, in a town with many dead ends" (seed: u32) {
  var dice = random.new(seed), plan = Plan {}
  var town = grid_town(5, 4, Limits { smallest: 20, largest: 20 + dice.below(8) })
  for edit block in town.neighborhoods {
    block.population = dice.below(13)
    block.borders.retain(_ => dice.below(4) > 0)
  }

  for _ in 0..40 {
    district = dice.below(plan.districts.size + 1)
    members = plan.places_in(district)
    offered = town.places().filter(it => members.is_empty() or town.borders_any(it, members))
    if offered.is_empty() { continue }
    plan.assign(offered[dice.below(offered.size)], district)
    expect_plain_warnings(town, plan)
  }
}
