// The outlook in the sample, against a list of all its valid plans.
import random
import ../share/plan { Plan }
import ../share/town { Place }
import ../site/src/finishing

// Every connected group of neighborhoods that's within the limits.
fn all_districts(town: Town) -> List<List<Place>> {
  var waiting: List<List<Place>> = town.places().map(place => [place])
  var seen = Set<List<Place>>(), found = List<List<Place>>()
  while waiting.pop() is some(group) {
    if town.population(group) > town.limits.largest or not seen.add(group) { continue }
    if town.population(group) >= town.limits.smallest { found.push(group) }
    for place in town.places() {
      if not group.has(place) and town.borders_any(place, group) {
        waiting.push((group + [place]).sorted())
      }
    }
  }

  found
}

// Every way to cover the rest of the town with some of these districts.
fn all_plans(town: Town, so_far: Plan, districts: [List<Place>]) -> List<Plan> {
  place = so_far.unassigned(town).first() else return [so_far]
  districts.filter(it => it.has(place)).flat_map(next => {
    apart = districts.filter(other => not other.any(it => next.has(it)))
    all_plans(town, Plan { districts: so_far.districts + [next] }, apart)
  })
}

fn grew_from(plan: Plan, draft: Plan) -> Bool {
  homes = draft.districts.map(places => plan.district_of(places[0]))
  Set.of(homes).size == homes.size
    and draft.districts.all(places => Set.of(places.map(it => plan.district_of(it))).size == 1)
}

test "in the sample, the outlook is always sure, and always right" {
  set_time_limit(2m)
  town = alder_bay()
  plans = all_plans(town, Plan {}, all_districts(town))

  // This is the hardest draft that a hunt for them found.
  var drafts: List<Plan> = [Plan { districts: [[11, 16], [0], [17]] }], dice = random.new(1)

  // The rest are parts of valid plans, with up to two neighborhoods moved.
  for _ in 0..2000 {
    var draft = copy plans[dice.below(plans.size)]
    for place in dice.sample(town.places(), dice.below(25)) { draft.unassign(place) }
    for _ in 0..dice.below(3) {
      draft.assign(dice.below(24), dice.below(draft.districts.size + 1))
    }

    drafts.push(draft)
  }

  for draft in drafts {
    if plans.any(plan => grew_from(plan, draft)) {
      expect finishing.outlook(town, draft) is :can_finish(plan) and grew_from(plan, draft)
    } else {
      expect finishing.outlook(town, draft) == :cant_finish
    }
  }
}
