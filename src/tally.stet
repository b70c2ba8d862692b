// Counts how often each two neighborhoods are kept together, and how many had a say in that.
import ../share/plan { Plan }
import ../share/town { Place }

pub spec fn keeps_together(plan: Plan, a: Place, b: Place) -> Bool {
  not plan.filled_in.has(a) and not plan.filled_in.has(b) and share_a_district(plan, a, b)
}

spec fn share_a_district(plan: Plan, a: Place, b: Place) -> Bool {
  any district in plan.districts { district.has(a) and district.has(b) }
}

pub spec fn has_a_say(plan: Plan, a: Place, b: Place) -> Bool {
  not (plan.filled_in.has(a) and plan.filled_in.has(b))
}

// A resident's own choices: which places she left to the app, and how she grouped the others.
spec fn have_the_same_choices(plan: Plan, other: Plan) -> Bool {
  (every place: Place { plan.filled_in.has(place) == other.filled_in.has(place) })
    and every a: Place {
      every b: Place {
        plan.filled_in.has(a)
          or plan.filled_in.has(b)
          or share_a_district(plan, a, b) == share_a_district(other, a, b)
      }
    }
}

// Where the filled-in places were put makes no difference to any tally.
pub proof fn only_choices_count(plans: [Plan], others: [Plan], a: Place, b: Place) {
  require plans.size == others.size
  require every i in 0..plans.size { have_the_same_choices(plans[i], others[i]) }
  claim plans.count(it => keeps_together(it, a, b)) == others.count(it => keeps_together(it, a, b))
  claim plans.count(it => has_a_say(it, a, b)) == others.count(it => has_a_say(it, a, b))

  if plans.size > 0 {
    only_choices_count(plans[..plans.size - 1], others[..plans.size - 1], a, b)
  }
}

// A row and a column for each of a town's places.
pub fn times_together(size: Size, plans: [Plan]) -> List<List<Int>> {
  claim result.size == size and every a in 0..size {
    result[a].size == size and every b in 0..size {
      result[a][b] == plans.count(plan => keeps_together(plan, a, b))
    }
  }

  List.filled_by(size, place => row_of_times_together(size, plans, place))
}

fn row_of_times_together(size: Size, plans: [Plan], place: Place) -> List<Int> {
  claim result.size == size and every other in 0..size {
    result[other] == plans.count(plan => keeps_together(plan, place, other))
  }

  var counts = List.filled(size, 0)
  for plan in plans {
    if plan.filled_in.has(place) { continue }
    is_mate = without_filled_in(plan, district_mates(size, plan, place))
    counts = List.filled_by(size, other => counts[other] + if is_mate[other] { 1 } else { 0 })
  }

  counts
}

pub fn times_with_a_say(size: Size, plans: [Plan]) -> List<List<Int>> {
  claim result.size == size and every a in 0..size {
    result[a].size == size
      and every b in 0..size { result[a][b] == plans.count(plan => has_a_say(plan, a, b)) }
  }

  List.filled_by(size, place => row_of_times_with_a_say(size, plans, place))
}

// A plan that didn't fill in `place` has a say on the whole row. So this counts those with no say
// and subtracts, which lets it skip most plans.
fn row_of_times_with_a_say(size: Size, plans: [Plan], place: Place) -> List<Int> {
  claim result.size == size and every other in 0..size {
    result[other] == plans.count(plan => has_a_say(plan, place, other))
  }

  var silent = List.filled(size, 0)
  for done, plan in plans {
    invariant silent.size == size and every other in 0..size {
      done - silent[other] == plans[..done].count(it => has_a_say(it, place, other))
    }

    if not plan.filled_in.has(place) { continue }
    is_chosen = without_filled_in(plan, List.filled(size, true))
    silent = List.filled_by(size, other => silent[other] + if is_chosen[other] { 0 } else { 1 })
  }

  silent.map(count => plans.size - count)
}

fn without_filled_in(plan: Plan, take is_included: List<Bool>) -> List<Bool> {
  claim result.size == old is_included.size and every place in 0..result.size {
    result[place] == (old is_included[place] and not plan.filled_in.has(place))
  }

  for place in plan.filled_in { is_included[place] = false }
  is_included
}

fn district_mates(size: Size, plan: Plan, place: Place) -> List<Bool> {
  claim result.size == size
    and every other in 0..size { result[other] == share_a_district(plan, place, other) }

  var is_mate = List.filled(size, false)
  for district in plan.districts {
    if not district.has(place) { continue }
    spec earlier = is_mate
    for marked, mate in district {
      invariant is_mate.size == size and every other in 0..size {
        is_mate[other] == (earlier[other] or district[..marked].has(other))
      }

      is_mate[mate] = true
    }
  }

  is_mate
}

test "a pair counts once for each plan that has both in a district" {
  plans = [Plan { districts: [[0, 1], [2]] }, Plan { districts: [[2, 1, 0]] }]
  expect times_together(3, plans) == [[2, 2, 1], [2, 2, 1], [1, 1, 2]]
  expect times_together(2, []) == [[0, 0], [0, 0]]
}

test "a filled-in place is kept with nothing, and a plan has no say on two of them" {
  plans = [Plan { districts: [[0, 1, 2, 3]], filled_in: [3, 2] }]
  expect times_together(4, plans) == [[1, 1, 0, 0], [1, 1, 0, 0], [0, 0, 0, 0], [0, 0, 0, 0]]
  expect times_with_a_say(4, plans) == [[1, 1, 1, 1], [1, 1, 1, 1], [1, 1, 0, 0], [1, 1, 0, 0]]
}
