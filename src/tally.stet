// Counts how often each two neighborhoods are kept together.
import ../share/plan { Plan }
import ../share/town { Place }

pub spec fn keeps_together(plan: Plan, a: Place, b: Place) -> Bool {
  any district in plan.districts { district.has(a) and district.has(b) }
}

// A row and a column for each of a town's places.
pub fn times_together(size: Size, plans: [Plan]) -> List<List<Int>> {
  claim result.size == size and every a in 0..size {
    result[a].size == size and every b in 0..size {
      result[a][b] == plans.count(plan => keeps_together(plan, a, b))
    }
  }

  List.filled_by(size, place => times_with(size, plans, place))
}

fn times_with(size: Size, plans: [Plan], place: Place) -> List<Int> {
  claim result.size == size and every other in 0..size {
    result[other] == plans.count(plan => keeps_together(plan, place, other))
  }

  var counts = List.filled(size, 0)
  for plan in plans {
    is_mate = district_mates(size, plan, place)
    counts = List.filled_by(size, other => counts[other] + if is_mate[other] { 1 } else { 0 })
  }

  counts
}

fn district_mates(size: Size, plan: Plan, place: Place) -> List<Bool> {
  claim result.size == size
    and every other in 0..size { result[other] == keeps_together(plan, place, other) }

  var is_mate = List.filled(size, false)
  for district in plan.districts {
    if not district.has(place) { continue }
    spec earlier = is_mate
    for marked, mate in district {
      invariant is_mate.size == size and every other in 0..size {
        is_mate[other] == (earlier[other] or district[..marked].has(other))
      }

      is_mate[mate] = true
    }
  }

  is_mate
}

test "a pair counts once for each plan that has both in a district" {
  plans = [Plan { districts: [[0, 1], [2]] }, Plan { districts: [[2, 1, 0]] }]
  expect times_together(3, plans) == [[2, 2, 1], [2, 2, 1], [1, 1, 2]]
  expect times_together(2, []) == [[0, 0], [0, 0]]
}
