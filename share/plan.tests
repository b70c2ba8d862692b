// A valid way to divide `six_blocks`.
pub const by_columns = Plan { districts: [[0, 3], [1, 4], [2, 5]] }

// Both are valid in `the_row`. In `six_blocks`, `in_threes` goes by rows.
pub const in_twos = Plan { districts: [[0, 1], [2, 3], [4, 5]] }
pub const in_threes = Plan { districts: [[0, 1, 2], [3, 4, 5]] }

test "a place is only ever in one district, and a district that's emptied goes" {
  var plan = Plan { districts: [[0], [1, 2]] }
  plan.assign(2, 2)
  expect plan == Plan { districts: [[0], [1], [2]] }
  plan.assign(0, 1)
  expect plan == Plan { districts: [[1, 0], [2]] }
  plan.unassign(2)
  expect plan == Plan { districts: [[1, 0]] }
}

expect by_columns.is_like(Plan { districts: [[5, 2], [0, 3], [4, 1]] })
expect not by_columns.is_like(Plan { districts: [[0, 1], [3, 4], [2, 5]] })

test "plans are only alike if they have the same places filled in" {
  helped = Plan { ..by_columns, filled_in: [2, 5] }
  expect helped.is_like(Plan { ..by_columns, filled_in: [5, 2] })
  expect not helped.is_like(Plan { ..by_columns, filled_in: each([], [2], [1, 4]) })
}

test "a place stays filled in until it's moved or removed" {
  var plan = Plan { ..by_columns, filled_in: [1, 2, 4, 5] }
  plan.assign(1, 0)
  plan.unassign(5)
  expect plan == Plan { districts: [[0, 3, 1], [4], [2]], filled_in: [2, 4] }
}
