// A valid way to divide `six_blocks`.
pub const by_columns = Plan { districts: [[0, 3], [1, 4], [2, 5]] }

test "a place is only ever in one district, and a district that's emptied goes" {
  var plan = Plan { districts: [[0], [1, 2]] }
  plan.assign(2, 2)
  expect plan == Plan { districts: [[0], [1], [2]] }
  plan.assign(0, 1)
  expect plan == Plan { districts: [[1, 0], [2]] }
  plan.unassign(2)
  expect plan == Plan { districts: [[1, 0]] }
}

expect by_columns.groups_like(Plan { districts: [[5, 2], [0, 3], [4, 1]] })
expect not by_columns.groups_like(Plan { districts: [[0, 1], [3, 4], [2, 5]] })
