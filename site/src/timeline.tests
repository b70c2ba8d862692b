import ../../share/plan { by_columns }

test "a saved plan can be undone a place at a time" {
  var timeline = Timeline(by_columns)
  for _ in 0..3 { timeline.go(:back) }
  expect timeline.work == Drawing { plan: Plan { districts: [[0, 3], [1]] }, current: 1 }
}

test "undoing a saved plan leaves the rest of it filled in" {
  saved = Plan { ..by_columns, filled_in: [3, 5] }
  var timeline = Timeline(saved)
  timeline.go(:back)
  expect timeline.work.plan == Plan { districts: [[0, 3], [1, 4], [2]], filled_in: [3] }
  timeline.go(:forward)
  expect timeline.work.plan == saved
}
