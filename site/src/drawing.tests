import ../../share/town { six_blocks }

test "a new district can start at any free place" {
  drawing = Drawing { plan: Plan { districts: [[0, 3]] }, current: 1 }
  expect drawing.choices(six_blocks()).map(it => it.place) == [1, 2, 4, 5]
}

test "a district is offered its neighbors, with what each would lead to" {
  expect Drawing(Plan { districts: [[2, 5], [1]] }).choices(six_blocks()) == [
    Choice { place: 0, taken_from: none, new_total: 30, newly_stranded: [] },
    Choice { place: 2, taken_from: 0, new_total: 50, newly_stranded: [] },
    Choice { place: 4, taken_from: none, new_total: 60, newly_stranded: [] },
  ]

  from_dale = Drawing(Plan { districts: [[3]] }).choices(six_blocks())
  expect from_dale.map(it => (it.place, it.new_total)) == [(0, 55), (4, 85)]

  from_ash_and_birch = Drawing(Plan { districts: [[0, 1]] }).choices(six_blocks())
  expect from_ash_and_birch.map(it => (it.place, it.newly_stranded)) == [(2, []), (3, []), (4, [3])]
}

test "a choice's note speaks only of free land, though the step would strand a district" {
  drawing = Drawing(Plan { districts: [[3], [0, 1]] })
  expect pockets.marked(six_blocks(), drawing.adding([4]).plan) == [3]
  expect drawing.choices(six_blocks()).map(it => (it.place, it.newly_stranded))
    == [(2, []), (3, []), (4, [])]
}

test "she stays in her district when taking a place renumbers it" {
  drawing = Drawing(Plan { districts: [[0], [1]] }).adding([0, 3])
  expect drawing == Drawing { plan: Plan { districts: [[1, 0, 3]] }, current: 0 }
}

test "emptying her district leaves her starting a new one" {
  drawing = Drawing { plan: Plan { districts: [[0], [1]] }, current: 0 }.removing(0)
  expect drawing == Drawing { plan: Plan { districts: [[1]] }, current: 1 }
}
