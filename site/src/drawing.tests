import ../../share/town { six_blocks }

fn choices_of(drawing: Drawing) -> List<Choice> {
  drawing.choices(six_blocks(), warnings.find(six_blocks(), drawing.plan))
}

test "a new district can start at any free place" {
  drawing = Drawing { plan: Plan { districts: [[0, 3]] }, current: 1 }
  expect choices_of(drawing).map(it => it.place) == [1, 2, 4, 5]
}

test "a district is offered its neighbors, with what each would lead to" {
  expect choices_of(Drawing(Plan { districts: [[2, 5], [1]] })) == [
    Choice { place: 0, taken_from: none, new_total: 30, cuts_off: [] },
    Choice { place: 2, taken_from: 0, new_total: 50, cuts_off: [] },
    Choice { place: 4, taken_from: none, new_total: 60, cuts_off: [] },
  ]

  from_dale = choices_of(Drawing(Plan { districts: [[3]] }))
  expect from_dale.map(it => (it.place, it.new_total)) == [(0, 55), (4, 85)]

  from_ash_and_birch = choices_of(Drawing(Plan { districts: [[0, 1]] }))
  expect from_ash_and_birch.map(it => (it.place, it.cuts_off)) == [(2, []), (3, []), (4, [3])]
}

test "a choice's note speaks only of free land, though the step would strand a district" {
  drawing = Drawing(Plan { districts: [[3], [0, 1]] })
  expect warnings.stranded(warnings.find(six_blocks(), drawing.adding([4]).plan)) == [3]
  expect choices_of(drawing).map(it => (it.place, it.cuts_off)) == [(2, []), (3, []), (4, [])]
}

test "she stays in her district when taking a place renumbers it" {
  drawing = Drawing(Plan { districts: [[0], [1]] }).adding([0, 3])
  expect drawing == Drawing { plan: Plan { districts: [[1, 0, 3]] }, current: 0 }
}

test "emptying her district leaves her starting a new one" {
  drawing = Drawing { plan: Plan { districts: [[0], [1]] }, current: 0 }.removing(0)
  expect drawing == Drawing { plan: Plan { districts: [[1]] }, current: 1 }
}
