import ./limits { Limits }
import ./plan { by_columns }
import ./town { grid_town, six_blocks }

expect find_plan(six_blocks()) is some(plan) and plan.is_like(by_columns)

test "it divides the largest town into equal districts" {
  expect find_plan(grid_town(20, 10, Limits { smallest: 200, largest: 200 }))?.districts.size == 10
}

test "it gives up on a town whose total fits but whose neighborhoods don't" {
  expect find_plan(six_blocks(Limits { smallest: 60, largest: 60 })) is none
}
