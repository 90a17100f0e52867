import ./grid

const wheel = Part {
  kind: :wheel,
  stock: 30,
  lead: 2,
  batch: 25,
  on_order: [0, 20, 0, 0, 0, 0, 0, 0],
}

const demand = [10, 0, 35, 0, 40, 0, 15, 60]

test "a plan nets off stock and deliveries, rounds up to batches, and orders ahead" {
  figures = plan(wheel, demand)
  expect figures.use == demand
  expect figures.shortage == [0, 0, 0, 0, 35, 0, 0, 60]
  expect figures.arrival == [0, 0, 0, 0, 50, 0, 0, 75]
  expect figures.closing == [20, 40, 5, 5, 15, 15, 0, 15]
  expect figures.order == [0, 0, 50, 0, 0, 75, 0, 0]
}

test "the rest of a sheet follows from a wrong figure of hers" {
  var answers = no_answers
  answers.shortage[4] = 10
  figures = complete(wheel, demand, answers)
  expect figures.shortage == [0, 0, 0, 0, 10, 10, 0, 60]
  expect figures.arrival == [0, 0, 0, 0, 25, 25, 0, 75]
  expect figures.closing == [20, 40, 5, 5, -10, 15, 0, 15]
  expect figures.order == [0, 0, 25, 25, 0, 75, 0, 0]
}

expect [-5, 0, 1, 25, 26].map(shortage => in_batches(shortage, 25)) == [0, 0, 25, 25, 50]

test "a figure depends on no cell but its sources" (cell: Cell, other: Cell, change: i8) {
  var figures = plan(wheel, demand)
  before = derive(wheel, demand, figures, cell)
  figures.at(other) += change
  expect sources(wheel, cell).has(other) or derive(wheel, demand, figures, cell) == before
}
