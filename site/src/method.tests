import ./grid
import ./part { Rule }

const wheel = Part {
  kind: :wheel,
  stock: 30,
  lead: 2,
  batch: 25,
  on_order: [0, 20, 0, 0, 0, 0, 0, 0],
}

const demand = [10, 0, 35, 0, 40, 0, 15, 60]

test "a plan nets off stock and deliveries, rounds up to batches, and orders ahead" {
  figures = plan(wheel, demand)
  expect figures.use == demand
  expect figures.shortage == [0, 0, 0, 0, 35, 0, 0, 60]
  expect figures.arrival == [0, 0, 0, 0, 50, 0, 0, 75]
  expect figures.closing == [20, 40, 5, 5, 15, 15, 0, 15]
  expect figures.order == [0, 0, 50, 0, 0, 75, 0, 0]
}

test "the rest of a sheet follows from a wrong figure of hers" {
  var answers = no_answers
  answers.shortage[4] = 10
  figures = complete(wheel, demand, answers)
  expect figures.shortage == [0, 0, 0, 0, 10, 10, 0, 60]
  expect figures.arrival == [0, 0, 0, 0, 25, 25, 0, 75]
  expect figures.closing == [20, 40, 5, 5, -10, 15, 0, 15]
  expect figures.order == [0, 0, 25, 25, 0, 75, 0, 0]
}

expect [-5, 0, 1, 25, 26].map(shortage => in_batches(shortage, 25)) == [0, 0, 25, 25, 50]

test "a figure depends on no cell but its sources" (cell: Cell, other: Cell, change: i8) {
  part = Part { ..wheel, rule: each(Rule.all), safety: each(0, 10) }
  var figures = plan(part, demand)
  before = derive(part, demand, figures, cell)
  figures.at(other) += change
  expect sources(part, cell).has(other) or derive(part, demand, figures, cell) == before
}

test "a shortage is what would be missing from the safety stock" {
  figures = plan(Part { ..wheel, safety: 10 }, demand)
  expect figures.shortage == [0, 0, 5, 0, 20, 0, 10, 45]
  expect figures.closing == [20, 40, 30, 30, 15, 15, 25, 15]
}

test "a minimum lifts a small shortage, and leaves a large one as it is" {
  figures = plan(Part { ..wheel, safety: 10, rule: :at_least }, demand)
  expect figures.shortage == [0, 0, 5, 0, 20, 0, 10, 45]
  expect figures.arrival == [0, 0, 25, 0, 25, 0, 25, 45]
}

test "two weeks' cover adds what next week's delivery leaves of its use, and nothing in week 8" {
  part = Part { ..wheel, safety: 10, rule: :two_weeks, on_order: [0, 20, 0, 0, 50, 0, 0, 0] }
  figures = plan(part, [25, 30, 0, 15, 40, 0, 10, 60])
  expect figures.shortage == [5, 0, 0, 15, 0, 0, 0, 60]
  expect figures.arrival == [15, 0, 0, 15, 0, 0, 0, 60]
  expect figures.closing == [20, 10, 10, 10, 20, 20, 10, 10]
}

test "nothing arrives under any rule unless her shortage is above 0" {
  var answers = no_answers
  answers.shortage[6] = each(0, -5)
  expect complete(Part { ..wheel, rule: each(Rule.all) }, demand, answers).arrival[6] == 0
}
