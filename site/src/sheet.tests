import ./samples { sheet_with }

test "forgetting the stock is one mistake, and what she derives from it is carried" {
  sheet = sheet_with(0, [
    (:shortage, [0, 10, 0, 0, 5, 0, 25, 0]),
    (:arrival, [0, 10, 0, 0, 10, 0, 30, 0]),
    (:closing, [15, 15, 15, 15, 5, 5, 5, 5]),
    (:order, [10, 0, 0, 10, 0, 30, 0, 0]),
  ])
  expect sheet.mistakes() == [Cell { step: :shortage, week: 1 }]
  expect sheet.marks(:use).all(mark => mark == :filled)
  expect sheet.marks(:order) == [:carried, :right, :right, :carried, :right, :right, :right, :right]
  expect (sheet.count(:right), sheet.count(:carried)) == (23, 8)
}

test "returning to the system's figures after a slip of the pen isn't a second mistake" {
  sheet = sheet_with(0, [(:closing, [51, 5, 5, 5, 5, 5, 5, 5])])
  expect sheet.marks(:closing)[..3] == [:mistake, :back_on_track, :right]
}

test "a blank that doesn't follow from her figures is a mistake, though the system has 0 there" {
  sheet =
    sheet_with(0, [(:shortage, [0, 10, 0, 0, 5, 0, 25, 0]), (:order, [0, 0, 0, 10, 0, 30, 0, 0])])
  expect sheet.marks(:order)[0] == :mistake
}

test "a blank row that doesn't follow has a mistake, though the system's is all zeros too" {
  planned = problem.problem_of([Part { ..samples.bicycle, stock: 60 }]).items[0]
  var answers = method.no_answers
  answers.shortage[4] = 5
  answers.arrival = [0; weeks]
  expect planned.figures.arrival == [0; weeks]
  expect Sheet(planned, planned.demand, answers).marks(:arrival)[4] == :mistake
}

test "a 0 in the system's row is back on track, even if what follows is too large to type" {
  sheet = sheet_with(0, [
    (:shortage, [0, 0, 0, 0, 15, 0, 25, 9999]),
    (:arrival, [0, 0, 0, 0, 20, 0, 30, 0]),
  ])
  expect sheet.expected(Cell { step: :arrival, week: 7 }) == 10_000
  expect sheet.marks(:arrival)[7] == :back_on_track
}

test "an order that her mistake makes overdue may be left off, or placed in the first week" {
  shortage = (Step.shortage, [10, 0, 0, 0, 0, 0, 0, 0])
  expect sheet_with(0, [shortage]).overdue() == 10
  marks = [0, 10, 20].map(first => {
    sheet_with(0, [shortage, (:order, [first, 0, 0, 0, 0, 0, 0, 0])]).marks(:order)[0]
  })

  expect marks == [:right, :carried, :mistake]
}

test "she isn't blamed when the figure that follows is too large to type" {
  sheet = sheet_with(0, [(:arrival, [9999; 8]), (:closing, [9999; 8])])
  expect sheet.marks(:closing)[1] == :not_marked
}

test "one wrong figure, carried through faithfully, is the only mistake" (cell: Cell, error: i8) {
  planned = samples.bicycle_problem().items[1]
  var answers = method.no_answers
  answers.at(cell) = planned.figures.at(cell) + error
  figures = method.complete(planned.part, planned.demand, answers)
  for other in grid.working_order { answers.at(other) = figures.at(other) }

  mistakes = Sheet(planned, planned.demand, answers).mistakes()
  expect mistakes.size == if error == 0 { 0 } else { 1 }
  expect mistakes.all(it => it == cell)
}
