import ./samples

fn write_row(edit attempt: Attempt, step: Step, row: Row) {
  for week in 0..weeks { attempt.write(Cell { step, week }, "{row[week]}") }
}

test "a wrong order is one mistake, however far down the product it's carried" {
  var attempt = Attempt(samples.bicycle_problem(), [:use, :order])
  write_row(edit attempt, :order, [0, 0, 0, 0, 0, 20, 0, 30])
  expect attempt.hand_in()
  write_row(edit attempt, :use, [0, 0, 0, 0, 0, 40, 0, 60])
  write_row(edit attempt, :order, [0, 0, 0, 25, 0, 75, 0, 0])
  expect attempt.hand_in()
  write_row(edit attempt, :use, [0, 0, 0, 75, 0, 305, 0, 120])
  write_row(edit attempt, :order, [0, 0, 0, 0, 300, 0, 100, 0])
  expect attempt.hand_in()

  expect attempt.sheets().map(sheet => sheet.count(:mistake)) == [3, 0, 0]
  expect attempt.open_part() is none and not attempt.hand_in()
}

test "a sheet with half a unit on it isn't taken" {
  var attempt = Attempt(samples.bicycle_problem(), Step.all)
  attempt.write(Cell { step: :closing, week: 2 }, "2.5")
  expect not attempt.hand_in() and attempt.open_part() == 0
}

test "the finished product is skipped if she has only the use to fill in" {
  expect Attempt(samples.bicycle_problem(), [:use]).open_part() == 1
  expect Attempt(samples.bicycle_problem(), [:order]).open_part() == 0
}
