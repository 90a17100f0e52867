import ./grid { weeks }
import ./samples
import ./slips { Slip }

test "the weakest row has the shortest run, and a known slip settles a tie" {
  var progress = Progress {}
  for step in Step.all { progress.skill(step).streak = 2 }
  progress.skill(:shortage) = Skill { streak: 2, slip: :forgot_stock, open: [] }
  progress.skill(:closing).streak = 1
  expect progress.weakest() == :closing

  progress.skill(:order) = Skill { streak: 1, slip: :not_shifted, open: [] }
  expect progress.weakest() == :order

  // An open slip comes before all that, and then it's the shortest run again.
  progress.skill(:shortage).open = [:no_stock]
  expect progress.weakest() == :shortage
  progress.skill(:arrival) = Skill { streak: 1, open: [:one_batch] }
  expect progress.weakest() == :arrival
}

test "a row is stressed for her own last slip, or else for the commonest" {
  var progress = Progress {}
  expect progress.stress_for(:order).slip == :shifted_later
  progress.skill(:order) = Skill { slip: :not_shifted, open: [] }
  expect progress.stress_for(:order).slip == :not_shifted
}

// Records one row of one of the bicycle's parts, and returns that row's run and latest open slip.
fn after(
  edit progress: Progress,
  at: Size,
  step: Step,
  row: Row,
  helped: List<Step> = [],
) -> (Int, Slip?) {
  progress.record(samples.sheet_with(at, [(step, row)]), samples.bicycle_problem().orders(), helped)
  (progress.skill(step).streak, progress.skill(step).open_slip())
}

const right_bicycles: Row = [15, 5, 5, 5, 5, 5, 5, 5]
const right_wheels: Row = [10, 15, 15, 0, 0, 15, 15, 15]

test "a row can have several open slips, and each closes on a part that would have shown it" {
  var progress = Progress {}
  expect after(edit progress, 1, :closing, [10, 10, 10, 20, 20, 10, 10, 10])
    == (0, :forgot_delivery)
  expect after(edit progress, 0, :closing, [15, 15, 15, 15, 5, 5, 5, 5]) == (0, :use_not_taken)

  // The bicycle has no delivery to forget.
  for run in [1, 2, 2] {
    expect after(edit progress, 0, :closing, right_bicycles) == (run, :forgot_delivery)
  }

  expect after(edit progress, 1, :closing, right_wheels, helped: [:closing])
    == (2, :forgot_delivery)
  expect after(edit progress, 1, :closing, right_wheels) == (3, none)
}

test "every slip in a row opens, and the latest is the one that she made last" {
  var progress = Progress {}

  // She leaves out the delivery in week 2, and the stock in week 3.
  expect after(edit progress, 1, :closing, [10, 10, 0, 10, 10, 0, 0, 0]) == (0, :forgot_stock)
  expect progress.skill(:closing).open_ways().has(:no_delivery)
  expect after(edit progress, 1, :closing, [10, 10, 10, 20, 20, 10, 10, 10])
    == (0, :forgot_delivery)
}

test "a mistake with no name ends the run, and neither opens a slip nor closes one" {
  var progress = Progress {}
  stray = [15, 5, 5, 5, 5, 5, 5, 7]
  expect after(edit progress, 0, :closing, right_bicycles) == (1, none)
  expect after(edit progress, 0, :closing, stray) == (0, none)

  expect after(edit progress, 0, :closing, [15, 15, 15, 15, 5, 5, 5, 5]) == (0, :use_not_taken)
  expect after(edit progress, 0, :closing, stray) == (0, :use_not_taken)
  expect after(edit progress, 0, :closing, right_bicycles) == (1, none)
  expect after(edit progress, 0, :closing, stray) == (0, none)
}

test "a slip closes on a part that would have shown it the way she made it, and no other way" {
  var rounding = Progress {}, single = Progress {}
  expect after(edit rounding, 0, :arrival, [0, 0, 0, 0, 10, 0, 30, 0]) == (0, :too_few_batches)
  expect after(edit single, 0, :arrival, [0, 0, 0, 0, 10, 10, 10, 10]) == (0, :too_few_batches)

  // Rounding these shortages down makes no difference, but one batch wouldn't cover them.
  whole = [0, 0, 0, 0, 20, 0, 30, 0]
  sheet = samples.sheet_with(0, [(:shortage, whole), (:arrival, whole)])
  rounding.record(sheet, [], [])
  single.record(sheet, [], [])
  expect rounding.skill(:arrival).open_slip() == :too_few_batches
  expect single.skill(:arrival).open_slip() is none
}

test "a sheet with no use on it closes no slip, but a mistake on it still counts" {
  var progress = Progress {}
  expect after(edit progress, 1, :closing, [10, 10, 10, 20, 20, 10, 10, 10]).1 == :forgot_delivery
  unused = (Step.use, [0; weeks])
  orders = samples.bicycle_problem().orders()
  progress.record(
    samples.sheet_with(1, [unused, (:closing, [10, 15, 15, 15, 15, 15, 15, 15])]),
    orders,
    [],
  )
  expect progress.skill(:closing).streak == 0
    and progress.skill(:closing).open_slip() == :forgot_delivery

  expect after(edit progress, 1, :closing, right_wheels) == (1, none)
  progress.record(samples.sheet_with(1, [unused, (:closing, [10; weeks])]), orders, [])
  expect progress.skill(:closing).streak == 0
    and progress.skill(:closing).open_slip() == :forgot_delivery
}

test "once its slips have closed, a row is stressed for the one in the latest week" {
  var progress = Progress {}

  // She leaves out the delivery in week 2, and the stock in week 3.
  expect after(edit progress, 1, :closing, [10, 10, 0, 10, 10, 0, 0, 0]) == (0, :forgot_stock)
  expect after(edit progress, 1, :closing, right_wheels) == (1, none)
  expect progress.stress_for(:closing).slip == :forgot_stock
}

test "a slip is her last though a stray figure comes before it" {
  var progress = Progress {}
  expect after(edit progress, 1, :closing, [11, 11, 11, 21, 21, 11, 11, 11])
    == (0, :forgot_delivery)
  expect after(edit progress, 1, :closing, right_wheels) == (1, none)
  expect progress.stress_for(:closing).slip == :forgot_delivery
}
