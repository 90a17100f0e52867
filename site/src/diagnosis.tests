import ./part { Rule }
import ./samples

// Returns the cause and the weeks, counted from 1, of each finding when she writes one row.
fn causes(at: Size, step: Step, row: Row) -> List<(Slip?, List<Int>)> {
  found = findings(samples.sheet_with(at, [(step, row)]), samples.bicycle_problem().orders())
  found.map(finding => (finding.slip, finding.cells.map(cell => cell.week + 1)))
}

test "a shared part that's counted once is caught, whichever parent she leaves out" {
  expect causes(2, :use, [0, 75, 0, 305, 0, 120, 0, 0]).is_empty()
  expect causes(2, :use, [0, 0, 0, 80, 0, 120, 0, 0]) == [(:counted_once, [2, 4])]
  expect causes(2, :use, [0, 75, 0, 225, 0, 0, 0, 0]) == [(:counted_once, [4, 6])]
  expect causes(2, :use, [0, 75, 0, 225, 0, 120, 0, 0]) == [(:counted_once, [4])]
  expect causes(2, :use, [0, 25, 0, 95, 0, 30, 0, 0]) == [(:quantity_ignored, [2, 4, 6])]
}

test "forgotten stock is told from a forgotten delivery, and from stock that's used twice" {
  expect causes(0, :shortage, [0, 10, 0, 0, 20, 0, 30, 0]) == [(:forgot_stock, [2, 5, 7])]
  expect causes(1, :closing, [0, 5, 5, 15, 15, 5, 5, 5]) == [(:forgot_stock, [1])]
  expect causes(1, :closing, [10, 10, 10, 20, 20, 10, 10, 10]) == [(:forgot_delivery, [2])]
  expect causes(0, :closing, [15, 15, 15, 15, 5, 5, 5, 5]) == [(:use_not_taken, [2])]

  // Weeks 6 and 8 open below zero by her figures, so they have shortages that she misses too.
  expect causes(0, :shortage, [0, 0, 0, 0, 5, 0, 15, 0]) == [(:stock_reused, [5, 6, 7, 8])]
}

test "stock isn't called forgotten in a week that opens with none" {
  // Her first slip leaves 5 owed at the end of week 5, which she then drops.
  expect causes(0, :closing, [15, 5, 5, 5, -5, 0, 0, 0]) == [(none, [5, 6])]
}

test "a week that opens below zero isn't blamed on another slip that gives the same figure" {
  // She starts every week from nothing. Week 5 opens 10 below zero and uses 10, so leaving out
  // what's owed gives the 10 that she'd get by not taking off the use.
  sheet = samples.sheet_with(0, [
    (:use, [0, 0, 0, 10, 10, 0, 0, 0]),
    (:arrival, [0, 0, 0, 0, 20, 0, 0, 0]),
    (:closing, [0, 0, 0, -10, 10, 0, 0, 0]),
  ])
  expect sheet.mark(Cell { step: :closing, week: 4 }) == :mistake
  expect [1, 5, 6].map(week => diagnose(sheet, [], Cell { step: :closing, week: week - 1 }))
    == [:forgot_stock, none, :forgot_stock]
}

test "a row that a forgotten delivery gives in full isn't blamed on forgotten stock" {
  // Her one mistake is a 0, which could be a blank. She did count her stock in week 1.
  sheet =
    samples.sheet_with(1, [(:use, [5, 5, 0, 0, 0, 0, 0, 0]), (:closing, [5, 0, 0, 0, 0, 0, 0, 0])])
  expect sheet.mistakes().filter(it => it.step == :closing) == [Cell { step: :closing, week: 1 }]
  expect diagnose(sheet, [], Cell { step: :closing, week: 1 }) is none
}

test "an ignored batch size is told from too few batches" {
  expect causes(0, :arrival, [0, 0, 0, 0, 15, 0, 30, 0]) == [(:batch_ignored, [5])]
  expect causes(0, :arrival, [0, 0, 0, 0, 20, 0, 10, 0])[0] == (:too_few_batches, [7])
}

test "an order that's shifted the wrong way is told from one that's shifted too little or too far" {
  // The wheels arrive in weeks 4 and 6, and take two weeks.
  expect causes(1, :order, [0, 0, 0, 0, 0, 25, 0, 75]) == [(:shifted_later, [2, 4, 6, 8])]
  expect causes(1, :order, [0, 0, 0, 25, 0, 75, 0, 0]) == [(:not_shifted, [2, 4, 6])]
  expect causes(1, :order, [0, 0, 25, 0, 75, 0, 0, 0]) == [(:wrong_lead, [2, 3, 4, 5])]
  expect causes(1, :order, [25, 0, 75, 0, 0, 0, 0, 0]) == [(:wrong_lead, [1, 2, 3, 4])]
}

test "a skipped cell or a stray figure isn't blamed on a slip" {
  expect causes(1, :order, [0, 25, 0, 0, 0, 0, 0, 0]) == [(none, [4])]
  expect causes(1, :order, [0, 25, 0, 57, 0, 0, 0, 0]) == [(none, [4])]
  expect causes(2, :use, [0; 8]) == [(none, [2, 4, 6])]
}

// Returns the ways behind her first mistake when she writes one row.
fn ways(at: Size, step: Step, row: Row) -> List<Way> {
  sheet = samples.sheet_with(at, [(step, row)])
  ways_behind(sheet, samples.bicycle_problem().orders(), sheet.mistakes()[0])
}

test "the rest of her row tells how she made a slip, or else every way that fits is kept" {
  // The bicycles are 15 short in week 5, where both ways give 10, so it's later weeks that tell.
  expect ways(0, :arrival, [0, 0, 0, 0, 10, 10, 10, 10]) == [:one_batch]
  expect ways(0, :arrival, [0, 0, 0, 0, 10, 0, 30, 0]) == [:rounded_down]
  expect ways(0, :arrival, [0, 0, 0, 0, 10, 50, 0, 0]) == [:one_batch, :rounded_down]
  expect ways(1, :order, [0, 0, 25, 0, 75, 0, 0, 0]) == [:a_week_late, :always_one_week]
  expect ways(1, :order, [0, 25, 0, 57, 0, 0, 0, 0]).is_empty()
}

// Returns the ways that are ruled out when she writes these rows, in the last of them.
fn ruled_out(at: Size, rows: [(Step, Row)]) -> List<Way> {
  (sheet, step) = (samples.sheet_with(at, rows), rows[rows.size - 1].0)
  Way.all.filter(way => rules_out(sheet, samples.bicycle_problem().orders(), step, way))
}

test "a right row rules out just the ways that would have given another figure" {
  whole_batches = [0, 0, 0, 0, 20, 0, 30, 0]
  expect ruled_out(0, [(:shortage, whole_batches), (:arrival, whole_batches)]) == [:one_batch]
  expect ruled_out(0, [
    (:shortage, [0, 0, 0, 0, 5, 0, 0, 0]),
    (:arrival, [0, 0, 0, 0, 10, 0, 0, 0]),
  ]) == [:batch_ignored, :rounded_down]

  // A part that isn't shared can't be counted once.
  expect ruled_out(1, [(:use, [0, 0, 0, 40, 0, 60, 0, 0])]) == [:quantity_ignored]
}

test "a rush order doesn't rule out a shift that's right for the part" {
  arrivals = [10, 0, 0, 0, 20, 0, 0, 0]
  expect ruled_out(0, [(:arrival, arrivals), (:order, [10, 0, 0, 20, 0, 0, 0, 0])])
    == [:shifted_later, :not_shifted, :a_week_early, :a_week_late, :always_two_weeks]
}

test "a shared part shows nothing about counting once if one of its parents has no orders" {
  planned = samples.bicycle_problem().items[2]
  orders = [[0, 0, 0, 20, 0, 30, 0, 0], [0; weeks]]
  sheet = Sheet(planned, [0, 0, 0, 80, 0, 120, 0, 0], method.no_answers)
  expect Way.all.filter(way => rules_out(sheet, orders, :use, way)) == [:quantity_ignored]
}

test "each row's mistakes are found apart, and one row's aren't evidence for a slip in another" {
  // She skips week 7's arrival. Rounding down would too, and gives her 20 in week 5, but that's a
  // mistake only in the row above.
  sheet = samples.sheet_with(0, [
    (:shortage, [0, 0, 0, 0, 20, 0, 5, 0]),
    (:arrival, [0, 0, 0, 0, 20, 0, 0, 0]),
  ])
  found = findings(sheet, []).filter(it => it.step == :arrival)
  expect found
    == [Finding { step: :arrival, slip: none, cells: [Cell { step: :arrival, week: 6 }] }]
}

// Returns what `causes` does, for a bicycle with 20 on hand, a safety stock of 5 and this rule. Its
// use is 0 10 0 0 20 0 30 0, and its rule's amount is 10.
fn guarded_causes(rule: Rule, rows: [(Step, Row)]) -> List<(Slip?, List<Int>)> {
  found = findings(samples.guarded_sheet_with(0, rule, rows), [])
    .filter(it => it.step == rows[rows.size - 1].0)
  found.map(finding => (finding.slip, finding.cells.map(cell => cell.week + 1)))
}

test "forgotten safety stock is named, even on a 0, unless the row could be blank" {
  // Her 30 happens to be the system's, so it's back on track.
  expect guarded_causes(:at_least, [(:shortage, [0, 0, 0, 0, 10, 0, 30, 0])])
    == [(:forgot_safety, [5, 6, 8])]
  expect guarded_causes(:at_least, [(:shortage, [0; 8])]).all(it => it.0 is none)
}

test "the old slips are named with the safety stock allowed for" {
  expect guarded_causes(:batches, [(:shortage, [5, 15, 5, 5, 25, 5, 35, 5])]).map(it => it.0)
    == [:forgot_stock]
  expect guarded_causes(:batches, [(:shortage, [0, 0, 0, 0, 5, 0, 15, 0])]).map(it => it.0)
    == [:stock_reused]
}

test "safety stock that's taken off is told from forgotten stock" {
  expect guarded_causes(:batches, [(:closing, [15, 5, 5, 5, 5, 5, 5, 5])])
    == [(:safety_taken_off, [1])]
}

test "a wrong arrival is only blamed on a slip about the part's own rule" {
  // A shortage of 5 has 20 more to cover in the week after it.
  shortage = (Step.shortage, [0, 0, 0, 5, 0, 0, 45, 0])
  bare = [shortage, (:arrival, [0, 0, 0, 5, 0, 0, 45, 0])]
  expect guarded_causes(:batches, bare) == [(:batch_ignored, [4, 7])]
  expect guarded_causes(:at_least, bare) == [(:minimum_ignored, [4])]
  expect guarded_causes(:two_weeks, bare) == [(:next_week_missed, [4])]

  rounded_up = [shortage, (:arrival, [0, 0, 0, 10, 0, 0, 50, 0])]
  expect guarded_causes(:at_least, rounded_up) == [(:minimum_as_batch, [7])]
  expect guarded_causes(:two_weeks, rounded_up) == [(none, [4, 7])]

  single = [shortage, (:arrival, [0, 0, 0, 10, 0, 0, 10, 0])]
  expect guarded_causes(:batches, single) == [(:too_few_batches, [7])]
  expect guarded_causes(:at_least, single) == [(none, [7])]
}

test "a shortage below zero shows nothing about minimums or the next week" {
  sheet = samples.guarded_sheet_with(0, each(:at_least, :two_weeks), [
    (:shortage, [-15, -5, -5, -5, 20, 0, 30, 0]),
    (:arrival, [0, 0, 0, 0, 20, 0, 30, 0]),
  ])
  expect Way.all.filter(way => rules_out(sheet, [], :arrival, way)) == []
}
