import ./samples { sheet_with }

test "the system's own orders leave the stock that it planned" {
  at = each(0..3)
  sheet = sheet_with(at, [])
  expect real_stock(sheet) == sheet.system.closing and outcome_of(sheet) == :as_planned
}

test "late orders run out, and early ones get by" {
  late = sheet_with(1, [(:order, [0, 0, 0, 25, 0, 75, 0, 0])])
  expect real_stock(late) == [10, 15, 15, -25, -25, -60, -60, 15]
  expect outcome_of(late) == :runs_out(3, 25)
  expect outcome_of(sheet_with(1, [(:order, [125, 0, 0, 0, 0, 0, 0, 0])])) == :gets_by
}

test "an order below zero brings nothing, and sends nothing back" {
  expect real_stock(sheet_with(1, [(:order, [-5, 25, 0, 75, 0, 0, 0, 0])]))
    == [10, 15, 15, 0, 0, 15, 15, 15]
}

test "running out is told before an earlier dip into the safety stock" {
  // The bicycle has 20 on hand, of which 5 are safety stock, and 10 are left after week 2.
  dipping = samples.guarded_sheet_with(0, :batches, [(:order, [0, 0, 0, 12, 0, 31, 0, 0])])
  expect real_stock(dipping)[4..] == [2, 2, 3, 3] and outcome_of(dipping) == :dips(4, 3)
  failing = samples.guarded_sheet_with(0, :batches, [(:order, [0, 0, 0, 12, 0, 20, 0, 0])])
  expect outcome_of(failing) == :runs_out(6, 8)
  exact = samples.guarded_sheet_with(0, :batches, [(:order, [0, 0, 0, 15, 0, 30, 0, 0])])
  expect outcome_of(exact) == :gets_by
}
