import ./samples { bicycle, bolt, wheel }

test "demand follows orders down through the product" {
  [bicycles, wheels, bolts] = samples.bicycle_problem().items else panic("it has three parts")
  expect bicycles.figures.order == [0, 0, 0, 20, 0, 30, 0, 0]
  expect wheels.demand == [0, 0, 0, 40, 0, 60, 0, 0]
  expect wheels.figures.order == [0, 25, 0, 75, 0, 0, 0, 0]

  // In the fourth week, the bicycles take 80 bolts and the wheels take 225.
  expect bolts.demand == [0, 75, 0, 305, 0, 120, 0, 0]
  expect bolts.figures.order == [0, 0, 300, 0, 100, 0, 0, 0]
}

test "a part that would have to be ordered before the first week is refused" {
  expect problem_of([
    bicycle,
    wheel,
    Part { ..bolt, lead: 2, stock: 74 },
  ]) fails :order_before_first_week(:bolt)
  expect problem_of([bicycle, wheel, Part { ..bolt, lead: 2, stock: 75 }]).items.size == 3
}

test "a part that would dip into its safety stock before an order could come is refused" {
  slow_bolt = Part { ..bolt, lead: 2, safety: 20 }
  expect problem_of([
    bicycle,
    wheel,
    Part { ..slow_bolt, stock: 94 },
  ]) fails :order_before_first_week(:bolt)
  expect problem_of([bicycle, wheel, Part { ..slow_bolt, stock: 95 }]).items.size == 3
}

test "a part can't come before one that it goes into" {
  expect problem_of([bicycle, bolt, wheel]) fails :unknown_parent
}

expect problem_of([bicycle, wheel, bolt, bolt, bolt, bolt]) fails :too_many_parts
