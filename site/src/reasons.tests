import ./catalog
import ./invent
import ./part { Part }
import ./problem { problem_of }
import ./samples
import ./stress { Stress }

test "an order is traced through every parent to the customers" {
  problem = samples.bicycle_problem()
  found = chain(problem, Order { part: 2, week: 2 })
  expect found.map(order => (order.part, order.week)) == [(2, 2), (1, 3), (0, 3), (0, 5)]
  expect explain(problem, found[0], 1)
    == "In week 4, making 20 bicycles and 75 wheels takes 305, with 25 in hand. That's 280 short, and they come in batches of 50, after 1 week."
  expect explain(problem, found[3], 1)
    == "In week 7, customers want 30, with 5 in hand. That's 25 short, and they come in batches of 10, after 1 week."
}

test "every order of the system's leads back to the finished product" (seed: Int, level: Level) {
  problem =
    invent.invent(seed, catalog.families[1], Stress { step: :use, slip: :counted_once }, level)
  for part in 0..problem.items.size {
    expect orders_for(problem, part).all(order => chain(problem, order).last()?.part == 0)
  }
}

test "two weeks' cover is traced through the next week only if it adds something for it" {
  problem = problem_of([
    Part {
      kind: :robot,
      stock: 0,
      lead: 1,
      batch: 1,
      rule: :two_weeks,
      on_order: [0, 0, 5, 0, 0, 20, 0, 0],
      sales: [0, 10, 20, 0, 15, 20, 0, 25],
    },
  ])
  orders = orders_for(problem, 0)
  expect orders.map(order => weeks_covered(problem, order)) == [[1, 2], [4], [7]]
  expect orders.map(order => explain(problem, order, 2)) == [
    "In week 2, customers want 10, with 0 in hand and no safety stock. That's 10 short, and two weeks' cover adds 15 more for week 3, when customers want 20, with 5 on order. They come after 1 week.",
    "In week 5, customers want 15, with 0 in hand and no safety stock. That's 15 short, and two weeks' cover adds nothing, as week 6 needs no more. They come after 1 week.",
    "In week 8, customers want 25, with 0 in hand and no safety stock. That's 25 short, and two weeks' cover adds nothing, as there's no next week. They come after 1 week.",
  ]
}
