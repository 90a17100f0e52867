import ./catalog
import ./invent { Stress }
import ./samples

test "an order is traced through every parent to the customers" {
  problem = samples.bicycle_problem()
  found = chain(problem, Order { part: 2, week: 2 })
  expect found.map(order => (order.part, order.week)) == [(2, 2), (1, 3), (0, 3), (0, 5)]
  expect explain(problem, found[0])
    == "In week 4, making 20 bicycles and 75 wheels takes 305, with 25 in hand. That's 280 short, and they come in batches of 50, after 1 week."
  expect explain(problem, found[3])
    == "In week 7, customers want 30, with 5 in hand. That's 25 short, and they come in batches of 10, after 1 week."
}

test "every order of the system's leads back to the finished product" (seed: Int) {
  problem = invent.invent(seed, catalog.families[1], Stress { step: :use, slip: :counted_once }, 1)
  for part in 0..problem.items.size {
    expect orders_for(problem, part).all(order => chain(problem, order).last()?.part == 0)
  }
}
