// A product for tests, which is small enough to plan by hand.
import ./part { Link, Part }
import ./problem { Problem }

pub const bicycle = Part {
  name: "Bicycle",
  stock: 15,
  lead: 1,
  batch: 10,
  sales: [0, 10, 0, 0, 20, 0, 30, 0],
}

pub const wheel = Part {
  name: "Wheel",
  stock: 10,
  lead: 2,
  batch: 25,
  on_order: [0, 5, 0, 0, 0, 0, 0, 0],
  goes_into: [Link { parent: 0, quantity: 2 }],
}

pub const bolt = Part {
  name: "Bolt",
  stock: 100,
  lead: 1,
  batch: 50,
  goes_into: [Link { parent: 0, quantity: 4 }, Link { parent: 1, quantity: 3 }],
}

pub fn bicycle_problem() -> Problem { problem.problem_of([bicycle, wheel, bolt]) }
