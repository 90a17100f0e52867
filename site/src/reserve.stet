// The product that she gets if none that's invented will do. It can close every slip.
import ./invent { Reserve }
import ./part { Link, Part }
import ./problem { problem_of }

pub const reserve = Reserve { problem: problem_of(parts) }

const parts: List<Part> = [
  Part {
    kind: :bicycle,
    stock: 10,
    lead: 1,
    batch: 10,
    on_order: [0, 0, 10, 0, 0, 0, 0, 0],
    sales: [0, 0, 20, 15, 0, 20, 5, 25],
  },
  Part {
    kind: :wheel,
    stock: 15,
    lead: 2,
    batch: 15,
    on_order: [0, 0, 0, 15, 0, 0, 0, 0],
    goes_into: [Link { parent: 0, quantity: 2 }],
  },
  Part {
    kind: :bolt,
    stock: 295,
    lead: 1,
    batch: 50,
    on_order: [0, 50, 0, 0, 0, 0, 0, 0],
    goes_into: [Link { parent: 0, quantity: 2 }, Link { parent: 1, quantity: 3 }],
  },
]
