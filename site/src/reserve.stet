// The products that she gets if none that's invented will do. Each can close every slip of its
// level.
import ./grid { Step }
import ./level { Level, suits }
import ./part { Link, Part }
import ./problem { Problem, problem_of }
import ./slips
import ./stress { Stress, can_close, closes }

// For each level, a product that will do for any slip. The build checks this of a constant.
pub data Reserve { level_1: Problem, level_2: Problem }
  where can_close_all(level_1, 1) and can_close_all(level_2, 2)

pub fn Reserve.at(self, level: Level) -> Problem {
  if level == 1 { @level_1 } else { @level_2 }
}

fn can_close_all(problem: Problem, level: Level) -> Bool {
  claim if result {
    suits(level, problem.parts()) and every stress: Stress {
      if stress.is_possible(level) { closes(problem, stress) }
    }
  }

  suits(level, problem.parts()) and Step.all.all(step => slips.slips_in(step).all(slip => {
    slip.level > level or can_close(problem, Stress { step, slip })
  }))
}

pub const reserve = Reserve {
  level_1: problem_of(level_1_parts),
  level_2: problem_of(level_2_parts),
}

const level_1_parts: List<Part> = [
  Part {
    kind: :bicycle,
    stock: 10,
    lead: 1,
    batch: 10,
    on_order: [0, 0, 10, 0, 0, 0, 0, 0],
    sales: [0, 0, 20, 15, 0, 20, 5, 25],
  },
  Part {
    kind: :wheel,
    stock: 15,
    lead: 2,
    batch: 15,
    on_order: [0, 0, 0, 15, 0, 0, 0, 0],
    goes_into: [Link { parent: 0, quantity: 2 }],
  },
  Part {
    kind: :bolt,
    stock: 295,
    lead: 1,
    batch: 50,
    on_order: [0, 50, 0, 0, 0, 0, 0, 0],
    goes_into: [Link { parent: 0, quantity: 2 }, Link { parent: 1, quantity: 3 }],
  },
]

const level_2_parts: List<Part> = [
  Part {
    kind: :bicycle,
    stock: 20,
    lead: 1,
    batch: 10,
    on_order: [0, 0, 10, 0, 0, 0, 0, 0],
    sales: [0, 0, 25, 0, 25, 0, 15, 10],
    safety: 5,
  },
  Part {
    kind: :wheel,
    stock: 35,
    lead: 2,
    batch: 30,
    goes_into: [Link { parent: 0, quantity: 2 }],
    safety: 10,
    rule: :at_least,
  },
  Part {
    kind: :bolt,
    stock: 60,
    lead: 2,
    batch: 30,
    on_order: [0, 0, 30, 0, 0, 0, 0, 0],
    goes_into: [Link { parent: 0, quantity: 2 }, Link { parent: 1, quantity: 1 }],
    safety: 20,
    rule: :two_weeks,
  },
]
