// Level 1 plans in batches, down to an empty shelf. Level 2 adds safety stock and ordering rules.
import ./part { Link, Part }
import ./problem { Problem, problem_of }

pub type Level = Int where 1 <= it <= 2

// Whether these parts make a product for a level.
pub fn suits(level: Level, parts: [Part]) -> Bool {
  claim if level == 1 {
    result == every part in parts { part.safety == 0 and part.rule == :batches }
  } else {
    result
      == ((any part in parts { part.safety > 0 }) and any part in parts {
        any other in parts { other.rule != part.rule }
      })
  }

  if level == 1 {
    return parts.all(part => part.safety == 0 and part.rule == :batches)
  }

  parts.any(part => part.safety > 0) and parts.any(part => part.rule != parts[0].rule)
}

// Everyone starts level 2 with the first bicycle again, so that she sees just what has changed.
pub const level_2_bicycle: Problem = problem_of([
  Part {
    kind: :bicycle,
    stock: 20,
    lead: 1,
    batch: 10,
    on_order: [0, 0, 0, 10, 0, 0, 0, 0],
    sales: [0, 0, 20, 0, 15, 0, 15, 25],
    safety: 5,
  },
  Part {
    kind: :wheel,
    stock: 35,
    lead: 2,
    batch: 25,
    on_order: [0, 0, 0, 15, 0, 0, 0, 0],
    goes_into: [Link { parent: 0, quantity: 2 }],
    safety: 10,
    rule: :at_least,
  },
  Part {
    kind: :bolt,
    stock: 110,
    lead: 1,
    batch: 1,
    on_order: [0, 0, 0, 60, 0, 0, 0, 0],
    goes_into: [Link { parent: 0, quantity: 2 }, Link { parent: 1, quantity: 3 }],
    safety: 20,
    rule: :two_weeks,
  },
])
