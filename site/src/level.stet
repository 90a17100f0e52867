// Level 1 plans in batches, down to an empty shelf. Level 2 adds safety stock and ordering rules.
import ./part { Part }

pub type Level = Int where 1 <= it <= 2

// Whether these parts make a product for a level.
pub fn suits(level: Level, parts: [Part]) -> Bool {
  claim if level == 1 {
    result == every part in parts { part.safety == 0 and part.rule == :batches }
  } else {
    result == ((any part in parts { part.safety > 0 })
      and any part in parts { any other in parts { other.rule != part.rule } })
  }

  if level == 1 { return parts.all(part => part.safety == 0 and part.rule == :batches) }
  parts.any(part => part.safety > 0) and parts.any(part => part.rule != parts[0].rule)
}
