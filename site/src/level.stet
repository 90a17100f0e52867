// Level 1 plans in batches, down to an empty shelf. Level 2 adds safety stock and ordering rules.

pub type Level = Int where 1 <= it <= 2
