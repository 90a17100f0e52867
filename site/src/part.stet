// What a planner is told about one part of a product.
import json { Json }
import ./catalog { Kind }
import ./grid { Row, Week, weeks }

pub type Quantity = Int where 0 <= it <= 9999
pub type Lead = Int where 1 <= it <= 3
pub type Batch = Int where 1 <= it <= 999

// What arrives to meet a shortage: whole batches, at least one batch's worth, or enough for the
// next week too.
pub type Rule = batches | at_least | two_weeks

// Each one of the part at position `parent` takes `quantity` of this part.
pub data Link is Json { parent: Size, quantity: Int } where 1 <= quantity <= 9

// Returns how many the parent calls for in a week, given the orders for each part.
pub fn Link.call(self, orders: [Row], week: Week) -> Int { @quantity * orders[@parent][week] }

pub data Part is Json {
  kind: Kind,
  stock: Quantity,
  // The weeks from an order to its arrival.
  lead: Lead,
  // The amount that its rule names. Two weeks' cover has none, and ignores this.
  batch: Batch,
  // Deliveries that were ordered before the plan began.
  on_order: [Quantity; weeks] = [0; weeks],
  // What customers want. Only the finished product has any.
  sales: [Quantity; weeks] = [0; weeks],
  goes_into: List<Link> = [],
  // The least that a week should close with.
  safety: Quantity = 0,
  rule: Rule = :batches,
} where safety <= stock

pub fn Part.is_shared(self) -> Bool { @goes_into.size > 1 }
