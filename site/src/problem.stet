// A product to plan, together with the plan that a planning system would make for it.
import ./catalog { Kind }
import ./grid { Row, Week, weeks }
import ./method { Figures }
import ./part { Part }
import ./sizes

pub const max_parts = 5

// A part, what's called for from it, and the system's sheet for it.
pub type Planned {
  pub readonly part: Part,
  pub readonly demand: Row,
  pub readonly figures: Figures,
}
  claim method.is_sound(@part, @demand, @figures)
  // Nothing has to arrive so soon that it would be ordered before the first week.
  claim every week in 0..@part.lead { @figures.arrival[week] == 0 }

// Every part comes after those that it goes into, so the finished product is first.
pub type Problem { pub readonly items: List<Planned> } where items.size <= max_parts
  claim every at, item in @items { item.part.goes_into.all(link => link.parent < at) }
  // A part's demand counts every parent's orders, each times the number that the parent takes.
  claim every item in @items {
    every week in 0..weeks {
      item.demand[week]
        == item.part.sales[week]
          + item.part.goes_into.sum(link => link.quantity * @items[link.parent].figures.order[week])
    }
  }

pub type Refusal =
  | too_many_parts
  | unknown_parent
  // This is the highest part that would need such an order.
  | order_before_first_week(Kind)

pub fn Problem.new() -> Problem { Problem { items: [] } }

// Returns what's called for from a part, given the orders for each part before it.
pub fn demand_for(part: Part, orders: [Row]) -> Row {
  require part.goes_into.all(link => link.parent < orders.size)
  claim every week in 0..weeks {
    result[week]
      == part.sales[week] + part.goes_into.sum(link => link.quantity * orders[link.parent][week])
  }

  var demand = [0; weeks]
  for week in 0..weeks {
    prove if sizes.has_invented_parents(part.goes_into, orders) {
      every link in part.goes_into {
        0 <= link.quantity * orders[link.parent][week] <= method.max_figure
      }
    }

    demand[week] = part.sales[week] + part.goes_into.sum(link => link.call(orders, week))
  }

  prove if every week in 0..weeks { 0 <= called_for(part, orders, week) <= method.max_figure } {
    method.fits_cells(demand)
  }

  demand
}

pub fn Problem.orders(self) -> List<Row> {
  claim result.size == @items.size
  claim every at, item in @items { result[at] == item.figures.order }

  @items.map(item => item.figures.order)
}

pub fn Problem.parts(self) -> List<Part> { @items.map(item => item.part) }

pub spec fn Problem.has_room_for(self, part: Part) -> Bool {
  @items.size < max_parts and part.goes_into.all(link => link.parent < @items.size)
}

// Whether a part's stock, less its safety stock, lasts until a first order could come.
pub spec fn lasts(part: Part, orders: [Row]) -> Bool {
  (every week in 0..weeks { called_for(part, orders, week) >= 0 })
    and part.stock - part.safety
      >= called_for(part, orders, 0)
        + (if part.lead > 1 { called_for(part, orders, 1) } else { 0 })
        + (if part.lead > 2 { called_for(part, orders, 2) } else { 0 })
}

pub spec fn called_for(part: Part, orders: [Row], week: Week) -> Int {
  part.sales[week] + part.goes_into.sum(link => link.quantity * orders[link.parent][week])
}

// Plans one more part, below those that are there.
pub fn Problem.add(edit self, part: Part) {
  claim if fails { identical(self, old self) } else { @parts() == old @parts() + [part] }
  claim if succeeds { @items[..old @items.size] == old @items }

  // A part is never refused if there's room, its parents are there, and its stock lasts.
  claim if old @has_room_for(part) and lasts(part, old @orders()) { never fails }

  if @items.size == max_parts { fail Refusal.too_many_parts }
  if part.goes_into.any(link => link.parent >= @items.size) { fail Refusal.unknown_parent }
  @items.push(plan_in_time(part, demand_for(part, @orders())))
}

fn plan_in_time(part: Part, demand: Row) -> Planned {
  claim if succeeds { result.part == part and result.demand == demand }

  // All that arrives has been ordered within the sheet's own weeks.
  claim if succeeds { result.figures.order.sum() == result.figures.arrival.sum() }

  // A part is never refused if its stock lasts until a first order could come.
  claim if demand.all(it => it >= 0) and part.stock - part.safety >= demand[..part.lead].sum() {
    never fails
  }

  figures = method.plan(part, demand)
  if figures.arrival[..part.lead].any(it => it != 0) {
    fail Refusal.order_before_first_week(part.kind)
  }

  Planned { part, demand, figures }
}

pub fn problem_of(parts: [Part]) -> Problem {
  claim if succeeds { result.parts() == parts }

  // Parts are refused only if there's no problem that has them.
  claim if fails {
    every other: Problem { other.parts() != parts }
  }

  var problem = Problem()
  for at, part in parts {
    invariant problem.parts() == parts[..at]
    invariant every other: Problem {
      if other.parts() == parts { problem.items == other.items[..at] }
    }

    // Any problem with these parts has the same demand for this one, and so the same plan for it.
    prove every other: Problem {
      if other.parts() == parts and method.plan(part, other.items[at].demand) returns figures {
        other.items[at].figures == figures
      }
    } by {
      if other.parts() == parts and method.plan(part, other.items[at].demand) returns figures {
        method.has_one_sound_plan(part, other.items[at].demand, other.items[at].figures, figures)
      }
    }

    prove every other: Problem {
      if other.parts() == parts {
        other.items[at].part == part and problem.has_room_for(part) and every week in 0..weeks {
          other.items[at].demand[week] == called_for(part, problem.orders(), week)
        }
      }
    }

    prove every other: Problem {
      if other.parts() == parts and demand_for(part, problem.orders()) returns demand {
        demand == other.items[at].demand
      }
    }

    problem.add(part)
  }

  problem
}

// A problem is saved as its parts, and planned again when it's loaded. So one that breaks the rules
// isn't loaded at all.
pub Problem is StandIn {
  fn stand_in(self) -> List<Part> { @parts() }

  fn from_stand_in(take parts: List<Part>) -> Problem? {
    problem_of(parts) catch _ { return none }
  }
}
