// The system's plan for a product if its customers wanted something else.
import ./catalog { Kind }
import ./draft { read_figure }
import ./grid { Week, weeks }
import ./part { Part, Quantity }
import ./problem { Problem, problem_of }
import ./reasons { Order, quantity_of }

pub const most_wanted = 99

// Why a figure that she typed for the customers isn't taken.
pub type BadDemand =
  // It isn't a whole number from 0 to `most_wanted`.
  | unusable
  // A part of this kind would have to be ordered before the first week.
  | too_soon(Kind)

// `tried` is the plan for the demand in effect. Since it's a Problem, it's the system's, and none
// of its orders falls before the first week, where the timeline couldn't show it.
pub type WhatIf {
  pub readonly own: Problem,
  pub readonly tried: Problem,
  pub readonly picked: Order?,
}
  claim is_same_product(@own, @tried)
  // One of the plan's orders is picked, unless it has none.
  claim if @picked is some(order) { places(@tried, order) } else { orders_nothing(@tried) }

// Whether two problems differ in nothing but what the customers want.
spec fn is_same_product(own: Problem, tried: Problem) -> Bool {
  tried.items.size == own.items.size > 0
    and tried.items[0].part == Part { ..own.items[0].part, sales: tried.items[0].part.sales }
    and every at in 1..own.items.size { tried.items[at].part == own.items[at].part }
}

spec fn places(problem: Problem, order: Order) -> Bool {
  order.part < problem.items.size and problem.items[order.part].figures.order[order.week] > 0
}

spec fn orders_nothing(problem: Problem) -> Bool {
  every item in problem.items {
    every week in 0..weeks { item.figures.order[week] <= 0 }
  }
}

pub fn WhatIf.new(own: Problem) -> WhatIf {
  require own.items.size > 0
  claim result.own == own and result.tried == own

  WhatIf { own, tried: own, picked: first_pick(own) }
}

// The lowest part's first order has the longest story.
fn first_pick(problem: Problem) -> Order? {
  claim if result is some(order) { places(problem, order) } else { orders_nothing(problem) }

  for part in reverse 0..problem.items.size {
    for week in 0..weeks {
      if quantity_of(problem, Order { part, week }) > 0 { return Order { part, week } }
    }
  }

  none
}

pub fn WhatIf.wanted(self, week: Week) -> Quantity { @tried.items[0].part.sales[week] }

pub fn WhatIf.first_wanted(self, week: Week) -> Quantity { @own.items[0].part.sales[week] }

pub fn WhatIf.is_changed(self) -> Bool {
  claim result == any week in 0..weeks { @wanted(week) != @first_wanted(week) }

  @tried.items[0].part.sales != @own.items[0].part.sales
}

// Has the customers want what she typed for one week, and plans the product again.
pub fn WhatIf.set(edit self, week: Week, text: Str) {
  claim (fails :unusable) == not (read_figure(text) is some(figure) and 0 <= figure <= 99)
  claim if fails { identical(self, old self) }

  // Any other figure is refused only if there's no problem that has it, and is otherwise the same.
  claim if fails :too_soon(_) {
    every other: Problem {
      not (is_same_product(@own, other) and every at in 0..weeks {
        if at == week {
          read_figure(text) == other.items[0].part.sales[at]
        } else {
          other.items[0].part.sales[at] == @wanted(at)
        }
      })
    }
  }

  claim if succeeds {
    read_figure(text) == @wanted(week)
      and @wanted(week) <= 99
      and every other in 0..weeks { other == week or @wanted(other) == old @wanted(other) }
  }

  claim if old @picked is some(order) and places(@tried, order) { @picked == order }

  // Her sheets, marks and rows all come from her saved work.
  claim @own == old @own
  claim never uses Storage

  wanted = read_figure(text) else fail BadDemand.unusable
  if not (0 <= wanted <= most_wanted) { fail BadDemand.unusable }
  var parts = @tried.parts()
  parts[0].sales[week] = wanted
  plan = problem_of(parts) catch refusal {
    :order_before_first_week(kind) = refusal else panic("these parts were a problem's")
    fail BadDemand.too_soon(kind)
  }

  @show(plan)
}

pub fn WhatIf.put_back(edit self) {
  claim @own == old @own and @tried == @own
  claim never uses Storage
  claim if old @picked is some(order) and places(@tried, order) { @picked == order }

  @show(copy @own)
}

fn WhatIf.show(edit self, take plan: Problem) {
  proved require is_same_product(@own, plan)

  is_still_placed = @picked is some(order) and quantity_of(plan, order) > 0
  if not is_still_placed { @picked = first_pick(plan) }
  @tried = plan
}

// An arrow that was drawn for an earlier demand may no longer be an order, and then isn't picked.
pub fn WhatIf.pick(edit self, order: Order) {
  claim @own == old @own and @tried == old @tried
  claim @picked == if places(@tried, order) { some(order) } else { old @picked }

  if quantity_of(@tried, order) > 0 { @picked = order }
}

// An order whose quantity isn't the same as in the product's own plan. Either may be 0.
pub data Change { order: Order, from: Int, to: Int }

// Returns each order that differs, by part from the top and then by week.
pub fn WhatIf.changes(self) -> List<Change> {
  claim every change in result {
    change.order.part < @own.items.size
      and change.from == @own.items[change.order.part].figures.order[change.order.week]
      and change.to == @tried.items[change.order.part].figures.order[change.order.week]
      and change.from != change.to
  }

  claim every part in 0..@own.items.size {
    every week in 0..weeks {
      @own.items[part].figures.order[week] == @tried.items[part].figures.order[week]
        or any change in result { change.order == Order { part, week } }
    }
  }

  claim every at in 1..result.size { comes_before(result[at - 1].order, result[at].order) }

  var changes = List<Change>()
  for part in 0..@own.items.size {
    for week in 0..weeks {
      order = Order { part, week }
      (from, to) = (quantity_of(@own, order), quantity_of(@tried, order))
      if from != to { changes.push(Change { order, from, to }) }
    }
  }

  changes
}

spec fn comes_before(first: Order, second: Order) -> Bool {
  first.part < second.part or (first.part == second.part and first.week < second.week)
}
