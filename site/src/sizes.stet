// How large an invented product's figures can get. Only claims use this, to show that inventing
// never panics. If the numbers in invent.stet or the catalog's counts grow, these have to as well.
//
// The argument has three steps. Each invented part is within the bounds here
// (`has_invented_size`). So its orders fit in a cell (`orders_fit_cells`), and so no slip's sums
// can overflow on the sheets below it (`cannot_overflow`).
import ./grid { Row, weeks }
import ./method
import ./part { Link, Part }
import ./problem { Problem, called_for, lasts }
import ./sheet { Sheet }

// Customers want up to 5 units of 5 in a week.
pub const most_sold = 25

// No part goes into more than three others, or more than four times into one.
pub const most_parents = 3
const most_per_parent = 4

// An order is at most a week's use, and then a batch or the next week's use. Neither of those is
// more than the most that's used in a week, so the order is at most twice that.
const most_products_ordered = 2 * most_sold                              // 50
const most_subassemblies_used = most_per_parent * most_products_ordered  // 200
const most_subassemblies_ordered = 2 * most_subassemblies_used           // 400

// The busiest part goes into the finished product and both subassemblies, which comes to 3,400.
const most_others_used = most_per_parent * (most_products_ordered + 2 * most_subassemblies_ordered)

// A part's stock is its safety stock, what's used during its delay, and up to 3,000 to spare.
// That's at most 75 + 6,800 + 3,000, which fits in a cell.
pub const longest_lead = 2
pub const most_used_in_lead = longest_lead * most_others_used

// A part keeps up to 5 units of 5 for each parent.
pub const most_safety = 25 * most_parents

// The most that's used in a week of the finished product, of a subassembly, and of any other part.
pub spec fn most_used(links: [Link]) -> Int {
  if links.is_empty() {
    most_sold
  } else if links.size == 1 and links[0].parent == 0 {
    most_subassemblies_used
  } else {
    most_others_used
  }
}

// The most that's ordered in a week of a part that others go into.
spec fn most_ordered(parent: Size) -> Int {
  if parent == 0 { most_products_ordered } else { most_subassemblies_ordered }
}

// Whether a part's parents, and their orders, are within those bounds. If it has as many parents as
// it can, one is the finished product.
pub spec fn has_invented_parents(links: [Link], orders: [Row]) -> Bool {
  links.size <= most_parents
    and (links.size < most_parents or links[0].parent == 0)
    and every link in links {
      link.quantity <= most_per_parent
        and link.parent < orders.size
        and every week in 0..weeks { 0 <= orders[link.parent][week] <= most_ordered(link.parent) }
    }
}

pub proof fn calls_are_bounded(links: [Link], orders: [Row]) {
  require has_invented_parents(links, orders)
  claim every week in 0..weeks {
    0 <= links.sum(link => link.quantity * orders[link.parent][week]) <= most_used(links)
  }
}

// Whether a part goes into just these parents, none of which takes too many.
pub spec fn has_parents(part: Part, parents: [Size]) -> Bool {
  part.goes_into.size == parents.size and every at, link in part.goes_into {
    link.parent == parents[at] and link.quantity <= most_per_parent
  }
}

// A batch is at most three quarters of the busiest week's use, though any part may come in 20s.
spec fn largest_batch(links: [Link]) -> Int { max(most_used(links) * 3 / 4, 20) }

// Whether a part will be within bounds below these orders, and has the stock that it needs.
pub spec fn can_follow(part: Part, orders: [Row]) -> Bool {
  has_invented_parents(part.goes_into, orders)
    and lasts(part, orders)
    and part.batch <= largest_batch(part.goes_into)
    and every week in 0..weeks { called_for(part, orders, week) <= most_used(part.goes_into) }
}

// Whether a part and its demand are no larger than invent.stet makes them.
pub spec fn has_invented_size(part: Part, demand: Row) -> Bool {
  part.goes_into.size <= most_parents
    and part.batch <= largest_batch(part.goes_into)
    and every week in 0..weeks { 0 <= demand[week] <= most_used(part.goes_into) }
}

pub spec fn all_have_invented_size(problem: Problem) -> Bool {
  every item in problem.items { has_invented_size(item.part, item.demand) }
}

pub proof fn invented_orders_are_bounded(problem: Problem) {
  require all_have_invented_size(problem)
  claim orders_fit_cells(problem.orders())
  claim every item in problem.items {
    every week in 0..weeks {
      0 <= item.figures.order[week] <= 2 * most_used(item.part.goes_into)
    }
  }
}

pub spec fn orders_fit_cells(orders: [Row]) -> Bool {
  every row in orders { method.fits_cells(row) }
}

// Whether a sheet and its parents' orders are small enough for every slip's sums. This asks far
// less than `has_invented_size`, since it's all that those sums need.
pub spec fn cannot_overflow(sheet: Sheet, orders: [Row]) -> Bool {
  method.has_bounded_figures(sheet.figures)
    and sheet.part.goes_into.size <= most_parents
    and method.fits_cells(sheet.demand)
    and (every link in sheet.part.goes_into { link.parent < orders.size })
    and orders_fit_cells(orders)
}
