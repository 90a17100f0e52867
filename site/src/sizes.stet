// How large an invented product's figures can get. Only claims use this, to show that inventing
// never panics. If the numbers in invent.stet or the catalog's counts grow, these have to as well.
import ./grid { Row, Week, weeks }
import ./method
import ./part { Link, Part }
import ./problem { Problem, called_for, lasts }
import ./sheet { Sheet }

// The most that's used in a week of the finished product, of a subassembly, and of any other part.
pub spec fn most_used(links: [Link]) -> Int {
  if links.is_empty() { 25 } else if links.size == 1 and links[0].parent == 0 { 200 } else { 3400 }
}

// The most that's ordered in a week of a part that others go into.
spec fn most_ordered(parent: Size) -> Int {
  if parent == 0 { 50 } else { 400 }
}

// Whether a part has at most three parents, which take few of it and place small orders.
pub spec fn has_small_parents(links: [Link], orders: [Row]) -> Bool {
  links.size <= 3 and (links.size < 3 or links[0].parent == 0) and every link in links {
    link.quantity <= 4
      and link.parent < orders.size
      and every week in 0..weeks { 0 <= orders[link.parent][week] <= most_ordered(link.parent) }
  }
}

pub proof fn calls_are_small(links: [Link], orders: [Row]) {
  require has_small_parents(links, orders)
  claim every week in 0..weeks {
    0 <= links.sum(link => link.quantity * orders[link.parent][week]) <= most_used(links)
  }
}

// Whether a part goes into just these parents, none of which takes more than four.
pub spec fn has_parents(part: Part, parents: [Size]) -> Bool {
  part.goes_into.size == parents.size
    and every at, link in part.goes_into { link.parent == parents[at] and link.quantity <= 4 }
}

spec fn largest_batch(links: [Link]) -> Int { max(most_used(links) * 3 / 4, 20) }

// Whether a part will be modest below these orders, and has the stock that it needs.
pub spec fn can_follow(part: Part, orders: [Row]) -> Bool {
  has_small_parents(part.goes_into, orders)
    and lasts(part, orders)
    and part.batch <= largest_batch(part.goes_into)
    and every week in 0..weeks { called_for(part, orders, week) <= most_used(part.goes_into) }
}

pub spec fn is_modest(part: Part, demand: Row) -> Bool {
  part.goes_into.size <= 3
    and part.batch <= largest_batch(part.goes_into)
    and every week in 0..weeks { 0 <= demand[week] <= most_used(part.goes_into) }
}

pub spec fn are_all_modest(problem: Problem) -> Bool {
  every item in problem.items { is_modest(item.part, item.demand) }
}

pub proof fn orders_are_small(problem: Problem) {
  require are_all_modest(problem)
  claim are_small(problem.orders())
  claim every item in problem.items {
    every week in 0..weeks {
      0 <= item.figures.order[week] <= 2 * most_used(item.part.goes_into)
    }
  }
}

// Whether a sheet and its parents' orders are small enough that no slip's sums overflow.
pub spec fn is_small(sheet: Sheet, orders: [Row]) -> Bool {
  method.is_small(sheet.figures)
    and sheet.part.goes_into.size <= 3
    and (every week in 0..weeks { 0 <= sheet.demand[week] <= 9999 })
    and (every link in sheet.part.goes_into { link.parent < orders.size })
    and are_small(orders)
}

pub spec fn are_small(orders: [Row]) -> Bool {
  every row in orders {
    every week in 0..weeks { 0 <= row[week] <= 9999 }
  }
}
