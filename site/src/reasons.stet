// Why the system places an order when it does, traced back up the product to the customers.
import ./grid { Week, weeks }
import ./problem { Problem }
import ./wording

// The system's order for the part at position `part`, which is placed in `week`.
pub data Order { part: Size, week: Week }

pub fn quantity_of(problem: Problem, order: Order) -> Int {
  problem.items[order.part].figures.order[order.week]
}

pub fn arrival_week(problem: Problem, order: Order) -> Week {
  order.week + problem.items[order.part].part.lead
}

// Returns the system's orders for one part, earliest first.
pub fn orders_for(problem: Problem, part: Size) -> List<Order> {
  all = List.filled_by(weeks, week => Order { part, week })
  all.filter(order => quantity_of(problem, order) > 0)
}

// Returns the parents' orders that use a part in the week that an order for it arrives.
pub fn causes_of(problem: Problem, order: Order) -> List<Order> {
  week = arrival_week(problem, order)
  parents = problem.items[order.part].part.goes_into.map(link => Order { part: link.parent, week })
  parents.filter(cause => quantity_of(problem, cause) > 0)
}

// Returns an order and all those that lead to it, each once, and each before its own causes.
pub fn chain(problem: Problem, order: Order) -> List<Order> {
  var found: List<Order> = [order]
  for part in reverse 0..order.part {
    for candidate in orders_for(problem, part) {
      if found.any(effect => causes_of(problem, effect).has(candidate)) { found.push(candidate) }
    }
  }

  found
}

// Says why an order is the size it is, and why it's placed when it is.
pub fn explain(problem: Problem, order: Order) -> Text {
  (part, figures) = (problem.items[order.part].part, problem.items[order.part].figures)
  week = arrival_week(problem, order)
  causes = causes_of(problem, order).map(cause => {
    problem.items[cause.part].part.kind.amount(quantity_of(problem, cause))
  })

  need = if causes.is_empty() {
    "customers want {figures.use[week]}"
  } else {
    "making {wording.list_text(causes)} takes {figures.use[week]}"
  }

  available = figures.use[week] - figures.shortage[week]
  "In week {week + 1}, {need}, with {available} in hand. That's {figures.shortage[week]} short, and they come in batches of {part.batch}, after {part.lead.with_noun("week", "weeks")}."
}
