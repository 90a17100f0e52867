// Why the system places an order when it does, traced back up the product to the customers.
import ./grid { Week, weeks }
import ./level { Level }
import ./method
import ./problem { Problem }
import ./wording

// The system's order for the part at position `part`, which is placed in `week`.
pub data Order { part: Size, week: Week }

pub fn quantity_of(problem: Problem, order: Order) -> Int {
  problem.items[order.part].figures.order[order.week]
}

pub fn arrival_week(problem: Problem, order: Order) -> Week {
  order.week + problem.items[order.part].part.lead
}

// Returns the system's orders for one part, earliest first.
pub fn orders_for(problem: Problem, part: Size) -> List<Order> {
  all = List.filled_by(weeks, week => Order { part, week })
  all.filter(order => quantity_of(problem, order) > 0)
}

// Returns the weeks whose use an order is meant to meet. That's the week that it arrives, and the
// next one too if two weeks' cover adds anything for it.
pub fn weeks_covered(problem: Problem, order: Order) -> List<Week> {
  (item, week) = (problem.items[order.part], arrival_week(problem, order))
  if item.part.rule == :two_weeks and method.next_weeks_need(item.part, item.figures, week) > 0 {
    return [week, week + 1]
  }

  [week]
}

// Returns the parents' orders that use a part in a week.
fn users_in(problem: Problem, part: Size, week: Week) -> List<Order> {
  parents = problem.items[part].part.goes_into.map(link => Order { part: link.parent, week })
  parents.filter(user => quantity_of(problem, user) > 0)
}

// Returns the parents' orders that use a part in the weeks that an order for it covers.
pub fn causes_of(problem: Problem, order: Order) -> List<Order> {
  weeks_covered(problem, order).flat_map(week => users_in(problem, order.part, week))
}

// Returns an order and all those that lead to it, each once, and each before its own causes.
pub fn chain(problem: Problem, order: Order) -> List<Order> {
  var found: List<Order> = [order]
  for part in reverse 0..order.part {
    for candidate in orders_for(problem, part) {
      if found.any(effect => causes_of(problem, effect).has(candidate)) { found.push(candidate) }
    }
  }

  found
}

// Says why an order is the size it is, and why it's placed when it is.
pub fn explain(problem: Problem, order: Order, level: Level) -> Text {
  (part, figures) = (problem.items[order.part].part, problem.items[order.part].figures)
  week = arrival_week(problem, order)
  available = method.opening_stock(part, figures, week) + part.on_order[week]
  safety = if level == 1 {
    ""
  } else if part.safety == 0 {
    " and no safety stock"
  } else {
    " and a safety stock of {part.safety}"
  }

  "In week {week + 1}, {need_text(problem, order.part, week)}, with {available} in hand{safety}. That's {figures.shortage[week]} short, and {rule_text(problem, order)}"
}

// Says what uses a part in a week, and how many.
fn need_text(problem: Problem, part: Size, week: Week) -> Text {
  use = problem.items[part].figures.use[week]
  users = users_in(problem, part, week).map(user => {
    problem.items[user.part].part.kind.amount(quantity_of(problem, user))
  })

  if users.is_empty() {
    "customers want {use}"
  } else {
    "making {wording.list_text(users)} takes {use}"
  }
}

// Says what a part's rule makes of the shortage behind an order, and how long that takes to come.
fn rule_text(problem: Problem, order: Order) -> Text {
  (part, figures) = (problem.items[order.part].part, problem.items[order.part].figures)
  (week, delay) = (arrival_week(problem, order), part.lead.with_noun("week", "weeks"))
  match part.rule {
    :batches => "they come in batches of {part.batch}, after {delay}."
    :at_least => "they come at least {part.batch} at a time, after {delay}."
    :two_weeks => {
      extra = method.next_weeks_need(part, figures, week)
      addition = if week + 1 == weeks {
        "nothing, as there's no next week"
      } else if extra == 0 {
        "nothing, as week {week + 2} needs no more"
      } else {
        delivery = part.on_order[week + 1]
        offset = if delivery > 0 { ", with {delivery} on order" } else { "" }
        "{extra} more for week {week + 2}, when {need_text(problem, order.part, week + 1)}{offset}"
      }

      "two weeks' cover adds {addition}. They come after {delay}."
    }
  }
}
