import ./catalog
import ./grid { Row }
import ./invent
import ./level { Level }
import ./stress { Stress }
import ./training { Training }

fn first_bicycle() -> WhatIf { WhatIf(Training().attempt.problem) }

test "changes to several weeks add up, and can be put back" {
  var what_if = first_bicycle()
  what_if.set(7, "31")
  what_if.set(4, " 5 ")
  what_if.set(2, "")
  expect what_if.tried.items[0].demand == [0, 0, 0, 0, 5, 0, 15, 31] and what_if.is_changed()
  what_if.put_back()
  expect what_if.tried == first_bicycle().tried and not what_if.is_changed()
}

test "only a whole number from 0 to 99 is taken" {
  var what_if = first_bicycle()
  expect what_if.set(
    7,
    each("100", "-1", "−1", "2.5", "ten", "1 2", "99999999999999999999"),
  ) fails :unusable
  expect what_if == first_bicycle()
}

test "a figure that needs an order before the first week is refused, at whichever part needs it" {
  // There are 20 bicycles in stock, and the 15 wheels are too few for a batch of 10 more.
  (week, text, kind) = each((0, "21", Kind.bicycle), (1, "21", Kind.wheel), (0, "1", Kind.wheel))
  var what_if = first_bicycle()
  what_if.set(week, text) catch refusal {
    expect refusal == :too_soon(kind) and what_if == first_bicycle()
    return
  }

  panic("it was taken")
}

test "an order stays picked while it's placed, and then the lowest part's first one is" {
  var what_if = first_bicycle()
  what_if.pick(Order { part: 0, week: 3 })
  what_if.set(7, "99")
  expect what_if.picked == Order { part: 0, week: 3 }
  what_if.set(7, "25")
  what_if.set(4, "5")
  expect what_if.picked == Order { part: 2, week: 3 }

  // Just 10 bicycles are left to order, in week 6, and their wheels and bolts are in hand.
  what_if.set(7, "0")
  expect what_if.picked == Order { part: 0, week: 5 }
  what_if.set(6, "0")
  expect what_if.picked is none
  what_if.put_back()
  expect what_if.picked == first_bicycle().picked
}

// Plans a product from the README's words alone. It returns each part's orders, or else stops at
// the first part that would have to be ordered before week 1.
fn model_orders(parts: [Part], sales: Row) -> List<Row> {
  var all = List<Row>()
  for at, part in parts {
    var use = if at == 0 { sales } else { [0; weeks] }, orders = [0; weeks], stock: Int = part.stock
    for link in part.goes_into {
      for week in 0..weeks { use[week] += link.quantity * all[link.parent][week] }
    }

    for week in 0..weeks {
      stock += part.on_order[week] - use[week]
      if stock >= part.safety { continue }
      if week < part.lead { return all }
      var arriving = part.safety - stock
      match part.rule {
        :batches => while arriving % part.batch != 0 { arriving += 1 }
        :at_least => arriving = max(arriving, part.batch)
        :two_weeks => if week < 7 { arriving += max(use[week + 1] - part.on_order[week + 1], 0) }
      }

      orders[week - part.lead] = arriving
      stock += arriving
    }

    all.push(orders)
  }

  all
}

type Figure = Int where 0 <= it <= 99

test "on any product, the plan is a plain model's, and is refused just when that has none" (
  seed: Int,
  level: Level,
  edits: List<(Week, Figure)>,
) {
  set_time_limit(120s)
  family = catalog.families[seed.floor_mod(catalog.families.size)]
  own = invent.invent(seed, family, Stress { step: :use, slip: :counted_once }, level)
  var what_if = WhatIf(own), sales = own.items[0].demand
  for (week, figure) in edits {
    var asked = sales
    asked[week] = figure
    planned = model_orders(own.parts(), asked).size
    if planned == own.items.size { sales = asked }
    what_if.set(week, "{figure}") catch refusal {
      expect refusal == :too_soon(own.items[planned].part.kind)
    }

    expect what_if.tried.items[0].demand == sales
    expect what_if.tried.orders() == model_orders(own.parts(), sales)
  }
}
